// Whether people can create their own accounts. They can't, since a caseworker picks a home's
// caregivers by name, and a stranger could join under a caregiver's.
pub const anyone_may_join = false
