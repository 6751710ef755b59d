// Each account has one role, which is saved as its rank (`user.role`). An export that takes `Staff`
// in place of `User` refuses anyone whose rank is below a caseworker's.
import calls

pub type Role = caregiver | caseworker | admin

// The gap is for roles that you add later, since a saved rank can't change its meaning.
pub table Role.rank(self) -> Int {
  :caregiver  => 0
  :caseworker => 1
  :admin      => 5
}

// The lowest role that may invite someone to this one.
pub table Role.inviter(self) -> Role {
  :caregiver            => :caseworker
  :caseworker or :admin => :admin
}

pub fn with_rank(rank: Int) -> Role {
  Role.all.filter(role => role.rank() <= rank).max_by(role => role.rank()) else :caregiver
}

pub fn check_at_least(rank: Int, least: Role) {
  if rank < least.rank() { fail calls.forbidden("You aren't allowed to do that.") }
}
