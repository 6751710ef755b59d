// The call for the proposal, which proposal.stet chooses and proposal_reply.stet puts into a reply.
// This file keeps its name because the call's address is made from it.
import server/backend { Now, User }
import ./access
import ./proposal_reply { ShownProposal, shown_proposal }
import ./state { State }

export query proposed(user: User, db: State, now: Now, group_id: Text) -> ShownProposal? {
  claim succeeds == access.may_see(db, user, group_id)

  // It's worked out from the group as it's saved, from all of its visits, and for its today.
  claim if succeeds {
    db.saved_group(group_id) is some(saved)
      and access.visits(db, user, group_id) returns logged
      and result == shown_proposal(saved, logged.values(), saved.date_at(now))
  }

  group = access.group(db, user, group_id)
  shown_proposal(group, access.visits(db, user, group_id).values(), group.date_at(now))
}
