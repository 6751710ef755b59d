// Proves that a call about a group tells an outsider nothing, not even whether there is one.
// Nothing calls this code. routes.stet imports it so that `stet prove` finds it.
import calls { CallError, Edit, Seen }
import server/backend { Now, Tx, User }
import ../share/period { Period }
import ./access
import ./changes
import ./children { ChildDetails, ListedChild }
import ./gatherings
import ./group { CodeName, Day, Pair }
import ./groups { Details }
import ./homes { HomeDetails, ListedHome }
import ./overview
import ./pairs { Terms }
import ./plans { PlanDetails }
import ./report
import ./state { State }
import ./visits { ListedVisit, VisitDetails }

// Every export that takes a group's id, with its other arguments. Add a case for each new one.
pub type GroupCall =
  | heading
  | change_group(details: Edit<Details>, since: Day?)
  | hand_over(caseworker_id: Text)
  | delete_group(name: Text)
  | list_homes
  | add_home(HomeDetails)
  | change_home(id: Text, details: Edit<HomeDetails>)
  | remove_home(Seen<ListedHome>)
  | list_children
  | add_child(home_id: Text, name: CodeName, since: Day)
  | correct_child(id: Text, details: Edit<ChildDetails>)
  | move_child(seen: Seen<ListedChild>, home_id: Text?, since: Day)
  | list_pairs
  | list_kept_apart
  | change_pair(pair: Pair, terms: Edit<Terms>, since: Day?)
  | list_changes
  | correct_change(position: Int, since: Edit<Day>)
  | list_visits
  | log_visit(details: VisitDetails, confirms: Bool)
  | correct_visit(id: Text, details: Edit<VisitDetails>, confirms: Bool)
  | remove_visit(Seen<ListedVisit>)
  | mark_reviewed(Seen<ListedVisit>)
  | list_plans
  | plan_warnings(date: Day, child_ids: List<Text>)
  | add_plan(PlanDetails)
  | call_off(id: Text)
  | overview
  | proposal
  | report(Period?)

// The refusal is a constant, so it can't depend on anything that's saved.
pub fn outsider_gets_one_refusal(
  user: User,
  edit db: State,
  edit tx: Tx,
  now: Now,
  group_id: Text,
  call: GroupCall,
) -> ProofOnly<Bool> fails nothing {
  proved require not access.may_see(db, user, group_id)
  claim result

  send(user, edit db, edit tx, now, group_id, call) catch refusal {
    CallError(error) = refusal else return proof_only(false)
    return proof_only(identical(error, calls.not_found("That isn't one of your sibling groups.")))
  }

  proof_only(false)
}

fn send(user: User, edit db: State, edit tx: Tx, now: Now, group_id: Text, call: GroupCall) {
  match call {
    :heading => _ = groups.heading(user, db, now, group_id)
    :change_group(details, since) =>
      _ = groups.change(user, edit db, edit tx, group_id, details, since: since)
    :hand_over(to) => groups.hand_over(user, edit db, edit tx, group_id, to)
    :delete_group(name) => groups.delete(user, edit db, group_id, name)
    :list_homes => _ = homes.list(user, db, group_id)
    :add_home(details) => _ = homes.add(user, edit db, edit tx, group_id, details)
    :change_home(id, details) => _ = homes.change(user, edit db, group_id, id, details)
    :remove_home(seen) => homes.remove(user, edit db, group_id, seen)
    :list_children => _ = children.list(user, db, group_id)
    :add_child(home_id, name, since) =>
      _ = children.add(user, edit db, edit tx, group_id, home_id, name, since)
    :correct_child(id, details) =>
      _ = children.correct(user, edit db, edit tx, group_id, id, details)
    :move_child(seen, home_id, since) =>
      children.move(user, edit db, edit tx, group_id, seen, home_id, since)
    :list_pairs => _ = pairs.list(user, db, group_id)
    :list_kept_apart => _ = pairs.kept_apart(user, db, group_id)
    :change_pair(pair, terms, since) =>
      _ = pairs.change(user, edit db, edit tx, group_id, pair, terms, since: since)
    :list_changes => _ = changes.list(user, db, group_id)
    :correct_change(position, since) =>
      _ = changes.correct_day(user, edit db, edit tx, group_id, position, since)
    :list_visits => _ = visits.list(user, db, group_id)
    :log_visit(details, confirms) =>
      visits.log(user, edit db, edit tx, group_id, details, confirms_contact: confirms)
    :correct_visit(id, details, confirms) =>
      _ = visits.correct(user, edit db, edit tx, group_id, id, details, confirms_contact: confirms)
    :remove_visit(seen) => visits.remove(user, edit db, group_id, seen)
    :mark_reviewed(seen) => visits.mark_reviewed(user, edit db, group_id, seen)
    :list_plans => _ = plans.list(user, db, now, group_id)
    :plan_warnings(date, child_ids) => _ = plans.warnings(user, db, now, group_id, date, child_ids)
    :add_plan(details) => plans.add(user, edit db, edit tx, group_id, details)
    :call_off(id) => plans.call_off(user, edit db, group_id, id)
    :overview => _ = overview.of_group(user, db, now, group_id)
    :proposal => _ = gatherings.proposed(user, db, now, group_id)
    :report(period) => _ = report.of_group(user, db, now, group_id, period)
  }
}
