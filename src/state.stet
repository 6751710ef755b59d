// What the server saves, and the rules that it follows. Rows are held in memory, and each change is
// synced to a log on disk before the reply is sent.
part rules

import time
import tzdata
import server/members
import server/private_rows { Private }
import server/saved_state { Tx }
import server/store
import ./group { Change, Child, Group, Home, Pair, Stay }
import ./plan { Plan }
import ./roles { Role }
import ./visit { Visit }

// A form shows the message that follows each `where`.
pub type UserName = Text
  where not it.is_blank() and it.char_count() <= 100, "Enter a name of up to 100 characters."

// A group's id and then the visit's, so that one group's visits are next to each other.
pub type VisitKey = (Text, Text)

// A private row's owner is its group's id. Only access.stet and the rules can look inside one.
pub type State {
  // By user id. Show these to others, and not email addresses.
  pub names: store.Table<Text, UserName> = store.Table(),
  // By an invitee's id until they accept: the id of whoever last sent it, changed its role or
  // adopted it. An invitation from before this table has no row.
  pub senders: store.Table<Text, Text> = store.Table(),
  pub groups: store.Table<Text, Private<Group>, store.InMemory, GroupIndexes> = store.Table(),
  pub visits: store.Table<VisitKey, Private<Visit>, store.InMemory, VisitIndexes> = store.Table(),
  pub plans: store.Table<Text, Private<List<Plan>>> = store.Table(),  // by group id
}

pub State is store.Tables

// This finds the groups that name someone. access.stet decides which of those they may see.
pub data GroupIndexes { person: store.Index<Text> }

pub GroupIndexes is store.Indexes<Text, Private<Group>> {
  fn add_keys(edit self, _id: Text, stored: Private<Group>) {
    spec listed = inside(stored)
    claim @person.has(listed.caseworker_id)
    claim every home in listed.homes {
      every id in home.caregiver_ids { @person.has(id) }
    }

    group = stored.read_for_index(@person)
    @person.add(group.caseworker_id)
    caregiver_ids = group.homes.flat_map(home => home.caregiver_ids)
    for at, id in caregiver_ids {
      invariant @person.has(group.caseworker_id)
      invariant every done in caregiver_ids[..at] { @person.has(done) }

      @person.add(id)
    }
  }
}

// `logger` is a group's id and then a user's.
pub data VisitIndexes { occasion: store.Index<Text>, logger: store.Index<(Text, Text)> }

pub VisitIndexes is store.Indexes<VisitKey, Private<Visit>> {
  fn add_keys(edit self, key: VisitKey, stored: Private<Visit>) {
    occasion = stored.read_for_index(@occasion).occasion(key.0)
    @occasion.add_unique(occasion)
    logged_by = copy stored.read_for_index(@logger).logged_by
    @logger.add((key.0, logged_by))
  }
}

// A group's screens read its whole log, so there has to be a limit. This allows five a week for 18
// years. It's for each person, so that one can't stop the others from logging.
pub const max_visits_each = 5000

pub fn State.count_logged_by(self, group_id: Str, user_id: Str) -> Int {
  @visits.count_by(it => it.logger, (Text(group_id), Text(user_id)))
}

pub fn State.add_group(edit self, id: Str, take group: Group) {
  @groups.insert(id, row_for(id, group))
}

pub fn State.put_group(edit self, id: Str, take group: Group) {
  @groups.put(id, row_for(id, group))
}

pub fn State.add_visit(edit self, group_id: Str, id: Str, take visit: Visit) {
  @visits.insert((group_id, id), row_for(group_id, visit))
}

pub fn State.put_visit(edit self, group_id: Str, id: Str, take visit: Visit) {
  @visits.put((group_id, id), row_for(group_id, visit))
}

pub fn State.put_plans(edit self, group_id: Str, take plans: List<Plan>) {
  @plans.put(group_id, row_for(group_id, plans))
}

fn row_for<T: Copy + Owned>(group_id: Str, take value: T) -> Private<T> {
  claim result.owner == group_id and identical(inside(result), old value)

  Private(group_id, value)
}

// What's saved under an id, whoever is asking. These are never compiled, and only claims use them.
pub spec fn State.saved_group(self, id: Str) -> Group? {
  row = try @groups.row(id)
  if row.owner == id { inside(row) } else { none }
}

pub spec fn State.saved_visit(self, group_id: Str, id: Str) -> Visit? {
  inside(try @visits.row((group_id, id)))
}

pub spec fn State.saved_plans(self, group_id: Str) -> [Plan] { plans_in(@plans.row(group_id)) }

pub const database = saved_state.Database<State>.new()

// Users sign in with an email address that they've shown is theirs. Their session is in a cookie.
pub const store_options: saved_state.Options = saved_state.Options {
  members: members.Options {
    token_transport: :cookie,
    names: :confirmed_emails,
    top_role: Role.admin.rank(),  // An admin who leaves can then be removed by another.
  },
}

pub State is saved_state.Stored {
  keeps_members = true
  keeps_jobs = true
  staff_role = Role.caseworker.rank()  // The lowest rank for an export that takes `Staff`.

  // This runs after every change. If a rule is broken, nothing is saved.
  fn rules(before: State, after: State, edit tx: Tx) {
    // A new table needs a rule too.
    State { names: _, senders: _, groups: _, visits: _, plans: _ } = after

    account_rules(before, after, edit tx)
    group_rules(before, after, edit tx)
    child_rules(before, after, edit tx)
    setting_rules(before, after, edit tx)
    visit_rules(before, after, edit tx)
    flag_rules(before, after, edit tx)
    plan_rules(before, after, edit tx)

    // A `proved require` has to stay in this function. Only then are its helpers' lines proved of
    // each change, and not of any two States, where they'd fail.
    nothing_left = tx.keeps_rule(
      "a deleted group's visits and plans go with it",
      are_groups_deleted_whole(before, after),
    )
    proved require nothing_left
  }

  // The queries rely on these, and one group that broke them would take down the first screen. So
  // they're also tested on the rows that another release saved, before this one starts.
  fn invariants(before: State, after: State, edit checks: saved_state.Checks) {
    zones_are_known =
      checks.keeps_rule("a group's time zone is known", are_zones_known(before, after))
    proved require zones_are_known

    homes_are_listed = checks.keeps_rule(
      "every home that a child has lived in is listed",
      are_homes_listed(before, after),
    )
    proved require homes_are_listed

    rows_are_owned = checks.keeps_rule(
      "a row belongs to the group in its key",
      are_rows_owned_by_their_group(before, after),
    )
    proved require rows_are_owned

    // A proof doesn't know that a new id is new.
    checks.guard_rule("no two of a group's children have one id", are_ids_distinct(before, after))
  }
}

// ## The rules, by subject

fn account_rules(before: State, after: State, edit tx: Tx) {
  tx.guard_rule(
    "only staff can set someone else's name",
    are_names_set_by_owner_or_staff(before, after, tx),
  )

  tx.guard_rule(
    "nobody joins by an invitation whose sender is disabled, or could no longer send it",
    are_senders_entitled(before, after, tx),
  )
}

fn group_rules(before: State, after: State, edit tx: Tx) {
  by_caseworker = tx.keeps_rule(
    "only its caseworker can change a group",
    are_groups_changed_by_caseworker(before, after, tx),
  )
  proved require by_caseworker

  zone_keeps_the_past = tx.keeps_rule(
    "a new time zone puts no visit, move or change in the future",
    are_days_past_in_new_zones(before, after, tx.now),
  )
  proved require zone_keeps_the_past
}

fn child_rules(before: State, after: State, edit tx: Tx) {
  history_stays = tx.keeps_rule(
    "a child is never deleted, and leaves or changes home only by a move that keeps their stays",
    are_stays_kept(before, after),
  )
  proved require history_stays

  moves_in_the_past = tx.keeps_rule(
    "a move is never dated in the future",
    are_moves_in_the_past(before, after, tx.now),
  )
  proved require moves_in_the_past
}

fn setting_rules(before: State, after: State, edit tx: Tx) {
  orders_stay = tx.keeps_rule(
    "a pair stays kept apart until a decision about that pair alone",
    are_pairs_still_kept_apart(before, after),
  )
  proved require orders_stay

  changes_in_the_past = tx.keeps_rule(
    "a change is never dated in the future",
    are_changes_in_the_past(before, after, tx.now),
  )
  proved require changes_in_the_past

  changes_in_order = tx.keeps_rule(
    "a change is never dated before that setting's previous one",
    are_changes_in_order(before, after),
  )
  proved require changes_in_order
}

fn visit_rules(before: State, after: State, edit tx: Tx) {
  by_their_people = tx.keeps_rule(
    "only a group's people log its visits, and a caregiver changes only their own unflagged ones",
    are_visits_changed_by_their_people(before, after, tx),
  )
  proved require by_their_people

  in_own_name = tx.keeps_rule(
    "nobody logs a visit in someone else's name",
    are_visits_in_own_name(before, after, tx),
  )
  proved require in_own_name

  within_limit = tx.keeps_rule(
    "nobody logs more than their limit of visits in one group",
    are_visits_within_limit(before, after, tx),
  )
  proved require within_limit

  in_the_past = tx.keeps_rule(
    "a visit is never dated in the future",
    are_visits_in_the_past(before, after, tx.now),
  )
  proved require in_the_past

  between_siblings = tx.keeps_rule(
    "a visit has at least two of the group's children, and no others",
    are_visits_between_siblings(before, after),
  )
  proved require between_siblings
}

fn flag_rules(before: State, after: State, edit tx: Tx) {
  flagged_truly = tx.keeps_rule(
    "a visit is flagged with just the kept-apart pairs who were at it",
    are_visits_flagged_truly(before, after),
  )
  proved require flagged_truly

  reviewed_by_caseworker = tx.keeps_rule(
    "only the caseworker marks a visit reviewed, and a new day or new children undo that",
    are_visits_reviewed_by_caseworker(before, after, tx),
  )
  proved require reviewed_by_caseworker
}

fn plan_rules(before: State, after: State, edit tx: Tx) {
  planned_by_their_people = tx.keeps_rule(
    "only a group's people change its plans",
    are_plans_changed_by_their_people(before, after, tx),
  )
  proved require planned_by_their_people

  planned_in_own_name = tx.keeps_rule(
    "nobody plans a gathering in someone else's name",
    are_plans_in_own_name(before, after, tx),
  )
  proved require planned_in_own_name

  called_off_by_planner = tx.keeps_rule(
    "only its planner or the caseworker calls off a plan, changes it or removes it early",
    are_others_plans_left_alone(before, after, tx),
  )
  proved require called_off_by_planner

  plans_are_safe = tx.keeps_rule(
    "no planned gathering stands with a pair who must be kept apart",
    are_plans_safe(before, after),
  )
  proved require plans_are_safe

  leavers_are_out = tx.keeps_rule(
    "a child who leaves is in no standing plan for a day after today",
    are_leavers_out_of_plans(before, after, tx.now),
  )
  proved require leavers_are_out
}
