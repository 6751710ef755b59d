// The visit log.
import calls { Edit, Seen }
import server/backend { Tx, User }
import ./access
import ./account
import ./checks
import ./group { Day, Group, Pair }
import ./state { State, max_visits_each }
import ./visit { Note, Visit }

pub data VisitDetails { date: Day, child_ids: List<Text>, note: Note = "" }

pub data ListedVisit {
  key id: Text,
  details: VisitDetails,
  children: List<Text>,
  logged_by: Text,
  contacts: List<Text>,
  needs_review: Bool,
  may_change: Bool,
}

// Those that await review come first, and then the newest.
export query list(user: User, db: State, group_id: Text) -> List<ListedVisit> {
  group = access.group(db, user, group_id)
  visits = access.visits(db, user, group_id).map((id, visit) => listed(db, user, group, id, visit))
  visits.sorted_by(visit => (visit.needs_review, visit.details.date)).reversed()
}

fn listed(db: State, user: User, group: Group, id: Str, visit: Visit) -> ListedVisit {
  ListedVisit {
    id,
    details: details_of(visit),
    children: group.names_of(visit.child_ids),
    logged_by: account.name_of(db, visit.logged_by),
    contacts: visit.contacts.map(pair => group.name_pair(pair)),
    needs_review: visit.needs_review(),
    may_change: access.may_change_visit(user, group, visit),
  }
}

fn details_of(visit: Visit) -> VisitDetails {
  VisitDetails { date: visit.date, child_ids: visit.child_ids, note: visit.note }
}

export mutation log(
  user: User,
  edit db: State,
  edit tx: Tx,
  group_id: Text,
  details: VisitDetails,
  confirms_contact: Bool = false,
) {
  claim if succeeds and confirms_contact {
    any id: Text { is_reported(db, group_id, id, details) }
  }

  group = access.group(db, user, group_id)
  VisitDetails { date, child_ids, note } = details
  checks.has_come(date, group.date_at(tx.now))
  checks.are_siblings(group, child_ids)
  contacts = confirmed_contacts(group, child_ids, confirms_contact)
  visit = Visit { date, child_ids, note, logged_by: user.id, contacts }
  check_not_logged(db, group_id, visit)
  if confirms_contact { check_flagged(visit) }
  if db.count_logged_by(group_id, user.id) >= max_visits_each {
    fail calls.invalid("You've logged as many visits for this group as one person can.")
  }

  db.add_visit(group_id, tx.new_id(), visit)
}

export mutation correct(
  user: User,
  edit db: State,
  edit tx: Tx,
  group_id: Text,
  id: Text,
  details: Edit<VisitDetails>,
  confirms_contact: Bool = false,
) -> VisitDetails {
  claim if succeeds and confirms_contact { is_reported(db, group_id, id, result) }

  group = access.group(db, user, group_id)
  saved = access.visit_to_change(db, user, group_id, id)
  VisitDetails { date, child_ids, note } = details.over(details_of(saved))
  checks.has_come(date, group.date_at(tx.now))
  checks.are_siblings(group, child_ids)
  var visit = Visit { ..saved, date, child_ids, note }

  // A new note alone doesn't flag a visit from before a pair was kept apart.
  if date != saved.date or not saved.had_just(child_ids) {
    check_not_logged(db, group_id, visit)
    visit.contacts = confirmed_contacts(group, child_ids, confirms_contact)
    visit.is_reviewed = false
  }

  if confirms_contact { check_flagged(visit) }
  db.put_visit(group_id, id, visit)
  details_of(visit)
}

// What the form's tick promises: this visit is in the log, flagged, and awaits the caseworker.
spec fn is_reported(db: State, group_id: Str, id: Str, details: VisitDetails) -> Bool {
  db.saved_visit(group_id, id) is some(visit)
    and visit.date == details.date
    and visit.child_ids == details.child_ids
    and not visit.contacts.is_empty()
    and not visit.is_reviewed
}

export mutation remove(user: User, edit db: State, group_id: Text, seen: Seen<ListedVisit>) {
  id = seen.value.id
  visit = access.visit_to_change(db, user, group_id, id)
  seen.check_unchanged(listed(db, user, access.group(db, user, group_id), id, visit))
  db.visits.remove((group_id, id))
}

export mutation mark_reviewed(user: User, edit db: State, group_id: Text, seen: Seen<ListedVisit>) {
  id = seen.value.id
  group = access.group_to_manage(db, user, group_id)
  visit = access.visit_to_change(db, user, group_id, id)
  seen.check_unchanged(listed(db, user, group, id, visit))
  db.put_visit(group_id, id, Visit { ..visit, is_reviewed: true })
}

// The log has to say what happened, so a kept-apart pair can be ticked, though not by accident.
fn confirmed_contacts(group: Group, child_ids: [Text], is_confirmed: Bool) -> List<Pair> {
  claim if succeeds {
    (every pair in group.kept_apart { result.has(pair) or not pair.is_among(child_ids) })
      and (every pair in result { group.kept_apart.has(pair) and pair.is_among(child_ids) })
      and (result.is_empty() or is_confirmed)
  }

  contacts = group.kept_apart.filter(pair => pair.is_among(child_ids))
  if not contacts.is_empty() and not is_confirmed {
    fail calls.invalid("Two of those children must be kept apart. If they did meet, confirm that.")
  }

  contacts
}

// Whoever ticks the box believes that they've reported it, but their form may be out of date.
fn check_flagged(visit: Visit) {
  if not visit.needs_review() {
    fail calls.invalid(
      "This visit wouldn't be flagged after all, so it wasn't saved. Save it without the tick."
    )
  }
}

// Each home's caregiver may well log the same afternoon.
fn check_not_logged(db: State, group_id: Str, visit: Visit) {
  if db.visits.find(it => it.occasion, visit.occasion(group_id)) is not none {
    fail calls.invalid("That visit is already in the log, with the same day and the same children.")
  }
}
