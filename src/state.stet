// What the server saves, and the rules that it follows. Rows are held in memory, and each change is
// synced to a log on disk before the reply is sent.
import server/members
import server/private_rows { Private }
import server/saved_state
import server/store
import ./group { Group }
import ./roles { Role }

// A form shows the message that follows each `where`.
pub type UserName = Text
  where not it.is_blank() and it.char_count() <= 100, "Enter a name of up to 100 characters."

// A private row's owner is its group's id. Only access.stet and the rules can look inside one.
pub type State {
  // By user id. Show these to others, and not email addresses.
  pub names: store.Table<Text, UserName> = store.Table(),
  pub groups: store.Table<Text, Private<Group>, store.InMemory, GroupIndexes> = store.Table(),
}

pub State is store.Tables

// This finds the groups that name someone. access.stet decides which of those they may see.
pub data GroupIndexes { person: store.Index<Text> }

pub GroupIndexes is store.Indexes<Text, Private<Group>> {
  fn add_keys(edit self, _id: Text, stored: Private<Group>) {
    group = stored.read_for_index(@person)
    @person.add(group.caseworker_id)
    for id in group.homes.flat_map(home => home.caregiver_ids) { @person.add(id) }
  }
}

pub fn State.add_group(edit self, id: Str, take group: Group) {
  @groups.insert(id, Private(id, group))
}

pub fn State.put_group(edit self, id: Str, take group: Group) {
  @groups.put(id, Private(id, group))
}

pub const database = saved_state.Database<State>.new()

// Users sign in with an email address that they've shown is theirs. Their session is in a cookie.
pub const store_options: saved_state.Options = saved_state.Options {
  members: members.Options {
    token_transport: :cookie,
    names: :confirmed_emails,
    top_role: Role.admin.rank(),  // An admin who leaves can then be removed by another.
  },
}

pub State is saved_state.Stored {
  keeps_members = true
  keeps_jobs = true
  staff_role = Role.caseworker.rank()  // The lowest rank for an export that takes `Staff`.

  // This runs after every change. If a rule is broken, nothing is saved.
  fn rules(before: State, after: State, edit tx: saved_state.Tx) {
    State { names, groups } = after

    only_own_name = names.all_changes(before.names, (member_id, _, _) => member_id == tx.user_id)
    tx.guard_rule(
      "only staff can set someone else's name",
      only_own_name or tx.role >= Role.caseworker.rank(),
    )

    by_caseworker = groups.all_changes(before.groups, (_, old_row, new_row) => {
      match (old_row, new_row) {
        (some(row), _) | (none, some(row)) => is_managed_by(inside(row), tx)
        (none, none) => true
      }
    })

    kept_by_caseworker = tx.keeps_rule("only its caseworker can change a group", by_caseworker)
    proved require kept_by_caseworker
  }
}

// This is for the rules alone, which the claim in main.stet makes sure of.
fn inside<T: Copy + Owned>(row: Private<T>) -> T {
  row.read(private_rows.read_as(row.owner)) else never
}

// The rules don't share this with access.stet, so that a slip in either is caught by the other.
fn is_managed_by(group: Group, tx: saved_state.Tx) -> Bool {
  tx.role >= Role.admin.rank()
    or (tx.role >= Role.caseworker.rank() and group.caseworker_id == tx.user_id)
}
