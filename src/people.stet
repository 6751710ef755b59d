// What staff and admins do to other people's accounts. Each can change those of a lower rank, and
// admins can also demote or disable each other. Nobody can change their own, so an admin is always
// left. Only an admin enables an account.
//
// Nothing here sets a password or an address, since whoever can do that can sign in as anyone, and
// read what's private to them. People choose their own passwords, by a link that's mailed to them.
import server/backend { After, Staff, Tx }
import server/members
import server/password_reset
import ./account
import ./account { UserName }
import ./account_mail
import ./roles
import ./roles { Role }
import ./state { database, State }

// If the role went to whoever joined first, a stranger could take over a new server. If no admin
// can sign in, a new ADMIN_EMAIL adds another, who can then disable the old ones.
pub fn add_first_admin() {
  members.add_admin_from_env_with(
    "ADMIN_EMAIL",
    "ADMIN_PASSWORD",
    database,
    Role.admin.rank(),
    (draft, admin) => { draft.state.names.insert(admin.id, "Admin") },
  )
}

pub data Person {
  key id: Text,
  name: Text,
  email: Text,
  role: Role,
  is_invited: Bool,
  is_disabled: Bool,
  may_change: Bool,
}

export query list(staff: Staff) -> List<Person> {
  database.members().list().items.map(member => Person {
    id: member.id,
    name: account.name_of(database.state(), member.id),
    email: member.name,
    role: roles.with_rank(member.role),
    is_invited: member.invited,
    is_disabled: member.disabled,
    may_change: may_change(staff, member),
  })
}

fn may_change(staff: Staff, member: members.Member) -> Bool {
  if staff.role >= Role.admin.rank() { return member.id != staff.id }
  member.role < staff.role and not member.disabled
}

// Adds a member, and mails them a link. Until they've used it, inviting them again sends a new one.
// Checking the mail settings needs a port, which a transaction can't use. So this returns `After`,
// and Invitation's `save` is the transaction.
export mutation invite(_: Staff, name: UserName, email: Text, role: Role) -> After<Invitation, ()> {
  account_mail.check_can_send()
  After(Invitation { name, email, role })
}

data Invitation { name: UserName, email: Text, role: Role }

Invitation is backend.Change {
  fn save(self, staff: Staff, edit db: State, edit tx: Tx) {
    roles.check_at_least(staff.role, @role.inviter())
    member = password_reset.invite(edit tx, @email, members.as_staff(staff), database)
    members.set_role(edit tx, member.id, @role.rank(), members.as_staff(staff), database)
    db.names.put(member.id, @name)
    db.senders.put(member.id, staff.id)
  }
}

// Removes someone who hasn't accepted, which ends their link and frees their address.
export mutation withdraw(staff: Staff, edit db: State, edit tx: Tx, id: Text) {
  // Inviting that address again would get around its lock-out.
  if tx.members.get(id)?.disabled == true { roles.check_at_least(staff.role, :admin) }
  remove_invitee(staff, edit db, edit tx, id)
}

fn remove_invitee(staff: Staff, edit db: State, edit tx: Tx, id: Str) {
  members.withdraw_invitation(edit tx, id, members.as_staff(staff), database)
  db.names.remove(id)
  db.senders.remove(id)
}

// Returns the addresses whose invitations this withdrew.
export mutation set_role(
  staff: Staff,
  edit db: State,
  edit tx: Tx,
  id: Text,
  role: Role,
) -> List<Text> {
  roles.check_at_least(staff.role, :admin)
  if tx.members.get(id) is some(member) and member.invited and member.role != role.rank() {
    db.senders.put(id, staff.id)
  }

  members.set_role(edit tx, id, role.rank(), members.as_staff(staff), database)
  withdraw_unsendable(staff, edit db, edit tx, id)
}

// For someone who has left. They're signed out and can't sign in, and their rows stay. Returns the
// addresses whose invitations this withdrew.
export mutation set_disabled(
  staff: Staff,
  edit db: State,
  edit tx: Tx,
  id: Text,
  is_disabled: Bool,
) -> List<Text> {
  if not is_disabled {
    roles.check_at_least(staff.role, :admin)
    enable(staff, edit tx, id)
    adopt_if_unsendable(staff, edit db, tx, id)
    return []
  }

  members.disable(edit tx, id, members.as_staff(staff), database)
  withdraw_unsendable(staff, edit db, edit tx, id)
}

pub fn enable(admin: Staff, edit tx: Tx, id: Str) {
  proved require admin.role >= Role.admin.rank()

  members.enable(edit tx, id, members.as_staff(admin), database)
}

// Withdraws each of this person's open invitations that they couldn't send now, and returns their
// addresses. One that's disabled stays, since withdrawing it would free its address.
fn withdraw_unsendable(staff: Staff, edit db: State, edit tx: Tx, sender_id: Str) -> List<Text> {
  sender = tx.members.get(sender_id) else panic("their account has just been changed")
  var addresses = List<Text>()
  for id in db.senders.all().keys() {
    if db.senders.get(id) != sender_id { continue }
    invitee = tx.members.get(id) else panic("an invitee's row goes with their account")
    if not invitee.disabled and not could_send(sender, invitee) {
      remove_invitee(staff, edit db, edit tx, id)
      addresses.push(invitee.name)
    }
  }

  addresses
}

// A disabled invitation can outlast its sender, so whoever enables that one answers for it.
fn adopt_if_unsendable(admin: Staff, edit db: State, tx: Tx, id: Str) {
  sender_id = db.senders.get(id) else return
  sender = tx.members.get(sender_id) else panic("only an invitee's account is ever removed")
  invitee = tx.members.get(id) else panic("an invitee's row goes with their account")
  if not could_send(sender, invitee) { db.senders.put(id, admin.id) }
}

fn could_send(sender: members.Member, invitee: members.Member) -> Bool {
  not sender.disabled and sender.role >= roles.with_rank(invitee.role).inviter().rank()
}
