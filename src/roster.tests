// Has staff take random steps with each other's accounts, and looks for harm after each one. It
// doesn't say which steps are allowed, so it catches any way around a rule.
import server/scenarios { Reply, TestClient, anonymous, checkpoint }
import ./helpers { accepts, address_of, invited, is_saved, mailed_code, signed_in }
import ./main { play }
import ./people { Person }
import ./roles { Role }
import ./reset
import ./account

with scenarios

// Eve starts as an admin, Cass as a caseworker and Ann as a disabled caregiver. Eve has invited
// Kit, and Cass has invited Lee.
type Who = eve | cass | ann | kit | lee
type Actor = admin | eve | cass

type Action = invite(Role) | set_role(Role) | disable | enable | withdraw | accept
data Step { actor: Actor, does: Action, to: Who }
type Steps = List<Step> where it.size <= 12

// An invitation's sender, the code in its latest link, and whether it has been disabled since.
data Sent { sender: Text, code: Text, was_disabled: Bool = false }

// Everyone's account by their address, as the first admin sees them.
fn roster(admin: TestClient) -> Map<Text, Person> {
  Map.of(admin.send(Server.people.list()), person => (copy person.email, copy person))
}

fn attempt(step: Step, before: Map<Text, Person>, sent: Map<Text, Sent>) -> Reply? {
  if before.get(address_of(step.actor.name))?.is_disabled != false { return none }
  (actor, address) = (signed_in(step.actor.name), address_of(step.to.name))
  id = before.get(address)?.id else "nobody"
  match step.does {
    :invite(role) => actor.post_call(Server.people.invite("Someone", address, role))
    :set_role(role) => actor.post_call(Server.people.set_role(id, role))
    :disable => actor.post_call(Server.people.set_disabled(id, true))
    :enable => actor.post_call(Server.people.set_disabled(id, false))
    :withdraw => actor.post_call(Server.people.withdraw(id))
    :accept => anonymous()
      .post_call(Server.reset.set_password(sent.get(address)?.code else "none", "a-password"))
  }
}

fn check_steps(steps: [Step]) {
  play(() => {
    (admin, _, _, _) =
      (signed_in("admin"), invited("eve", :admin), invited("cass", :caseworker), invited("ann"))
    first_steps = [
      Step { actor: :eve, does: :invite(:caseworker), to: :kit },
      Step { actor: :cass, does: :invite(:caregiver), to: :lee },
      Step { actor: :admin, does: :disable, to: :ann },
    ]
    var sent = Map<Text, Sent>()
    for step in first_steps + steps {
      (before, since) = (roster(admin), checkpoint())
      reply = attempt(step, before, sent) else continue
      expect reply.status() < 500
      (sender, address) = (address_of(step.actor.name), address_of(step.to.name))
      if is_saved(reply) and step.does is :invite(_) {
        sent[address] = Sent { sender, code: mailed_code(step.to.name, since) }
      }

      after = roster(admin)
      if edit sent.get(address) is some(it) and after.get(address) is some(person) {
        if before.get(address)?.role != person.role { it.sender = sender }
        if is_saved(reply)
            and step.does is :enable
            and not could_send(after[it.sender], person.role) {
          it.sender = sender
        }

        if person.is_disabled { it.was_disabled = true }
        if it.was_disabled { expect not accepts(it.code) }
      }

      check_lock_outs(step, before, after)
      check_invitations(step, reply, before, after, sent)
    }
  })
}

// An account goes just if it's an invitation that has lost its sender, and isn't disabled. Its link
// then fails, and the reply names it.
fn check_invitations(
  step: Step,
  reply: Reply,
  before: Map<Text, Person>,
  after: Map<Text, Person>,
  sent: Map<Text, Sent>,
) {
  for address, person in before {
    if step.does is :withdraw and address == address_of(step.to.name) { continue }
    role = after.get(address)?.role else person.role
    is_lost = person.is_invited
      and not person.is_disabled
      and not could_send(after[sent[address].sender], role)
    expect after.has(address) == not is_lost
    expect reply.contains(address) == is_lost
    if is_lost { expect not accepts(sent[address].code) }
  }
}

fn could_send(sender: Person, role: Role) -> Bool {
  not sender.is_disabled
    and (sender.role is :admin or (sender.role is :caseworker and role is :caregiver))
}

// Each address that was shut out still is, unless an admin has enabled or deleted that very one.
fn check_lock_outs(step: Step, before: Map<Text, Person>, after: Map<Text, Person>) {
  may_lift =
    before.get(address_of(step.actor.name))?.role == Role.admin and step.does is :enable | :withdraw
  for address, person in before {
    if not person.is_disabled or (may_lift and address == address_of(step.to.name)) { continue }
    expect after.get(address)?.is_disabled == true
    expect anonymous().send(Server.account.sign_in(address, "a-password")) fails _
  }
}

test "no run of steps gets around a lock-out, or has an invitation outlast its sender" (
  steps: Steps,
) {
  set_time_limit(5m)
  check_steps(steps)
}

test "nothing that a caseworker does lets a disabled caregiver in, whoever disabled them" {
  to = each(Who.ann, Who.lee)
  actions: List<Action> = [:invite(:caregiver), :set_role(:caregiver), :disable, :enable, :withdraw]
  lock_out = Step { actor: each(Actor.admin, Actor.cass), does: :disable, to }
  check_steps([lock_out] + actions.map(does => Step { actor: :cass, does, to }))
}

test "nothing that's done to an invitation's sender lifts its lock-out" {
  (to, sender) = each((Who.kit, Who.eve), (Who.lee, Who.cass))
  check_steps([
    Step { actor: :admin, does: :disable, to },
    Step { actor: :admin, does: each(Action.disable, :set_role(each(Role.all))), to: sender },
    Step { actor: :admin, does: :invite(:caregiver), to },
    Step { actor: :admin, does: :enable, to: sender },
  ])
}

test "an invitation that has outlasted its sender belongs to the admin who enables it" {
  check_steps([
    Step { actor: :admin, does: :disable, to: :lee },
    Step { actor: :admin, does: each(Action.disable, :set_role(:caregiver), :enable), to: :cass },
    Step { actor: :eve, does: :enable, to: :lee },
    Step { actor: :admin, does: :disable, to: each(Who.cass, Who.eve) },
  ])
}
