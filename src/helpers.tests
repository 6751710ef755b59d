// The helpers that scenes share, apart from the family in woodland.tests. It has no tests.
//
// `Server.FILE.NAME(…)` makes the call that the page would. A client's `send` sends it and returns
// the result, or fails as it would on the page. `post_call` returns the whole reply.
import tasks
import test_tabs { BrowserTab }
import server/scenarios {
  Call, Checkpoint, Reply, TestClient, anonymous, as_user, becomes_true, checkpoint, last_as_reply,
  wait,
}
import ./account
import ./people
import ./reset
import ./roles { Role }

// ## Accounts

pub fn address_of(name: Str) -> Text { "{name.lower_ascii().replace(" ", ".")}@example.com" }

// Returns the code in the newest mail to them, which starts with a link that ends in it.
pub fn mailed_code(name: Str, since: Checkpoint) -> Text {
  to_them: Text = "MAIL {address_of(name)}"
  expect becomes_true(20s, () => not since.outgoing_calls(to_them).is_empty())
  line = copy last_as_reply(since.outgoing_calls(to_them)).body.lines()[0]
  Text(line.cut('#').1 else panic("that's not a link"))
}

// The settings in `play` add an admin, who is `signed_in("admin")`.
pub fn signed_in(name: Str) -> TestClient {
  signing_in = Server.account.sign_in(address_of(name), "a-password")
  as_user(name).with_login(anonymous().post_call(signing_in))
}

pub fn sign_in_by_form(tab: BrowserTab, name: Str, password: Str) {
  tab.type("Email", "{name}@example.com")
  tab.type("Password", password)
  tab.click("Sign in")
}

// ## Invitations

// Returns someone whom the admin has invited, and their account's id.
pub fn invited(name: Str, role: Role = :caregiver) -> (TestClient, Text) {
  admin = signed_in("admin")
  anonymous().send(Server.reset.set_password(invite_as(admin, name, role), "a-password"))
  (signed_in(name), id_of(admin, name))
}

pub fn id_of(staff: TestClient, name: Str) -> Text {
  everyone = staff.send(Server.people.list())
  copy (everyone.first_where(it => it.name == name) else panic("not listed")).id
}

// Returns the code in the link that they're mailed.
pub fn invite_as(sender: TestClient, name: Str, role: Role) -> Text {
  since = checkpoint()
  sender.send(Server.people.invite(name, address_of(name), role))
  mailed_code(name, since)
}

pub fn accepts(code: Str) -> Bool {
  anonymous().send(Server.reset.set_password(code, "a-password")) catch e {
    expect e.code == "bad-link"
    return false
  }

  true
}

// ## Races

// Makes the calls together, and returns their replies. stet samples only a few orders of a scene,
// so each call also gets a turn at starting ahead of the others.
pub fn race(racers: [Call]) -> List<Reply> {
  (leader, head_start) = (each(0..racers.size), each(0ms, 1ms, 10ms))
  simulate(only: [], () => tasks.map_index(racers.size, i => {
    if i != leader { wait(head_start) }
    racers[i].send()
  }))
}

pub fn is_saved(reply: Reply) -> Bool { reply.status() is 200 | 204 }
