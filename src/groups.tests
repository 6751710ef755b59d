import test_tabs { css }
import server/scenarios { becomes_true, wait }
import ./caseload
import ./children
import ./helpers { invited, signed_in }
import ./main { play }
import ./woodland { Woodland, with_history }
import ./people

with scenarios

test "a caseworker adds a group, which only they and the admins see" with test_tabs {
  play(() => {
    ((cass, _), (dee, _)) = (invited("cass", :caseworker), invited("dee", :caseworker))
    tab = cass.open_tab("/")
    expect tab.is_visible("No sibling groups yet")
    tab.click("New group")
    tab.type("Group code name", "Woodland")
    tab.type("Time zone", "Chicago")
    tab.click("Add group")
    expect tab.has_text(css("form"), "Enter a time zone's name, such as America/Chicago.")
    tab.type("Time zone", "America/Chicago")
    tab.click("Add group")

    expect tab.is_visible("Woodland")
    expect signed_in("admin").send(Server.caseload.list()).size == 1
    expect dee.send(Server.caseload.list()).is_empty()
  })
}

test "a caregiver can't add a group" with test_tabs {
  play(() => {
    (ann, _) = invited("ann")
    expect not ann.open_tab("/").is_visible("New group")
    adding = Server.groups.add(Details { name: "Mine", interval: 7, zone: "UTC" })
    expect ann.send(adding) fails e and e.message == "Only a caseworker can add a sibling group."
  })
}

test "the caseworker changes a group's settings, and a caregiver can't" with test_tabs {
  play(() => {
    Woodland { id, cass, ann, .. } = Woodland()
    tab = cass.open_tab("/groups/{id}/family")
    tab.click("Group settings")
    tab.type("Days between visits", "30")
    tab.click("Save")
    expect tab.is_visible("Visits every 30 days · Caseworker: Cass")

    seen = ann.send(Server.groups.heading(id)).details
    changing = Server.groups.change(id, Edit.of(seen, Details { ..seen, interval: 365 }))
    expect ann.send(changing) fails e and e.message == "Only the group's caseworker can do that."

    // Her only buttons are those that sort the table.
    expect ann.open_tab("/groups/{id}/family").texts(css("section button"))
      == ["Pair", "Arrangement"]
  })
}

// It's March 1 in the family's zone, and still February 28 in Hawaii.
test "a new time zone never leaves a child's move in the future, where it blocks the next one" {
  play(() => {
    family = Woodland()
    family.move("Hare", "Birch", "03-01")
    family.change_zone("Pacific/Honolulu") catch e { expect e.kind is :invalid }
    today = family.cass.send(Server.groups.heading(family.id)).today
    family.cass.send(Server.children.move(family.id, Seen.of(family.child("Hare")), none, today))
  })
}

test "the zone can move west once the day of the latest visit, move or change has begun there" {
  play(() => {
    family = Woodland()
    match each("visit", "move", "change") {
      "visit" => family.log("03-01", ["Fox", "Otter"])
      "move" => family.move("Hare", "Birch", "03-01")
      else => family.keep_apart("Fox", "Hare")
    }

    expect family.change_zone("Pacific/Honolulu") fails e
      and e.message.contains("hasn't begun there")
    wait(1h)
    family.change_zone("Pacific/Honolulu")
  })
}

test "a new zone also waits for the day of an interval that's saved with it" {
  play(() => {
    family = Woodland()
    both = Details { name: "Woodland", interval: 7, zone: "Pacific/Honolulu" }
    expect family.change_details(it => { it = both }) fails e
      and e.message.contains("hasn't begun there")
    expect family.change_details(it => { it = both }, since: "02-28").interval == 7
  })
}

test "a group that's handed over is the new caseworker's alone" with test_tabs {
  play(() => {
    family = Woodland()
    Woodland { id, cass, ann, .. } = family
    (dee, dee_id) = invited("Dee", :caseworker)
    expect dee.send(Server.groups.hand_over(id, dee_id)) fails e and e.kind is :not_found
    expect ann.send(Server.groups.hand_over(id, dee_id)) fails e and e.kind is :forbidden
    expect cass.send(Server.groups.hand_over(id, family.id_of("Ann"))) fails e
      and e.message == "Choose a caseworker who can sign in."

    tab = cass.open_tab("/groups/{id}/family")
    tab.click("Hand over")
    tab.type("New caseworker", "Dee (dee@example.com)")
    tab.click("Hand it over")
    expect tab.is_visible("No sibling groups yet")
    expect dee.send(Server.groups.heading(id)).may_manage
  })
}

test "a group can't be handed to a caseworker who is disabled, or only invited" {
  play(() => {
    (family, admin, (_, dee_id)) = (Woodland(), signed_in("admin"), invited("Dee", :caseworker))
    _ = admin.send(Server.people.set_disabled(dee_id, true))
    admin.send(Server.people.invite("Eve", "eve@example.com", :caseworker))
    unfit = admin.send(Server.people.list()).filter(person => person.name is "Dee" | "Eve")
    expect unfit.size == 2
    for person in unfit {
      expect family.cass.send(Server.groups.hand_over(family.id, person.id)) fails e
        and e.message == "Choose a caseworker who can sign in."
    }
  })
}

test "a caseworker who is demoted loses their groups" {
  play(() => {
    family = Woodland()
    _ = signed_in("admin").send(Server.people.set_role(family.id_of("Cass"), :caregiver))
    expect family.cass.send(Server.groups.heading(family.id)) fails e and e.kind is :not_found
  })
}

test "deleting a group takes its name, and clears it from other screens" with test_tabs {
  play(() => {
    Woodland { id, cass, ann, .. } = with_history()
    expect ann.send(Server.groups.delete(id, "Woodland")) fails e and e.kind is :forbidden
    (tab, other) = (cass.open_tab("/groups/{id}/family"), ann.open_tab("/groups/{id}/visits"))
    tab.click("Delete group")
    tab.type("Type the group's code name", "Wood")
    tab.click("Delete for good")
    expect tab.is_visible("That isn't this group's code name.")
    tab.type("Type the group's code name", "Woodland")
    tab.click("Delete for good")
    expect tab.is_visible("No sibling groups yet")
    expect becomes_true(15s, () => not other.has_text(css("body"), "Otter"))
    expect other.is_visible("That isn't one of your sibling groups.")
  })
}
