import test_tabs { css }
import server/scenarios
import ./caseload
import ./main { play }
import ./woodland { Woodland }

with scenarios

test "a caregiver who is taken off a home loses sight of the group" {
  play(() => {
    family = Woodland()
    birch = copy family.bo.send(Server.homes.list(family.id))[1]
    expect birch.caregivers == ["Bo"]
    change = Edit.of(birch.details, HomeDetails { name: "Birch" })
    _ = family.cass.send(Server.homes.change(family.id, birch.id, change))

    expect family.bo.send(Server.caseload.list()).is_empty()
    expect family.bo.send(Server.homes.list(family.id)) fails e and e.kind is :not_found
  })
}

test "a caregiver can't add, change or remove a home" {
  play(() => {
    Woodland { id, ann, .. } = Woodland()
    maple = copy ann.send(Server.homes.list(id))[0]
    oak = HomeDetails { name: "Oak" }
    expect ann.send(Server.homes.add(id, oak)) fails e and e.kind is :forbidden
    expect ann.send(Server.homes.change(id, maple.id, Edit.of(maple.details, oak))) fails e
      and e.kind is :forbidden
    expect ann.send(Server.homes.remove(id, Seen.of(maple))) fails e and e.kind is :forbidden
  })
}

test "a home needs a name of its own, and caregivers who exist" {
  play(() => {
    Woodland { id, cass, .. } = Woodland()
    expect cass.send(Server.homes.add(id, HomeDetails { name: " MAPLE" })) fails e
      and e.message == "That code name is already used in this group."
    expect cass.send(Server.homes.add(id, HomeDetails {
      name: "Oak",
      caregiver_ids: ["x"],
    })) fails e and e.message == "One of those caregivers no longer has an account."
  })
}

test "a home can be removed only if no child has lived there" {
  play(() => {
    family = Woodland()
    Woodland { id, cass, .. } = family
    _ = cass.send(Server.homes.add(id, HomeDetails { name: "Oak" }))
    family.move("Hare", "Birch", "02-01")
    [_, _, cedar, oak] = cass.send(Server.homes.list(id)) else panic("there are four")
    expect cass.send(Server.homes.remove(id, Seen.of(cedar))) fails e
      and e.message.contains("stays on record")
    cass.send(Server.homes.remove(id, Seen.of(oak)))
    expect cass.send(Server.homes.list(id)).map(home => home.id)
      == family.ids_of(["Maple", "Birch", "Cedar"])
  })
}

test "the caseworker adds a home with its caregiver, renames it and removes it" with test_tabs {
  play(() => {
    family = Woodland()
    tab = family.cass.open_tab("/groups/{family.id}/family")
    tab.click("Add a home")
    tab.type("Home code name", "Oak")
    tab.type("Caregivers", "bo@")
    tab.click(css("[role=option]"))
    tab.click("Save")
    expect tab.texts(css(".home hgroup p")) == ["Ann", "Bo", "No caregiver listed", "Bo"]

    tab.click("Edit Oak")
    tab.type("Home code name", "Elm")
    tab.click("Save")
    expect tab.texts(css(".home hgroup p")) == ["Ann", "Bo", "No caregiver listed", "Bo"]
    expect not tab.is_visible("Remove Maple")
    tab.click("Remove Elm")
    expect tab.texts(css(".home h3")) == ["Maple", "Birch", "Cedar"]
  })
}
