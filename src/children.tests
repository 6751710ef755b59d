import test_tabs { css }
import server/scenarios
import ./caseload
import ./examples { day }
import ./main { play }
import ./woodland { Woodland }

with scenarios

test "a caregiver sees the group only while one of its children lives with them" {
  play(() => {
    family = Woodland()
    family.move("Fox", "Cedar", "02-01")
    expect family.ann.send(Server.caseload.list()).size == 1

    family.move("Wren", each(some("Cedar"), none), "02-01")
    expect family.ann.send(Server.caseload.list()).is_empty()
    expect family.ann.send(Server.children.list(family.id)) fails e and e.kind is :not_found

    family.move("Wren", "Maple", "02-02")
    expect family.ann.send(Server.children.list(family.id)).size == 4
  })
}

test "a caregiver can't add, correct or move a child" {
  play(() => {
    family = Woodland()
    Woodland { id, ann, .. } = family
    (hare, maple, today) = (family.child("Hare"), family.id_of("Maple"), day("03-01"))
    change = Edit.of(hare.details, ChildDetails { ..hare.details, home_id: maple })
    expect ann.send(Server.children.add(id, maple, "Mole", today)) fails e and e.kind is :forbidden
    expect ann.send(Server.children.correct(id, hare.id, change)) fails e and e.kind is :forbidden
    expect ann.send(Server.children.move(id, Seen.of(hare), maple, today)) fails e
      and e.kind is :forbidden
  })
}

test "a move is refused if it's in the future, out of order, to the same home or out of date" {
  play(() => {
    family = Woodland()
    seen = Seen.of(family.child("Fox"))
    family.move("Fox", "Birch", "02-10")
    expect family.move("Fox", "Cedar", "03-02") fails e and e.message.contains("hasn't come yet")
    expect family.move("Fox", "Cedar", "02-09") fails e and e.message.contains("previous stay")
    expect family.move("Fox", "Birch", "02-11") fails e and e.message.contains("is already")
    expect family.cass.send(Server.children.move(family.id, seen, none, day("03-01"))) fails e
      and e.code == "changed_elsewhere"
  })
}

test "a child needs a name of their own and one of the group's homes, and there's room for 20" {
  play(() => {
    family = Woodland()
    Woodland { id, cass, .. } = family
    (maple, today) = (family.id_of("Maple"), day("03-01"))
    expect cass.send(Server.children.add(id, maple, "fox", today)) fails e
      and e.message.contains("already used")
    expect cass.send(Server.children.add(id, "elsewhere", "Mole", today)) fails e
      and e.message == "That home has been removed."
    for number in 5..=20 {
      _ = cass.send(Server.children.add(id, maple, "Mole {number}", today))
    }

    expect cass.send(Server.children.add(id, maple, "Vole", today)) fails e
      and e.message == "A group can have up to 20 children."
  })
}

test "the caseworker adds a child, corrects them, moves them and records that they left"
    with test_tabs {
  play(() => {
    family = Woodland()
    tab = family.cass.open_tab("/groups/{family.id}/family")
    listing = css(".home h3, .home b")
    tab.click("Add a child to Birch")
    tab.type("Code name", "Mool")
    tab.type("Living there since", "2027-02-01")
    tab.click("Save")
    tab.click("Edit Mool")
    tab.type("Code name", "Mole")
    tab.click("Save")
    expect tab.texts(listing).join(" ") == "Maple Fox Wren Birch Otter Mole Cedar Hare"
    expect tab.is_visible("Since Feb 1, 2027")

    tab.click("Move Mole")
    tab.type("Moved to", "Cedar")
    tab.click("Record move")
    expect tab.texts(listing).join(" ") == "Maple Fox Wren Birch Otter Cedar Hare Mole"
    expect tab.is_visible("Since Mar 1, 2027")

    tab.click("Move Mole")
    tab.type("Moved to", "No home: left the group")
    tab.click("Record move")
    expect tab.texts(listing).join(" ").ends_with("Cedar Hare Left the group Mole")
  })
}
