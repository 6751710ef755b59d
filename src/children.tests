import test_tabs { css }
import server/scenarios
import ../share/period { Period }
import ./caseload
import ./examples { day }
import ./main { play }
import ./pair_record { Counts }
import ./report
import ./woodland { Woodland }

with scenarios

test "a caregiver sees the group only while one of its children lives with them" {
  play(() => {
    family = Woodland()
    family.move("Fox", "Cedar", "02-01")
    expect family.ann.send(Server.caseload.list()).size == 1

    family.move("Wren", each(some("Cedar"), none), "02-01")
    expect family.ann.send(Server.caseload.list()).is_empty()
    expect family.ann.send(Server.children.list(family.id)) fails e and e.kind is :not_found

    family.move("Wren", "Maple", "02-02")
    expect family.ann.send(Server.children.list(family.id)).size == 4
  })
}

test "a caregiver can't add, correct or move a child" {
  play(() => {
    family = Woodland()
    Woodland { id, ann, .. } = family
    (hare, maple, today) = (family.child("Hare"), family.id_of("Maple"), day("03-01"))
    change = Edit.of(hare.details, ChildDetails { ..hare.details, home_id: maple })
    expect ann.send(Server.children.add(id, maple, "Mole", today)) fails e and e.kind is :forbidden
    expect ann.send(Server.children.correct(id, hare.id, change)) fails e and e.kind is :forbidden
    expect ann.send(Server.children.move(id, Seen.of(hare), maple, today)) fails e
      and e.kind is :forbidden
  })
}

test "a move is refused if it's in the future, out of order, to the same home or out of date" {
  play(() => {
    family = Woodland()
    seen = Seen.of(family.child("Fox"))
    family.move("Fox", "Birch", "02-10")
    expect family.move("Fox", "Cedar", "03-02") fails e and e.message.contains("hasn't come yet")
    expect family.move("Fox", "Cedar", "02-09") fails e and e.message.contains("previous stay")
    expect family.move("Fox", "Birch", "02-11") fails e and e.message.contains("is already")
    expect family.cass.send(Server.children.move(family.id, seen, none, day("03-01"))) fails e
      and e.code == "changed_elsewhere"
  })
}

test "a child needs a name of their own and one of the group's homes, and there's room for 20" {
  play(() => {
    family = Woodland()
    Woodland { id, cass, .. } = family
    (maple, today) = (family.id_of("Maple"), day("03-01"))
    expect cass.send(Server.children.add(id, maple, "fox", today)) fails e
      and e.message.contains("already used")
    expect cass.send(Server.children.add(id, "elsewhere", "Mole", today)) fails e
      and e.message == "That home has been removed."
    for number in 5..=20 {
      _ = cass.send(Server.children.add(id, maple, "Mole {number}", today))
    }

    expect cass.send(Server.children.add(id, maple, "Vole", today)) fails e
      and e.message == "A group can have up to 20 children."
  })
}

test "the caseworker adds a child, corrects them, moves them and records that they left"
    with test_tabs {
  play(() => {
    family = Woodland()
    tab = family.cass.open_tab("/groups/{family.id}/family")
    listing = css(".home h3, .home b")
    tab.click("Add a child to Birch")
    tab.type("Code name", "Mool")
    tab.type("Living there since", "2027-02-01")
    tab.click("Save")
    tab.click("Edit Mool")
    tab.type("Code name", "Mole")
    tab.click("Save")
    expect tab.texts(listing).join(" ") == "Maple Fox Wren Birch Otter Mole Cedar Hare"
    expect tab.is_visible("Since Feb 1, 2027")

    tab.click("Move Mole")
    tab.type("Moved to", "Cedar")
    tab.click("Record move")
    expect tab.texts(listing).join(" ") == "Maple Fox Wren Birch Otter Cedar Hare Mole"
    expect tab.is_visible("Since Mar 1, 2027")

    tab.click("Move Mole")
    tab.type("Moved to", "No home: left the group")
    tab.click("Record move")
    expect tab.texts(listing).join(" ").ends_with("Cedar Hare Left the group Mole")
  })
}

// ## Edit and Move

// Hare's pairs in the report for January 1 to March 1, with Fox, Wren and Otter in some order.
fn hares_pairs(family: Woodland) -> List<Counts> {
  period = Period { first: day("01-01"), last: day("03-01") }
  pairs = family.cass.send(Server.report.of_group(family.id, period)).pairs
  pairs.filter(pair => pair.names.ends_with("Hare")).map(pair => pair.counts)
}

fn expect_hares_days(family: Woodland, overdue: Int, not_in_group: Int) {
  expect hares_pairs(family).map(it => (it.overdue, it.not_both_in_group))
    == List.filled(3, (overdue, not_in_group))
}

test "Edit refuses no home, or another home from a later day, and the child's history stays" {
  play(() => {
    family = Woodland()
    before = family.child("Hare")
    for (home, since) in [
      (none, "2026-12-20"),
      (none, "01-01"),
      (none, "02-28"),
      (none, "03-02"),
      (some("Birch"), "01-02"),
      (some("Birch"), "02-28"),
    ] {
      expect family.correct_stay("Hare", home, since) fails e and e.message.contains("use Move")
      expect family.child("Hare") == before
      expect_hares_days(family, 45, 0)
    }
  })
}

test "a leaving by Move keeps the days before it, unless it's dated the day they were listed" {
  play(() => {
    (family, since) = (Woodland(), each("02-28", "01-01"))
    family.move("Hare", none, since)
    if since == "02-28" {
      expect_hares_days(family, 43, 2)
    } else {
      expect hares_pairs(family).is_empty()
    }
  })
}

test "Edit can change the home, or the day, or both if the day is earlier" {
  play(() => {
    family = Woodland()
    (home, since, overdue, not_in_group, same_home) = each(
      ("Birch", "01-01", [45, 45, 0], 0, [0, 0, 60]),
      ("Cedar", "01-15", [31, 31, 31], 14, [0, 0, 0]),
      ("Birch", "2026-12-20", [45, 45, 0], 0, [0, 0, 60]),
    )
    family.correct_stay("Hare", home, since)
    saved = family.child("Hare").details
    expect saved.home_id == family.id_of(home) and saved.since == day(since)
    expect hares_pairs(family).map(it => (it.overdue, it.not_both_in_group, it.same_home))
      == List.filled_by(3, at => (overdue[at], not_in_group, same_home[at]))
  })
}

test "a child who left comes back by Move, and by Edit only if the leaving was a mistake" {
  play(() => {
    family = Woodland()
    family.move("Hare", none, "02-09")
    expect family.correct_stay("Hare", "Cedar", "02-28") fails e and e.message.contains("use Move")
    if each(true, false) {
      family.move("Hare", "Cedar", "02-28")
      expect_hares_days(family, 26, 19)
    } else {
      family.correct_stay("Hare", "Cedar", "02-09")
      expect_hares_days(family, 45, 0)
    }
  })
}

test "the Edit form has \"No home\" only for a child who has left, and says when to use Move"
    with test_tabs {
  play(() => {
    family = Woodland()
    tab = family.cass.open_tab("/groups/{family.id}/family")
    tab.click("Edit Hare")
    expect tab.texts(css("dialog option")) == ["Maple", "Birch", "Cedar"]
    tab.type("Home", "Birch")
    tab.type("Since", "2027-02-28")
    tab.click("Save")
    expect tab.has_text(css(".form-error"), "use Move")
    tab.click("Cancel")

    family.move("Hare", none, "02-09")
    tab.reload()
    tab.click("Edit Hare")
    expect tab.texts(css("dialog option")) == ["Maple", "Birch", "Cedar", "No home: left the group"]
    tab.type("Code name", "Leveret")
    tab.type("Since", "2027-02-12")
    tab.click("Save")
    expect tab.texts(css(".departed b, .departed small")) == ["Leveret", "Since Feb 12, 2027"]
  })
}
