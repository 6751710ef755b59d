import test_tabs { BrowserTab, css }
import server/scenarios
import ./examples { day }
import ./helpers { is_saved, race }
import ./main { play }
import ./pairs { Terms }
import ./woodland { Woodland }

with scenarios

const apart = Terms { is_apart: true }
const together = Terms { is_apart: false }
const too_early = "That's before this setting's previous change. Enter its day or a later one."
const too_late = "That day hasn't come yet. Enter today or an earlier day."

test "a change's day has come, and isn't before that setting's previous change" {
  play(() => {
    family = Woodland()
    expect family.keep_apart("Fox", "Hare", since: "03-02") fails e and e.message == too_late
    family.keep_apart("Fox", "Hare", since: "02-10")
    expect family.lift_order("Hare", "Fox", since: "02-09") fails e and e.message == too_early
    expect family.ann.send(Server.pairs.kept_apart(family.id)).size == 1
    family.lift_order("Hare", "Fox", since: "02-10")

    expect family.change_interval(7, since: "03-02") fails e and e.message == too_late
    family.change_interval(7, since: "02-01")
    expect family.change_interval(10, since: "01-31") fails e and e.message == too_early
  })
}

test "each setting has its own previous change, and one that's left as it was has no new one" {
  play(() => {
    family = Woodland()
    family.keep_apart("Fox", "Hare", since: "02-20")
    family.keep_apart("Fox", "Otter", since: "02-15")
    family.change_own_interval("Fox", "Hare", 7, since: "02-10")
    family.change_interval(14, since: "03-01")
    family.change_interval(30, since: "02-05")

    // This changes both of their settings, and is too early for one.
    expect family.change_terms("Fox", "Hare", it => { it = together }, since: "02-15") fails e
      and e.message == too_early
  })
}

test "both forms ask for the day, and offer today" with test_tabs {
  play(() => {
    family = Woodland()
    tab = family.cass.open_tab("/groups/{family.id}/family")
    (button, field) = each(
      ("Change Fox and Hare", "Days between their visits"),
      ("Group settings", "Days between visits"),
    )
    tab.click(button)
    expect tab.value("Took effect on") == "2027-03-01"
    tab.type(field, "7")
    tab.type("Took effect on", "2027-02-10")
    tab.click("Save")

    tab.click(button)
    tab.type(field, "10")
    tab.type("Took effect on", "2027-02-09")
    tab.click("Save")
    expect tab.has_text(css("form"), too_early)
    tab.type("Took effect on", "2027-02-10")
    tab.click("Save")
    expect tab.count(css("form")) == 0
  })
}

fn rows(tab: BrowserTab) -> List<Text> {
  tab.texts(css(".changes td")).chunks(4).map(row => row.filter(cell => cell != "").join(" | "))
}

test "the Family tab lists the changes, and offers the caseworker each setting's latest"
    with test_tabs {
  play(() => {
    family = Woodland()
    expect not family.cass.open_tab("/groups/{family.id}/family").is_visible("Changes")
    family.keep_apart("Hare", "Fox")
    family.change_interval(7, since: "02-01")
    family.change_interval(30, since: "02-01")
    both = Terms { is_apart: true, interval: 10 }
    family.change_terms("Wren", "Otter", it => { it = both }, since: "01-10")
    family.change_terms("Otter", "Wren", it => { it = together }, since: "02-10")
    family.move("Hare", none, "03-01")
    expected: List<Text> = [
      "Mar 1, 2027 | Fox and Hare | Kept apart | Correct day",
      "Feb 10, 2027 | Wren and Otter | Meet as often as the group (was every 10 days) | Correct day",
      "Feb 10, 2027 | Wren and Otter | No longer kept apart | Correct day",
      "Feb 1, 2027 | The group | Meet every 30 days (was every week) | Correct day",
      "Feb 1, 2027 | The group | Meet every week (was every 2 weeks)",
      "Jan 10, 2027 | Wren and Otter | Meet every 10 days (was as often as the group)",
      "Jan 10, 2027 | Wren and Otter | Kept apart",
    ]
    expect rows(family.cass.open_tab("/groups/{family.id}/family")) == expected
    expect rows(family.ann.open_tab("/groups/{family.id}/family"))
      == expected.map(row => row.replace(" | Correct day", ""))
  })
}

test "the caseworker corrects a change's day, within the same limits" with test_tabs {
  play(() => {
    family = Woodland()
    family.keep_apart("Fox", "Hare", since: "01-10")
    family.lift_order("Fox", "Hare", since: "02-10")
    tab = family.cass.open_tab("/groups/{family.id}/family")
    tab.click("Correct day for Fox and Hare: No longer kept apart")
    for (typed, refusal) in [("2027-03-02", too_late), ("2027-01-09", too_early)] {
      tab.type("Took effect on", typed)
      tab.click("Save")
      expect tab.has_text(css("form"), refusal)
    }

    tab.type("Took effect on", "2027-01-10")
    tab.click("Save")
    expect rows(tab) == [
      "Jan 10, 2027 | Fox and Hare | No longer kept apart | Correct day",
      "Jan 10, 2027 | Fox and Hare | Kept apart",
    ]
  })
}

test "only a setting's latest change is corrected, by the caseworker, from a fresh screen" {
  play(() => {
    family = Woodland()
    Woodland { id, cass, ann, .. } = family
    family.change_interval(7, since: "01-10")
    family.change_interval(30, since: "02-10")
    expect family.correct_day(0, "01-05") fails e and e.message.contains("Only its latest change")

    sooner = Edit.of(day("02-10"), day("02-01"))
    expect ann.send(Server.changes.correct_day(id, 1, sooner)) fails e and e.kind is :forbidden
    expect cass.send(Server.changes.correct_day(id, each(-1, 2), sooner)) fails e
      and e.kind is :not_found
    family.correct_day(1, "02-20")
    expect cass.send(Server.changes.correct_day(id, 1, sooner)) fails e
      and e.code == "changed_elsewhere"
  })
}

test "a correction that races the setting's next change never puts them out of order" {
  play(() => {
    family = Woodland()
    Woodland { id, cass, .. } = family
    family.keep_apart("Fox", "Hare", since: "02-01")
    lifting = Edit.of(apart, together)
    [corrected, lifted] = race([
      cass.new_call(Server.changes.correct_day(id, 0, Edit.of(day("02-01"), day("02-20")))),
      cass.new_call(
        Server.pairs.change(id, family.pair("Fox", "Hare"), lifting, since: day("02-10"))
      ),
    ]) else panic("there are two")

    days = cass.send(Server.changes.list(id)).map(change => Int(change.since.day))
    if is_saved(corrected) {
      expect days == [20] and lifted.contains("previous change")
    } else {
      expect days == [10, 1] and is_saved(lifted) and corrected.contains("changed again")
    }
  })
}
