import test_tabs { css }
import server/scenarios { wait }
import ./group { Interval }
import ./main { play }
import ./woodland { Woodland, with_history }
import ./plans

with scenarios

test "the proposal says whom it's for, who would come, and who can't" with test_tabs {
  play(() => {
    var family = with_history()

    // Mole is overdue with Fox, Wren and Hare, but wouldn't meet Fox.
    family.add_child("Mole", "Birch", since: "02-01")
    tab = family.bo.open_tab("/groups/{family.id}")
    expect tab.texts(css(".guests b")) == ["Wren", "Otter", "Hare", "Mole"]
    expect tab.texts(css(".proposal h2, .proposal h2 ~ p")) == [
      "Bring Wren and Hare together",
      "They're the most overdue. Meeting on Saturday, Mar 6 would catch up 4 of the 5 overdue pairs.",
      "Without Fox, who is kept apart from Hare.",
    ]
  })
}

test "it's for the next pair due if none is overdue, and there's none for one household"
    with test_tabs {
  play(() => {
    family = Woodland()
    family.log("02-20", ["Fox", "Wren", "Otter", "Hare"])
    family.log("02-27", ["Fox", "Otter", "Hare"])
    tab = family.ann.open_tab("/groups/{family.id}")
    expect tab.is_visible("Bring Wren and Otter together")
    expect tab.has_text(css(".proposal"), "Nobody is overdue")

    for name in ["Otter", "Hare"] { family.move(name, "Maple", "03-01") }
    tab.reload()
    expect tab.is_visible("None is needed")
  })
}

test "it says if its pair is the only one overdue, or if it would catch up all" with test_tabs {
  play(() => {
    family = Woodland()
    tab = family.ann.open_tab("/groups/{family.id}")
    expect tab.texts(css(".proposal h2 + p"))
      == ["They're the most overdue. Meeting on Saturday, Mar 6 would catch up every overdue pair."]
    family.log("02-27", ["Fox", "Wren", "Otter"])
    family.log("02-28", ["Fox", "Otter", "Hare"])
    tab.reload()
    expect tab.texts(css(".proposal h2, .proposal h2 + p")) == [
      "Bring Wren and Hare together",
      "They're the only overdue pair. They could meet on Saturday, Mar 6.",
    ]
  })
}

test "its pair is said to meet only at a plan that stands, is to come and has them both"
    with test_tabs {
  play(() => {
    family = with_history()
    family.plan("03-01", ["Wren", "Hare"])
    family.plan("03-03", ["Wren", "Otter"])
    family.plan("03-04", ["Otter", "Hare"])
    family.plan("03-05", ["Wren", "Hare"])
    last = copy family.ann.send(Server.plans.list(family.id))[3]
    family.ann.send(Server.plans.call_off(family.id, last.id))
    family.plan("03-07", ["Wren", "Hare"])
    wait(24h)
    tab = family.bo.open_tab("/groups/{family.id}")
    expect tab.texts(css(".proposal h2, .next-step .status"))
      == ["Bring Wren and Hare together", "They meet on Sunday, Mar 7"]
  })
}

test "siblings who have just met are proposed a later day, and that can be planned" with test_tabs {
  play(() => {
    (met_on, interval, suggested): (Str?, Interval, Str) = each(
      (some("03-06"), 1, "Sunday, Mar 7"),
      (some("03-06"), 3, "Tuesday, Mar 9"),
      (some("03-06"), 6, "Friday, Mar 12"),
      (some("03-06"), 7, "Saturday, Mar 13"),
      (some("03-06"), 14, "Saturday, Mar 20"),
      (some("03-05"), 3, "Saturday, Mar 6"),
      (none, 3, "Saturday, Mar 6"),
    )
    family = Woodland()
    wait(24h * 5)
    family.change_interval(interval, since: "03-06")
    if met_on is some(date) { family.log(date, ["Fox", "Wren", "Otter", "Hare"]) }
    tab = family.ann.open_tab("/groups/{family.id}")
    outcome = if met_on is none { "catch up every overdue pair" } else { "keep them on time" }
    expect tab.has_text(css(".proposal"), "Meeting on {suggested} would {outcome}.")

    tab.click("Plan this gathering")
    tab.click("Save plan")
    expect tab.texts(css(".plans .stack > *"))
      == ["Fox, Wren, Otter, and Hare", suggested, "Planned by Ann"]
  })
}
