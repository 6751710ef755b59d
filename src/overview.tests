import test_tabs { BrowserTab, css }
import server/scenarios { becomes_true, wait }
import ./main { play }
import ./visits
import ./woodland { Woodland, in_four_homes, in_three_homes, with_history }

with scenarios

fn clock_rows(tab: BrowserTab) -> List<Text> {
  tab.texts(css(".clocks td")).chunks(5).map(row => row.filter(cell => cell != "").join(" | "))
}

test "every pair's clock is listed, with the most overdue first" with test_tabs {
  play(() => {
    family = with_history()
    tab = family.bo.open_tab("/groups/{family.id}")
    expect clock_rows(tab) == [
      "Wren and Hare | 45 days overdue | Jan 15, 2027 | No visit logged since Jan 1, 2027 | every 2 weeks",
      "Otter and Hare | 26 days overdue | Feb 3, 2027 | Jan 20, 2027 | every 2 weeks",
      "Wren and Otter | Due in 2 days | Mar 3, 2027 | Feb 24, 2027 | every week",
      "Fox and Otter | Due in 12 days | Mar 13, 2027 | Feb 27, 2027 | every 2 weeks",
      "Fox and Wren | Share a home",
      "Fox and Hare | Kept apart",
    ]
    expect tab.attribute(css(".is-due_soon .used"), "stroke-dasharray") == "72 100"
  })
}

test "the drawing joins each pair by its own kind of line" with test_tabs {
  play(() => {
    family = with_history()
    tab = family.bo.open_tab("/groups/{family.id}")
    expect tab.texts(css(".line-label")) == ["45d late", "26d late", "in 2d", "in 12d"]
    joined = ["same_home", "kept_apart", "due_soon", "on_track"].map(status => {
      "{child_at_end(tab, status, 1)} {child_at_end(tab, status, 2)}"
    })

    expect joined == ["Fox Wren", "Fox Hare", "Wren Otter", "Fox Otter"]
  })
}

fn child_at_end(tab: BrowserTab, status: Str, end: Int) -> Text {
  line = css(".pair-ring line.is-{status}")
  (x, y) = (tab.attribute(line, "x{end}") else "", tab.attribute(line, "y{end}") else "")
  tab.texts(css("[transform='translate({x} {y})'] .name")).join("")
}

test "logging a visit resets only the clocks of those who both came" with test_tabs {
  play(() => {
    family = with_history()
    tab = family.bo.open_tab("/groups/{family.id}")
    tab.click("Log a visit")
    for name in ["Otter", "Hare"] { tab.click(name) }
    tab.click("Save visit")
    expect clock_rows(tab)[0].starts_with("Wren and Hare | 45 days overdue")
    expect clock_rows(tab)[1].starts_with("Wren and Otter | Due in 2 days")
    expect clock_rows(tab)[3].starts_with("Otter and Hare | Due in 14 days")
  })
}

test "an open screen follows a move, and the turn of the day" with test_tabs {
  play(() => {
    family = with_history()
    wait(14h + 58m)
    tab = family.bo.open_tab("/groups/{family.id}")
    family.move("Wren", "Cedar", "02-26")
    expect becomes_true(15s, () => clock_rows(tab).has("Wren and Hare | Share a home"))
    expect clock_rows(tab)[2]
      == "Fox and Wren | Due in 11 days | Mar 12, 2027 | Shared a home until Feb 26, 2027 | every 2 weeks"
    wait(3m)
    expect clock_rows(tab)[2].starts_with("Fox and Wren | Due in 10 days")
  })
}

test "the child who has missed the most is pointed out, with everyone's record" with test_tabs {
  play(() => {
    var family = with_history()
    family.add_child("Mole", "Birch", since: "02-25")
    tab = family.ann.open_tab("/groups/{family.id}")
    expect tab.texts(css(".spotlight h2, .spotlight h2 ~ p")) == [
      "Hare has missed the most",
      "Hare missed 3 of 4 gatherings, and last came on Jan 20, 2027. A sibling they were kept apart from was at 2 of those missed.",
    ]
    expect tab.texts(css(".left-out .name")) == ["Hare"]
    expect tab.texts(css(".record b")) == ["Hare", "Fox", "Wren", "Mole", "Otter"]
    expect tab.texts(css(".record small"))
      == ["Missed 3 of 4", "Missed 2 of 4", "Missed 2 of 4", "Missed 1 of 1", "Missed 0 of 4"]
    expect tab.texts(css(".record:first-child .mark")) == [
      "Jan 20: Came",
      "Feb 10: Missed",
      "Feb 24: Missed, kept apart from someone there",
      "Feb 27: Missed, kept apart from someone there",
    ]
  })
}

test "nobody is singled out with no visits or with full ones, and a tie names both" with test_tabs {
  play(() => {
    family = Woodland()
    tab = family.ann.open_tab("/groups/{family.id}")
    expect tab.texts(css(".spotlight h2")) == ["No gatherings to count yet"]
    family.log("02-01", ["Fox", "Wren", "Otter", "Hare"])
    tab.reload()
    expect tab.texts(css(".spotlight h2")) == ["Nobody has missed more than the others"]
    family.log("02-02", ["Fox", "Otter"])
    tab.reload()
    expect tab.texts(css(".spotlight h2")) == ["Wren and Hare have missed the most"]
  })
}

test "the links and tabs lead from the list to each of a group's screens" with test_tabs {
  play(() => {
    tab = with_history().bo.open_tab("/")
    tab.click("Woodland")
    tab.click("Visits")
    expect tab.count(css(".visits b")) == 4
    tab.click("Family")
    expect tab.is_visible("Homes and children")
    tab.click("Overview")
    expect tab.is_visible("Every pair's clock")
  })
}

test "of two pairs who tie, the proposal's is listed first" with test_tabs {
  play(() => {
    family = Woodland()
    family.log("02-20", ["Fox", "Otter"])
    tab = family.ann.open_tab("/groups/{family.id}")
    expect tab.is_visible("Bring Wren and Hare together")
    expect clock_rows(tab)[0].starts_with("Wren and Hare")
  })
}

test "a flagged visit is announced, and is at the top of the log" with test_tabs {
  play(() => {
    family = with_history()
    contact = family.visit("01-05", ["Fox", "Hare"])
    family.ann.send(Server.visits.log(family.id, contact, confirms_contact: true))
    tab = family.cass.open_tab("/groups/{family.id}")
    tab.click("1 flagged visit awaiting review")
    expect tab.texts(css(".visits b"))[0] == "Fox and Hare"
  })
}

test "a pair is on track, due soon for three days, due, and overdue the day after" with test_tabs {
  play(() => {
    family = Woodland()
    family.log("02-14", ["Fox", "Otter"])
    family.log("02-15", ["Fox", "Hare"])
    family.log("02-16", ["Wren", "Otter"])
    family.log("02-18", ["Wren", "Hare"])
    family.log("02-19", ["Otter", "Hare"])
    tab = family.bo.open_tab("/groups/{family.id}")
    expect tab.texts(css(".clock-cell.is-overdue")) == ["1 day overdue"]
    expect tab.texts(css(".clock-cell.is-due_soon"))
      == ["Due today", "Due tomorrow", "Due in 3 days"]
    expect tab.texts(css(".clock-cell.is-on_track")) == ["Due in 4 days"]
    expect tab.texts(css(".line-label")) == ["1d late", "today", "in 1d", "in 3d", "in 4d"]
    expect tab.attribute(css(".pair-ring"), "aria-label")
      == "A line for each pair. Overdue: 1 of 6."
    expect tab.attribute(css(".is-overdue .used"), "stroke-dasharray") == "100 100"
  })
}

test "the dots are the ten latest gatherings, and each child who ties gets their story"
    with test_tabs {
  play(() => {
    var family = Woodland()
    family.log("02-01", ["Fox", "Wren", "Otter", "Hare"])
    family.log("02-02", ["Wren", "Otter"])
    family.log("02-03", ["Wren", "Hare"])
    for number in 4..=11 { family.log("02-{number.zero_pad(2)}", ["Wren", "Otter"]) }
    family.log("02-12", ["Fox", "Otter"])
    family.keep_apart("Fox", "Hare", since: "01-01")

    // Mole came after all of those.
    family.add_child("Mole", "Birch", since: "02-25")
    tab = family.ann.open_tab("/groups/{family.id}")
    kept_away = "A sibling they were kept apart from was at 1 of those missed."
    expect tab.texts(css(".spotlight h2, .spotlight h2 ~ p")) == [
      "Fox and Hare have missed the most",
      "Fox missed 10 of 12 gatherings, and last came on Feb 12, 2027. {kept_away}",
      "Hare missed 10 of 12 gatherings, and last came on Feb 3, 2027. {kept_away}",
    ]
    expect tab.texts(css(".record.is-lit b")) == ["Fox", "Hare"]
    expect tab.texts(css(".dates span"))[1..] == List.filled_by(10, i => "Feb {i + 3}")
  })
}

test "when more than three tie, the card says where the rest's figures are" with test_tabs {
  play(() => {
    var family = in_three_homes()
    family.log("02-20", ["Fox", "Otter"])
    family.add_child("Wren", "Cedar")
    family.add_child("Mole", "Cedar")
    tab = family.cass.open_tab("/groups/{family.id}")
    stories: List<Text> = [
      "Hare missed 1 of 1 gathering.",
      "Wren missed 1 of 1 gathering.",
      "Mole missed 1 of 1 gathering.",
    ]
    expect tab.texts(css(".spotlight h2 ~ p")) == stories

    family.add_child("Stoat", "Cedar")
    tab.reload()
    expect tab.texts(css(".spotlight h2")) == ["Hare, Wren, Mole, and Stoat have missed the most"]
    expect tab.texts(css(".spotlight h2 ~ p"))
      == stories + [`Figures for 1 more are under "Who came".`]
    expect tab.is_visible("Who came") and records(tab).has("Stoat: Missed 1 of 1")

    family.add_child("Shrew", "Cedar")
    tab.reload()
    expect tab.is_visible(`Figures for 2 more are under "Who came".`)
  })
}

test "a child who comes back has missed nothing while away, though their clocks ran on"
    with test_tabs {
  play(() => {
    family = Woodland()
    family.log("01-20", ["Fox", "Wren", "Otter", "Hare"])
    family.move("Hare", none, "02-01")
    family.move("Hare", "Cedar", "02-20")
    for date in ["02-10", "02-20"] { family.log(date, ["Fox", "Wren", "Otter"]) }
    tab = family.ann.open_tab("/groups/{family.id}")
    expect clock_rows(tab)[..3].map(row => row.split_text(" | ").list()[..2].join(": ")) == [
      "Fox and Hare: 26 days overdue",
      "Wren and Hare: 26 days overdue",
      "Otter and Hare: 26 days overdue",
    ]
    expect tab.texts(css(".record:first-child .mark"))
      == ["Jan 20: Came", "Feb 10: Not in the group then", "Feb 20: Missed"]
    expect tab.texts(css(".spotlight h2 ~ p"))
      == ["Hare missed 1 of 2 gatherings, and last came on Jan 20, 2027."]
  })
}

// ## Several visits on one day

fn records(tab: BrowserTab) -> List<Text> {
  tab.texts(css(".record b, .record small")).chunks(2).map(row => row.join(": "))
}

test "an afternoon that two homes ticked differently is one gathering" with test_tabs {
  play(() => {
    family = in_four_homes()
    family.log("02-28", ["Fox", "Hare", "Otter"])
    family.bo.send(Server.visits.log(family.id, family.visit("02-28", ["Fox", "Hare"])))
    tab = family.ann.open_tab("/groups/{family.id}")
    expect records(tab) == [
      "Wren: Missed 1 of 1",
      "Fox: Missed 0 of 1",
      "Hare: Missed 0 of 1",
      "Otter: Missed 0 of 1",
    ]
    expect tab.texts(css(".spotlight h2")) == ["Wren has missed the most"]
    expect tab.texts(css(".record .mark"))
      == ["Feb 28: Missed", "Feb 28: Came", "Feb 28: Came", "Feb 28: Came"]
    tab.click("Visits")
    expect tab.count(css(".visits b")) == 2
  })
}

test "two visits on one day leave nobody out, and reset only their own clocks" with test_tabs {
  play(() => {
    family = in_four_homes()
    family.log("02-28", ["Fox", "Hare"])
    family.log("02-28", ["Otter", "Wren"])
    tab = family.ann.open_tab("/groups/{family.id}")
    expect tab.texts(css(".record small")) == List.filled(4, Text("Missed 0 of 1"))
    expect tab.texts(css(".spotlight h2")) == ["Nobody has missed more than the others"]
    expect clock_rows(tab).map(row => row.split_text(" | ").list()[..2].join(": ")) == [
      "Fox and Otter: 186 days overdue",
      "Fox and Wren: 186 days overdue",
      "Hare and Otter: 186 days overdue",
      "Hare and Wren: 186 days overdue",
      "Fox and Hare: Due in 13 days",
      "Otter and Wren: Due in 13 days",
    ]
  })
}

test "a child was kept away only if every visit that day had someone they can't meet"
    with test_tabs {
  play(() => {
    family = in_four_homes()
    family.keep_apart("Fox", "Hare", since: "01-01")
    family.log("02-27", ["Fox", "Otter"])
    family.log("02-27", ["Otter", "Wren"])
    family.log("02-28", ["Fox", "Wren"])
    tab = family.ann.open_tab("/groups/{family.id}")
    expect records(tab) == [
      "Hare: Missed 2 of 2",
      "Otter: Missed 1 of 2",
      "Fox: Missed 0 of 2",
      "Wren: Missed 0 of 2",
    ]
    expect tab.texts(css(".record:first-child .mark"))
      == ["Feb 27: Missed", "Feb 28: Missed, kept apart from someone there"]
    expect tab.has_text(css(".spotlight"), "was at 1 of those missed")
  })
}

// ## The drawing

test "children whose names start alike get circles that differ" with test_tabs {
  play(() => {
    family = woodland.of_children(["Hare", "Fox", "Hedgehog", "Heron"])
    expect family.ann.open_tab("/groups/{family.id}").texts(css(".initial"))
      == ["Ha", "F", "He", "Hr"]
  })
}

test "five children get a ring and six a grid, not counting one who has left" with test_tabs {
  play(() => {
    var family = Woodland()
    (lines, squares) = (css(".pair-ring line"), css(".pair-grid .square"))
    family.add_child("Mole", "Cedar")
    tab = family.ann.open_tab("/groups/{family.id}")
    expect (tab.count(lines), tab.count(squares)) == (10, 0)
    family.add_child("Vole", "Cedar")
    tab.reload()
    expect (tab.count(lines), tab.count(squares)) == (0, 15)
    family.move("Vole", none, "03-01")
    tab.reload()
    expect (tab.count(lines), tab.count(squares)) == (10, 0)
  })
}

test "eight children get a square for each pair in place of the lines" with test_tabs {
  play(() => {
    family = woodland.of_children([
      "Fox",
      "Hare",
      "Hedgehog",
      "Heron",
      "Otter",
      "Great Spotted Woodpecker",
      "Wren",
      "Mole",
    ])
    family.log("02-25", ["Fox", "Heron", "Wren"])
    family.log("02-16", ["Hare", "Wren"])
    family.log("01-30", ["Otter", "Wren"])
    family.move("Hedgehog", "Wren's home", "02-01")
    family.keep_apart("Wren", "Heron")
    tab = family.ann.open_tab("/groups/{family.id}")
    expect tab.count(css(".pair-line")) == 0 and tab.count(css(".pair-grid .square")) == 28
    expect tab.texts(css(".initial")) == ["F", "Ha", "He", "Hr", "O", "G", "W", "M"]
    expect tab.texts(css(".left-out .name")) == ["Hedgehog", "Great Spotted Woodpecker", "Mole"]
    expect tab.attribute(css(".pair-grid"), "aria-label")
      == "A square for each pair. Overdue: 23 of 28."

    wrens_row = ".step:nth-child(7)"
    expect tab.texts(css("{wrens_row} .who, {wrens_row} .is-overdue"))
      == ["16", "45", "Wren Wren's home"]
    for (column, status, tip) in [
      (1, "on_track", "Fox and Wren: Due in 10 days"),
      (2, "due_soon", "Hare and Wren: Due tomorrow"),
      (3, "same_home", "Hedgehog and Wren: Share a home"),
      (4, "kept_apart", "Heron and Wren: Kept apart"),
      (5, "overdue", "Otter and Wren: 16 days overdue"),
    ] {
      expect tab.attribute(css("{wrens_row} .is-{status}:nth-child({column})"), "data-tip") == tip
    }

    tab.click("Sibling groups")
    expect tab.count(css(".tile .square")) == 28
  })
}
