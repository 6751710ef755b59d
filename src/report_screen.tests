// The report's screen, read back in the owner's cases. report.tests has the reply behind it.
import test_tabs { BrowserTab, browser_only, css }
import server/scenarios { becomes_true, wait }
import ./group { CodeName }
import ./main { play }
import ./woodland { Woodland, in_three_homes }

with scenarios

fn open_report(family: Woodland, first: Str = "01-01", last: Str = "02-28") -> BrowserTab {
  family.cass.open_tab("/groups/{family.id}/report?first=2027-{first}&last=2027-{last}")
}

fn choose(tab: BrowserTab, first: Str, last: Str) {
  tab.type("First day", first)
  tab.type("Last day", last)
  tab.click("Show report")
}

// Each pair's counts that aren't zero.
fn pair_lines(tab: BrowserTab) -> List<Text> {
  tab.texts(css(".pair h3, .counts dt, .counts dd")).chunks(11).map(card => {
    counts = card[1..].chunks(2).filter(it => it[1] != "0 days")
    "{card[0]}: {counts.map(it => "{it[1]} {it[0].lower_ascii()}").join(", ")}"
  })
}

fn child_lines(tab: BrowserTab) -> List<Text> {
  tab.texts(css(".child-records td")).chunks(4).map(row => row.join(" | "))
}

test "a report has each pair's days, run and meetings, and who missed most" with test_tabs {
  play(() => {
    family = in_three_homes()
    for date in ["01-15", "01-30", "02-28"] { family.log(date, ["Fox", "Hare"]) }
    tab = open_report(family)
    expect pair_lines(tab) == [
      "Fox and Otter: 15 days on time, 44 days overdue",
      "Hare and Otter: 15 days on time, 44 days overdue",
      "Fox and Hare: 45 days on time, 14 days overdue",
    ]
    expect tab.texts(css(".longest"))[2] == "Feb 14, 2027 to Feb 27, 2027 (14 days)"
    expect tab.texts(css(".meetings span"))
      == ["Jan 15, 2027", "Jan 30, 2027 (late)", "Feb 28, 2027 (late)"]
    expect child_lines(tab)
      == ["Fox | 3 | 0 of 3 | 0", "Hare | 3 | 0 of 3 | 0", "Otter Missed most | 0 | 3 of 3 | 0"]
    expect tab.texts(css(".missed-most")) == ["Otter has missed the most"]

    choose(tab, "2027-02-01", "2027-02-20")
    expect pair_lines(tab)[2] == "Fox and Hare: 13 days on time, 7 days overdue"
    expect tab.texts(css(".meetings"))[2] == "No meetings"
    expect tab.texts(css(".missed-most")) == ["No gatherings to count in this period"]
    expect not tab.is_visible("Missed most")
  })
}

test "days in one home aren't overdue, and the earlier of two equal runs is named" with test_tabs {
  play(() => {
    family = in_three_homes()
    family.move("Hare", "Maple", "01-20")
    family.move("Hare", "Cedar", "02-10")
    tab = open_report(family)
    expect pair_lines(tab)[2]
      == "Fox and Hare: 30 days on time, 8 days overdue, 21 days sharing a home"
    expect tab.texts(css(".longest"))[2] == "Jan 16, 2027 to Jan 19, 2027 (4 days)"
  })
}

test "a child who left is listed for the periods that they were in the group" with test_tabs {
  play(() => {
    family = in_three_homes()
    family.move("Otter", none, "02-01")
    expect pair_lines(open_report(family))[1]
      == "Fox and Otter: 15 days on time, 16 days overdue, 28 days not both in the group"
    expect not open_report(family, first: "02-01").has_text(css("main"), "Otter")

    family.move("Otter", "Birch", "02-20")
    expect pair_lines(open_report(family))[1]
      == "Fox and Otter: 15 days on time, 25 days overdue, 19 days not both in the group"
  })
}

test "a backdated order marks a meeting and an absence, and flags no visit" with test_tabs {
  play(() => {
    family = in_three_homes()
    family.log("01-20", ["Fox", "Hare"])
    for date in ["01-25", "02-15"] { family.log(date, ["Fox", "Otter"]) }
    family.keep_apart("Fox", "Hare", since: "01-10")
    family.lift_order("Fox", "Hare", since: "02-10")
    tab = open_report(family)
    expect pair_lines(tab)[1] == "Fox and Hare: 9 days on time, 19 days overdue, 31 days kept apart"
    expect tab.texts(css(".meetings"))[1] == "Jan 20, 2027 (while kept apart)"
    expect child_lines(tab)[1] == "Hare Missed most | 1 | 2 of 3 | 1"

    tab.click("Visits")
    expect tab.count(css(".visits b")) == 3 and tab.count(css(".visits .status")) == 0
    tab.click("Overview")
    expect tab.texts(css(".record:first-child .mark"))
      == ["Jan 20: Came", "Jan 25: Missed, kept apart from someone there", "Feb 15: Missed"]
  })
}

test "a new interval counts from its day, and leaves January as it was" with test_tabs {
  play(() => {
    family = in_three_homes()
    for date in ["01-14", "01-22"] { family.log(date, ["Fox", "Hare", "Otter"]) }
    january: List<Text> = [
      "Fox and Hare: 31 days on time",
      "Fox and Otter: 31 days on time",
      "Hare and Otter: 31 days on time",
    ]
    expect pair_lines(open_report(family, last: "01-31")) == january

    family.change_interval(7, since: "02-01")
    family.change_own_interval("Fox", "Hare", 30, since: "02-15")
    tab = open_report(family)
    expect pair_lines(tab) == [
      "Fox and Otter: 31 days on time, 28 days overdue",
      "Hare and Otter: 31 days on time, 28 days overdue",
      "Fox and Hare: 38 days on time, 21 days overdue",
    ]
    expect tab.texts(css(".longest"))[2] == "Feb 1, 2027 to Feb 14, 2027 (14 days)"

    choose(tab, "2027-01-01", "2027-01-31")
    expect pair_lines(tab) == january
    expect tab.texts(css(".longest"))[0] == "Never overdue"
    expect tab.texts(css(".missed-most")) == ["Nobody has missed more than the others"]
  })
}

fn interval_lines(tab: BrowserTab) -> List<Text> {
  tab.texts(css(".pair h3, .intervals")).chunks(2).map(card => card.join(": ")).sorted()
}

test "each pair has its interval on the first day, and each later one with its day" with test_tabs {
  play(() => {
    family = in_three_homes()
    family.change_interval(7, since: "02-01")
    family.change_own_interval("Fox", "Hare", 30, since: "02-15")
    tab = open_report(family)
    expect interval_lines(tab) == [
      "Fox and Hare: Every 14 days, then every 7 days from Feb 1, 2027, then every 30 days from Feb 15, 2027",
      "Fox and Otter: Every 14 days, then every 7 days from Feb 1, 2027",
      "Hare and Otter: Every 14 days, then every 7 days from Feb 1, 2027",
    ]
    expect pair_lines(tab) == [
      "Fox and Hare: 15 days on time, 44 days overdue",
      "Fox and Otter: 15 days on time, 44 days overdue",
      "Hare and Otter: 15 days on time, 44 days overdue",
    ]

    choose(tab, "2027-01-01", "2027-01-31")
    expect tab.texts(css(".intervals")) == List.filled(3, Text("Every 14 days"))

    family.change_own_interval("Hare", "Otter", 1, since: "02-20")
    choose(tab, "2027-02-20", "2027-02-28")
    expect interval_lines(tab)
      == ["Fox and Hare: Every 30 days", "Fox and Otter: Every 7 days", "Hare and Otter: Every day"]
  })
}

test "blanking a pair's own interval gives them the group's, from today only" with test_tabs {
  play(() => {
    family = Woodland()
    family.change_own_interval("Fox", "Otter", 7, since: "02-01")
    family.log("02-20", ["Fox", "Otter"])
    tab = family.cass.open_tab("/groups/{family.id}")
    expect tab.has_text(css(".clocks tr", showing: "Fox and Otter"), "2 days overdue")
    tab.click("Family")
    tab.click("Change Fox and Otter")
    tab.type("Days between their visits", "")
    tab.click("Save")
    tab.click("Overview")
    expect tab.has_text(css(".clocks tr", showing: "Fox and Otter"), "Due in 5 days")

    report = open_report(family, first: "02-01", last: "03-01")
    expect pair_lines(report).has("Fox and Otter: 9 days on time, 20 days overdue")
    expect interval_lines(report)
      .has("Fox and Otter: Every 7 days, then every 14 days from Mar 1, 2027")
  })
}

test "an order counts from its day, and then from its corrected day" with test_tabs {
  play(() => {
    family = in_three_homes()
    expect family.keep_apart("Fox", "Hare", since: "03-02") fails e and e.kind is :invalid
    family.keep_apart("Fox", "Hare", since: "02-10")
    expect family.lift_order("Fox", "Hare", since: "02-09") fails e and e.kind is :invalid
    tab = open_report(family)
    expect pair_lines(tab)[2]
      == "Fox and Hare: 15 days on time, 25 days overdue, 19 days kept apart"

    family.correct_day(0, "01-10")
    expect becomes_true(15s, () => {
      pair_lines(tab)[2] == "Fox and Hare: 9 days on time, 50 days kept apart"
    })
  })
}

test "a period may point out another child than the overview does" with test_tabs {
  play(() => {
    family = in_three_homes()
    for date in ["01-05", "01-12", "01-19"] { family.log(date, ["Fox", "Hare"]) }
    for date in ["02-09", "02-16"] { family.log(date, ["Fox", "Otter"]) }
    tab = open_report(family, first: "02-01")
    expect tab.texts(css(".missed-most")) == ["Hare has missed the most"]
    expect child_lines(tab)[1] == "Hare Missed most | 0 | 2 of 2 | 0"
    expect pair_lines(tab) == [
      "Hare and Otter: 28 days overdue",
      "Fox and Hare: 2 days on time, 26 days overdue",
      "Fox and Otter: 20 days on time, 8 days overdue",
    ]

    tab.click("Overview")
    expect tab.texts(css(".record.is-lit b, .record.is-lit small")) == ["Otter", "Missed 3 of 5"]
  })
}

test "the tab opens on the last 180 days, and says why a period is refused" with test_tabs {
  play(() => {
    family = in_three_homes()
    tab = family.ann.open_tab("/groups/{family.id}")
    tab.click("Report")
    heading: List<Text> = [
      "Report for Sep 3, 2026 to Mar 1, 2027",
      "180 days · Prepared on Mar 1, 2027",
    ]
    expect (tab.value("First day"), tab.value("Last day")) == ("2026-09-03", "2027-03-01")
    for (first, last, refusal) in [
      ("2025-02-28", "2027-03-01", "A report can cover up to 731 days."),
      ("2027-01-01", "2027-03-02", "The last day can't be after today."),
      ("2027-02-02", "2027-02-01", "The last day can't be before the first."),
    ] {
      choose(tab, first, last)
      expect tab.has_text(css("form"), refusal)
      expect tab.texts(css(".report-title > *")) == heading
    }

    choose(tab, "2027-03-01", "2027-03-01")
    expect pair_lines(tab)[0] == "Fox and Hare: 1 day overdue"
    choose(tab, "2025-03-01", "2027-03-01")
    expect tab.is_visible("731 days · Prepared on Mar 1, 2027")
    choose(tab, "2026-12-01", "2026-12-31")
    expect tab.is_visible("No children were in the group then.")
  })
}

test "an open report follows the turn of the day" with test_tabs {
  play(() => {
    family = in_three_homes()
    wait(14h + 58m)
    tab = family.ann.open_tab("/groups/{family.id}/report")
    wait(3m)
    expect tab.texts(css(".report-title > *"))
      == ["Report for Sep 4, 2026 to Mar 2, 2027", "180 days · Prepared on Mar 2, 2027"]
  })
}

test "a pair's strip puts each run of days in its place" with test_tabs {
  play(() => {
    family = in_three_homes()
    family.move("Hare", "Maple", "01-21")
    family.move("Hare", none, "02-05")
    family.keep_apart("Fox", "Otter", since: "01-01")
    family.move("Hare", "Cedar", "02-10")
    family.keep_apart("Fox", "Hare", since: "02-10")
    tab = open_report(family, last: "02-19")
    expect pair_lines(tab)[1].starts_with("Fox and Hare")
    strip = ".pair:nth-of-type(2) .bands"
    places = ["on_time", "overdue", "same_home", "not_both_in_group", "kept_apart"].map(kind => {
      band = css("{strip} .{kind}")
      "{tab.attribute(band, "x") else ""} {tab.attribute(band, "width") else ""}"
    })

    expect places == [
      "0.000% 30.000%", "30.000% 10.000%", "40.000% 30.000%", "70.000% 10.000%", "80.000% 20.000%",
    ]
    expect (tab.attribute(css(strip), "aria-label") else "").starts_with(
      "On time: Jan 1, 2027 to Jan 15, 2027. Overdue: Jan 16, 2027 to Jan 20, 2027. Sharing a home:"
    )
    expect tab.texts(css(".pair:nth-of-type(2) .axis text")) == ["Jan 1", "Feb 1"]
    expect tab.attribute(css(".pair:nth-of-type(2) .axis svg:last-child"), "x") == "62.000%"
  })
}

test "a printout has the group's name, the period and today, and no menus or buttons"
    with test_tabs {
  browser_only()
  play(() => {
    family = in_three_homes()
    family.log("01-20", ["Fox", "Hare"])
    tab = open_report(family)
    tab.set_printing(true)
    expect tab.screen().lines()[1..4]  // The first line is the address.
      == ["Woodland", "Report for Jan 1, 2027 to Feb 28, 2027", "59 days · Prepared on Mar 1, 2027"]
    expect tab.texts(css("a, button, input, nav, [role=tab]")).is_empty()
    expect pair_lines(tab).size == 3 and child_lines(tab).size == 3
    expect tab.texts(css(".intervals")) == List.filled(3, Text("Every 14 days"))
  })
}

test "the largest group's report has every pair and every child" with test_tabs {
  play(() => {
    names = List.filled_by(20, at => CodeName.of("Child {at}") else panic("that fits"))
    tab = open_report(woodland.of_children(names))
    expect tab.count(css(".pair")) == 190 and child_lines(tab).size == 20
  })
}
