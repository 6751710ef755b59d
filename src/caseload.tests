import test_tabs { css }
import server/scenarios { wait }
import ./group { CodeName }
import ./groups { Details }
import ./main { play }
import ./plans
import ./visits
import ./woodland { Woodland, with_history }

with scenarios

fn add_group(family: Woodland, name: CodeName) -> Text {
  family.cass.send(Server.groups.add(Details { name, interval: 7, zone: "UTC" }))
}

test "the groups are summed up, worst first, and a caregiver gets only theirs" with test_tabs {
  play(() => {
    family = with_history()
    family.plan("03-06", ["Wren", "Hare"])
    family.ann.send(
      Server.visits.log(
        family.id,
        family.visit("02-28", ["Fox", "Wren", "Hare"]),
        confirms_contact: true,
      )
    )
    var sky = Woodland { ..family, id: add_group(family, "Sky") }
    sky.add_home("North", ["Bo"], ["Comet"])
    sky.add_home("South", [], ["Luna"])

    tab = family.cass.open_tab("/")
    expect tab.texts(css(".stats dd")) == ["2", "1", "2", "1"]
    expect tab.texts(css(".tile h2, .tile small, .tile .badge, .tile p")) == [
      "Sky",
      "2 children · Cass",
      "1 pair overdue",
      "Comet and Luna: 52 days overdue",
      "Woodland",
      "4 children · Cass",
      "1 pair overdue",
      "Otter and Hare: 26 days overdue",
      "Hare has missed the most",
      "Gathering on Saturday, Mar 6",
      "1 flagged visit awaiting review",
    ]
    expect family.ann.open_tab("/").texts(css(".tile h2")) == ["Woodland"]
    expect family.bo.open_tab("/").texts(css(".tile h2")) == ["Sky", "Woodland"]
  })
}

test "the list keeps up with new groups, and a long one can be searched" with test_tabs {
  play(() => {
    family = Woodland()
    tab = family.cass.open_tab("/")
    for number in 1..=6 { _ = add_group(family, "Group {number}") }
    wait(61s)
    expect tab.count(css(".tile")) == 7
    tab.type("Search", each("otter", "wood"))
    expect tab.texts(css(".tile h2")) == ["Woodland"]
  })
}

test "each total counts its own kind of pair, and a tile shows only a plan that's to come"
    with test_tabs {
  play(() => {
    family = Woodland()
    family.keep_apart("Fox", "Hare")
    family.keep_apart("Wren", "Hare")
    family.log("02-16", ["Fox", "Wren", "Otter"])
    family.log("02-17", ["Otter", "Hare"])
    for date in ["03-01", "03-03", "03-04"] { family.plan(date, ["Fox", "Otter"]) }
    family.ann.send(
      Server.plans.call_off(family.id, family.ann.send(Server.plans.list(family.id))[1].id)
    )
    wait(24h)

    tab = family.ann.open_tab("/")
    expect tab.texts(css(".stats dd")) == ["0", "3", "0", "1"]
    expect tab.texts(css(".tile .badge, .tile p")) == [
      "Nobody overdue",
      "Fox and Otter: Due today",
      "Fox, Wren, and Hare have missed the most",
      "Gathering on Thursday, Mar 4",
    ]
  })
}
