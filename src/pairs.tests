import test_tabs { css }
import server/scenarios
import ./main { play }
import ./woodland { Woodland }

with scenarios

test "the caseworker keeps one pair apart, and has another meet weekly" with test_tabs {
  play(() => {
    family = Woodland()
    tab = family.cass.open_tab("/groups/{family.id}/family")
    tab.click("Change Fox and Hare")
    tab.click("Keep them apart")
    tab.click("Save")
    tab.click("Change Wren and Otter")
    tab.type("Days between their visits", "7")
    tab.click("Save")
    expect tab.texts(css(".pairs td")).chunks(3).map(row => "{row[0]}: {row[1]}") == [
      "Fox and Wren: Share a home",
      "Fox and Otter: Meet every 2 weeks",
      "Fox and Hare: Kept apart",
      "Wren and Otter: Meet every week (their own schedule)",
      "Wren and Hare: Meet every 2 weeks",
      "Otter and Hare: Meet every 2 weeks",
    ]
  })
}

test "a pair is the same pair whichever child is named first" {
  play(() => {
    family = Woodland()
    family.keep_apart("Hare", "Fox")

    // A screen from before they were kept apart can't undo that.
    stale = Edit.of(Terms { is_apart: false }, Terms { is_apart: false, interval: 7 })
    expect family.cass.send(
      Server.pairs.change(family.id, family.pair("Fox", "Hare"), stale)
    ) fails e and e.code == "changed_elsewhere"

    lifted = Edit.of(Terms { is_apart: true }, Terms { is_apart: false })
    lifting = Server.pairs.change(family.id, family.pair("Fox", "Hare"), lifted)
    expect family.ann.send(lifting) fails e and e.kind is :forbidden
    _ = family.cass.send(lifting)
    expect not family.ann.send(Server.pairs.list(family.id)).any(listed => listed.terms.is_apart)
  })
}

test "a kept-apart pair in one home gets a warning until one of them moves" with test_tabs {
  play(() => {
    family = Woodland()
    family.keep_apart("Fox", "Wren")
    tab = family.ann.open_tab("/groups/{family.id}/family")
    expect tab.texts(css(".alert"))
      == ["Fox and Wren must be kept apart, but are listed in the same home."]
    expect tab.texts(css(".pairs td"))[..2] == ["Fox and Wren", "Kept apart"]
    family.move("Fox", "Cedar", "03-01")
    tab.reload()
    expect tab.count(css(".alert")) == 0
  })
}
