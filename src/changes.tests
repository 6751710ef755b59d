import test_tabs { css }
import server/scenarios
import ./main { play }
import ./pairs { Terms }
import ./woodland { Woodland }

with scenarios

const apart = Terms { is_apart: true }
const together = Terms { is_apart: false }
const too_early = "That's before this setting's previous change. Enter its day or a later one."
const too_late = "That day hasn't come yet. Enter today or an earlier day."

test "a change's day has come, and isn't before that setting's previous change" {
  play(() => {
    family = Woodland()
    expect family.change_terms("Fox", "Hare", apart, "03-02") fails e and e.message == too_late
    family.change_terms("Fox", "Hare", apart, "02-10")
    expect family.change_terms("Hare", "Fox", together, "02-09") fails e and e.message == too_early
    expect family.ann.send(Server.pairs.kept_apart(family.id)).size == 1
    family.change_terms("Hare", "Fox", together, "02-10")

    expect family.change_interval(7, "03-02") fails e and e.message == too_late
    family.change_interval(7, "02-01")
    expect family.change_interval(10, "01-31") fails e and e.message == too_early
  })
}

test "each setting has its own previous change, and one that's left as it was has no new one" {
  play(() => {
    family = Woodland()
    family.change_terms("Fox", "Hare", apart, "02-20")
    family.change_terms("Fox", "Otter", apart, "02-15")
    family.change_terms("Fox", "Hare", Terms { is_apart: true, interval: 7 }, "02-10")
    family.change_interval(14, "03-01")
    family.change_interval(30, "02-05")

    // This changes both of their settings, and is too early for one.
    expect family.change_terms("Fox", "Hare", together, "02-15") fails e and e.message == too_early
  })
}

test "both forms ask for the day, and offer today" with test_tabs {
  play(() => {
    family = Woodland()
    tab = family.cass.open_tab("/groups/{family.id}/family")
    (button, field) = each(
      ("Change Fox and Hare", "Days between their visits"),
      ("Group settings", "Days between visits"),
    )
    tab.click(button)
    expect tab.value("Took effect on") == "2027-03-01"
    tab.type(field, "7")
    tab.type("Took effect on", "2027-02-10")
    tab.click("Save")

    tab.click(button)
    tab.type(field, "10")
    tab.type("Took effect on", "2027-02-09")
    tab.click("Save")
    expect tab.has_text(css("form"), too_early)
    tab.type("Took effect on", "2027-02-10")
    tab.click("Save")
    expect tab.count(css("form")) == 0
  })
}
