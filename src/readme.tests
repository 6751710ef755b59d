// The example in README.md, step by step.
import test_tabs { css, open_tab }
import server/scenarios
import ./helpers { sign_in_by_form }
import ./main { play }

test "a new admin gets from signing in to a first visit and its overview"
    with scenarios, test_tabs {
  play(() => {
    tab = open_tab("/")
    sign_in_by_form(tab, "admin", "a-password")
    tab.click("New group")
    tab.type("Group code name", "Woodland")
    tab.click("Add group")
    for home in ["Maple", "Birch", "Cedar"] {
      tab.click("Add a home")
      tab.type("Home code name", home)
      tab.click("Save")
    }

    for (child, home) in [("Fox", "Maple"), ("Otter", "Birch"), ("Hare", "Cedar")] {
      tab.click("Add a child to {home}")
      tab.type("Code name", child)
      tab.type("Living there since", "2027-02-09")
      tab.click("Save")
    }

    for label in ["Log a visit", "Fox", "Otter", "Save visit", "Overview"] { tab.click(label) }
    expect tab.texts(css(".spotlight h2, .proposal h2"))
      == ["Hare has missed the most", "Bring Fox and Hare together"]
    expect tab.texts(css(".clocks td")).chunks(5).map(row => "{row[0]}: {row[1]}") == [
      "Fox and Hare: 6 days overdue",
      "Otter and Hare: 6 days overdue",
      "Fox and Otter: Due in 14 days",
    ]
  })
}
