// Forms that are open while someone else saves.
import test_tabs
import server/scenarios { wait }
import ./main { play }
import ./woodland { Woodland }

with scenarios

// Each of these forms is opened from a row, which the other person's change takes off the screen or
// puts in another list.
test "what's typed in a form outlasts the row that it was opened from" with test_tabs {
  play(() => {
    family = Woodland()
    for number in 1..=20 { family.log("02-{number.zero_pad(2)}", ["Fox", "Otter"]) }
    family.plan("03-01", ["Fox", "Otter"])
    (screen, button, field, typed) = each(
      ("", "Log who came", "Note", "Swimming"),
      ("/visits", "Correct Feb 1, 2027", "Note", "Swimming"),
      ("/family", "Edit Hare", "Code name", "Leveret"),
      ("/family", "Move Hare", "Moved on", "2027-02-25"),
    )
    tab = family.cass.open_tab("/groups/{family.id}")
    if screen == "/visits" { tab.click("Visits") }
    if screen == "/family" { tab.click("Family") }
    tab.click(button)
    tab.type(field, typed)

    family.log("03-01", ["Fox", "Otter"])
    family.move("Hare", "Birch", "02-20")
    wait(15s)
    expect tab.value(field) == typed
  })
}
