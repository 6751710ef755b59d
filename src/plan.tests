import ./examples { day, moved, woodland }

test "a plan from an earlier release is called off if only one of the others is still here" {
  var group = woodland()
  for at in [2, 3] {
    group.children[at] = moved(group.children[at], none, "03-01")
  }

  plan = Plan {
    id: "p",
    date: day("03-06"),
    child_ids: ["Fox", "Otter", "Hare"],
    planned_by: "ann",
  }

  expect plan.after_leaving(group, "Hare", day("03-01")).status is :has_child_who_left
}
