import tasks
import server/scenarios
import ./main { play }
import ./woodland { Woodland }

with scenarios

fn planned(family: Woodland) -> List<ListedPlan> { family.bo.send(Server.plans.list(family.id)) }

test "a plan is refused for a past day, a kept-apart pair, a child who left, or a second time" {
  play(() => {
    family = Woodland()
    family.keep_apart("Hare", "Fox")
    family.move("Wren", none, "02-01")
    family.plan("03-01", ["Fox", "Otter"])
    expect family.plan("02-28", ["Fox", "Otter"]) fails e and e.message.contains("has passed")
    expect family.plan("03-06", ["Fox", "Otter", "Hare"]) fails e
      and e.message == "Fox and Hare must be kept apart. Leave one of them out."
    expect family.plan("03-06", ["Fox", "Wren"]) fails e and e.message == "Wren has left the group."
    expect family.plan("03-01", ["Otter", "Fox"]) fails e and e.message.contains("already planned")
    expect planned(family).size == 1
  })
}

test "keeping a pair apart calls off just the plans that have them both" {
  play(() => {
    family = Woodland()
    family.plan("03-07", ["Fox", "Otter"])
    family.plan("03-06", ["Fox", "Otter", "Hare"])
    family.keep_apart("Hare", "Fox")
    expect planned(family).map(plan => plan.status) == [:has_pair_kept_apart, :standing]
  })
}

test "a plan that races the order to keep its pair apart never stands" {
  play(() => {
    family = Woodland()
    simulate(only: [], () => {
      _ = tasks.map_index(2, i => {
        if i == 0 {
          family.keep_apart("Fox", "Hare")
        } else {
          family.plan("03-06", ["Fox", "Hare"]) catch e { expect e.message.contains("kept apart") }
        }
      })
    })

    expect not planned(family).any(plan => plan.status is :standing)
  })
}

test "only its planner or the caseworker can call a plan off" {
  play(() => {
    family = Woodland()
    family.plan("03-06", ["Fox", "Otter"])
    calling_off = Server.plans.call_off(family.id, planned(family)[0].id)
    expect not planned(family)[0].may_call_off
    expect family.bo.send(calling_off) fails e and e.kind is :forbidden
    if each(true, false) { family.ann.send(calling_off) } else { family.cass.send(calling_off) }
    expect planned(family)[0].status is :called_off
  })
}
