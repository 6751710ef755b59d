// Races between writes. These use the smallest family that will do, and the admin makes every call.
import calls { Edit, Seen }
import tasks
import server/scenarios { Call, Reply, wait }
import ./account { signed_in }
import ./caseload
import ./children
import ./examples { day }
import ./groups { Details }
import ./homes
import ./main { play }
import ./visits
import ./woodland { Woodland }

with scenarios

fn small_family() -> Woodland {
  admin = signed_in("admin")
  id = admin.send(Server.groups.add(Details { name: "Woodland", interval: 14, zone: "UTC" }))
  var family = Woodland { id, cass: admin, ann: admin, bo: admin, ids: Map() }
  family.add_home("Maple", [], ["Fox", "Hare"])
  family
}

// Makes the calls together, and returns their replies. stet samples only a few orders of a scene,
// so each call also gets a turn at starting ahead of the others.
pub fn race(racers: [Call]) -> List<Reply> {
  (leader, head_start) = (each(0..racers.size), each(0ms, 1ms, 10ms))
  simulate(only: [], () => tasks.map_index(racers.size, i => {
    if i != leader { wait(head_start) }
    racers[i].send()
  }))
}

pub fn is_saved(reply: Reply) -> Bool { reply.status() is 200 | 204 }

test "a visit that races a correction to the same day and children is counted once" {
  play(() => {
    family = small_family()
    Woodland { id, cass, .. } = family
    family.log("02-19", ["Fox", "Hare"])
    seen = copy cass.send(Server.visits.list(id))[0]
    change = Edit.of(seen.details, family.visit("02-20", ["Fox", "Hare"]))
    [logged, corrected] = race([
      cass.new_call(Server.visits.log(id, family.visit("02-20", ["Hare", "Fox"]))),
      cass.new_call(Server.visits.correct(id, seen.id, change)),
    ]) else panic("there are two")

    days = cass.send(Server.visits.list(id)).map(visit => Int(visit.details.date.day))
    if is_saved(logged) {
      expect days == [20, 19] and corrected.contains("already in the log")
    } else {
      expect days == [20] and is_saved(corrected) and logged.contains("already in the log")
    }
  })
}

test "a child who is listed in a home as it's removed never ends up without one" {
  play(() => {
    var family = small_family()
    family.add_home("Oak", [], [])
    Woodland { id, cass, .. } = family
    oak = copy cass.send(Server.homes.list(id))[1]
    [added, removed] = race([
      cass.new_call(Server.children.add(id, oak.id, "Mole", day("02-01"))),
      cass.new_call(Server.homes.remove(id, Seen.of(oak))),
    ]) else panic("there are two")

    places = cass.send(Server.caseload.list())[0].overview.children.map(child => child.home)
    if is_saved(added) {
      expect places == ["Maple", "Maple", "Oak"] and removed.contains("stays on record")
    } else {
      expect places == ["Maple", "Maple"] and is_saved(removed) and added.contains("been removed")
    }
  })
}
