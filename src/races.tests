// Races between writes. These use the smallest family that will do, and the admin makes every call.
import calls { Edit, Seen }
import server/scenarios
import ./caseload
import ./children
import ./examples { day }
import ./groups { Details }
import ./helpers { is_saved, race, signed_in }
import ./homes
import ./main { play }
import ./visits
import ./woodland { Woodland }

with scenarios

fn small_family() -> Woodland {
  admin = signed_in("admin")
  id = admin.send(Server.groups.add(Details { name: "Woodland", interval: 14, zone: "UTC" }))
  var family = Woodland { id, cass: admin, ann: admin, bo: admin, ids: Map() }
  family.add_home("Maple", [], ["Fox", "Hare"])
  family
}

test "a visit that races a correction to the same day and children is counted once" {
  play(() => {
    family = small_family()
    Woodland { id, cass, .. } = family
    family.log("02-19", ["Fox", "Hare"])
    seen = copy cass.send(Server.visits.list(id))[0]
    change = Edit.of(seen.details, family.visit("02-20", ["Fox", "Hare"]))
    [logged, corrected] = race([
      cass.new_call(Server.visits.log(id, family.visit("02-20", ["Hare", "Fox"]))),
      cass.new_call(Server.visits.correct(id, seen.id, change)),
    ]) else panic("there are two")

    days = cass.send(Server.visits.list(id)).map(visit => Int(visit.details.date.day))
    if is_saved(logged) {
      expect days == [20, 19] and corrected.contains("already in the log")
    } else {
      expect days == [20] and is_saved(corrected) and logged.contains("already in the log")
    }
  })
}

test "a child who is listed in a home as it's removed never ends up without one" {
  play(() => {
    var family = small_family()
    family.add_home("Oak", [], [])
    Woodland { id, cass, .. } = family
    oak = copy cass.send(Server.homes.list(id))[1]
    [added, removed] = race([
      cass.new_call(Server.children.add(id, oak.id, "Mole", day("02-01"))),
      cass.new_call(Server.homes.remove(id, Seen.of(oak))),
    ]) else panic("there are two")

    places = cass.send(Server.caseload.list())[0].overview.children.map(child => child.home)
    if is_saved(added) {
      expect places == ["Maple", "Maple", "Oak"] and removed.contains("stays on record")
    } else {
      expect places == ["Maple", "Maple"] and is_saved(removed) and added.contains("been removed")
    }
  })
}
