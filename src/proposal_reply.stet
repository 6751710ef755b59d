// The proposal, as the page is sent it.
import time { Date }
import ./clocks
import ./group { Day, Group }
import ./overview { ShownClock }
import ./proposal { Proposal }
import ./visit { Visit }

pub data KeptAway { key name: Text, apart_from: List<Text> }

pub data ShownProposal {
  around: ShownClock,
  child_ids: List<Text>,
  children: List<Text>,
  kept_away: List<KeptAway>,
  overdue_count: Int,
  caught_up_count: Int,  // How many of those overdue pairs would meet.
  date: Day,
}

pub fn shown_proposal(group: Group, visits: [Visit], today: Date) -> ShownProposal? {
  spec chosen = proposal.propose(group, visits)
  claim (result is none) == (chosen is none)
  claim if result is some(shown) and chosen is some(found) {
    shown.child_ids == found.child_ids
      and shown.around.is_true_to(found.around, today)
      and found.around.reading is :running(countdown)
      and shown.date == proposal.suggested_day(countdown, today)
  }

  // The names that are shown are those of the children who would come.
  claim if result is some(shown) {
    shown.children == group.children
      .filter(child => shown.child_ids.has(child.id))
      .map(child => Text(child.name))
  }

  // Nobody is sent a proposal that has a kept-apart pair, a child who has left or a day gone by.
  claim if result is some(shown) {
    proposal.has_no_pair_kept_apart(group, shown.child_ids)
      and (every id in shown.child_ids { proposal.is_current_child(group, id) })
      and shown.date.day_number() >= today.day_number()
  }

  // Its day is in time for a pair who aren't overdue yet.
  claim if result is some(shown) and shown.around.timing is some(timing) and timing.days_left >= 0 {
    shown.date.day_number() <= timing.due.day_number()
  }

  // Meeting as it says would move its pair's clock, whatever else is in the log by then.
  claim if result is some(shown) and chosen is some(found) {
    every log: [Visit] {
      if any visit in log {
        visit.date == shown.date and visit.child_ids == shown.child_ids
      } {
        clocks.reading(group, log, found.around.first, found.around.second) is :running(after)
          and after.due_day_number() > found.around.due_order()
      }
    }
  }

  Proposal { around, child_ids } = try proposal.propose(group, visits)
  :running(countdown) = around.reading else panic("a proposal is built around a running clock")
  overdue = clocks.all(group, visits).filter(clock => clock.reading.is_overdue(today))
  ShownProposal {
    around: overview.shown_clock(around, today),
    child_ids,
    children: group.names_of(child_ids),
    kept_away: kept_away(group, child_ids),
    overdue_count: overdue.size,
    caught_up_count: overdue.count(
      it => child_ids.has(it.first.id) and child_ids.has(it.second.id)
    ),
    date: proposal.suggested_day(countdown, today),
  }
}

fn kept_away(group: Group, child_ids: [Text]) -> List<KeptAway> {
  absent = group.current_children().filter(child => not child_ids.has(child.id))
  absent.map(child => KeptAway {
    name: child.name,
    apart_from: group.names_of(child_ids.filter(id => group.keeps_apart(id, child.id))),
  })
}
