// Lemmas for the claims on a pair's record.
part of pair_record

spec fn is_last_meeting(visits: [Visit], a: Child, b: Child, day: Date, last_met: Date?) -> Bool {
  (if last_met is some(last) { last <= day and met_on(visits, a, b, last) } else { true })
    and (every earlier: Date {
      if earlier <= day and met_on(visits, a, b, earlier) {
        last_met is some(last) and earlier <= last
      }
    })
}

proof fn follows_the_rule(
  group: Group,
  visits: [Visit],
  a: Child,
  b: Child,
  last_met: Date?,
  day: Date,
) {
  require is_last_meeting(visits, a, b, day, last_met)
  claim kind_of_day(group, a, b, last_met, clocks.partings(a, b), day)
    == kind_by_rule(group, visits, a, b, day)

  if a.home_on(day) != b.home_on(day) {
    last_parted = clocks.partings(a, b).filter(it => it <= day).max()
    prove every morning: Date {
      if morning <= day and clocks.woke_in_one_home(a, b, morning) {
        last_parted is some(parted) and morning <= parted
      }
    } by {
      if morning <= day and clocks.woke_in_one_home(a, b, morning) {
        clocks.parted_by(a, b, morning, day)
      }
    }

    counts_from_the_later(
      visits,
      a,
      b,
      last_met,
      last_parted,
      day,
      group.interval_on(a.id, b.id, day),
    )
  }
}

proof fn counts_from_the_later(
  visits: [Visit],
  a: Child,
  b: Child,
  last_met: Date?,
  last_parted: Date?,
  day: Date,
  interval: Int,
) {
  require is_last_meeting(visits, a, b, day, last_met)
  require if last_parted is some(parted) { parted <= day and clocks.woke_in_one_home(a, b, parted) }
  require every morning: Date {
    if morning <= day and clocks.woke_in_one_home(a, b, morning) {
      last_parted is some(parted) and morning <= parted
    }
  }

  spec since = clocks.starting_point(last_met, last_parted, a, b).0
  claim has_run_out(visits, a, b, day, interval)
    == (day.day_number() - since.day_number() > interval)

  if last_met is not none or last_parted is not none {
    prove since <= day and were_together(visits, a, b, since)
    prove every earlier: Date {
      if earlier <= day and were_together(visits, a, b, earlier) {
        earlier.day_number() <= since.day_number()
      }
    } by {
      if last_met is some(met) { time.epoch_day_is_monotonic(met, earlier) }
      if last_parted is some(parted) { time.epoch_day_is_monotonic(parted, earlier) }
    }
  }
}

spec fn has_same_past(child: Child, moved: Child, day: Date) -> Bool {
  moved.id == child.id
    and moved.listed_since() == child.listed_since()
    and (every earlier: Date {
      earlier > day or moved.home_before(earlier) == child.home_before(earlier)
    })
}

proof fn same_past(child: Child, moved: Child, day: Date) {
  require moved.id == child.id, moved.earlier == child.stays(), moved.stay.since > day
  require child.was_in_group(day)
  claim has_same_past(child, moved, day)
}

proof fn runs_out_alike(
  visits: [Visit],
  child: Child,
  moved: Child,
  other: Child,
  day: Date,
  interval: Int,
) {
  require has_same_past(child, moved, day)
  claim has_run_out(visits, moved, other, day, interval)
    == has_run_out(visits, child, other, day, interval)
  claim has_run_out(visits, other, moved, day, interval)
    == has_run_out(visits, other, child, day, interval)

  prove every earlier: Date {
    earlier > day
      or were_together(visits, moved, other, earlier)
        == were_together(visits, child, other, earlier)
  }

  prove every earlier: Date {
    earlier > day
      or were_together(visits, other, moved, earlier)
        == were_together(visits, other, child, earlier)
  }
}
