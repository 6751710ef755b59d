// Lemmas for the claims on a clock that starts at a move.
part of clocks

// Two who once shared a home, and no longer do, still shared it on the morning of the next move.
proof fn together_until_a_move(a: Child, b: Child, moves: [Date], day: Date) {
  require woke_in_one_home(a, b, day), not a.lives_with(b)
  require every stay in a.stays() { moves.has(stay.since) }
  require every stay in b.stays() { moves.has(stay.since) }
  claim any move in moves { move >= day and woke_in_one_home(a, b, move) }

  if moves.filter(move => move >= day).min() is some(next) {
    stays_put(a, day, next)
    stays_put(b, day, next)
    prove moves.has(next) and woke_in_one_home(a, b, next)
  }
}

proof fn stays_put(child: Child, from: Date, to: Date) {
  require from <= to
  require every stay in child.stays() { stay.since < from or stay.since >= to }
  claim child.home_before(to) == child.home_before(from)
}

// Two who shared a home one morning, and don't at the end of `day`, parted between the two.
pub proof fn parted_by(a: Child, b: Child, morning: Date, day: Date) {
  require woke_in_one_home(a, b, morning), morning <= day, a.home_on(day) != b.home_on(day)
  claim any parted in partings(a, b) { morning <= parted <= day }

  moves = moving_days(a, b)
  prove every stay in a.stays() { moves.has(stay.since) }
  prove every stay in b.stays() { moves.has(stay.since) }
  if moves.filter(move => morning <= move <= day).min() is some(next) {
    stays_put(a, morning, next)
    stays_put(b, morning, next)
    prove partings(a, b).has(next)
  } else {
    stays_through(a, morning, day)
    stays_through(b, morning, day)
  }
}

proof fn stays_through(child: Child, from: Date, to: Date) {
  require from <= to
  require every stay in child.stays() { stay.since < from or stay.since > to }
  claim child.home_on(to) == child.home_before(from)
}
