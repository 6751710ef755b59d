// Lemmas for the claims on a clock that starts at a move.
part of clocks

// Two who once shared a home, and no longer do, still shared it on the morning of the next move.
proof fn together_until_a_move(a: Child, b: Child, moves: [Date], day: Date) {
  require woke_in_one_home(a, b, day), not a.lives_with(b)
  require every stay in a.stays() { moves.has(stay.since) }
  require every stay in b.stays() { moves.has(stay.since) }
  claim any move in moves { move >= day and woke_in_one_home(a, b, move) }

  if moves.filter(move => move >= day).min() is some(next) {
    stays_put(a, day, next)
    stays_put(b, day, next)
    prove moves.has(next) and woke_in_one_home(a, b, next)
  }
}

proof fn stays_put(child: Child, from: Date, to: Date) {
  require from <= to
  require every stay in child.stays() { stay.since < from or stay.since >= to }
  claim child.home_before(to) == child.home_before(from)
}
