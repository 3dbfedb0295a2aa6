// Lemmas for the claims in meetings.stet.
part of meetings

// ## Byes and withdrawn teams

spec fn is_out(played: Board, occupant: Occupant) -> Bool {
  occupant is :bye or (occupant is :team(seed) and played.withdrawn.has(seed))
}

// This slot has a bye or a withdrawn team, or is bound to get one.
spec fn is_given_up(played: Board, slot: Slot) -> Bool {
  decreases slot.at

  planned = played.bracket.matches.get(slot.at) else return false
  if played.occupant_of(slot) is not :unknown { return is_out(played, played.occupant_of(slot)) }
  :earlier(at, outcome) = planned.source(slot.side) else return false
  a = is_given_up(played, Slot { at, side: :a })
  b = is_given_up(played, Slot { at, side: :b })
  if outcome is :winner { a and b } else { a or b }
}

spec fn is_walkover(played: Board, at: Size) -> Bool {
  is_given_up(played, Slot { at, side: :a }) or is_given_up(played, Slot { at, side: :b })
}

spec fn counts_absences(played: Board, at: Size, count: Int) -> Bool {
  a = is_given_up(played, Slot { at, side: :a })
  b = is_given_up(played, Slot { at, side: :b })
  count == if a and b { 2 } else if a or b { 1 } else { 0 }
}

// No result changes which slots those are.
proof fn absence_is_foreseen(played: Board, future: Board, slot: Slot) {
  require played.can_become(future), future.occupant_of(slot) is not :unknown
  claim is_given_up(played, slot) == is_out(played, future.occupant_of(slot))
  decreases slot.at

  board.future_only_fills_in(played, future, slot.at + 1)
  if played.occupant_of(slot) is :unknown
      and played.bracket.matches[slot.at].source(slot.side) is :earlier(at, _) {
    (a, b) = (Slot { at, side: :a }, Slot { at, side: :b })
    if future.occupant_of(a) is not :unknown { absence_is_foreseen(played, future, a) }
    if future.occupant_of(b) is not :unknown { absence_is_foreseen(played, future, b) }
  }
}

// ## What the pass works out

spec data Rivalry { played: Board, team: Size, rival: Size }

spec fn Rivalry.is_on(self) -> Bool {
  not @played.withdrawn.has(@team) and not @played.withdrawn.has(@rival)
}

// It's none if neither team can come to this slot.
spec fn Rivalry.bottleneck(self, slot: Slot) -> Bottleneck? {
  decreases slot.at

  if @played.occupies(@team, :in_slot(slot)) { return :spot_of(@team) }
  if @played.occupies(@rival, :in_slot(slot)) { return :spot_of(@rival) }
  planned = try @played.bracket.matches.get(slot.at)
  :earlier(at, outcome) = planned.source(slot.side) else return none
  if outcome is :loser and is_walkover(@played, at) { return none }
  joined(@bottleneck(Slot { at, side: :a }), @bottleneck(Slot { at, side: :b }), at)
}

spec fn joined(into_a: Bottleneck?, into_b: Bottleneck?, at: Size) -> Bottleneck? {
  if differ(into_a, into_b) { :meeting(at) } else { into_a else into_b }
}

spec fn differ(one: Bottleneck?, other: Bottleneck?) -> Bool {
  one is not none and other is not none and one != other
}

spec fn Rivalry.is_listed(self, at: Size) -> Bool {
  differ(@bottleneck(Slot { at, side: :a }), @bottleneck(Slot { at, side: :b }))
}

// One of the two is in this slot already, or one of the first `count` matches feeds it.
spec fn Rivalry.is_reached(self, slot: Slot, count: Int) -> Bool {
  @played.occupies(@team, :in_slot(slot))
    or @played.occupies(@rival, :in_slot(slot))
    or (@played.bracket.matches.get(slot.at) is some(planned)
      and planned.source(slot.side) is :earlier(at, _)
      and at < count)
}

// A route only leads into matches that are still to be played.
proof fn route_is_open(rivalry: Rivalry, slot: Slot) {
  claim if rivalry.bottleneck(slot) is not none {
    slot.at < rivalry.played.pairings.size
      and (rivalry.played.pairings[slot.at].status() is :waiting | :live
        or rivalry.played.pairings[slot.at].occupant(slot.side) is :unknown)
  }

  decreases slot.at

  if rivalry.played.bracket.matches.get(slot.at) is some(planned)
      and planned.source(slot.side) is :earlier(at, _) {
    route_is_open(rivalry, Slot { at, side: :a })
    route_is_open(rivalry, Slot { at, side: :b })
  }
}

// ## No meeting is missed

// In any future, a team that comes to a slot has passed that slot's bottleneck.
proof fn passes_the_bottleneck(rivalry: Rivalry, future: Board, seed: Size, slot: Slot) {
  require rivalry.played.can_become(future), seed == rivalry.team or seed == rivalry.rival
  require rivalry.is_on(), future.holds(slot, seed)
  require rivalry.played.pairings[slot.at].status() is :waiting | :live
    or rivalry.played.pairings[slot.at].occupant(slot.side) is :unknown
  claim match rivalry.bottleneck(slot) {
    some(:spot_of(whose)) => whose == seed
    some(:meeting(at)) => at < slot.at
      and rivalry.played.pairings[at].result is none
      and (future.holds(Slot { at, side: :a }, seed) or future.holds(Slot { at, side: :b }, seed))
    none => false
  }

  decreases slot.at

  board.future_only_fills_in(rivalry.played, future, slot.at + 1)
  if rivalry.played.pairings[slot.at].occupant(slot.side) is :unknown
      and future.bracket.matches[slot.at].source(slot.side) is :earlier(at, _) {
    side: Side = if future.pairings[at].a == :team(seed) { :a } else { :b }
    passes_the_bottleneck(rivalry, future, seed, Slot { at, side })
    if future.pairings[at].result is not none {
      absence_is_foreseen(rivalry.played, future, Slot { at, side: :a })
      absence_is_foreseen(rivalry.played, future, Slot { at, side: :b })
    }
  }
}

// If both slots had one bottleneck, the teams would have met there first.
proof fn next_meeting_is_listed(rivalry: Rivalry, future: Board, at: Size) {
  require rivalry.team != rivalry.rival,
    next_meet_in(rivalry.played, future, rivalry.team, rivalry.rival, at)
  claim rivalry.is_on() and rivalry.is_listed(at)

  board.future_only_fills_in(rivalry.played, future, at + 1)
  if future.pairings[at].a is :team(a) and future.pairings[at].b is :team(b) {
    passes_the_bottleneck(rivalry, future, a, Slot { at, side: :a })
    passes_the_bottleneck(rivalry, future, b, Slot { at, side: :b })
  }
}

proof fn no_meeting_is_missed(rivalry: Rivalry, future: Board) {
  require rivalry.team != rivalry.rival
  claim every at: Size {
    if next_meet_in(rivalry.played, future, rivalry.team, rivalry.rival, at) {
      rivalry.is_on() and rivalry.is_listed(at)
    }
  } by {
    next_meeting_is_listed(rivalry, future, at)
  }
}

// ## Each listed meeting can happen
// This is the half of Menger's theorem that finds the routes. It builds a future a match at a time.

// The first `count` matches could leave the teams in these two slots, going by their bottlenecks.
spec fn Rivalry.are_apart(self, count: Int, first: Slot, second: Slot) -> Bool {
  count <= first.at
    and count <= second.at
    and @is_reached(first, count)
    and @is_reached(second, count)
    and differ(@bottleneck(first), @bottleneck(second))
}

// This future plays out just those matches, and does leave them there, without their having met.
spec fn Rivalry.is_steered(self, future: Board, count: Int, first: Slot, second: Slot) -> Bool {
  @played.can_become(future)
    and 0 <= count <= future.pairings.size
    and (every at in 0..count { future.pairings[at].status() is not :live })
    and (every at in 0..count { not meet_in(@played, future, @team, @rival, at) })
    and (every at in count..future.pairings.size {
      future.pairings[at].result == @played.pairings[at].result
    })
    and ((future.holds(first, @team) and future.holds(second, @rival))
      or (future.holds(first, @rival) and future.holds(second, @team)))
}

proof fn can_be_steered(rivalry: Rivalry, count: Size, first: Slot, second: Slot) {
  require rivalry.is_on(), rivalry.are_apart(count, first, second)
  claim any future: Board { rivalry.is_steered(future, count, first, second) }
  decreases count

  if count == 0 {
    prove rivalry.is_steered(rivalry.played, 0, first, second)
    return
  }

  at = count - 1
  if rivalry.is_reached(first, at) and rivalry.is_reached(second, at) {
    can_be_steered(rivalry, at, first, second)
    prove every before: Board {
      if rivalry.is_steered(before, at, first, second) {
        any after: Board { rivalry.is_steered(after, count, first, second) }
      }
    } by {
      steer_past(rivalry, before, at, first, second)
    }

    return
  }

  // The last match feeds just one of the two slots, or they would have the same bottleneck. One of
  // its own slots has another bottleneck than the slot that it doesn't feed, so come by that one.
  (fed, other) = if rivalry.is_reached(first, at) { (second, first) } else { (first, second) }
  side: Side = if differ(rivalry.bottleneck(Slot { at, side: :a }), rivalry.bottleneck(other)) {
    :a
  } else {
    :b
  }

  from = Slot { at, side }
  can_be_steered(rivalry, at, from, other)
  prove every before: Board {
    if rivalry.is_steered(before, at, from, other) {
      any after: Board { rivalry.is_steered(after, count, fed, other) }
    }
  } by {
    steer_through(rivalry, before, from, fed, other)
  }
}

// Neither team is in this match, so it doesn't matter who wins.
proof fn steer_past(rivalry: Rivalry, before: Board, at: Size, first: Slot, second: Slot) {
  require rivalry.is_steered(before, at, first, second), at < first.at, at < second.at
  claim any after: Board { rivalry.is_steered(after, at + 1, first, second) }

  board.either_side_can_win(before, at, :a)
  board.goes_no_further(
    before,
    rivalry.team,
    at,
    if before.holds(first, rivalry.team) { first } else { second },
  )
  prove every after: Board {
    if board.decides(before, after, at, :a) { rivalry.is_steered(after, at + 1, first, second) }
  } by {
    board.future_only_fills_in(before, after, before.pairings.size)
  }
}

// The team in `from` wins or loses its match, whichever sends it to `fed`.
proof fn steer_through(rivalry: Rivalry, before: Board, from: Slot, fed: Slot, other: Slot) {
  require rivalry.is_on(), rivalry.is_steered(before, from.at, from, other), from.at < other.at
  require rivalry.bottleneck(from) is not none, rivalry.bottleneck(fed) is not none
  require rivalry.is_reached(fed, from.at + 1), not rivalry.is_reached(fed, from.at)
  claim any after: Board { rivalry.is_steered(after, from.at + 1, fed, other) }

  has_to_win = before.bracket.matches[from.at].winner_to == :slot(fed)
  winning: Side = if has_to_win == (from.side is :a) { :a } else { :b }
  board.either_side_can_win(before, from.at, winning)
  board.goes_no_further(
    before,
    if before.holds(other, rivalry.team) { rivalry.team } else { rivalry.rival },
    from.at,
    other,
  )
  board.none_waits_forever(before, from.at)
  route_is_open(rivalry, from)
  board.future_only_fills_in(rivalry.played, before, before.pairings.size)
  prove before.pairings[from.at].a != :unknown and before.pairings[from.at].b != :unknown
  prove before.pairings[from.at].result is none
  absence_is_foreseen(rivalry.played, before, Slot { at: from.at, side: :a })
  absence_is_foreseen(rivalry.played, before, Slot { at: from.at, side: :b })
  prove every after: Board {
    if board.decides(before, after, from.at, winning) {
      rivalry.is_steered(after, from.at + 1, fed, other)
    }
  } by {
    board.future_only_fills_in(before, after, before.pairings.size)
    prove after.occupant_of(fed) == before.occupant_of(from)
  }
}

proof fn listed_meeting_can_happen(rivalry: Rivalry, at: Size) {
  require rivalry.is_on(), rivalry.is_listed(at)
  claim any future: Board {
    next_meet_in(rivalry.played, future, rivalry.team, rivalry.rival, at)
  }

  (a, b) = (Slot { at, side: :a }, Slot { at, side: :b })
  route_is_open(rivalry, a)
  can_be_steered(rivalry, at, a, b)
}
