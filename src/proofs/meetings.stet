// Lemmas for the claims in meetings.stet.
part of meetings

// ## What the pass works out

spec data Rivalry { played: Board, team: Size, rival: Size }

// It's none if neither team can come to this slot.
spec fn Rivalry.bottleneck(self, slot: Slot) -> Bottleneck? {
  decreases slot.at

  if @played.occupies(@team, :in_slot(slot)) { return :spot_of(@team) }
  if @played.occupies(@rival, :in_slot(slot)) { return :spot_of(@rival) }
  planned = try @played.bracket.matches.get(slot.at)
  :earlier(at, outcome) = planned.source(slot.side) else return none
  if outcome is :loser and @played.pairings[at].status() is :bye { return none }
  joined(@bottleneck(Slot { at, side: :a }), @bottleneck(Slot { at, side: :b }), at)
}

spec fn joined(into_a: Bottleneck?, into_b: Bottleneck?, at: Size) -> Bottleneck? {
  if differ(into_a, into_b) { :meeting(at) } else { into_a else into_b }
}

spec fn differ(one: Bottleneck?, other: Bottleneck?) -> Bool {
  one is not none and other is not none and one != other
}

spec fn Rivalry.is_listed(self, at: Size) -> Bool {
  differ(@bottleneck(Slot { at, side: :a }), @bottleneck(Slot { at, side: :b }))
}

// One of the two is in this slot already, or one of the first `count` matches feeds it.
spec fn Rivalry.is_reached(self, slot: Slot, count: Int) -> Bool {
  @played.occupies(@team, :in_slot(slot))
    or @played.occupies(@rival, :in_slot(slot))
    or (@played.bracket.matches.get(slot.at) is some(planned)
      and planned.source(slot.side) is :earlier(at, _)
      and at < count)
}

// A route only leads into matches that are still to be played.
proof fn route_is_open(rivalry: Rivalry, slot: Slot) {
  claim if rivalry.bottleneck(slot) is not none {
    slot.at < rivalry.played.pairings.size
      and (rivalry.played.pairings[slot.at].status() is :waiting | :live
        or rivalry.played.pairings[slot.at].occupant(slot.side) is :unknown)
  }

  decreases slot.at

  if rivalry.played.bracket.matches.get(slot.at) is some(planned)
      and planned.source(slot.side) is :earlier(at, _) {
    route_is_open(rivalry, Slot { at, side: :a })
    route_is_open(rivalry, Slot { at, side: :b })
  }
}

// ## No meeting is missed

// In any future, a team that comes to a slot has passed that slot's bottleneck.
proof fn passes_the_bottleneck(rivalry: Rivalry, future: Board, seed: Size, slot: Slot) {
  require rivalry.played.can_become(future), seed == rivalry.team or seed == rivalry.rival
  require future.holds(slot, seed)
  require rivalry.played.pairings[slot.at].status() is :waiting | :live
    or rivalry.played.pairings[slot.at].occupant(slot.side) is :unknown
  claim match rivalry.bottleneck(slot) {
    some(:spot_of(whose)) => whose == seed
    some(:meeting(at)) => at < slot.at
      and rivalry.played.pairings[at].result is none
      and (future.holds(Slot { at, side: :a }, seed) or future.holds(Slot { at, side: :b }, seed))
    none => false
  }

  decreases slot.at

  board.future_only_fills_in(rivalry.played, future, slot.at + 1)
  if rivalry.played.pairings[slot.at].occupant(slot.side) is :unknown
      and future.bracket.matches[slot.at].source(slot.side) is :earlier(at, _) {
    side: Side = if future.pairings[at].a == :team(seed) { :a } else { :b }
    passes_the_bottleneck(rivalry, future, seed, Slot { at, side })
  }
}

// If both slots had one bottleneck, the teams would have met there first.
proof fn next_meeting_is_listed(rivalry: Rivalry, future: Board, at: Size) {
  require rivalry.team != rivalry.rival,
    next_meet_in(rivalry.played, future, rivalry.team, rivalry.rival, at)
  claim rivalry.is_listed(at)

  board.future_only_fills_in(rivalry.played, future, at + 1)
  if future.pairings[at].a is :team(a) and future.pairings[at].b is :team(b) {
    passes_the_bottleneck(rivalry, future, a, Slot { at, side: :a })
    passes_the_bottleneck(rivalry, future, b, Slot { at, side: :b })
  }
}

proof fn no_meeting_is_missed(rivalry: Rivalry, future: Board) {
  require rivalry.team != rivalry.rival
  claim every at: Size {
    if next_meet_in(rivalry.played, future, rivalry.team, rivalry.rival, at) {
      rivalry.is_listed(at)
    }
  } by {
    next_meeting_is_listed(rivalry, future, at)
  }
}
