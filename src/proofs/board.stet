// Lemmas for the claims in board.stet.
part of board

// The slot from which a match sent this team on.
spec fn came_from(board: Board, at: Size, seed: Size) -> Slot {
  if board.holds(Slot { at, side: :a }, seed) {
    Slot { at, side: :a }
  } else {
    Slot { at, side: :b }
  }
}

spec fn moves_on_by(board: Board, seed: Size, at: Size, outcome: Outcome, goal: Slot) -> Bool {
  at < board.pairings.size
    and board.pairings[at].sends(outcome) == :team(seed)
    and board.bracket.matches[at].destination(outcome) is :slot(next)
    and (next == goal or next.at < goal.at)
}

// Of two slots that hold a team, one is in an earlier match, which sent the team on toward the
// other. So the team's slots form a single path.
proof fn one_path(board: Board, seed: Size, first: Slot, second: Slot) {
  require board.holds(first, seed),
    board.holds(second, seed),
    first != second,
    first.at <= second.at
  claim first.at < second.at
  claim moves_on_by(board, seed, first.at, :winner, second)
    or moves_on_by(board, seed, first.at, :loser, second)
  decreases first.at + second.at

  if board.bracket.matches[second.at].source(second.side) is :earlier(at, _) {
    before = came_from(board, at, seed)
    if before != first {
      if first.at <= at {
        one_path(board, seed, first, before)
      } else {
        one_path(board, seed, before, first)
        if board.holds(Slot { at, side: :a }, seed) and board.holds(Slot { at, side: :b }, seed) {
          one_path(board, seed, Slot { at, side: :a }, Slot { at, side: :b })
        }
      }
    }
  } else if board.bracket.matches[first.at].source(first.side) is :earlier(at, _) {
    starts_the_path(board, seed, first)
  }
}

// A team is only ever in its first slot and in later matches.
proof fn starts_the_path(board: Board, seed: Size, slot: Slot) {
  require board.holds(slot, seed)
  claim seed < board.bracket.teams.size
  claim slot == board.bracket.teams[seed].first_slot
    or slot.at > board.bracket.teams[seed].first_slot.at
  decreases slot.at

  if board.bracket.matches[slot.at].source(slot.side) is :earlier(at, _) {
    starts_the_path(board, seed, came_from(board, at, seed))
  }
}

spec fn last_slot(board: Board, seed: Size, spot: Spot) -> Slot {
  match spot {
    :in_slot(slot) => slot
    :placed(at, _, _) => came_from(board, at, seed)
  }
}

proof fn one_spot(board: Board, seed: Size, one: Spot, other: Spot) {
  require board.occupies(seed, one), board.occupies(seed, other)
  claim one == other

  (first, second) = (last_slot(board, seed, one), last_slot(board, seed, other))
  never_twice(board, seed, first.at)
  never_twice(board, seed, second.at)
  if first != second {
    if first.at <= second.at {
      one_path(board, seed, first, second)
    } else {
      one_path(board, seed, second, first)
    }
  }
}

// No team plays itself.
proof fn never_twice(board: Board, seed: Size, at: Size) {
  claim not (board.holds(Slot { at, side: :a }, seed) and board.holds(Slot { at, side: :b }, seed))

  if board.holds(Slot { at, side: :a }, seed) and board.holds(Slot { at, side: :b }, seed) {
    one_path(board, seed, Slot { at, side: :a }, Slot { at, side: :b })
  }
}

// A change to one match's result can't reach the matches before it, or its own participants.
proof fn same_until(before: Board, after: Board, at: Size) {
  require before.bracket == after.bracket, before.withdrawn == after.withdrawn
  require at < before.pairings.size
  require every other in 0..at {
    after.pairings[other].result == kept(after.pairings[other], before.pairings[other].result)
  }

  claim every other in 0..at { after.pairings[other] == before.pairings[other] }
  claim after.pairings[at].a == before.pairings[at].a
    and after.pairings[at].b == before.pairings[at].b

  if at > 0 { same_until(before, after, at - 1) }
}

spec fn fills_in(before: Occupant, after: Occupant) -> Bool {
  before == after or (before is :unknown and after is :team(_))
}

// A first result for a live match only makes unknown participants known.
proof fn only_fills_in(before: Board, after: Board, at: Size, count: Size) {
  require before.bracket == after.bracket, before.withdrawn == after.withdrawn
  require at < before.pairings.size, count <= before.pairings.size
  require before.pairings[at].status() is :live
  require every other, each in after.pairings {
    other == at or each.result == kept(each, before.pairings[other].result)
  }

  claim every other in 0..count {
    fills_in(before.pairings[other].a, after.pairings[other].a)
      and fills_in(before.pairings[other].b, after.pairings[other].b)
  }

  if count > 0 { only_fills_in(before, after, at, count - 1) }
}

// So do any number of results.
pub proof fn future_only_fills_in(before: Board, after: Board, count: Int) {
  require before.can_become(after), 0 <= count <= before.pairings.size
  claim every at in 0..count {
    fills_in(before.pairings[at].a, after.pairings[at].a)
      and fills_in(before.pairings[at].b, after.pairings[at].b)
  }

  if count > 0 { future_only_fills_in(before, after, count - 1) }
}

// So does a withdrawal, since the team that it withdraws goes on winning the forfeits that it won.
proof fn withdrawal_only_fills_in(before: Board, after: Board, seed: Size, count: Size) {
  require before.bracket == after.bracket, count <= before.pairings.size
  require after.withdrawn == before.withdrawn + [seed]
  require every at, each in after.pairings { each.result == kept(each, before.pairings[at].result) }
  claim every at in 0..count {
    fills_in(before.pairings[at].a, after.pairings[at].a)
      and fills_in(before.pairings[at].b, after.pairings[at].b)
      and is_kept_in(before.pairings[at], after.pairings[at])
  }

  if count > 0 { withdrawal_only_fills_in(before, after, seed, count - 1) }
}

// A participant is only unknown while an earlier match is live.
pub proof fn none_waits_forever(board: Board, count: Size) {
  require count <= board.pairings.size
  claim (any at in 0..count { board.pairings[at].status() is :live }) or every at in 0..count {
    board.pairings[at].a != :unknown and board.pairings[at].b != :unknown
  }

  if count > 0 { none_waits_forever(board, count - 1) }
}

// A team that's in a live match isn't in any later one.
pub proof fn goes_no_further(board: Board, seed: Size, at: Size, other: Slot) {
  require at < board.pairings.size, board.holds(other, seed), other.at > at
  claim if board.pairings[at].status() is :live {
    board.pairings[at].a != :team(seed) and board.pairings[at].b != :team(seed)
  }

  here = came_from(board, at, seed)
  if board.holds(here, seed) { one_path(board, seed, here, other) }
}

// This side has won the match, if it was live, and no other result differs.
pub spec fn decides(before: Board, after: Board, at: Size, winning: Side) -> Bool {
  after.bracket == before.bracket
    and after.withdrawn == before.withdrawn
    and at < before.pairings.size
    and (every other in 0..at { after.pairings[other] == before.pairings[other] })
    and (every other in at + 1..before.pairings.size {
      after.pairings[other].result == before.pairings[other].result
    })
    and after.pairings[at].a == before.pairings[at].a
    and after.pairings[at].b == before.pairings[at].b
    and if before.pairings[at].status() is :live {
      after.pairings[at].result is some(entered)
        and before.pairings[at].occupant(winning) == :team(entered.winner)
    } else {
      after.pairings[at] == before.pairings[at]
    }
}

pub proof fn either_side_can_win(board: Board, at: Size, winning: Side) {
  require at < board.pairings.size
  claim any after: Board { decides(board, after, at, winning) }

  current = board.pairings[at]
  if current.status() is :live and current.a is :team(a) and current.b is :team(b) {
    entered = if winning is :a {
      Result { winner: a, loser: b }
    } else {
      Result { winner: b, loser: a }
    }

    after = board.with_result(at, entered)
    only_fills_in(board, after, at, board.pairings.size)

    // That's the board to name. If the match isn't live, it's `board` itself.
    prove decides(board, after, at, winning)
  }
}
