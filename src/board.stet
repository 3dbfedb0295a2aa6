// A tournament in play. Only results and withdrawals are ever stored. Who is in each match is
// worked out from them by following the links, so there's nothing else for a ruling to put right.
part proofs/board

import ./bracket { Bracket, Outcome, Place, Side, Slot, Source }
import ./pairing { Occupant, Pairing, Result }

pub type Board {
  pub readonly bracket: Bracket,
  pub readonly withdrawn: List<Size>,  // in the order of their latest withdrawals
  pub readonly pairings: List<Pairing>,
}
  claim @pairings.size == @bracket.matches.size
  claim every at in 0..@pairings.size { follows_links(@bracket, @pairings, at) }
  claim every each in @pairings { each.has_due_forfeit(@withdrawn) }

  // No result counts for a team that isn't in its match.
  claim every each in @pairings {
    if each.result is some(entered) {
      each.a is :team(a)
        and each.b is :team(b)
        and (entered == Result { winner: a, loser: b } or entered == Result { winner: b, loser: a })
    }
  }

// A match's winner is in the slot that its winner link names, and its loser in the loser link's.
pub proof fn each_takes_its_link(board: Board, at: Size) {
  require at < board.pairings.size
  claim if board.bracket.matches[at].winner_to is :slot(next) {
    board.pairings[at].is_won_by(board.occupant_of(next))
  }

  claim if board.bracket.matches[at].loser_to is :slot(next) {
    board.pairings[at].is_lost_by(board.occupant_of(next))
  }
}

pub proof fn each_starts_in_its_slot(board: Board, seed: Size) {
  require seed < board.bracket.teams.size
  claim board.occupant_of(board.bracket.teams[seed].first_slot) == :team(seed)
}

pub proof fn no_withdrawn_team_is_live(board: Board, slot: Slot, seed: Size) {
  require board.withdrawn.has(seed), board.holds(slot, seed)
  claim board.pairings[slot.at].status() is not :live
}

pub spec fn Board.occupant_of(self, slot: Slot) -> Occupant {
  current = @pairings.get(slot.at) else return :unknown
  if slot.side is :a { current.a } else { current.b }
}

spec fn follows_links(bracket: Bracket, pairings: [Pairing], at: Int) -> Bool {
  0 <= at < pairings.size
    and at < bracket.matches.size
    and delivers(pairings, bracket.matches[at].a, pairings[at].a)
    and delivers(pairings, bracket.matches[at].b, pairings[at].b)
}

spec fn delivers(pairings: [Pairing], source: Source, occupant: Occupant) -> Bool {
  match source {
    :seed(seed) => occupant == :team(seed)
    :bye => occupant is :bye
    :earlier(at, outcome) => at < pairings.size and occupant == pairings[at].sends(outcome)
  }
}

// Plays `results` through the bracket. One whose teams don't both reach its match is dropped.
pub fn Board.of(take bracket: Bracket, take withdrawn: List<Size>, results: [Result?]) -> Board {
  require results.size == bracket.matches.size
  claim result.bracket == bracket and result.withdrawn == withdrawn
  claim every at, each in result.pairings { each.result == kept(each, results[at]) }

  var pairings = List<Pairing>()
  for at, planned in bracket.matches {
    var next = Pairing { a: arrival(pairings, planned.a), b: arrival(pairings, planned.b) }
    if results[at] is some(entered) and next.fits(entered) { next.result = entered }
    next.forfeit = next.forfeit_among(withdrawn)
    pairings.push(next)
  }

  Board { bracket, withdrawn, pairings }
}

pub spec fn kept(pairing: Pairing, given: Result?) -> Result? {
  if given is some(entered) and pairing.fits(entered) { given } else { none }
}

fn arrival(pairings: [Pairing], source: Source) -> Occupant {
  match source {
    :seed(seed) => :team(seed)
    :bye => :bye
    :earlier(at, outcome) => pairings[at].sends(outcome)
  }
}

pub fn Board.results(self) -> List<Result?> { @pairings.map(each => each.result) }

// Returns the board as it would be with another result for one match, or with none.
pub fn Board.with_result(self, at: Size, entered: Result?) -> Board {
  require at < @pairings.size
  claim result.bracket == @bracket and result.withdrawn == @withdrawn
  claim every other, each in result.pairings {
    each.result == kept(each, if other == at { entered } else { @pairings[other].result })
  }

  claim result.pairings[..at] == @pairings[..at]
  claim result.pairings[at].a == @pairings[at].a and result.pairings[at].b == @pairings[at].b

  var results = @results()
  results[at] = entered
  after = Board.of(@bracket, @withdrawn, results)
  proof same_until(self, after, at)
  after
}

// Returns the board as it was before these matches got their results.
pub fn Board.without_results(self, codes: Set<Text>) -> Board {
  claim result.bracket == @bracket and result.withdrawn == @withdrawn
  claim every at, each in result.pairings {
    each.result
      == if codes.has(@bracket.matches[at].code) { none } else { kept(each, @pairings[at].result) }
  }

  results = List<Result?>.filled_by(@pairings.size, at => {
    if codes.has(@bracket.matches[at].code) { none } else { @pairings[at].result }
  })

  Board.of(@bracket, @withdrawn, results)
}

pub type EntryRefusal = not_live | wrong_teams

// Returns the board after a referee's result.
pub fn Board.enter(self, at: Size, entered: Result) -> Board {
  require at < @pairings.size
  claim succeeds == (@pairings[at].status() is :live and @pairings[at].fits(entered))
  claim if succeeds { @can_become(result) }

  // It takes this result, and disturbs no other.
  claim if succeeds {
    every other, each in result.pairings {
      each.result == if other == at { some(entered) } else { @pairings[other].result }
    }
  }

  if @pairings[at].status() is not :live { fail EntryRefusal.not_live }
  if not @pairings[at].fits(entered) { fail EntryRefusal.wrong_teams }
  after = @with_result(at, entered)
  proof only_fills_in(self, after, at, @pairings.size)
  after
}

// More results can lead to that board, with no ruling, withdrawal or reinstatement. A withdrawn
// team plays in none of them.
pub spec fn Board.can_become(self, future: Board) -> Bool {
  future.bracket == @bracket and future.withdrawn == @withdrawn and every at, each in @pairings {
    future.pairings[at].result == each.result
      or (each.result is none and not future.pairings[at].has_any_of(@withdrawn))
  }
}

pub type WithdrawalRefusal = already_withdrawn | not_withdrawn

pub fn Board.withdraw(self, seed: Size) -> Board {
  claim fails == @withdrawn.has(seed)
  claim if succeeds {
    result.bracket == @bracket and result.withdrawn == @withdrawn + [seed]
  }

  // It undoes no result and no forfeit, and takes nobody out of a match.
  claim if succeeds {
    every at, was in @pairings { is_kept_in(was, result.pairings[at]) }
  }

  // It stops no game but the team's own.
  claim if succeeds {
    every at, was in @pairings {
      if was.status() is :live and was.a != :team(seed) and was.b != :team(seed) {
        result.pairings[at] == was
      }
    }
  }

  if @withdrawn.has(seed) { fail WithdrawalRefusal.already_withdrawn }
  after = Board.of(@bracket, @withdrawn + [seed], @results())
  proof withdrawal_only_fills_in(self, after, seed, @pairings.size)
  after
}

spec fn is_kept_in(was: Pairing, now: Pairing) -> Bool {
  now.result == was.result
    and (was.forfeit is none or now.forfeit == was.forfeit)
    and (was.a is :unknown or now.a == was.a)
    and (was.b is :unknown or now.b == was.b)
}

// Returns the board with the team's forfeits worked out afresh.
pub fn Board.reinstate(self, seed: Size) -> Board {
  claim succeeds == @withdrawn.has(seed)
  claim if succeeds {
    result.bracket == @bracket and result.withdrawn == @withdrawn.filter(other => other != seed)
  }

  claim if succeeds {
    every at, each in result.pairings { each.result == kept(each, @pairings[at].result) }
  }

  if not @withdrawn.has(seed) { fail WithdrawalRefusal.not_withdrawn }
  Board.of(@bracket, @withdrawn.filter(other => other != seed), @results())
}

// A team is in a slot of a match that's waiting or live, or was placed by the last that it was in.
pub type Spot = in_slot(Slot) | placed(Size, Outcome, Place)

// This goes by what the matches show, and not by the team's path through them.
pub spec fn Board.occupies(self, seed: Size, spot: Spot) -> Bool {
  match spot {
    :in_slot(slot) => @holds(slot, seed) and @pairings[slot.at].status() is :waiting | :live
    :placed(at, outcome, place) => at < @pairings.size
      and @pairings[at].sends(outcome) == :team(seed)
      and @bracket.matches[at].destination(outcome) == :place(place)
  }
}

pub spec fn Board.holds(self, slot: Slot, seed: Size) -> Bool {
  slot.at < @pairings.size and @pairings[slot.at].occupant(slot.side) == :team(seed)
}

pub fn Board.spot_of(self, seed: Size) -> Spot {
  require seed < @bracket.teams.size

  // The team is in this spot, and in no other.
  claim @occupies(seed, result)
  claim every spot: Spot {
    if @occupies(seed, spot) { spot == result }
  } by {
    one_spot(self, seed, spot, result)
  }

  claim terminates

  var here = @bracket.teams[seed].first_slot
  loop {
    invariant @holds(here, seed)
    decreases @pairings.size - here.at

    current = @pairings[here.at]
    if current.status() is :waiting | :live { return :in_slot(here) }
    outcome: Outcome = if current.sends(:winner) == :team(seed) { :winner } else { :loser }
    match @bracket.matches[here.at].destination(outcome) {
      :slot(next) => here = next
      :place(place) => return :placed(here.at, outcome, place)
    }
  }
}

// A place is known by its number, whichever link led to it.
pub spec fn Board.has_place(self, seed: Size, place: Place) -> Bool {
  any spot: Spot {
    @occupies(seed, spot) and spot is :placed(_, _, reached) and reached == place
  }
}

pub fn Board.place_of(self, seed: Size) -> Place? {
  require seed < @bracket.teams.size
  claim every place: Place { @has_place(seed, place) == (result == place) }

  :placed(_, _, place) = @spot_of(seed) else return none
  place
}

pub fn Board.is_finished(self) -> Bool {
  // Once it's finished, every team has its place. Until then, there's always a match to play.
  claim if result {
    every seed: Size {
      every slot: Slot { not @occupies(seed, :in_slot(slot)) }
    }
  }

  claim result or any each in @pairings { each.status() is :live }

  proof none_waits_forever(self, @pairings.size)
  @pairings.all(each => each.status() is :played | :bye | :forfeit)
}
