// A board as callers see it, with names in place of positions.
import json { Json }
import ./board { Board, Spot }
import ./pairing { Occupant, Status }
import ./plan { SlotName }
import ./ripple { Ripple, others_that }

pub type OccupantView = team(Text) | bye | unknown

pub data MatchView is Json {
  code: Text,
  status: Status,
  a: OccupantView,
  b: OccupantView,
  winner: Text?,  // Only a match that was played or forfeited has one.
}

pub type SpotView = waiting(SlotName) | live(SlotName) | place(Int)
pub data TeamView is Json { name: Text, spot: SpotView }

// A team as the board lists it.
pub data EntrantView is Json { name: Text, spot: SpotView, is_withdrawn: Bool }

pub fn match_view(played: Board, at: Size) -> MatchView {
  claim result.shows(played, at)

  current = played.pairings[at]
  MatchView {
    code: played.bracket.matches[at].code,
    status: current.status(),
    a: occupant_view(played, current.a),
    b: occupant_view(played, current.b),
    winner: current.decision().map(decided => played.bracket.teams[decided.winner].name),
  }
}

pub spec fn MatchView.shows(self, played: Board, at: Int) -> Bool {
  current = played.pairings.get(at) else return false
  @code == played.bracket.matches[at].code
    and @status == current.status()
    and @a.shows(played, current.a)
    and @b.shows(played, current.b)
    and match current.decision() {
      some(decided) => @winner is some(name) and is_name_of(played, decided.winner, name)
      none => @winner is none
    }
}

spec fn OccupantView.shows(self, played: Board, occupant: Occupant) -> Bool {
  match self {
    :team(name) => occupant is :team(seed) and is_name_of(played, seed, name)
    :bye => occupant is :bye
    :unknown => occupant is :unknown
  }
}

spec fn is_name_of(played: Board, seed: Int, name: Text) -> Bool {
  played.bracket.teams.get(seed) is some(team) and team.name == name
}

fn occupant_view(played: Board, occupant: Occupant) -> OccupantView {
  match occupant {
    :team(seed) => :team(played.bracket.teams[seed].name)
    :bye => :bye
    :unknown => :unknown
  }
}

pub fn team_view(played: Board, seed: Size) -> TeamView {
  claim result.shows(played, seed)

  TeamView { name: played.bracket.teams[seed].name, spot: spot_view(played, seed) }
}

pub spec fn TeamView.shows(self, played: Board, seed: Size) -> Bool {
  is_name_of(played, seed, @name) and @spot.shows(played, seed)
}

pub fn entrant_view(played: Board, seed: Size) -> EntrantView {
  claim result.shows(played, seed)

  TeamView { name, spot } = team_view(played, seed)
  EntrantView { name, spot, is_withdrawn: played.withdrawn.has(seed) }
}

pub spec fn EntrantView.shows(self, played: Board, seed: Size) -> Bool {
  is_name_of(played, seed, @name)
    and @spot.shows(played, seed)
    and @is_withdrawn == played.withdrawn.has(seed)
}

// A team occupies exactly one spot, as `Board.spot_of` claims.
spec fn SpotView.shows(self, played: Board, seed: Int) -> Bool {
  0 <= seed < played.bracket.teams.size
    and any spot: Spot { played.occupies(seed, spot) and @names(played, spot) }
}

// A team's match is live if its opponent is known, and the team is waiting if not.
spec fn SpotView.names(self, played: Board, spot: Spot) -> Bool {
  match spot {
    :in_slot(slot) => {
      planned = played.bracket.matches.get(slot.at) else return false
      opponent = if slot.side is :a {
        played.pairings[slot.at].b
      } else {
        played.pairings[slot.at].a
      }

      match self {
        :live(name) => name.code == planned.code and name.side == slot.side and opponent is :team(_)
        :waiting(name) =>
          name.code == planned.code and name.side == slot.side and opponent is :unknown
        :place(_) => false
      }
    }
    :placed(at, outcome, _) => {
      planned = played.bracket.matches.get(at) else return false
      link = if outcome is :winner { planned.winner_to } else { planned.loser_to }
      self is :place(shown) and link is :place(place) and shown == place
    }
  }
}

fn spot_view(played: Board, seed: Size) -> SpotView {
  claim result.shows(played, seed)
  claim every other: SpotView {
    if other.shows(played, seed) { other == result }
  }

  match played.spot_of(seed) {
    :in_slot(slot) => {
      name = SlotName { code: played.bracket.matches[slot.at].code, side: slot.side }
      if played.pairings[slot.at].status() is :live { :live(name) } else { :waiting(name) }
    }
    :placed(_, _, place) => :place(place)
  }
}

pub data MatchChange { before: MatchView, after: MatchView }
pub data TeamMove { name: Text, from: SpotView, to: SpotView }

pub data RippleView is Json {
  overturned: MatchChange?,  // Only a ruling has one.
  voided: List<MatchChange>,
  changed: List<MatchChange>,
  stands: List<Text>,
  moves: List<TeamMove>,
}

pub fn ripple_view(before: Board, outcome: Ripple) -> RippleView {
  claim every at: Size? {
    if outcome.is_of(before, at) { result.shows(before, outcome.after, at) }
  } by {
    ripple.effects_pick_out_the_others(outcome, before, at, :voided)
    ripple.effects_pick_out_the_others(outcome, before, at, :changed)
    ripple.effects_pick_out_the_others(outcome, before, at, :stands)
  }

  var moves = List<TeamMove>()
  for seed, team in before.bracket.teams {
    invariant lists_moves(moves, before, outcome.after, seed)

    (from, to) = (spot_view(before, seed), spot_view(outcome.after, seed))
    if from != to { moves.push(TeamMove { name: team.name, from, to }) }
  }

  disputed = outcome.effects.find(:overturned)
  RippleView {
    overturned: disputed.map(at => match_change(before, outcome.after, at)),
    voided: outcome.matches_that(:voided).map(at => match_change(before, outcome.after, at)),
    changed: outcome.matches_that(:changed).map(at => match_change(before, outcome.after, at)),
    stands: outcome.codes_of(:stands),
    moves,
  }
}

// Each list has just the matches or the teams that it should, once each and in the board's order.
pub spec fn RippleView.shows(self, before: Board, after: Board, disputed: Size?) -> Bool {
  standing = others_that(:stands, before, after, disputed)
  shows_disputed = match disputed {
    some(at) => @overturned is some(change) and change.shows(before, after, at)
    none => @overturned is none
  }

  shows_disputed
    and lists_changes(@voided, before, after, others_that(:voided, before, after, disputed))
    and lists_changes(@changed, before, after, others_that(:changed, before, after, disputed))
    and @stands.size == standing.size
    and (every index, at in standing {
      before.bracket.matches.get(at) is some(planned) and @stands[index] == planned.code
    })
    and lists_moves(@moves, before, after, before.bracket.teams.size)
}

spec fn lists_changes(listed: [MatchChange], before: Board, after: Board, wanted: [Int]) -> Bool {
  listed.size == wanted.size
    and every index, at in wanted { listed[index].shows(before, after, at) }
}

spec fn MatchChange.shows(self, before: Board, after: Board, at: Int) -> Bool {
  @before.shows(before, at) and @after.shows(after, at)
}

// Of the first `count` teams, these are the ones whose spots aren't shown alike on both boards.
spec fn lists_moves(listed: [TeamMove], before: Board, after: Board, count: Int) -> Bool {
  moved = range_list(0, count).filter(seed => not stays(before, after, seed))
  listed.size == moved.size and every index, seed in moved {
    is_name_of(before, seed, listed[index].name)
      and listed[index].from.shows(before, seed)
      and listed[index].to.shows(after, seed)
  }
}

spec fn stays(before: Board, after: Board, seed: Int) -> Bool {
  any spot: SpotView { spot.shows(before, seed) and spot.shows(after, seed) }
}

fn match_change(before: Board, after: Board, at: Size) -> MatchChange {
  MatchChange { before: match_view(before, at), after: match_view(after, at) }
}
