// A board as callers see it, with names in place of positions.
import json { Json }
import ./board { Board }
import ./pairing { Occupant, Status }
import ./plan { SlotName }
import ./ripple { Ripple }

pub type OccupantView = team(Text) | bye | unknown

pub data MatchView is Json {
  code: Text,
  status: Status,
  a: OccupantView,
  b: OccupantView,
  winner: Text?,  // Only a match that was played has one.
}

pub type SpotView = waiting(SlotName) | live(SlotName) | place(Int)
pub data TeamView is Json { name: Text, spot: SpotView }

pub fn match_view(played: Board, at: Size) -> MatchView {
  current = played.pairings[at]
  MatchView {
    code: played.bracket.matches[at].code,
    status: current.status(),
    a: occupant_view(played, current.a),
    b: occupant_view(played, current.b),
    winner: current.result.map(entered => played.bracket.teams[entered.winner].name),
  }
}

fn occupant_view(played: Board, occupant: Occupant) -> OccupantView {
  match occupant {
    :team(seed) => :team(played.bracket.teams[seed].name)
    :bye => :bye
    :unknown => :unknown
  }
}

pub fn team_view(played: Board, seed: Size) -> TeamView {
  TeamView { name: played.bracket.teams[seed].name, spot: spot_view(played, seed) }
}

fn spot_view(played: Board, seed: Size) -> SpotView {
  match played.spot_of(seed) {
    :in_slot(slot) => {
      name = SlotName { code: played.bracket.matches[slot.at].code, side: slot.side }
      if played.pairings[slot.at].status() is :live { :live(name) } else { :waiting(name) }
    }
    :placed(at, outcome) => {
      :place(place) = played.bracket.matches[at].destination(outcome)
        else panic("a placed team's link is to a place")
      :place(place)
    }
  }
}

pub data MatchChange { before: MatchView, after: MatchView }
pub data TeamMove { name: Text, from: SpotView, to: SpotView }

pub data RippleView is Json {
  overturned: MatchChange,
  voided: List<MatchChange>,
  changed: List<MatchChange>,
  stands: List<Text>,
  moves: List<TeamMove>,
}

pub fn ripple_view(before: Board, outcome: Ripple) -> RippleView {
  var moves = List<TeamMove>()
  for seed, team in before.bracket.teams {
    (from, to) = (spot_view(before, seed), spot_view(outcome.after, seed))
    if from != to { moves.push(TeamMove { name: team.name, from, to }) }
  }

  [disputed] = outcome.matches_that(:overturned) else panic("a ruling overturns one match")
  RippleView {
    overturned: match_change(before, outcome.after, disputed),
    voided: outcome.matches_that(:voided).map(at => match_change(before, outcome.after, at)),
    changed: outcome.matches_that(:changed).map(at => match_change(before, outcome.after, at)),
    stands: outcome.codes_of(:stands),
    moves,
  }
}

fn match_change(before: Board, after: Board, at: Size) -> MatchChange {
  MatchChange { before: match_view(before, at), after: match_view(after, at) }
}
