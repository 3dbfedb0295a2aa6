// Where two teams could next meet, whatever the results of the matches that are still to be played.
//
// Until they meet, the teams' results are independent. So they can first meet in a match just when
// they have routes to it that share no match on the way. By Menger's theorem, such routes exist
// unless all routes from either team pass through one point, a bottleneck. This finds each match's
// earliest bottleneck in one pass.
//
// A withdrawn team loses to any team that's still playing, so its path doesn't depend on any
// result. To the others, it's just like a bye.
part proofs/meetings

import ./board { Board }
import ./bracket { Outcome, Side, Slot }
import ./pairing { Occupant }

// What every route to a slot has to pass: one team's own spot, or a match where they could meet.
type Bottleneck = spot_of(Size) | meeting(Size)

// Returns the matches in playing order. There are none once either team has been placed, or if
// either is withdrawn.
pub fn next_meetings(played: Board, team: Size, rival: Size) -> List<Size> {
  require team < played.bracket.teams.size, rival < played.bracket.teams.size, team != rival

  // However the rest is played, if they meet again, the first such match is listed.
  claim every future: Board {
    every at: Size {
      if next_meet_in(played, future, team, rival, at) { result.has(at) }
    }
  } by {
    no_meeting_is_missed(Rivalry { played, team, rival }, future)
  }

  // And for each that's listed, some way of playing the rest has them next meet there.
  claim every at in result {
    any future: Board { next_meet_in(played, future, team, rival, at) }
  } by {
    listed_meeting_can_happen(Rivalry { played, team, rival }, at)
  }

  claim every index in 1..result.size { result[index - 1] < result[index] }

  if played.withdrawn.has(team) or played.withdrawn.has(rival) { return [] }

  spec rivalry = Rivalry { played, team, rival }
  absences = absences_in(played)
  var routes = Map<Slot, Bottleneck>(), found = List<Size>()
  if played.spot_of(team) is :in_slot(slot) { routes[slot] = :spot_of(team) }
  if played.spot_of(rival) is :in_slot(slot) { routes[slot] = :spot_of(rival) }

  for at, planned in played.bracket.matches {
    invariant every slot: Slot {
      routes.get(slot) == if rivalry.is_reached(slot, at) { rivalry.bottleneck(slot) } else { none }
    }

    invariant every other: Size {
      found.has(other) == (other < at and rivalry.is_listed(other))
    }

    proof route_is_open(rivalry, Slot { at, side: :a })
    proof route_is_open(rivalry, Slot { at, side: :b })

    into_a = routes.get(Slot { at, side: :a })
    into_b = routes.get(Slot { at, side: :b })
    var onward = into_a else into_b else continue
    if into_a is not none and into_b is not none and into_a != into_b {
      found.push(at)
      onward = :meeting(at)
    }

    if planned.winner_to is :slot(next) { routes[next] = onward }

    // Neither can lose to a bye or to a withdrawn team.
    if planned.loser_to is :slot(next) and absences[at] == 0 { routes[next] = onward }
  }

  found
}

// Returns how many of each match's two sides have, or are bound to get, a bye or a withdrawn team.
fn absences_in(played: Board) -> List<Int> {
  claim result.size == played.pairings.size
  claim every at, count in result { counts_absences(played, at, count) }

  var absences = List<Int>()
  for at in 0..played.pairings.size {
    a = is_absent(played, absences, Slot { at, side: :a })
    b = is_absent(played, absences, Slot { at, side: :b })
    absences.push(if a and b { 2 } else if a or b { 1 } else { 0 })
  }

  absences
}

fn is_absent(played: Board, absences: [Int], slot: Slot) -> Bool {
  match played.pairings[slot.at].occupant(slot.side) {
    :team(seed) => played.withdrawn.has(seed)
    :bye => true
    :unknown => played.bracket.matches[slot.at].source(slot.side) is :earlier(at, outcome)
      and absences[at] >= if outcome is :winner { 2 } else { 1 }
  }
}

// In this future, it's the first match between the two that hadn't been played yet. A forfeit isn't
// one.
pub spec fn next_meet_in(played: Board, future: Board, team: Size, rival: Size, at: Int) -> Bool {
  played.can_become(future)
    and meet_in(played, future, team, rival, at)
    and every earlier in 0..at { not meet_in(played, future, team, rival, earlier) }
}

spec fn meet_in(played: Board, future: Board, team: Size, rival: Size, at: Int) -> Bool {
  played.pairings.get(at) is some(now)
    and now.result is none
    and future.pairings.get(at) is some(then)
    and then.status() is not :forfeit
    and ((then.a == :team(team) and then.b == :team(rival))
      or (then.a == :team(rival) and then.b == :team(team)))
}
