// Where two teams could next meet, whatever the results of the matches that are still to be played.
//
// Until they meet, the teams' results are independent. So they can first meet in a match just when
// they have routes to it that share no match on the way. By Menger's theorem, such routes exist
// unless all routes from either team pass through one point, a bottleneck. This finds each match's
// earliest bottleneck in one pass.
import ./board { Board }
import ./bracket { Outcome, Side, Slot }

// What every route to a slot has to pass: one team's own spot, or a match where they could meet.
type Bottleneck = spot_of(Size) | meeting(Size)

// Returns the matches in playing order. There are none once either team has been placed.
pub fn next_meetings(played: Board, team: Size, rival: Size) -> List<Size> {
  require team < played.bracket.teams.size, rival < played.bracket.teams.size, team != rival

  var routes = Map<Slot, Bottleneck>(), found = List<Size>()
  for seed in [team, rival] {
    if played.spot_of(seed) is :in_slot(slot) { routes[slot] = :spot_of(seed) }
  }

  for at, planned in played.bracket.matches {
    into_a = routes.get(Slot { at, side: :a })
    into_b = routes.get(Slot { at, side: :b })
    var onward = into_a else into_b else continue
    if into_a is not none and into_b is not none and into_a != into_b {
      found.push(at)
      onward = :meeting(at)
    }

    if planned.winner_to is :slot(next) { routes[next] = onward }

    // Nobody can lose to a bye.
    if planned.loser_to is :slot(next) and played.pairings[at].status() is not :bye {
      routes[next] = onward
    }
  }

  found
}
