// Plans for the tests of several modules.
import random
import ./board { Board }
import ./pairing { Result }
import ./plan { Link, Plan, PlannedMatch, PlannedTeam, SlotName }

pub fn slot_named(text: Str) -> SlotName { SlotName.read(text) else panic("not a slot") }

fn link_to(text: Str) -> Link {
  if text.to_int() is some(place) { :place(place) } else { :slot(slot_named(text)) }
}

// Each of `entries` is a team or "bye", and then its slot. Each of `matches` is a code, and then
// the slot or the place that its winner and its loser go to.
pub fn plan_of(entries: Str, matches: Str) -> Plan {
  var drawn = Plan { teams: [], matches: [] }
  for entry in entries.split(',') {
    [name, slot] = entry.words().list() else panic("not an entry")
    if name == "bye" {
      drawn.byes.push(slot_named(slot))
    } else {
      drawn.teams.push(PlannedTeam { name, slot: slot_named(slot) })
    }
  }

  for line in matches.split(',') {
    [code, winner, loser] = line.words().list() else panic("not a match")
    drawn.matches.push(PlannedMatch { code, winner: link_to(winner), loser: link_to(loser) })
  }

  drawn
}

pub const four_teams: Str = "T1 W1.a, GEN W1.b, HLE W2.a, DK W2.b"

pub const double_elimination: Str =
  "W1 WF.a L1.a, W2 WF.b L1.b, WF GF.a LF.a, L1 LF.b 4, LF GF.b 3, GF 1 2"

// `places` are those of the final's winner and loser.
pub fn semifinals(places: Str = "1 2") -> Plan {
  plan_of("T1 S1.a, HLE S1.b, GEN S2.a, DK S2.b", "S1 F.a 3, S2 F.b 3, F {places}")
}

pub fn quarterfinals() -> Plan {
  plan_of(
    "T1 Q1.a, HLE Q1.b, GEN Q2.a, DK Q2.b, KT Q3.a, NS Q3.b, DRX Q4.a, BRO Q4.b",
    "Q1 S1.a 5, Q2 S1.b 5, Q3 S2.a 5, Q4 S2.b 5, S1 F.a 3, S2 F.b 3, F 1 2",
  )
}

// These are all of the characters that a team's name is refused for hiding.
pub const invisible: Str = "\u{ad}\u{115f}\u{1160}\u{200b}\u{2060}\u{3164}\u{feff}\u{ffa0}"

// `picked_plan` divides a pick by 5 and by 7, and this many give it every pair of remainders.
const pick_count = 35

// A generated choice, whose remainder selects one of however many things there are.
pub type Pick = Int where 0 <= it < pick_count

pub fn random_pick(edit rng: random.Rng) -> Pick { rng.below(pick_count) }

// Returns the picks for this many matches of `picked_plan`.
pub fn random_shape(edit rng: random.Rng, count: Size) -> List<(Pick, Pick)> {
  List<(Pick, Pick)>.filled_by(count, _ => (random_pick(edit rng), random_pick(edit rng)))
}

// Returns this many steps for `after_picks`.
pub fn random_results(edit rng: random.Rng, count: Size) -> List<(Pick, Bool)> {
  List<(Pick, Bool)>.filled_by(count, _ => (random_pick(edit rng), rng.below(2) == 0))
}

// Builds a playable plan of any shape. Each match's slots pick a new team, a bye,
// or a winner or loser that hasn't been sent on yet.
pub fn picked_plan(picks: [(Pick, Pick)]) -> Plan {
  var drawn = plan_of("team0 M0.a, team1 M0.b", "M0 1 2")
  var unsent: List<(Size, Bool)> = [(0, true), (0, false)]
  for (for_a, for_b) in picks {
    at = drawn.matches.size
    for (side, pick) in [("a", for_a), ("b", for_b)] {
      slot = slot_named("M{at}.{side}")
      if pick % 7 == 6 {
        drawn.byes.push(slot)
      } else if pick % 5 == 0 {
        drawn.teams.push(PlannedTeam { name: "team{drawn.teams.size}", slot })
      } else {
        (from, is_winner) = unsent.remove(pick % unsent.size)
        if is_winner {
          drawn.matches[from].winner = :slot(slot)
        } else {
          drawn.matches[from].loser = :slot(slot)
        }
      }
    }

    drawn.matches.push(PlannedMatch {
      code: "M{at}",
      winner: :place(2 * at + 1),
      loser: :place(2 * at + 2),
    })

    unsent.extend([(at, true), (at, false)])
  }

  drawn
}

pub fn new_board(drawn: Plan) -> Board {
  Board.of(drawn.to_bracket(), [], List<Result?>.filled(drawn.matches.size, none))
}

pub fn match_called(played: Board, code: Str) -> Size {
  played.bracket.matches.find_where(each => each.code == code) else panic("no such match")
}

pub fn team_called(played: Board, name: Str) -> Size {
  played.bracket.teams.find_where(team => team.name == name) else panic("no such team")
}

// Each of `results` is a match's code, its winner and its loser.
pub fn after(take start: Board, results: Str) -> Board {
  var played = start
  for line in results.split(',') {
    [code, winner, loser] = line.words().list() else panic("not a result")
    entered = Result { winner: team_called(played, winner), loser: team_called(played, loser) }
    played = played.enter(match_called(played, code), entered)
  }

  played
}

// `names` are withdrawn in turn.
pub fn without(take start: Board, names: Str) -> Board {
  var played = start
  for name in names.words() { played = played.withdraw(team_called(played, name)) }
  played
}

// Each pick withdraws a team, or reinstates it if it's withdrawn.
pub fn after_toggles(take start: Board, picks: [Pick]) -> Board {
  var played = start
  for pick in picks {
    seed = pick % played.bracket.teams.size
    played = if played.withdrawn.has(seed) { played.reinstate(seed) } else { played.withdraw(seed) }
  }

  played
}

// Each step picks a live match, and says whether its side a wins.
pub fn after_picks(take start: Board, steps: [(Pick, Bool)]) -> Board {
  var played = start
  for (pick, a_wins) in steps {
    var live = List<(Size, Result)>()
    for at, each in played.pairings {
      if each.status() is :live and each.a is :team(a) and each.b is :team(b) {
        live.push(
          (at, if a_wins { Result { winner: a, loser: b } } else { Result { winner: b, loser: a } })
        )
      }
    }

    if live.is_empty() { break }
    (at, entered) = live[pick % live.size]
    played = played.enter(at, entered)
  }

  played
}
