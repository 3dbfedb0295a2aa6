import random
import ./pairing { Result }
import ./samples {
  Pick, after, after_picks, after_toggles, double_elimination, four_teams, new_board, picked_plan,
  plan_of, random_pick, random_results, random_shape, team_called, without,
}

fn meetings_of(played: Board, team: Str, rival: Str) -> Text {
  next_meetings(played, team_called(played, team), team_called(played, rival))
    .map(at => played.bracket.matches[at].code)
    .join(" ")
}

test "the possible meetings narrow as results come in" {
  var played = new_board(plan_of(four_teams, double_elimination))
  expect meetings_of(played, "T1", "HLE") == "WF L1 LF GF"
  expect meetings_of(played, "T1", "GEN") == "W1"
  played = after(played, "W1 T1 GEN")
  expect meetings_of(played, "T1", "GEN") == "LF GF"
  played = after(played, "W2 HLE DK")

  // They could both reach later matches, but not without meeting here first.
  expect meetings_of(played, "T1", "HLE") == "WF"
  expect meetings_of(after(played, "L1 DK GEN"), "T1", "GEN") == ""
}

test "a team can't drop out of a match against a bye" {
  played = new_board(plan_of("T1 W1.a, bye W1.b, HLE W2.a, DK W2.b", double_elimination))
  expect meetings_of(played, "T1", "HLE") == "WF LF GF"
}

test "teams in separate groups never meet" {
  expect meetings_of(new_board(plan_of(four_teams, "W1 1 2, W2 1 2")), "T1", "DK") == ""
}

test "a withdrawn team meets nobody, and nobody can lose to it" {
  played = without(new_board(plan_of(four_teams, double_elimination)), "GEN")
  expect meetings_of(played, "T1", "HLE") == "WF LF GF"
  expect meetings_of(played, "GEN", "HLE") == "" and meetings_of(played, "HLE", "GEN") == ""
}

// DK is still waiting in B, but it's bound to lose there, and then to HLE in C.
test "a team can't lose to a withdrawn one that has yet to reach its match" {
  drawn = plan_of("T1 A.a, GEN A.b, DK B.b, HLE C.b, KT D.b", "A B.a 5, B 1 C.a, C 2 D.a, D 3 4")
  expect meetings_of(new_board(drawn), "HLE", "KT") == "D"
  expect meetings_of(without(new_board(drawn), "DK"), "HLE", "KT") == ""
}

// The model plays out every future, and notes where each pair of teams first meets in it.
fn note_first_meetings(
  played: Board,
  met: List<(Size, Size)>,
  edit found: Set<(Size, Size, Size)>,
) {
  for at, current in played.pairings {
    if current.status() is :live and current.a is :team(a) and current.b is :team(b) {
      if not met.has((a, b)) { found.extend([(a, b, at), (b, a, at)]) }
      for entered in [Result { winner: a, loser: b }, Result { winner: b, loser: a }] {
        note_first_meetings(played.enter(at, entered), met + [(a, b), (b, a)], edit found)
      }

      return
    }
  }
}

fn expect_agreement(played: Board) {
  var found = Set<(Size, Size, Size)>()
  note_first_meetings(played, [], edit found)
  for team in 0..played.bracket.teams.size {
    for rival in 0..played.bracket.teams.size {
      if team == rival { continue }
      expected = found.keys().filter(each => each.0 == team and each.1 == rival).map(each => each.2)
      expect next_meetings(played, team, rival) == expected.sorted()
    }
  }
}

test "the meetings are just those that some future has" (
  picks: List<(Pick, Pick)>,
  steps: List<(Pick, Bool)>,
  toggles: List<Pick>,
) {
  played = after_picks(new_board(picked_plan(picks.first_items(7))), steps.first_items(3))
  expect_agreement(played)
  expect_agreement(after_toggles(played, toggles))
}

// Generated lists are mostly short, so these make sure of tangled brackets.
test "in brackets of ten matches, the meetings are just those that some future has" {
  var rng = random.new(each(0..100))
  picks = random_shape(edit rng, 9)
  steps = random_results(edit rng, rng.below(3))
  var played = after_picks(new_board(picked_plan(picks)), steps)
  expect_agreement(played)
  for _ in 0..3 {
    played = after_toggles(played, [random_pick(edit rng)])
    expect_agreement(played)
  }
}
