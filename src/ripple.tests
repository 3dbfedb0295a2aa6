import random
import ./bracket { Outcome }
import ./plan { Plan }
import ./samples {
  Pick, after, after_picks, after_toggles, double_elimination, four_teams, match_called, new_board,
  picked_plan, plan_of, quarterfinals, random_pick, random_results, random_shape, team_called,
  without,
}
import ./views

fn effects_of(before: Board, code: Str, remedy: Remedy = :award_to_loser) -> Text {
  listed(before, overturn(before, match_called(before, code), remedy).effects)
}

fn effects_on_team(before: Board, name: Str, action: Action) -> Text {
  listed(before, take_action(before, team_called(before, name), action).effects)
}

fn listed(before: Board, effects: [Effect]) -> Text {
  List
    .filled_by(effects.size, at => "{before.bracket.matches[at].code} {effects[at].name}")
    .join(", ")
}

fn four_after(results: Str) -> Board {
  after(new_board(plan_of(four_teams, double_elimination)), results)
}

test "a ruling ripples along both links, and leaves the other half alone" {
  played = four_after("W1 T1 GEN, W2 HLE DK, WF HLE T1, L1 DK GEN")
  expect effects_of(played, "W1")
    == "W1 overturned, W2 stands, WF voided, L1 voided, LF voided, GF changed"
  expect effects_of(played, "L1")
    == "W1 stands, W2 stands, WF stands, L1 overturned, LF voided, GF untouched"
}

test "a match is voided if its teams become unknown, even though they may yet be the same" {
  played = four_after("W1 T1 GEN, W2 HLE DK, WF HLE T1, L1 DK GEN, LF DK T1, GF HLE DK")
  expect effects_of(played, "W1").ends_with("GF voided")
}

test "a rematch stands if its teams only swap sides, and so does all that follows it" {
  drawn = plan_of("T1 A.a, GEN A.b, bye B.b, DK F.b", "A R.a B.a, B R.b 4, R F.a 3, F 1 2")
  played = after(new_board(drawn), "A T1 GEN, R T1 GEN, F T1 DK")
  expect effects_of(played, "A") == "A overturned, B changed, R stands, F stands"
  expect overturn(played, 0, :award_to_loser).after.results()[1..] == played.results()[1..]
  expect effects_of(played, "A", :replay) == "A overturned, B changed, R voided, F voided"
}

test "a voided result doesn't return when the ruling is overturned too" {
  played = four_after("W1 T1 GEN, W2 HLE DK, WF HLE T1")
  twice = overturn(overturn(played, 0, :award_to_loser).after, 0, :award_to_loser).after
  expect twice.pairings == four_after("W1 T1 GEN, W2 HLE DK").pairings
}

test "only a result can be overturned" {
  played = new_board(plan_of("T1 W1.a, bye W1.b, HLE W2.a, DK W2.b", double_elimination))
  expect effects_of(played, each("W1", "W2", "WF")) fails NotPlayed {}
}

test "a withdrawal voids the team's live match, and a reinstatement what came of its forfeit" {
  played = four_after("W2 HLE DK")
  expect effects_on_team(played, "GEN", :withdraw)
    == "W1 voided, W2 stands, WF changed, L1 changed, LF changed, GF untouched"
  expect effects_on_team(without(played, "GEN"), "GEN", :reinstate)
    == "W1 changed, W2 stands, WF voided, L1 changed, LF changed, GF untouched"
}

test "a forfeit is changed if its winner is, and isn't if its teams only swap sides" {
  drawn = plan_of("T1 A.a, GEN A.b", "A R.a R.b, R 1 2")
  played = without(after(new_board(drawn), "A T1 GEN"), "GEN")
  expect effects_of(played, "A") == "A overturned, R untouched"
  expect effects_on_team(played, "T1", :withdraw) == "A stands, R untouched"
  expect effects_on_team(without(played, "T1"), "GEN", :reinstate) == "A stands, R changed"
  expect effects_of(played, "R") fails NotPlayed {}
}

test "if a replay is forfeited to the team that had won, what followed it stands" {
  played = without(four_after("W1 T1 GEN, W2 HLE DK, WF HLE T1, L1 DK GEN"), "GEN")
  expect effects_of(played, "W1", :replay)
    == "W1 overturned, W2 stands, WF stands, L1 stands, LF stands, GF untouched"
}

test "a withdrawal keeps every result, and reinstating the team at once puts all back" (
  picks: List<(Pick, Pick)>,
  steps: List<(Pick, Bool)>,
  toggles: List<Pick>,
) {
  played = after_picks(new_board(picked_plan(picks.first_items(12))), steps)
  before = after_toggles(played, toggles)
  for seed in 0..before.bracket.teams.size {
    if before.withdrawn.has(seed) { continue }
    ripple = take_action(before, seed, :withdraw)
    expect ripple.after.results() == before.results()
    expect take_action(ripple.after, seed, :reinstate).after == before
    for at, was in before.pairings {
      is_own_game = was.status() is :live and [was.a, was.b].has(:team(seed))
      expect (ripple.effects[at] is :voided) == is_own_game
    }
  }
}

// The model holds the tournament again from the start, in which any match that the same two teams
// come to has the same result.
fn held_again(drawn: Plan, before: Board, at: Size, remedy: Remedy) -> Board {
  var played = new_board(drawn)
  for other, earlier in before.pairings {
    var entered = earlier.result else continue
    if other == at {
      if remedy is :replay { continue }
      entered = Result { winner: entered.loser, loser: entered.winner }
    }

    now = [played.pairings[other].a, played.pairings[other].b]
    if now.has(earlier.a) and now.has(earlier.b) { played = played.enter(other, entered) }
  }

  played
}

test "a ruling is like holding the tournament again, and reaches only along links" (
  picks: List<(Pick, Pick)>,
  steps: List<(Pick, Bool)>,
  remedy: Remedy,
) {
  drawn = picked_plan(picks.first_items(12))
  before = after_picks(new_board(drawn), steps)
  for at, disputed in before.pairings {
    if disputed.result is none { continue }
    ripple = overturn(before, at, remedy)
    expect ripple.after.pairings == held_again(drawn, before, at, remedy).pairings

    var reached = Set.of([at])
    for other, planned in before.bracket.matches {
      if not reached.has(other) {
        expect ripple.after.pairings[other] == before.pairings[other]
        continue
      }

      for outcome in Outcome.all {
        if planned.destination(outcome) is :slot(next) { reached.add(next.at) }
      }
    }
  }
}

fn holds_after(earlier: Board, since: Str, code: Str, remedy: Remedy = :award_to_loser) -> Bool {
  preview_holds(earlier, after(earlier, since), match_called(earlier, code), remedy)
}

test "a preview holds through results elsewhere, but not one for a match that it voids" {
  earlier = after(new_board(quarterfinals()), "Q1 T1 HLE, Q2 GEN DK")
  remedy = each(Remedy.all)
  expect holds_after(earlier, "Q3 KT NS, Q4 DRX BRO, S2 KT DRX", "Q1", remedy)
  expect not holds_after(earlier, "Q3 KT NS, S1 T1 GEN", "Q1", remedy)
  expect not holds_after(earlier, "Q3 KT NS", "Q3", remedy)
}

test "whether a match is elsewhere depends on the remedy" {
  earlier = after(new_board(plan_of("T1 A.a, GEN A.b", "A R.a R.b, R 1 2")), "A T1 GEN")
  expect holds_after(earlier, "R T1 GEN", "A", :award_to_loser)
  expect not holds_after(earlier, "R T1 GEN", "A", :replay)
}

test "a preview doesn't hold once a result elsewhere starts a game that the ruling would void" {
  earlier = after(new_board(quarterfinals()), "Q1 T1 HLE")
  expect effects_of(earlier, "Q1").contains("Q2 stands, Q3 stands, Q4 stands, S1 changed")
  expect not holds_after(earlier, "Q2 GEN DK", "Q1", each(Remedy.all))
}

test "a preview doesn't hold once forfeits have led to a result that the ruling would undo" {
  drawn = plan_of(
    "T1 A.a, HLE A.b, DK B.a, NS B.b, GEN C.a, KT F.b",
    "A S.a 6, B C.b 5, C 4 S.b, S F.a 3, F 1 2",
  )
  earlier = without(after(new_board(drawn), "A T1 HLE"), "GEN")
  expect effects_of(earlier, "A") == "A overturned, B stands, C untouched, S changed, F untouched"
  expect effects_of(after(earlier, "B DK NS, F T1 KT"), "A").ends_with("F voided")
  expect not holds_after(earlier, "B DK NS, F T1 KT", "A")
}

// Returns each team that the ruling's `moves` has leaving a place, with that place.
fn places_lost(before: Board, at: Size, remedy: Remedy) -> List<(Text, Int)> {
  views.ripple_view(before, overturn(before, at, remedy)).moves.filter_map(moved => {
    :place(place) = moved.from else return none
    some((copy moved.name, place))
  })
}

// Several teams are withdrawn, so that forfeits hand out places.
test "while a preview holds, its moves have every place that the ruling takes" {
  var rng = random.new(1)
  for _ in 0..300 {
    picks = random_shape(edit rng, 1 + rng.below(5))
    start = new_board(picked_plan(List<(Pick, Pick)>.filled(2, (0, 0)) + picks))
    steps = random_results(edit rng, 4)
    toggles = List<Pick>.filled_by(3, _ => random_pick(edit rng))
    earlier = after_toggles(after_picks(start, steps[..2]), toggles)
    now = after_picks(earlier, steps[2..])
    for at in 0..now.pairings.size {
      for remedy in Remedy.all {
        if not preview_holds(earlier, now, at, remedy) { continue }
        shown = places_lost(earlier, at, remedy)
        expect places_lost(now, at, remedy).filter(lost => not shown.has(lost)) == []
      }
    }
  }
}

test "taking out the latest results gives the earlier board" (
  picks: List<(Pick, Pick)>,
  steps: List<(Pick, Bool)>,
  toggles: List<Pick>,
  since: List<(Pick, Bool)>,
) {
  played = after_picks(new_board(picked_plan(picks.first_items(12))), steps.first_items(6))
  earlier = after_toggles(played, toggles.first_items(2))
  now = after_picks(earlier, since)
  var codes = Set<Text>()
  for at, planned in now.bracket.matches {
    if now.pairings[at].result != earlier.pairings[at].result { codes.add(planned.code) }
  }

  expect now.without_results(codes) == earlier
}
