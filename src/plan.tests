import ./samples { Pick, double_elimination, four_teams, picked_plan, plan_of, slot_named }

fn problems_in(entries: Str, matches: Str) -> Text {
  json.encode(plan_of(entries, matches).problems())
}

test "matches may be listed in any order" {
  playable = plan_of(four_teams, "F 1 2, S2 F.b 3, W1 F.a 3, W2 S2.a S2.b").to_bracket()
  expect playable.matches.map(each => each.code) == ["W1", "W2", "S2", "F"]
  expect playable.matches[3].b == :earlier(2, :winner)
  expect playable.teams[2].first_slot == Slot { at: 1, side: :a }
}

test "a slot needs exactly one source" {
  expect problems_in(four_teams, double_elimination) == "[]"
  expect problems_in("T1 F.a, GEN F.a", "F 1 2")
    == `[{"kind":"crowded_slot","slot":"F.a"},{"kind":"unfilled_slot","slot":"F.b"}]`
  expect problems_in("T1 F.a, GEN F.b, bye F.b", "F 1 2")
    == `[{"kind":"crowded_slot","slot":"F.b"}]`
  expect problems_in("T1 F.a, GEN F.b", "F X.a 2") == `[{"kind":"unknown_slot","slot":"X.a"}]`
}

test "a loop is refused, even if every slot has a source" {
  expect problems_in("T1 A.a, GEN B.a", "A B.b 2, B 1 A.b")
    == `[{"kind":"looping_links","matches":["B","A"]}]`
  expect problems_in("T1 F.a, GEN F.b", "F 1 2, X X.a X.b")
    == `[{"kind":"looping_links","matches":["X"]}]`
}

test "names have to differ, however they're typed" {
  expect problems_in("T1 F.a, t1 F.b", "F 1 2") == `[{"kind":"duplicate_team","team":"t1"}]`
  expect plan_of("한 F.a, \u{1112}\u{1161}\u{11ab} F.b", "F 1 2").problems() is [:duplicate_team(_)]
  expect problems_in("T1 F.a, GEN F.b", "F 1 2, F 1 2") == `[{"kind":"duplicate_match","code":"F"}]`
}

expect problems_in("T1 F.a, bye F.b", "F 1 2") == `[{"kind":"too_few_teams"}]`
expect ["F", "F.c", ".a", "F.a.a"].all(text => SlotName.read(text) is none)

fn links_of(drawn: Plan, code: Str) -> List<Link> {
  drawn.matches.filter(each => each.code == code).flat_map(each => [each.winner, each.loser])
}

// This is worked out from the words of the spec, slowly.
fn can_start(drawn: Plan) -> Bool {
  sent = drawn.teams.map(team => Link.slot(team.slot))
    + drawn.byes.map(slot => Link.slot(slot))
    + drawn.matches.flat_map(each => [each.winner, each.loser])
  for planned in drawn.matches {
    if planned.winner is :place(won) and planned.loser is :place(lost) and won > lost {
      return false
    }

    for side in Side.all {
      if sent.count(link => link == :slot(SlotName { code: planned.code, side })) != 1 {
        return false
      }
    }

    var reached = Set.of([planned.code])
    for _ in drawn.matches {
      for link in reached.keys().flat_map(code => links_of(drawn, code)) {
        :slot(slot) = link else continue
        if slot.code == planned.code { return false }
        reached.add(slot.code)
      }
    }
  }

  true
}

// Swapping two links leaves every slot filled, but may make a loop. Copying one crowds a slot.
test "a rewired plan starts unless it has a loop, a badly fed slot or reversed places" (
  picks: List<(Pick, Pick)>,
  first: Pick,
  second: Pick,
  is_swap: Bool,
) {
  var drawn = picked_plan(picks.first_items(8))
  expect drawn.problems() == []

  (from, to) = (first % drawn.matches.size, second % drawn.matches.size)
  replaced = replace(edit drawn.matches[to].loser, copy drawn.matches[from].winner)
  if is_swap { drawn.matches[from].winner = replaced }
  drawn.matches.reverse()
  expect drawn.problems().is_empty() == can_start(drawn)
}

// Each of these finals is given any two places. They're added to a plan that may have other faults.
test "each match that places its loser above its winner is a problem, beside any others" (
  places: List<(Place, Place)>,
) {
  var drawn = plan_of("T1 F.a, GEN F.b", each("F 1 2", "F X.a 2", "F 1 2, X X.a X.b"))
  if each(false, true) { drawn.teams[1].name = "t1" }
  var expected = drawn.problems().map(problem => json.encode(problem))
  for at, (won, lost) in places.first_items(8) {
    drawn.byes.extend([slot_named("M{at}.a"), slot_named("M{at}.b")])
    drawn.matches.push(PlannedMatch { code: "M{at}", winner: :place(won), loser: :place(lost) })
    if not [won, lost].is_sorted() {
      expected.push(json.object().text("kind", "reversed_places").text("code", "M{at}").finish())
    }
  }

  expect drawn.problems().map(problem => json.encode(problem)) == expected
}

test "places aren't checked while two matches share a code" {
  expect problems_in("T1 F.a, GEN F.b", "F 2 1, G 4 3, G 5 6")
    == `[{"kind":"duplicate_match","code":"G"}]`
}
