import ./samples {
  Pick, after, after_picks, after_toggles, double_elimination, four_teams, new_board, picked_plan,
  plan_of, without,
}

fn spots(played: Board) -> Text {
  List
    .filled_by(played.bracket.teams.size, seed => match played.spot_of(seed) {
      :in_slot(slot) => "{played.bracket.matches[slot.at].code}.{slot.side.name}"
      :placed(_, _, place) => "place({place})"
    })
    .join(" ")
}

test "winners and losers follow their links to their places" {
  var played = new_board(plan_of(four_teams, double_elimination))
  expect spots(played) == "W1.a W1.b W2.a W2.b"
  played = after(played, "W1 GEN T1")
  expect spots(played) == "L1.a WF.a W2.a W2.b"
  played = after(played, "W2 HLE DK, L1 T1 DK, WF GEN HLE, LF T1 HLE")
  expect spots(played) == "GF.b GF.a place(3) place(4)" and not played.is_finished()
  played = after(played, "GF T1 GEN")
  expect spots(played) == "place(1) place(2) place(3) place(4)" and played.is_finished()
}

test "a result needs a live match, and both of its teams" {
  played = after(new_board(plan_of(four_teams, double_elimination)), "W1 T1 GEN")
  expect after(played, "W1 GEN T1") fails EntryRefusal.not_live
  expect after(played, "WF T1 HLE") fails EntryRefusal.not_live
  expect after(played, "W2 HLE T1") fails EntryRefusal.wrong_teams
  expect after(played, "W2 HLE HLE") fails EntryRefusal.wrong_teams
}

test "a bye loses every match that it's sent to" {
  played = new_board(plan_of("T1 W1.a, bye W1.b, HLE W2.a, DK W2.b", double_elimination))
  expect spots(played) == "WF.a W2.a W2.b"
  expect spots(after(played, "W2 HLE DK")) == "WF.a WF.b LF.b"
}

test "two byes send a bye both ways" {
  played = new_board(plan_of("bye W1.a, bye W1.b, HLE W2.a, DK W2.b", double_elimination))
  expect spots(after(played, "W2 HLE DK")) == "GF.a GF.b"
}

test "a bye doesn't wait for its opponent before it moves on" {
  played =
    new_board(plan_of("T1 A.a, GEN A.b, bye B.b, DK C.b", "A B.a 4, B F.a C.a, C F.b 3, F 1 2"))
  expect spots(played) == "A.a A.b F.b"
}

test "a withdrawn team waits for each opponent, and forfeits its way to a place" {
  var played = without(new_board(plan_of(four_teams, double_elimination)), "GEN")
  expect spots(played) == "WF.a L1.a W2.a W2.b"
  expect after(played, "W1 GEN T1") fails EntryRefusal.not_live
  played = after(played, "W2 HLE DK")
  expect spots(played) == "WF.a place(4) WF.b LF.b"
  expect played.pairings.map(each => each.status().name).join(" ")
    == "forfeit played live forfeit waiting waiting"
}

test "of two withdrawn teams, the one whose latest withdrawal came later wins" {
  played = without(new_board(plan_of("T1 F.a, GEN F.b", "F 1 2")), "T1 GEN")
  expect spots(played) == "place(2) place(1)" and played.is_finished()
  expect spots(without(played.reinstate(0), "T1")) == "place(1) place(2)"
}

test "a withdrawn team beats a bye, and keeps what it has won" {
  start = new_board(plan_of("T1 W1.a, bye W1.b, HLE W2.a, DK W2.b", double_elimination))
  expect spots(without(start, "T1")) == "WF.a W2.a W2.b"
  expect spots(without(after(start, "W2 HLE DK, WF T1 HLE"), "T1")) == "GF.a LF.a LF.b"
}

test "a reinstatement drops just the results that followed from the team's forfeits" {
  start = new_board(plan_of(four_teams, double_elimination))
  played = after(without(start, "GEN"), "W2 HLE DK, WF T1 HLE")
  expect played.reinstate(1) == after(start, "W2 HLE DK")
  expect played.reinstate(0) fails WithdrawalRefusal.not_withdrawn
  expect played.withdraw(1) fails WithdrawalRefusal.already_withdrawn
}

test "each team is in one spot, and play goes on until all are placed" (
  picks: List<(Pick, Pick)>,
  steps: List<(Pick, Bool)>,
  toggles: List<Pick>,
) {
  played = after_picks(new_board(picked_plan(picks)), steps)
  expect_each_in_one_spot(played)
  expect_each_in_one_spot(after_picks(after_toggles(played, toggles), steps))
}

fn expect_each_in_one_spot(played: Board) {
  var found = List<(Int, Spot)>()
  for at, current in played.pairings {
    is_open = current.decision() is none and current.a != :bye and current.b != :bye
    for side in Side.all {
      if is_open and current.occupant(side) is :team(seed) {
        found.push((seed, :in_slot(Slot { at, side })))
      }
    }

    for outcome in Outcome.all {
      if played.bracket.matches[at].destination(outcome) is :place(place)
          and current.sends(outcome) is :team(seed) {
        found.push((seed, :placed(at, outcome, place)))
      }
    }
  }

  expect found.sorted_by(entry => entry.0)
    == List.filled_by(played.bracket.teams.size, seed => (seed, played.spot_of(seed)))
  expect played.is_finished() == found.all(entry => entry.1 is :placed(_, _, _))
  expect played.is_finished() != played.pairings.any(current => current.status() is :live)
}
