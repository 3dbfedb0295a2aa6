fn slot(at: Size, side: Side) -> Slot { Slot { at, side } }

// Two teams play, and then play again.
fn rematch() -> (List<Team>, List<Match>) {
  (
    [Team { name: "T1", first_slot: slot(0, :a) }, Team { name: "GEN", first_slot: slot(0, :b) }],
    [
      Match {
        code: "G1",
        a: :seed(0),
        b: :seed(1),
        winner_to: :slot(slot(1, :a)),
        loser_to: :slot(slot(1, :b)),
      },
      Match {
        code: "G2",
        a: :earlier(0, :winner),
        b: :earlier(0, :loser),
        winner_to: :place(1),
        loser_to: :place(2),
      },
    ],
  )
}

test "a bracket whose links agree is accepted" {
  (teams, matches) = rematch()
  expect Bracket.of(teams, matches) is not none
}

type Damage = shared_seat | shared_slot | unfed_slot | missing_match | missing_team | backward_link

test "a bracket with a broken link is refused" {
  (whole_teams, whole_matches) = rematch()
  var teams = whole_teams, matches = whole_matches
  match each(Damage.all) {
    :shared_seat => teams[1].first_slot = slot(0, :a)
    :shared_slot => matches[0].loser_to = :slot(slot(1, :a))
    :unfed_slot => matches[0].loser_to = :place(3)
    :missing_match => matches[1].loser_to = :slot(slot(2, :a))
    :missing_team => teams.truncate(1)
    :backward_link => {
      teams.truncate(1)
      matches[0].b = :earlier(1, :loser)
      matches[1].loser_to = :slot(slot(0, :b))
    }
  }

  expect Bracket.of(teams, matches) is none
}
