// How a tournament's board is loaded from its record, and how a result is added to that.
import error
import sql { Row }
import server/db { Tx }
import server/row
import ./access { Official, Viewer }
import ./board { Board }
import ./pairing { Result }
import ./plan
import ./tournaments

data SavedResult is Row { match_code: Text, winner: Text, loser: Text }

pub fn load_board(edit tx: Tx, viewer: Viewer) -> Board {
  // What's played is the plan that this tournament has saved.
  claim if succeeds {
    any tournaments.load_plan(_, whose) returned drawn {
      whose == viewer and drawn.is_played_as(result.bracket)
    }
  }

  if viewer.tournament.started_at is none {
    fail error.conflict("The tournament hasn't started.", code: "not_started")
  }

  drawn = tournaments.load_plan(edit tx, viewer)
  playable = drawn.to_bracket() catch plan.Unplayable(_) { panic("a started plan is playable") }
  saved = tx.all<SavedResult>("select * from {viewer.results()} where undone_by is null")
  by_code = Map.of(saved, each => (each.match_code, each))
  var seeds = Map<Text, Size>()
  for seed, team in playable.teams { seeds[team.name] = seed }

  results = playable.matches.map(planned => by_code.get(planned.code).map(found => Result {
    winner: seeds.get(found.winner) else panic("a saved winner is in the bracket"),
    loser: seeds.get(found.loser) else panic("a saved loser is in the bracket"),
  }))

  withdrawn = load_withdrawn(edit tx, viewer)
    .map(name => seeds.get(name) else panic("a withdrawn team is in the bracket"))

  played = Board.of(playable, withdrawn, results)
  if played.pairings.count(each => each.result is not none) != saved.size {
    panic("every saved result fits its match")
  }

  played
}

// Returns the teams that are withdrawn, in the order of their latest withdrawals.
fn load_withdrawn(edit tx: Tx, viewer: Viewer) -> List<Text> {
  tx.all<Text>("""
    select team from {viewer.withdrawals()}
    group by team having max(revision) = max(revision) filter (where action = 'withdraw')
    order by max(revision)
    """)
}

pub fn next_revision(edit tx: Tx, official: Official) -> Int {
  row.required(tx.execute_one<Int>(official.raise_revision()))
}

// Saves the result that the board has for this match.
pub fn save_result(edit tx: Tx, official: Official, revision: Int, played: Board, at: Size) {
  entered = played.pairings[at].result else panic("the match has just been given a result")
  teams = played.bracket.teams
  tx.execute("""
    insert into {official.results()} (revision, match_code, winner, loser, entered_by)
    values (
      {revision}, {played.bracket.matches[at].code}, {teams[entered.winner].name},
      {teams[entered.loser].name}, {official.viewer.account_id()})
    """)
}
