// The routes that show a tournament's board and its teams' meetings, and enter a result.
import error
import json { Json }
import server/db { Tx }
import server/http { Created }
import server/verbs { Verbs }
import ./access { Bearer, Official, Viewer }
import ./board { Board }
import ./lookups
import ./meetings
import ./pairing { Result }
import ./plan
import ./storage
import ./timeline { is_undone_since }
import ./tournaments
import ./views { EntrantView, MatchView, TeamView }

pub fn add_routes(edit router: http.Router<Bearer>) {
  router.query("GET /tournaments/:id/board", show_board)
  router.query("GET /tournaments/:id/meetings", show_meetings)
  router.change("POST /tournaments/:id/matches/:code/result", enter_result)
}

data BoardView is Json {
  revision: Int,
  is_finished: Bool,
  teams: List<EntrantView>,
  matches: List<MatchView>,
}

spec fn BoardView.shows(self, played: Board) -> Bool {
  @is_finished == played.is_finished()
    and @teams.size == played.bracket.teams.size
    and @matches.size == played.pairings.size
    and (every seed, team in @teams { team.shows(played, seed) })
    and every at, each in @matches { each.shows(played, at) }
}

fn show_board(viewer: Viewer, edit tx: Tx) -> BoardView {
  claim if succeeds { result.revision == viewer.tournament.revision }
  claim if succeeds {
    any storage.load_board(_, _) returned played { result.shows(played) }
  }

  played = storage.load_board(edit tx, viewer)
  BoardView {
    revision: viewer.tournament.revision,
    is_finished: played.is_finished(),
    teams: List.filled_by(played.bracket.teams.size, seed => views.entrant_view(played, seed)),
    matches: List.filled_by(played.pairings.size, at => views.match_view(played, at)),
  }
}

data Rivals is http.Query { team: Text, rival: Text }

data MeetingsView is Json {
  revision: Int,
  team: TeamView,
  rival: TeamView,
  meetings: List<MatchView>,
}

fn show_meetings(viewer: Viewer, edit tx: Tx, asked: Rivals) -> MeetingsView {
  claim if succeeds { result.revision == viewer.tournament.revision }
  claim if succeeds {
    any meetings.next_meetings(loaded, one, other) returned found {
      (any storage.load_board(_, _) returned saved { saved == loaded })
        and loaded.bracket.team_called(asked.team) == one
        and loaded.bracket.team_called(asked.rival) == other
        and result.team.shows(loaded, one)
        and result.rival.shows(loaded, other)
        and result.meetings.size == found.size
        and every index, at in found { result.meetings[index].shows(loaded, at) }
    }
  }

  played = storage.load_board(edit tx, viewer)
  team = lookups.team_in_field(played, "team", asked.team)
  rival = lookups.team_in_field(played, "rival", asked.rival)
  if team == rival {
    fail error.bad_request("A team can't be its own rival.", code: "same_team")
  }

  MeetingsView {
    revision: viewer.tournament.revision,
    team: views.team_view(played, team),
    rival: views.team_view(played, rival),
    meetings: meetings.next_meetings(played, team, rival).map(at => views.match_view(played, at)),
  }
}

type Revision = Int where it >= 0

// It names the loser too, so that it's refused if a ruling has changed the winner's opponent.
// `revision` is that of the board from which the referee took the game.
data NewResult is Json { winner: Text, loser: Text, revision: Revision = 0 }
data Entered is Json { revision: Int }

fn enter_result(viewer: Viewer, edit tx: Tx, code: Str, new: NewResult) -> Created<Entered> {
  // The board is read under the lock, and only a result that it took is saved.
  claim before storage.load_board(_, _) { Viewer.lock_as_official returned _ }
  claim before storage.save_result(_, _, _, saved, saved_at) {
    any Board.enter(from, taken_at, _) returned taken {
      taken == saved
        and taken_at == saved_at
        and any storage.load_board(_, _) returned loaded { loaded == from }
    }
  }

  // A referee is only told that it's entered once their winner and loser are saved for their match.
  claim if succeeds {
    any storage.save_result(_, _, saved_revision, saved, saved_at) returned _ {
      saved_revision == result.value.revision and new.is_result_of(code, saved, saved_at)
    }
  }

  // It's only taken if the tournament has reached its referee's board, and nothing has undone its
  // match since. Both are read under the lock, so no other change can slip in between.
  claim before is_undone_since(_, _, _, _) { Viewer.lock_as_official returned _ }
  claim if succeeds {
    any Viewer.lock_as_official(_, _) returned held {
      new.revision <= held.viewer.tournament.revision
        and any is_undone_since(_, whose, asked, since) returned false {
          whose == held.viewer and asked == code and since == new.revision
        }
    }
  }

  official = viewer.lock_as_official(edit tx)
  played = storage.load_board(edit tx, official.viewer)
  at = lookups.match_in_path(played, code)
  entered = Result {
    winner: lookups.team_in_field(played, "winner", new.winner),
    loser: lookups.team_in_field(played, "loser", new.loser),
  }

  advanced = played.enter(at, entered) catch e {
    fail match e {
      :not_live => error.conflict("That match isn't live.", code: "not_live")
      :wrong_teams => error.conflict("Those aren't the match's two teams.", code: "wrong_teams")
    }
  }

  if new.revision > official.viewer.tournament.revision {
    fail error.conflict("The board hasn't reached that revision.", code: "stale_result")
  }

  if is_undone_since(edit tx, official.viewer, code, new.revision) {
    fail error.conflict(
      "A ruling, a withdrawal or a reinstatement has undone that match since that revision.",
      code: "stale_result",
    )
  }

  revision = storage.next_revision(edit tx, official)
  storage.save_result(edit tx, official, revision, advanced, at)
  Created(Entered { revision })
}

spec fn NewResult.is_result_of(self, code: Str, played: Board, at: Size) -> Bool {
  played.bracket.matches.get(at) is some(planned)
    and planned.code == code
    and played.pairings[at].result is some(entered)
    and played.bracket.team_called(@winner) == entered.winner
    and played.bracket.team_called(@loser) == entered.loser
}
