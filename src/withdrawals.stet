// The routes that preview a team's withdrawal or reinstatement, and make one.
import error
import json { Json }
import server/db { Tx }
import server/http { Created }
import server/verbs { Verbs }
import ./access { Bearer, Viewer }
import ./board { Board }
import ./interventions { Reason, Report }
import ./lookups
import ./play
import ./queries { OnlyFieldsOf }
import ./ripple { Action, Ripple }
import ./storage
import ./views { RippleView }

pub fn add_routes(edit router: http.Router<Bearer>) {
  router.query("GET /tournaments/:id/withdrawal", preview)
  router.change("POST /tournaments/:id/withdrawal", withdraw_or_reinstate)
}

fn ripple_of(before: Board, seed: Size, action: Action) -> Ripple {
  ripple.take_action(before, seed, action) catch e {
    fail match e {
      :already_withdrawn =>
        error.conflict("That team is already withdrawn.", code: "already_withdrawn")
      :not_withdrawn => error.conflict("That team isn't withdrawn.", code: "not_withdrawn")
    }
  }
}

data Proposal is http.Query { team: Text, action: Action = :withdraw }

fn preview(viewer: Viewer, edit tx: Tx, _: OnlyFieldsOf<Proposal>, proposal: Proposal) -> Report {
  claim if succeeds { result.revision == viewer.tournament.revision }
  claim if succeeds {
    reports_the_action(result.ripple, proposal.team, proposal.action)
  }

  before = storage.load_board(edit tx, viewer)
  outcome = ripple_of(before, lookups.team_in_field(before, "team", proposal.team), proposal.action)
  Report.of(viewer.tournament.revision, before, outcome)
}

// It shows what this action for this team does to the board that was loaded.
spec fn reports_the_action(shown: RippleView, team: Str, asked: Action) -> Bool {
  any ripple.take_action(before, seed, action) returned outcome {
    (any storage.load_board(_, _) returned loaded { loaded == before })
      and before.bracket.team_called(team) == seed
      and action == asked
      and shown.shows(before, outcome.after, none)
  }
}

// `revision` is the preview's. Unlike a ruling's, it has to be the current one.
data NewWithdrawal is Json { team: Text, action: Action, reason: Reason, revision: Int }

fn withdraw_or_reinstate(viewer: Viewer, edit tx: Tx, new: NewWithdrawal) -> Created<Report> {
  claim if succeeds {
    reports_the_action(result.value.ripple, new.team, new.action)
  }

  // It's only made at the revision that was previewed, which is read under the lock.
  claim if succeeds {
    any Viewer.lock_as_organizer(_, _) returned held {
      held.viewer.tournament.revision == new.revision
    }
  }

  claim before storage.load_board(_, _) { Viewer.lock_as_organizer returned _ }

  organizer = viewer.lock_as_organizer(edit tx)
  before = storage.load_board(edit tx, organizer.viewer)
  seed = lookups.team_in_field(before, "team", new.team)
  if new.revision != organizer.viewer.tournament.revision {
    fail error.conflict("The board has changed. Preview this again.", code: "stale_preview")
  }

  outcome = ripple_of(before, seed, new.action)
  report = interventions.carry_out(edit tx, organizer, before, outcome, (revision, voided) => """
    insert into {organizer.withdrawals()} (revision, team, action, reason, voided, ruled_by)
    values (
      {revision}, {before.bracket.teams[seed].name}, {new.action}, {new.reason}, {voided}::text[],
      {viewer.account_id()})
    """)
  Created(report)
}
