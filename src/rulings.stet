// The routes that preview a ruling on a disputed match, and make one.
import error
import json { Json }
import server/db { Tx }
import server/http { Created }
import server/verbs { Verbs }
import ./access { Bearer, Viewer }
import ./board { Board }
import ./interventions { Reason, Report }
import ./lookups
import ./play
import ./queries { OnlyFieldsOf }
import ./ripple { Remedy, Ripple }
import ./storage
import ./timeline { has_intervention_since, played_since }
import ./views { RippleView }

pub fn add_routes(edit router: http.Router<Bearer>) {
  router.query("GET /tournaments/:id/matches/:code/ruling", preview)
  router.change("POST /tournaments/:id/matches/:code/ruling", rule)
}

fn ripple_of(before: Board, at: Size, remedy: Remedy) -> Ripple {
  ripple.overturn(before, at, remedy) catch _ {
    fail error.conflict("That match has no result to overturn.", code: "not_played")
  }
}

data Proposal is http.Query { remedy: Remedy = :award_to_loser }

fn preview(
  viewer: Viewer,
  edit tx: Tx,
  code: Str,
  _: OnlyFieldsOf<Proposal>,
  proposal: Proposal,
) -> Report {
  claim if succeeds { result.revision == viewer.tournament.revision }
  claim if succeeds { reports_the_ruling(result.ripple, code, proposal.remedy) }

  before = storage.load_board(edit tx, viewer)
  outcome = ripple_of(before, lookups.match_in_path(before, code), proposal.remedy)
  Report.of(viewer.tournament.revision, before, outcome)
}

// It shows what this remedy for this match does to the board that was loaded.
spec fn reports_the_ruling(shown: RippleView, code: Str, asked: Remedy) -> Bool {
  any ripple.overturn(before, at, remedy) returned outcome {
    (any storage.load_board(_, _) returned loaded { loaded == before })
      and before.bracket.matches.get(at) is some(disputed)
      and disputed.code == code
      and remedy == asked
      and shown.shows(before, outcome.after, at)
  }
}

// `revision` is the preview's, so that this can't undo more than it showed.
data NewRuling is Json { remedy: Remedy, reason: Reason, revision: Int }

fn rule(viewer: Viewer, edit tx: Tx, code: Str, new: NewRuling) -> Created<Report> {
  claim if succeeds { reports_the_ruling(result.value.ripple, code, new.remedy) }

  // It's only made if its preview is fresh. That's checked under the lock, so no other change can
  // slip in between, and before anything is saved.
  claim before storage.load_board(_, _) { Viewer.lock_as_organizer returned _ }
  claim before is_fresh(_, whose, now, disputed, asked) {
    (any Viewer.lock_as_organizer(_, _) returned held { held.viewer == whose })
      and (any storage.load_board(_, _) returned loaded { loaded == now })
      and now.bracket.matches.get(disputed) is some(planned)
      and planned.code == code
      and asked == new
  }

  claim before storage.next_revision(_, _) { is_fresh returned true }
  claim if succeeds { is_fresh returned true }

  // An award saves the result that the reply shows, and a replay saves none.
  claim if succeeds {
    (storage.save_result called) == (new.remedy is :award_to_loser)
  }

  claim before storage.save_result(_, _, _, saved, saved_at) {
    any ripple.overturn(from, disputed, _) returned ruled {
      saved == ruled.after
        and saved_at == disputed
        and any storage.load_board(_, _) returned loaded { loaded == from }
    }
  }

  organizer = viewer.lock_as_organizer(edit tx)
  before = storage.load_board(edit tx, organizer.viewer)
  at = lookups.match_in_path(before, code)
  if not is_fresh(edit tx, organizer.viewer, before, at, new) {
    fail error.conflict("The board has changed. Preview the ruling again.", code: "stale_preview")
  }

  outcome = ripple_of(before, at, new.remedy)
  report = interventions.carry_out(edit tx, organizer, before, outcome, (revision, voided) => """
    insert into {organizer.rulings()} (revision, match_code, remedy, reason, voided, ruled_by)
    values ({revision}, {code}, {new.remedy}, {new.reason}, {voided}::text[], {viewer.account_id()})
    """)
  if new.remedy is :award_to_loser {
    storage.save_result(edit tx, organizer.as_official(), report.revision, outcome.after, at)
  }

  Created(report)
}

fn is_fresh(edit tx: Tx, viewer: Viewer, now: Board, at: Size, new: NewRuling) -> Bool {
  require at < now.pairings.size
  claim if succeeds and new.revision == viewer.tournament.revision { result }

  // An earlier revision needs a search that found no intervention since, and a preview that holds
  // from the board without the results since.
  claim if succeeds and result and new.revision != viewer.tournament.revision {
    0 <= new.revision < viewer.tournament.revision
      and (any has_intervention_since(_, whose, since) returned false {
        whose == viewer and since == new.revision
      })
      and any played_since(_, whose, since) returned codes {
        whose == viewer
          and since == new.revision
          and ripple.preview_holds(now.without_results(codes), now, at, new.remedy)
      }
  }

  if new.revision == viewer.tournament.revision { return true }
  if new.revision < 0 or new.revision > viewer.tournament.revision { return false }
  if has_intervention_since(edit tx, viewer, new.revision) { return false }
  earlier = now.without_results(played_since(edit tx, viewer, new.revision))
  ripple.preview_holds(earlier, now, at, new.remedy)
}
