// The record of a tournament: every result, ruling, withdrawal and reinstatement. Changes take
// turns, so a client that pages by revision misses no row.
import json { Json }
import sql { Row }
import server/db { Page, Tx }
import server/http
import server/verbs { Verbs }
import ./access { Bearer, Viewer }
import ./ripple { Action, Remedy }
import ./tournaments { Paging }

pub fn add_routes(edit router: http.Router<Bearer>) {
  router.query("GET /tournaments/:id/results", list_results)
  router.query("GET /tournaments/:id/rulings", list_rulings)
  router.query("GET /tournaments/:id/withdrawals", list_withdrawals)
}

data PastResult is Row {
  revision: Int,
  match_code: Text,
  winner: Text,
  loser: Text,
  entered_by: Int,
  entered_at: Moment,
  undone_by: Int?,  // the revision of the ruling or the reinstatement that overturned or voided it
}

PastResult is Json { writes_null = true }

fn list_results(viewer: Viewer, edit tx: Tx, paging: Paging) -> Page<PastResult> {
  tx.page<PastResult>(viewer.results(), "revision", paging.page())
}

data PastRuling is Json, Row {
  revision: Int,
  match_code: Text,
  remedy: Remedy,
  reason: Text,
  voided: List<Text>,
  ruled_by: Int,
  ruled_at: Moment,
}

fn list_rulings(viewer: Viewer, edit tx: Tx, paging: Paging) -> Page<PastRuling> {
  tx.page<PastRuling>(viewer.rulings(), "revision", paging.page())
}

data PastWithdrawal is Json, Row {
  revision: Int,
  team: Text,
  action: Action,
  reason: Text,
  voided: List<Text>,
  ruled_by: Int,
  ruled_at: Moment,
}

fn list_withdrawals(viewer: Viewer, edit tx: Tx, paging: Paging) -> Page<PastWithdrawal> {
  tx.page<PastWithdrawal>(viewer.withdrawals(), "revision", paging.page())
}
