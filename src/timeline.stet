// The searches for what has happened to a tournament since one of its revisions.
import server/db { Tx }
import ./access { Viewer }

// Returns true if there's been a ruling, a withdrawal or a reinstatement.
pub fn has_intervention_since(edit tx: Tx, viewer: Viewer, revision: Int) -> Bool {
  made_at = tx.one<Int>("""
    select revision from {viewer.rulings()} where revision > {revision}
    union all
    select revision from {viewer.withdrawals()} where revision > {revision}
    limit 1
    """)
  made_at is not none
}

// This asks the rulings and the withdrawals, and not the undone results, since a match that's
// voided while it's live has no result to undo.
pub fn is_undone_since(edit tx: Tx, viewer: Viewer, code: Str, revision: Int) -> Bool {
  undone_at = tx.one<Int>("""
    select revision from {viewer.rulings()}
    where revision > {revision} and (match_code = {code} or {code} = any(voided))
    union all
    select revision from {viewer.withdrawals()}
    where revision > {revision} and {code} = any(voided)
    limit 1
    """)
  undone_at is not none
}

// Returns the codes of the matches that have been given a result.
pub fn played_since(edit tx: Tx, viewer: Viewer, revision: Int) -> Set<Text> {
  Set.of(tx.all<Text>("select match_code from {viewer.results()} where revision > {revision}"))
}
