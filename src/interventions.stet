// An intervention is a ruling, a withdrawal or a reinstatement. Each has a reason, can be
// previewed, and is reported with its ripple.
import json { Json }
import sql
import unicode
import server/db { Tx }
import server/row_ids
import ./access { Organizer }
import ./board { Board }
import ./ripple { Ripple }
import ./storage
import ./views { RippleView }

pub type Reason = Text
  where it.char_count() <= 2_000 and not unicode.trim(it).is_empty(),
    "must be 1 to 2,000 characters, and not blank"

pub data Report is Json { revision: Int, ripple: RippleView }

// A started tournament is public and is never deleted, so a repeat may always show its names.
pub Report is row_ids.Searchable { skip ripple }

pub fn Report.of(revision: Int, before: Board, outcome: Ripple) -> Report {
  Report { revision, ripple: views.ripple_view(before, outcome) }
}

// Saves an intervention at the next revision, and undoes the results that it overturns or voids.
// `record` is given that revision and the voided matches' codes, and returns the statement that
// inserts the intervention's own row.
pub fn carry_out(
  edit tx: Tx,
  organizer: Organizer,
  before: Board,
  outcome: Ripple,
  record: fn(Int, List<Text>) -> sql.Statement,
) -> Report {
  official = organizer.as_official()
  revision = storage.next_revision(edit tx, official)
  voided = outcome.codes_of(:voided)
  tx.execute(record(revision, voided))

  undone = voided + outcome.codes_of(:overturned)
  tx.execute("""
    update {official.results()} set undone_by = {revision}
    where undone_by is null and match_code = any({undone})
    """)
  Report.of(revision, before, outcome)
}
