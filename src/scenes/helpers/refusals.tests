// How the server refuses a request.
import server/scenarios { Reply }
import /src/ripple { Remedy }
import ./changes { rule }
import ./people { Person }
import ./reads { record_of }

pub fn is_refused(reply: Reply, code: Str) -> Bool {
  reply.status() == 409 and reply.text_at("code") == code
}

pub fn is_bad_field(reply: Reply, field: Str) -> Bool {
  reply.status() == 400 and reply.text_at("field") == field
}

// The ruling is refused, and changes nothing.
pub fn expect_stale(
  caller: Person,
  cup: Str,
  code: Str,
  revision: Int,
  remedy: Remedy = :award_to_loser,
) {
  before = record_of(caller, cup)
  expect is_refused(rule(caller, cup, code, revision, remedy), "stale_preview")
  expect record_of(caller, cup) == before
}

// These two are the `error` of a stale result.
pub const undone_since: Str =
  "A ruling, a withdrawal or a reinstatement has undone that match since that revision."

pub const not_reached: Str = "The board hasn't reached that revision."

// These are the `problems` of a plan whose final ranks its loser first.
pub const reversed_final: Str = `[{"kind":"reversed_places","code":"F"}]`
