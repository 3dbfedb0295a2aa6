// What overturning a result does to the rest of the board. The preview and the ruling both use it.
import json { Json }
import sql { Row }
import ./board { Board }
import ./pairing { Pairing, Result }

pub type Remedy = award_to_loser | replay
pub Remedy is Json
pub Remedy is Row

pub type Effect =
  | overturned  // It's the disputed match.
  | voided      // It was live or played, and its participants change or become unknown.
  | stands      // It's live or played, and keeps its two teams.
  | changed     // It hadn't begun, and gets other participants.
  | untouched

// There's an effect for each match.
pub data Ripple { after: Board, effects: List<Effect> }

pub data NotPlayed {}

pub fn overturn(before: Board, at: Size, remedy: Remedy) -> Ripple {
  require at < before.pairings.size

  disputed = before.pairings[at].result else fail NotPlayed {}
  ruled: Result? = match remedy {
    :award_to_loser => Result { winner: disputed.loser, loser: disputed.winner }
    :replay => none
  }

  after = before.with_result(at, ruled)
  effects = List<Effect>.filled_by(before.pairings.size, other => {
    if other == at { :overturned } else { effect_on(before.pairings[other], after.pairings[other]) }
  })

  Ripple { after, effects }
}

fn effect_on(before: Pairing, after: Pairing) -> Effect {
  effect_of(
    has_begun: before.status() is :live | :played,
    keeps_participants: after.is_between(before.a, before.b),
  )
}

table effect_of(has_begun: Bool, keeps_participants: Bool) -> Effect {
  true  | true  => :stands
  true  | false => :voided
  false | true  => :untouched
  false | false => :changed
}
