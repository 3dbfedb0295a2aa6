// What a ruling, a withdrawal or a reinstatement does to the board. Its preview uses the same code.
import json { Json }
import sql { Row }
import ./board { Board }
import ./bracket { Place }
import ./pairing { Pairing, Result }

pub type Remedy = award_to_loser | replay
pub Remedy is Json
pub Remedy is Row

pub type Action = withdraw | reinstate
pub Action is Json
pub Action is Row

// A forfeit counts as not begun.
pub type Effect =
  | overturned  // It's the disputed match.
  | voided      // It was live or played, and gets other or unknown participants, or is forfeited.
  | stands      // It's live or played, and keeps its two teams.
  | changed     // It hadn't begun, and gets other participants, or its forfeit changes or ends.
  | untouched

// There's an effect for each match.
pub data Ripple { after: Board, effects: List<Effect> }

pub fn Ripple.matches_that(self, wanted: Effect) -> List<Size> {
  claim result == range_list(0, @effects.size).filter(at => @effects[at] == wanted)

  var found = List<Size>()
  for at, effect in @effects {
    if effect == wanted { found.push(at) }
  }

  found
}

pub fn Ripple.codes_of(self, wanted: Effect) -> List<Text> {
  @matches_that(wanted).map(at => @after.bracket.matches[at].code)
}

// The effects are those of a change to this board. Only a ruling has a disputed match.
pub spec fn Ripple.is_of(self, before: Board, disputed: Size?) -> Bool {
  @effects.size == before.pairings.size
    and @after.bracket == before.bracket
    and (if disputed is some(at) { @effects.get(at) == :overturned })
    and every at, effect in @effects {
      disputed == at or describes(effect, before.pairings[at], @after.pairings[at])
    }
}

// This goes by the two boards alone, and not by the effects that were worked out.
pub spec fn others_that(wanted: Effect, before: Board, after: Board, disputed: Size?) -> [Int] {
  range_list(0, before.pairings.size).filter(at => {
    not (disputed is some(overturned) and overturned == at)
      and after.pairings.get(at) is some(now)
      and describes(wanted, before.pairings[at], now)
  })
}

pub proof fn effects_pick_out_the_others(
  outcome: Ripple,
  before: Board,
  disputed: Size?,
  wanted: Effect,
) {
  require outcome.is_of(before, disputed), wanted != :overturned
  claim range_list(0, outcome.effects.size).filter(at => outcome.effects[at] == wanted)
    == others_that(wanted, before, outcome.after, disputed)
}

pub data NotPlayed {}

pub fn overturn(before: Board, at: Size, remedy: Remedy) -> Ripple {
  require at < before.pairings.size
  claim fails == (before.pairings[at].result is none)
  claim if succeeds { result.is_of(before, at) }
  claim if succeeds {
    is_remedied(before.pairings[at], result.after.pairings[at], remedy)
  }

  claim if succeeds { result.after.withdrawn == before.withdrawn }

  // Any other match keeps its result if it keeps its participants, and only then.
  claim if succeeds {
    every other, now in result.after.pairings {
      was = before.pairings[other]
      other == at or now.result == if has_same_participants(was, now) { was.result } else { none }
    }
  }

  // Nothing that came before the disputed match is touched.
  claim if succeeds { result.after.pairings[..at] == before.pairings[..at] }

  disputed = before.pairings[at].result else fail NotPlayed {}
  ruled: Result? = match remedy {
    :award_to_loser => Result { winner: disputed.loser, loser: disputed.winner }
    :replay => none
  }

  after = before.with_result(at, ruled)
  effects = List<Effect>.filled_by(before.pairings.size, other => {
    if other == at { :overturned } else { effect_on(before.pairings[other], after.pairings[other]) }
  })

  Ripple { after, effects }
}

// Returns true if a ruling that was previewed on the `earlier` board may be made on this one. Only
// results have been entered in between. They all have to be elsewhere, the ruling has to void the
// matches that its preview did, and it may only take a place that its preview had the team leaving.
pub fn preview_holds(earlier: Board, now: Board, at: Size, remedy: Remedy) -> Bool {
  require at < now.pairings.size, earlier.pairings.size == now.pairings.size
  require earlier.bracket.teams.size == now.bracket.teams.size
  claim result
    == (earlier.pairings[at].result is not none
      and is_undisturbed(earlier, overturn(earlier, at, remedy), now, overturn(now, at, remedy), at)
      and takes_only_places_shown(
        earlier,
        overturn(earlier, at, remedy),
        now,
        overturn(now, at, remedy),
      ))

  // The ruling undoes no result that has been entered since its preview.
  claim if result {
    every other, each in now.pairings {
      each.result == earlier.pairings[other].result
        or overturn(now, at, remedy).after.pairings[other].result == each.result
    }
  }

  shown = overturn(earlier, at, remedy) catch _ { return false }
  made = overturn(now, at, remedy) catch _ { panic("no result is undone by another") }
  are_new_results_elsewhere(earlier, shown, now)
    and voids_as_shown(shown, made)
    and was_each_lost_place_shown(earlier, shown, now, made)
}

// A match is elsewhere if the preview didn't overturn, void or change it.
fn are_new_results_elsewhere(earlier: Board, shown: Ripple, now: Board) -> Bool {
  require earlier.pairings.size == shown.effects.size, now.pairings.size == shown.effects.size
  claim result == every at, effect in shown.effects {
    effect is :stands | :untouched or now.pairings[at].result == earlier.pairings[at].result
  }

  for at, effect in shown.effects {
    is_elsewhere = effect is :stands | :untouched
    is_new = now.pairings[at].result != earlier.pairings[at].result
    if is_new and not is_elsewhere { return false }
  }

  true
}

// Even a result elsewhere can start a game that the ruling would void without having shown it.
fn voids_as_shown(shown: Ripple, made: Ripple) -> Bool {
  require made.effects.size == shown.effects.size
  claim result
    == every at, effect in shown.effects { (made.effects[at] is :voided) == (effect is :voided) }

  for at, effect in shown.effects {
    if (made.effects[at] is :voided) != (effect is :voided) { return false }
  }

  true
}

// Through forfeits, a result elsewhere can also hand out places that the ruling would take back.
fn was_each_lost_place_shown(earlier: Board, shown: Ripple, now: Board, made: Ripple) -> Bool {
  claim result == takes_only_places_shown(earlier, shown, now, made)

  for seed in 0..now.bracket.teams.size {
    lost = place_lost(now, made.after, seed)
    if lost is not none and lost != place_lost(earlier, shown.after, seed) { return false }
  }

  true
}

fn place_lost(before: Board, after: Board, seed: Size) -> Place? {
  held = before.place_of(seed)
  if after.place_of(seed) == held { none } else { held }
}

// Each new result is for a match that the preview didn't overturn, void or change, and the ruling
// voids the same matches as the preview. This goes by the boards, and not by the effects.
spec fn is_undisturbed(earlier: Board, shown: Ripple, now: Board, made: Ripple, at: Size) -> Bool {
  size = earlier.pairings.size
  shown.after.pairings.size == size
    and now.pairings.size == size
    and made.after.pairings.size == size
    and every other, was in earlier.pairings {
      is_voided = describes(:voided, was, shown.after.pairings[other])
      is_nearby = other == at or is_voided or describes(:changed, was, shown.after.pairings[other])
      (now.pairings[other].result == was.result or not is_nearby)
        and (other == at
          or is_voided == describes(:voided, now.pairings[other], made.after.pairings[other]))
    }
}

// The ruling takes no final place from a team, unless its preview had that team leaving that place.
spec fn takes_only_places_shown(earlier: Board, shown: Ripple, now: Board, made: Ripple) -> Bool {
  every seed in 0..now.bracket.teams.size {
    every place: Place {
      if now.has_place(seed, place) and not made.after.has_place(seed, place) {
        earlier.has_place(seed, place) and not shown.after.has_place(seed, place)
      }
    }
  }
}

pub fn take_action(before: Board, seed: Size, action: Action) -> Ripple {
  claim succeeds == (before.withdrawn.has(seed) == (action is :reinstate))
  claim if succeeds { result.is_of(before, none) }
  claim if succeeds {
    result.after.withdrawn == match action {
      :withdraw => before.withdrawn + [seed]
      :reinstate => before.withdrawn.filter(other => other != seed)
    }
  }

  // A match keeps its result if it keeps its participants, and only then.
  claim if succeeds {
    every at, now in result.after.pairings {
      was = before.pairings[at]
      now.result == if has_same_participants(was, now) { was.result } else { none }
    }
  }

  // A withdrawal voids the team's live match, and nothing else.
  claim if succeeds and action is :withdraw {
    every at, was in before.pairings {
      (result.effects[at] is :voided)
        == (was.status() is :live and (was.a == :team(seed) or was.b == :team(seed)))
    }
  }

  after = match action {
    :withdraw => before.withdraw(seed)
    :reinstate => before.reinstate(seed)
  }

  effects = List<Effect>.filled_by(before.pairings.size, at => {
    effect_on(before.pairings[at], after.pairings[at])
  })

  Ripple { after, effects }
}

spec fn has_same_participants(was: Pairing, now: Pairing) -> Bool {
  (now.a, now.b) == (was.a, was.b) or (now.a, now.b) == (was.b, was.a)
}

spec fn is_remedied(was: Pairing, now: Pairing, remedy: Remedy) -> Bool {
  now.a == was.a and now.b == was.b and match remedy {
    :award_to_loser => was.result is some(disputed)
      and now.result is some(ruled)
      and ruled.winner == disputed.loser
      and ruled.loser == disputed.winner
    :replay => now.result is none
  }
}

spec fn describes(effect: Effect, was: Pairing, now: Pairing) -> Bool {
  had_begun = was.has_two_teams() and was.forfeit is none
  is_as_it_was = has_same_participants(was, now) and now.forfeit == was.forfeit
  match effect {
    :overturned => false
    :voided => had_begun and not is_as_it_was
    :stands => had_begun and is_as_it_was
    :changed => not had_begun and not is_as_it_was
    :untouched => not had_begun and is_as_it_was
  }
}

fn effect_on(before: Pairing, after: Pairing) -> Effect {
  effect_of(
    has_begun: before.status() is :live | :played,
    is_kept: after.is_between(before.a, before.b) and after.forfeit == before.forfeit,
  )
}

table effect_of(has_begun: Bool, is_kept: Bool) -> Effect {
  true  | true  => :stands
  true  | false => :voided
  false | true  => :untouched
  false | false => :changed
}
