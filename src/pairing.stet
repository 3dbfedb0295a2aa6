// One match as it stands: who is in it, and what it sends onward.
import json { Json }
import ./bracket { Outcome, Side }

pub type Occupant = team(Size) | bye | unknown

// A result names its teams and not their sides, so it can tell whether it still applies.
pub data Result { winner: Size, loser: Size }

// A forfeit is never stored, since it follows from who is in the match and who is withdrawn.
pub data Pairing { a: Occupant, b: Occupant, result: Result? = none, forfeit: Result? = none }

pub type Status = waiting | live | played | bye | forfeit
pub Status is Json

pub fn Pairing.occupant(self, side: Side) -> Occupant {
  claim result == if side is :a { @a } else { @b }

  match side {
    :a => @a
    :b => @b
  }
}

pub fn Pairing.status(self) -> Status {
  claim match result {
    :played => @result is not none
    :forfeit => @result is none and @forfeit is not none
    :live => @decision() is none and @a is :team(_) and @b is :team(_)
    :bye => @decision() is none and (@a is :bye or @b is :bye)
    :waiting =>
      @decision() is none and (@a is :unknown or @b is :unknown) and @a != :bye and @b != :bye
  }

  if @result is not none { return :played }
  if @forfeit is not none { return :forfeit }
  if @a is :bye or @b is :bye { return :bye }
  if @a is :unknown or @b is :unknown { :waiting } else { :live }
}

// Returns which team beat which, whether they played or not.
pub fn Pairing.decision(self) -> Result? {
  claim result == if @result is none { @forfeit } else { @result }

  @result else @forfeit
}

// `withdrawn` has the teams that are withdrawn, in the order of their latest withdrawals.
pub fn Pairing.forfeit_among(self, withdrawn: [Size]) -> Result? {
  claim Pairing { ..self, forfeit: result }.has_due_forfeit(withdrawn)

  if @result is not none { return none }
  (:team(a), :team(b)) = (@a, @b) else return none
  loser = try withdrawn.first_where(seed => seed == a or seed == b)
  Result { winner: if loser == a { b } else { a }, loser }
}

// It's a forfeit just if it has no result, and has two teams of which either is withdrawn. The
// loser is withdrawn, and the winner either isn't or was withdrawn later.
pub spec fn Pairing.has_due_forfeit(self, withdrawn: [Size]) -> Bool {
  match @forfeit {
    some(given) => @result is none
      and @fits(given)
      and withdrawn.find(given.loser) is some(turn)
      and every earlier in 0..turn { withdrawn[earlier] != given.winner }
    none => @result is not none or not @has_two_teams() or not @has_any_of(withdrawn)
  }
}

pub spec fn Pairing.has_two_teams(self) -> Bool { @a is :team(_) and @b is :team(_) }

pub spec fn Pairing.has_any_of(self, teams: [Size]) -> Bool {
  (@a is :team(a) and teams.has(a)) or (@b is :team(b) and teams.has(b))
}

// Returns true if these are the match's two participants, on whichever sides.
pub fn Pairing.is_between(self, one: Occupant, other: Occupant) -> Bool {
  (@a == one and @b == other) or (@a == other and @b == one)
}

pub fn Pairing.fits(self, entered: Result) -> Bool {
  claim result
    == (@a is :team(a)
      and @b is :team(b)
      and (entered == Result { winner: a, loser: b } or entered == Result { winner: b, loser: a }))

  @is_between(:team(entered.winner), :team(entered.loser))
}

// A bye always loses, so it moves on at once, even before its opponent is known.
pub fn Pairing.sends(self, outcome: Outcome) -> Occupant {
  claim if outcome is :winner { @is_won_by(result) } else { @is_lost_by(result) }

  (winner, loser): (Occupant, Occupant) = if @decision() is some(decided) {
    (:team(decided.winner), :team(decided.loser))
  } else if @a is :bye {
    (@b, :bye)
  } else if @b is :bye {
    (@a, :bye)
  } else {
    (:unknown, :unknown)
  }

  match outcome {
    :winner => winner
    :loser => loser
  }
}

// Without a result or a forfeit, only a bye's opponent wins.
pub spec fn Pairing.is_won_by(self, occupant: Occupant) -> Bool {
  if @decision() is some(decided) { return occupant == :team(decided.winner) }
  if @a != :bye and @b != :bye { return occupant is :unknown }
  (@a, @b) == (occupant, Occupant.bye) or (@a, @b) == (Occupant.bye, occupant)
}

// Without a result or a forfeit, only a bye loses.
pub spec fn Pairing.is_lost_by(self, occupant: Occupant) -> Bool {
  match occupant {
    :team(seed) => @decision() is some(decided) and decided.loser == seed
    :bye => @decision() is none and (@a is :bye or @b is :bye)
    :unknown => @decision() is none and @a != :bye and @b != :bye
  }
}
