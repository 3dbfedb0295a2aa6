// One match as it stands: who is in it, and what it sends onward.
import json { Json }
import ./bracket { Outcome, Side }

pub type Occupant = team(Size) | bye | unknown

// A result names its teams and not their sides, so it can tell whether it still applies.
pub data Result { winner: Size, loser: Size }

pub data Pairing { a: Occupant, b: Occupant, result: Result? = none }

pub type Status = waiting | live | played | bye
pub Status is Json

pub fn Pairing.occupant(self, side: Side) -> Occupant {
  claim result == if side is :a { @a } else { @b }

  match side {
    :a => @a
    :b => @b
  }
}

pub fn Pairing.status(self) -> Status {
  claim match result {
    :played => @result is not none
    :live => @result is none and @a is :team(_) and @b is :team(_)
    :bye => @result is none and (@a is :bye or @b is :bye)
    :waiting => @result is none and (@a is :unknown or @b is :unknown) and @a != :bye and @b != :bye
  }

  if @result is not none { return :played }
  if @a is :bye or @b is :bye { return :bye }
  if @a is :unknown or @b is :unknown { :waiting } else { :live }
}

// Returns true if these are the match's two participants, on whichever sides.
pub fn Pairing.is_between(self, one: Occupant, other: Occupant) -> Bool {
  (@a == one and @b == other) or (@a == other and @b == one)
}

pub fn Pairing.fits(self, entered: Result) -> Bool {
  claim result
    == (@a is :team(a)
      and @b is :team(b)
      and (entered == Result { winner: a, loser: b } or entered == Result { winner: b, loser: a }))

  @is_between(:team(entered.winner), :team(entered.loser))
}

// A bye always loses, so it moves on at once, even before its opponent is known.
pub fn Pairing.sends(self, outcome: Outcome) -> Occupant {
  claim if outcome is :winner { @is_won_by(result) } else { @is_lost_by(result) }

  (winner, loser): (Occupant, Occupant) = if @result is some(entered) {
    (:team(entered.winner), :team(entered.loser))
  } else if @a is :bye {
    (@b, :bye)
  } else if @b is :bye {
    (@a, :bye)
  } else {
    (:unknown, :unknown)
  }

  match outcome {
    :winner => winner
    :loser => loser
  }
}

// Without a result, only a bye's opponent wins.
pub spec fn Pairing.is_won_by(self, occupant: Occupant) -> Bool {
  if @result is some(entered) { return occupant == :team(entered.winner) }
  if @a != :bye and @b != :bye { return occupant is :unknown }
  (@a, @b) == (occupant, Occupant.bye) or (@a, @b) == (Occupant.bye, occupant)
}

// Without a result, only a bye loses.
pub spec fn Pairing.is_lost_by(self, occupant: Occupant) -> Bool {
  match occupant {
    :team(seed) => @result is some(entered) and entered.loser == seed
    :bye => @result is none and (@a is :bye or @b is :bye)
    :unknown => @result is none and @a != :bye and @b != :bye
  }
}
