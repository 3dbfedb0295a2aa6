// A bracket that can be played: every slot has one source, and every link leads forward. A team is
// known by its position in `teams`, which is called its seed, and a match by its position, `at`.
import unicode

pub type Side = a | b
pub type Outcome = winner | loser

// Several teams may share a place, as two beaten semifinalists often do.
pub type Place = Int where it >= 1

pub data Slot { at: Size, side: Side }
pub type Source = seed(Size) | bye | earlier(Size, Outcome)
pub type Destination = slot(Slot) | place(Place)

pub data Team { name: Text, first_slot: Slot }
pub data Match { code: Text, a: Source, b: Source, winner_to: Destination, loser_to: Destination }

pub fn Match.source(self, side: Side) -> Source {
  claim result == if side is :a { @a } else { @b }

  match side {
    :a => @a
    :b => @b
  }
}

pub fn Match.destination(self, outcome: Outcome) -> Destination {
  claim result == if outcome is :winner { @winner_to } else { @loser_to }

  match outcome {
    :winner => @winner_to
    :loser => @loser_to
  }
}

// Each link is kept at both of its ends, and the two agree. So no two links share a slot.
pub type Bracket { pub readonly teams: List<Team>, pub readonly matches: List<Match> }
  claim every seed in 0..@teams.size { is_seeded(@teams, @matches, seed) }
  claim every at in 0..@matches.size { is_linked(@teams, @matches, at) }

// Returns none if a link is broken, or leads back to the same match or an earlier one.
pub fn Bracket.of(take teams: List<Team>, take matches: List<Match>) -> Bracket? {
  claim if result is some(made) { made.teams == teams and made.matches == matches }

  for seed in 0..teams.size {
    if not is_seeded(teams, matches, seed) { return none }
  }

  for at in 0..matches.size {
    if not is_linked(teams, matches, at) { return none }
  }

  Bracket { teams, matches }
}

// Case doesn't matter, and nor does whether Hangul was typed as syllables or as their letters.
pub fn Bracket.team_called(self, name: Str) -> Size? {
  claim match result {
    some(seed) =>
      seed < @teams.size and unicode.name_key(@teams[seed].name) == unicode.name_key(name)
    none => every team in @teams { unicode.name_key(team.name) != unicode.name_key(name) }
  }

  key = unicode.name_key(name)
  @teams.find_where(team => unicode.name_key(team.name) == key)
}

fn is_seeded(teams: [Team], matches: [Match], seed: Size) -> Bool {
  require seed < teams.size

  is_fed_by(matches, teams[seed].first_slot, :seed(seed))
}

fn is_linked(teams: [Team], matches: [Match], at: Size) -> Bool {
  require at < matches.size

  is_filled(teams, matches, Slot { at, side: :a })
    and is_filled(teams, matches, Slot { at, side: :b })
    and leads_forward(matches, at, :winner)
    and leads_forward(matches, at, :loser)
}

fn is_fed_by(matches: [Match], slot: Slot, source: Source) -> Bool {
  slot.at < matches.size and matches[slot.at].source(slot.side) == source
}

fn is_filled(teams: [Team], matches: [Match], slot: Slot) -> Bool {
  require slot.at < matches.size

  match matches[slot.at].source(slot.side) {
    :seed(seed) => seed < teams.size and teams[seed].first_slot == slot
    :bye => true
    :earlier(at, outcome) => at < slot.at and matches[at].destination(outcome) == :slot(slot)
  }
}

fn leads_forward(matches: [Match], at: Size, outcome: Outcome) -> Bool {
  require at < matches.size

  match matches[at].destination(outcome) {
    :slot(slot) => slot.at > at and is_fed_by(matches, slot, :earlier(at, outcome))
    :place(_) => true
  }
}
