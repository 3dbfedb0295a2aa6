// A bracket as its organizer draws it. A plan may be unfinished or wrong, and is only played once
// it has been turned into a Bracket.
part proofs/plan

import json { Json }
import unicode
import ./bracket { Bracket, Destination, Match, Outcome, Place, Side, Slot, Source, Team }
import ./names { Code, Name }
import ./ordering { playing_order }

pub const max_teams = 1_024
pub const max_matches = 4_096

// It's written as "W1.a".
pub data SlotName { code: Code, side: Side }

pub SlotName is Shown {
  fn text(self) -> Text { "{@code}.{@side.name}" }
}

pub SlotName is FromText {
  misfit = "must be a match's code and then .a or .b"
  fn read(text: Str) -> SlotName? {
    (code, side) = text.cut('.')
    SlotName { code: try Code.of(code), side: try Side.from_name(try side) }
  }
}

pub type Link = slot(SlotName) | place(Place)
pub data PlannedTeam { name: Name, slot: SlotName }
pub data PlannedMatch { code: Code, winner: Link, loser: Link }

pub data Plan { teams: List<PlannedTeam>, byes: List<SlotName> = [], matches: List<PlannedMatch> }
  where teams.size <= max_teams, "can't have more than 1024 teams",
    matches.size <= max_matches, "can't have more than 4096 matches",
    byes.size <= 2 * max_matches, "can't have more than 8192 byes"

pub Plan is Json { is_saved = true }

pub data AboutTeam { team: Text }
pub data AboutMatch { code: Text }
pub data AboutSlot { slot: SlotName }
pub data AboutLoop { matches: List<Text> }  // Each leads to the next, and the last to the first.

pub type Problem =
  | too_few_teams
  | duplicate_team(AboutTeam)
  | duplicate_match(AboutMatch)
  | unknown_slot(AboutSlot)
  | unfilled_slot(AboutSlot)
  | crowded_slot(AboutSlot)
  | looping_links(AboutLoop)
  | reversed_places(AboutMatch)

pub Problem is Json { tag = :member("kind") }

// These stop a plan from being played. They may be of any kind but `reversed_places`.
pub data Unplayable { problems: List<Problem>, were_links_checked: Bool = true }
  where not problems.is_empty()

// Returns all that stops the plan from starting: what stops it from being played, and then its
// reversed places. Those only stop a start, since older tournaments started with them, and still
// have to be played.
pub fn Plan.problems(self) -> List<Problem> {
  claim if result.is_empty() { @never_rewards_a_loss() }

  _ = @to_bracket() catch e {
    return if e.were_links_checked { e.problems + reversed_places(self) } else { e.problems }
  }

  reversed_places(self)
}

fn reversed_places(plan: Plan) -> List<Problem> {
  var problems = List<Problem>()
  for planned in plan.matches {
    if planned.winner is :place(won) and planned.loser is :place(lost) and won > lost {
      problems.push(:reversed_places(AboutMatch { code: planned.code }))
    }
  }

  problems
}

pub spec fn Plan.never_rewards_a_loss(self) -> Bool {
  every planned in @matches {
    if planned.winner is :place(won) and planned.loser is :place(lost) { won <= lost }
  }
}

// The bracket keeps the plan's order of matches, except that each comes after those that feed it.
pub fn Plan.to_bracket(self) -> Bracket {
  claim if succeeds { @is_played_as(result) }

  var problems = team_problems(@teams)
  positions = positions_of(@matches)

  // A link to a code that two matches share could mean either, so none is checked.
  if positions.size < @matches.size {
    fail Unplayable { problems: problems + duplicate_matches(@matches), were_links_checked: false }
  }

  problems.append(slot_problems(self, positions))
  onward = @matches.map(planned => planned.next_codes().filter_map(code => positions.get(code)))
  order = playing_order(onward) catch e {
    problems.push(:looping_links(AboutLoop { matches: e.steps.map(at => @matches[at].code) }))
    fail Unplayable { problems }
  }

  if not problems.is_empty() { fail Unplayable { problems } }
  proof has_no_repeats(order)
  wire(Plan { ..self, matches: order.map(at => @matches[at]) })
}

fn team_problems(teams: [PlannedTeam]) -> List<Problem> {
  var problems = List<Problem>(), keys = Set<Text>()
  if teams.size < 2 { problems.push(:too_few_teams) }
  for team in teams {
    if not keys.add(unicode.name_key(team.name)) {
      problems.push(:duplicate_team(AboutTeam { team: team.name }))
    }
  }

  problems
}

fn duplicate_matches(matches: [PlannedMatch]) -> List<Problem> {
  var problems = List<Problem>(), codes = Set<Text>()
  for planned in matches {
    if not codes.add(planned.code) {
      problems.push(:duplicate_match(AboutMatch { code: planned.code }))
    }
  }

  problems
}

fn slot_problems(plan: Plan, positions: Map<Text, Size>) -> List<Problem> {
  var problems = List<Problem>()
  feeds = feeds_of(plan)
  for slot, sources in feeds {
    if not positions.has(slot.code) {
      problems.push(:unknown_slot(AboutSlot { slot }))
    } else if sources.size > 1 {
      problems.push(:crowded_slot(AboutSlot { slot }))
    }
  }

  for planned in plan.matches {
    for side in Side.all {
      slot = SlotName { code: planned.code, side }
      if not feeds.has(slot) { problems.push(:unfilled_slot(AboutSlot { slot })) }
    }
  }

  problems
}

// The bracket has the plan's teams, matches, links and byes, and no others.
pub spec fn Plan.is_played_as(self, playable: Bracket) -> Bool {
  has_teams(playable, @teams) and has_matches(playable, @matches) and has_byes(playable, @byes)
}

spec fn has_teams(playable: Bracket, drawn: [PlannedTeam]) -> Bool {
  playable.teams.size == drawn.size and every seed, team in playable.teams {
    team.name == drawn[seed].name and is_slot_named(playable, team.first_slot, drawn[seed].slot)
  }
}

spec fn has_matches(playable: Bracket, drawn: [PlannedMatch]) -> Bool {
  matches = playable.matches
  (every planned in drawn {
    any each in matches { is_as_planned(playable, each, planned) }
  })
    and (every each in matches {
      any planned in drawn { is_as_planned(playable, each, planned) }
    })
    and every at in 0..matches.size {
      every other in 0..at { matches[other].code != matches[at].code }
    }
}

spec fn has_byes(playable: Bracket, drawn: [SlotName]) -> Bool {
  every each in playable.matches {
    (each.a is :bye) == (any slot in drawn { slot.code == each.code and slot.side is :a })
      and (each.b is :bye) == (any slot in drawn { slot.code == each.code and slot.side is :b })
  }
}

spec fn is_as_planned(playable: Bracket, wired: Match, planned: PlannedMatch) -> Bool {
  wired.code == planned.code
    and leads_as_drawn(playable, wired.winner_to, planned.winner)
    and leads_as_drawn(playable, wired.loser_to, planned.loser)
}

spec fn leads_as_drawn(playable: Bracket, destination: Destination, link: Link) -> Bool {
  match link {
    :slot(name) => destination is :slot(slot) and is_slot_named(playable, slot, name)
    :place(place) => destination == :place(place)
  }
}

spec fn is_slot_named(playable: Bracket, slot: Slot, name: SlotName) -> Bool {
  slot.at < playable.matches.size
    and playable.matches[slot.at].code == name.code
    and slot.side == name.side
}

// So in a plan that's played, something is sent to every slot.
pub proof fn no_slot_is_unfilled(
  drawn: Plan,
  playable: Bracket,
  planned: PlannedMatch,
  slot: SlotName,
) {
  require drawn.is_played_as(playable), drawn.matches.has(planned), slot.code == planned.code
  claim drawn.byes.has(slot)
    or drawn.teams.any(team => team.slot == slot)
    or drawn.matches.any(each => each.winner == :slot(slot) or each.loser == :slot(slot))

  at = position_in(playable, planned)
  prove 0 <= at < playable.matches.size and playable.matches[at].code == slot.code

  // Each kind of source comes from one of the plan's three lists.
  match playable.matches[at].source(slot.side) {
    :seed(seed) => { prove drawn.teams[seed].slot == slot }
    :bye => { prove drawn.byes.has(slot) }
    :earlier(from, _) => {
      prove any each in drawn.matches { is_as_planned(playable, playable.matches[from], each) }
    }
  }
}

// Nor does any path along its links come back to where it began.
pub proof fn no_path_is_a_loop(drawn: Plan, playable: Bracket, path: [PlannedMatch]) {
  require drawn.is_played_as(playable), drawn.has_path(path), path.size >= 2
  claim path[0] != path[path.size - 1]

  path_leads_forward(drawn, playable, path, path.size - 1)
}

pub spec fn Plan.has_path(self, path: [PlannedMatch]) -> Bool {
  (every planned in path { @matches.has(planned) })
    and every step in 1..path.size { path[step - 1].feeds(path[step]) }
}

spec fn PlannedMatch.feeds(self, next: PlannedMatch) -> Bool {
  (@winner is :slot(won) and won.code == next.code)
    or (@loser is :slot(lost) and lost.code == next.code)
}

fn positions_of(matches: [PlannedMatch]) -> Map<Text, Size> {
  claim every code, at in result { at < matches.size and matches[at].code == code }
  claim result.size < matches.size or has_distinct_codes(matches)

  var positions = Map<Text, Size>()
  for at, planned in matches {
    invariant every other in 0..at { positions.has(matches[other].code) }
    invariant positions.size <= at and (positions.size < at or has_distinct_codes(matches[..at]))

    positions[planned.code] = at
  }

  positions
}

// Returns all that the plan sends to each slot that it names.
fn feeds_of(plan: Plan) -> Map<SlotName, List<Source>> {
  claim every slot: SlotName { is_fed_a_bye(result, slot) == plan.byes.has(slot) }

  var feeds = Map<SlotName, List<Source>>()
  for seed, team in plan.teams {
    invariant every each: SlotName { not is_fed_a_bye(feeds, each) }

    feeds.get_or_insert(team.slot, []).push(:seed(seed))
  }

  for index, slot in plan.byes {
    invariant every each: SlotName { is_fed_a_bye(feeds, each) == plan.byes[..index].has(each) }

    feeds.get_or_insert(slot, []).push(:bye)
  }

  for at, planned in plan.matches {
    invariant every each: SlotName { is_fed_a_bye(feeds, each) == plan.byes.has(each) }

    if planned.winner is :slot(slot) { feeds.get_or_insert(slot, []).push(:earlier(at, :winner)) }
    if planned.loser is :slot(slot) { feeds.get_or_insert(slot, []).push(:earlier(at, :loser)) }
  }

  feeds
}

fn PlannedMatch.next_codes(self) -> List<Text> {
  var codes = List<Text>()
  if @winner is :slot(slot) { codes.push(slot.code) }
  if @loser is :slot(slot) { codes.push(slot.code) }
  codes
}

// Nothing stops the plan from being played, and its matches are in playing order.
fn wire(plan: Plan) -> Bracket {
  claim has_teams(result, plan.teams)
  claim has_byes(result, plan.byes)
  claim result.matches.size == plan.matches.size
  claim every at, each in result.matches { is_as_planned(result, each, plan.matches[at]) }

  positions = positions_of(plan.matches)
  feeds = feeds_of(plan)
  teams = plan.teams.map(team => Team { name: team.name, first_slot: team.slot.among(positions) })
  matches = plan.matches.map(planned => Match {
    code: planned.code,
    a: only_source(feeds, SlotName { code: planned.code, side: :a }),
    b: only_source(feeds, SlotName { code: planned.code, side: :b }),
    winner_to: planned.winner.among(positions),
    loser_to: planned.loser.among(positions),
  })

  Bracket.of(teams, matches) else panic("a playable plan is wired correctly")
}

fn only_source(feeds: Map<SlotName, List<Source>>, slot: SlotName) -> Source {
  sources = feeds.get(slot) else panic("every slot is filled")
  [source] = sources else panic("no slot is crowded")
  source
}

fn SlotName.among(self, positions: Map<Text, Size>) -> Slot {
  Slot { at: positions.get(@code) else panic("every slot is known"), side: @side }
}

fn Link.among(self, positions: Map<Text, Size>) -> Destination {
  match self {
    :slot(slot) => :slot(slot.among(positions))
    :place(place) => :place(place)
  }
}
