// A bracket as its organizer draws it. A plan may be unfinished or wrong, and is only played once
// it has been turned into a Bracket.
import json { Json }
import unicode
import ./bracket { Bracket, Destination, Match, Outcome, Place, Side, Slot, Source, Team }
import ./names { Code, Name }
import ./ordering { playing_order }

pub const max_teams = 1_024
pub const max_matches = 4_096

// It's written as "W1.a".
pub data SlotName { code: Code, side: Side }

pub SlotName is Shown {
  fn text(self) -> Text { "{@code}.{@side.name}" }
}

pub SlotName is FromText {
  misfit = "must be a match's code and then .a or .b"
  fn read(text: Str) -> SlotName? {
    (code, side) = text.cut('.')
    SlotName { code: try Code.of(code), side: try Side.from_name(try side) }
  }
}

pub type Link = slot(SlotName) | place(Place)
pub data PlannedTeam { name: Name, slot: SlotName }
pub data PlannedMatch { code: Code, winner: Link, loser: Link }

pub data Plan { teams: List<PlannedTeam>, byes: List<SlotName> = [], matches: List<PlannedMatch> }
  where teams.size <= max_teams, "can't have more than 1024 teams",
    matches.size <= max_matches, "can't have more than 4096 matches",
    byes.size <= 2 * max_matches, "can't have more than 8192 byes"

pub Plan is Json { is_saved = true }

pub data AboutTeam { team: Text }
pub data AboutMatch { code: Text }
pub data AboutSlot { slot: SlotName }
pub data AboutLoop { matches: List<Text> }  // Each leads to the next, and the last to the first.

pub type Problem =
  | too_few_teams
  | duplicate_team(AboutTeam)
  | duplicate_match(AboutMatch)
  | unknown_slot(AboutSlot)
  | unfilled_slot(AboutSlot)
  | crowded_slot(AboutSlot)
  | looping_links(AboutLoop)

pub Problem is Json { tag = :member("kind") }

pub data Unplayable { problems: List<Problem> }

// Returns all that stops the plan from starting.
pub fn Plan.problems(self) -> List<Problem> {
  _ = @to_bracket() catch e { return e.problems }
  []
}

// The bracket keeps the plan's order of matches, except that each comes after those that feed it.
pub fn Plan.to_bracket(self) -> Bracket {
  var problems = naming_problems(self)
  positions = positions_of(@matches)

  // A link to a code that two matches share could mean either.
  if positions.size < @matches.size { fail Unplayable { problems } }

  feeds = feeds_of(self)
  for slot, sources in feeds {
    if not positions.has(slot.code) {
      problems.push(:unknown_slot(AboutSlot { slot }))
    } else if sources.size > 1 {
      problems.push(:crowded_slot(AboutSlot { slot }))
    }
  }

  for planned in @matches {
    for side in Side.all {
      slot = SlotName { code: planned.code, side }
      if not feeds.has(slot) { problems.push(:unfilled_slot(AboutSlot { slot })) }
    }
  }

  onward = @matches.map(planned => planned.next_codes().filter_map(code => positions.get(code)))
  order = playing_order(onward) catch e {
    problems.push(:looping_links(AboutLoop { matches: e.steps.map(at => @matches[at].code) }))
    fail Unplayable { problems }
  }

  if not problems.is_empty() { fail Unplayable { problems } }
  wire(Plan { ..self, matches: order.map(at => @matches[at]) })
}

fn naming_problems(plan: Plan) -> List<Problem> {
  var problems = List<Problem>(), team_keys = Set<Text>(), codes = Set<Text>()
  if plan.teams.size < 2 { problems.push(:too_few_teams) }
  for team in plan.teams {
    if not team_keys.add(unicode.name_key(team.name)) {
      problems.push(:duplicate_team(AboutTeam { team: team.name }))
    }
  }

  for planned in plan.matches {
    if not codes.add(planned.code) {
      problems.push(:duplicate_match(AboutMatch { code: planned.code }))
    }
  }

  problems
}

fn positions_of(matches: [PlannedMatch]) -> Map<Text, Size> {
  var positions = Map<Text, Size>()
  for at, planned in matches { positions[planned.code] = at }
  positions
}

// Returns all that the plan sends to each slot that it names.
fn feeds_of(plan: Plan) -> Map<SlotName, List<Source>> {
  var feeds = Map<SlotName, List<Source>>()
  for seed, team in plan.teams { feeds.get_or_insert(team.slot, []).push(:seed(seed)) }
  for slot in plan.byes { feeds.get_or_insert(slot, []).push(:bye) }
  for at, planned in plan.matches {
    if planned.winner is :slot(slot) { feeds.get_or_insert(slot, []).push(:earlier(at, :winner)) }
    if planned.loser is :slot(slot) { feeds.get_or_insert(slot, []).push(:earlier(at, :loser)) }
  }

  feeds
}

fn PlannedMatch.next_codes(self) -> List<Text> {
  var codes = List<Text>()
  if @winner is :slot(slot) { codes.push(slot.code) }
  if @loser is :slot(slot) { codes.push(slot.code) }
  codes
}

// The plan has no problems, and its matches are in playing order.
fn wire(plan: Plan) -> Bracket {
  positions = positions_of(plan.matches)
  feeds = feeds_of(plan)
  teams = plan.teams.map(team => Team { name: team.name, first_slot: team.slot.among(positions) })
  matches = plan.matches.map(planned => Match {
    code: planned.code,
    a: only_source(feeds, SlotName { code: planned.code, side: :a }),
    b: only_source(feeds, SlotName { code: planned.code, side: :b }),
    winner_to: planned.winner.among(positions),
    loser_to: planned.loser.among(positions),
  })

  Bracket.of(teams, matches) else panic("a plan with no problems is wired correctly")
}

fn only_source(feeds: Map<SlotName, List<Source>>, slot: SlotName) -> Source {
  sources = feeds.get(slot) else panic("every slot is filled")
  [source] = sources else panic("no slot is crowded")
  source
}

fn SlotName.among(self, positions: Map<Text, Size>) -> Slot {
  Slot { at: positions.get(@code) else panic("every slot is known"), side: @side }
}

fn Link.among(self, positions: Map<Text, Size>) -> Destination {
  match self {
    :slot(slot) => :slot(slot.among(positions))
    :place(place) => :place(place)
  }
}
