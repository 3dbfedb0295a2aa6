// A slow, plain tournament for the server to be compared with. It pushes names along the links of
// the plan as it was drawn, and shares only the shapes of its replies with the program.
import json { Json }
import ./bracket { Side }
import ./plan { Link, Plan, SlotName }
import ./ripple { Action, Remedy }
import ./views { EntrantView, MatchChange, MatchView, OccupantView, RippleView, SpotView, TeamMove }

pub data Entry is Json {
  revision: Int,
  match_code: Text,
  winner: Text,
  loser: Text,
  undone_by: Int? = none,
}

pub data Ruling is Json { revision: Int, match_code: Text, remedy: Remedy, voided: List<Text> }
pub data Withdrawal is Json { revision: Int, team: Text, action: Action, voided: List<Text> }

pub data Model {
  drawn: Plan,
  revision: Int = 0,
  entries: List<Entry> = [],
  rulings: List<Ruling> = [],
  withdrawals: List<Withdrawal> = [],
}

pub data ShownBoard is Json {
  revision: Int,
  is_finished: Bool,
  teams: List<EntrantView>,
  matches: List<MatchView>,
}

pub fn Model.board(self) -> ShownBoard {
  var seats = Map<SlotName, OccupantView>(), spots = Map<Text, SpotView>()
  for team in @drawn.teams { seats[team.slot] = :team(team.name) }
  for slot in @drawn.byes { seats[slot] = :bye }

  var left = copy @drawn.matches, matches = List<MatchView>()
  while left.find_where(each => slots_of(each.code).all(slot => seats.has(slot))) is some(next) {
    planned = left.remove(next)
    [a, b] = slots_of(planned.code).filter_map(slot => seats.get(slot)) else panic("it's seated")
    shown = @match_between(planned.code, a, b)
    for slot in slots_of(planned.code) {
      if seats.get(slot) is some(:team(name)) {
        spots[name] = if shown.status is :live { :live(slot) } else { :waiting(slot) }
      }
    }

    (winner, loser) = winner_and_loser(shown)
    for (link, sent) in [(planned.winner, winner), (planned.loser, loser)] {
      match link {
        :slot(slot) => seats[slot] = sent
        :place(place) => if sent is :team(name) { spots[name] = :place(place) }
      }
    }

    matches.push(shown)
  }

  teams = @drawn.teams.map(team => EntrantView {
    name: team.name,
    spot: spots.get(team.name) else panic("every team is somewhere"),
    is_withdrawn: @withdrawn_at(team.name) is not none,
  })

  is_finished = teams.all(team => team.spot is :place(_))
  ShownBoard { revision: @revision, is_finished, teams, matches }
}

fn Model.withdrawn_at(self, team: Str) -> Int? {
  latest = try @withdrawals.last_where(each => each.team == team)
  if latest.action is :withdraw { latest.revision } else { none }
}

fn slots_of(code: Str) -> List<SlotName> { Side.all.map(side => SlotName { code, side }) }

fn Model.match_between(self, code: Str, a: OccupantView, b: OccupantView) -> MatchView {
  waiting = MatchView { code, status: :waiting, a, b, winner: none }
  if [a, b].has(:bye) { return MatchView { ..waiting, status: :bye } }
  if [a, b].has(:unknown) { return waiting }
  for entry in @entries {
    if entry.match_code == code
        and entry.undone_by is none
        and [a, b].has(:team(entry.winner))
        and [a, b].has(:team(entry.loser)) {
      return MatchView { ..waiting, status: :played, winner: entry.winner }
    }
  }

  (:team(one), :team(other)) = (a, b) else panic("it has two teams")
  winner = match (@withdrawn_at(one), @withdrawn_at(other)) {
    (none, none) => return MatchView { ..waiting, status: :live }
    (none, some(_)) => one
    (some(_), none) => other
    (some(one_left), some(other_left)) => if one_left > other_left { one } else { other }
  }

  MatchView { ..waiting, status: :forfeit, winner }
}

fn winner_and_loser(shown: MatchView) -> (OccupantView, OccupantView) {
  if shown.status is :waiting | :live { return (:unknown, :unknown) }
  a_wins = shown.b is :bye or (shown.winner is some(name) and shown.a == :team(name))
  if a_wins { (shown.a, shown.b) } else { (shown.b, shown.a) }
}

// Returns the code that a result is refused with, if its referee read the board at `revision`.
pub fn Model.refusal(self, match_code: Str, winner: Str, loser: Str, revision: Int) -> Text? {
  shown = copy @board().matches.first_where(each => each.code == match_code) else panic("no match")
  if shown.status is not :live { return "not_live" }
  if not [winner, loser].all(name => [shown.a, shown.b].has(:team(name))) { return "wrong_teams" }
  if revision > @revision { return "stale_result" }
  for ruling in @rulings {
    undid = [ruling.match_code] + ruling.voided
    if ruling.revision > revision and undid.has(match_code) { return "stale_result" }
  }

  if @withdrawals.any(each => each.revision > revision and each.voided.has(match_code)) {
    return "stale_result"
  }

  none
}

pub fn Model.enter(edit self, match_code: Str, winner: Str, loser: Str) {
  @revision += 1
  @entries.push(Entry { revision: @revision, match_code, winner, loser })
}

pub fn Model.preview(self, match_code: Str, remedy: Remedy) -> RippleView? {
  if not @board().matches.any(each => each.code == match_code and each.status is :played) {
    return none
  }

  var trial = copy self
  trial.rule(match_code, remedy)
}

pub type Staleness = intervention_since | unplayed_then | result_nearby | voids_more | takes_a_place

// Returns why a ruling is refused, if it names the revision of the `earlier` tournament.
pub fn Model.staleness(self, earlier: Model, match_code: Str, remedy: Remedy) -> Staleness? {
  if @rulings != earlier.rulings or @withdrawals != earlier.withdrawals {
    return :intervention_since
  }

  shown = earlier.preview(match_code, remedy) else return :unplayed_then
  nearby = [copy match_code] + (shown.voided + shown.changed).map(change => change.before.code)
  if @entries[earlier.entries.size..].any(entry => nearby.has(entry.match_code)) {
    return :result_nearby
  }

  made = @preview(match_code, remedy) else panic("it still has its result")
  if made.voided != shown.voided { return :voids_more }
  for moved in made.moves {
    was_shown = shown.moves.any(each => each.name == moved.name and each.from == moved.from)
    if moved.from is :place(_) and not was_shown { return :takes_a_place }
  }

  none
}

// Makes a ruling, and returns what its preview should have shown.
pub fn Model.rule(edit self, match_code: Str, remedy: Remedy) -> RippleView {
  before = @board()
  disputed =
    copy @entries.last_where(entry => entry.match_code == match_code) else panic("it's played")
  @revision += 1
  @undo(match_code)
  if remedy is :award_to_loser {
    @entries.push(Entry {
      revision: @revision,
      match_code,
      winner: disputed.loser,
      loser: disputed.winner,
    })
  }

  report = difference(before, @board(), copy match_code)
  voided = report.voided.map(change => change.before.code)
  for code in voided { @undo(code) }
  @rulings.push(Ruling { revision: @revision, match_code, remedy, voided })
  report
}

// Withdraws or reinstates a team, and returns what its preview should have shown.
pub fn Model.withdraw(edit self, team: Str, action: Action) -> RippleView {
  before = @board()
  @revision += 1
  @withdrawals.push(Withdrawal { revision: @revision, team, action, voided: [] })
  report = difference(before, @board(), none)
  voided = report.voided.map(change => change.before.code)
  if action is :reinstate {
    for code in voided { @undo(code) }
  }

  @withdrawals[@withdrawals.size - 1].voided = voided
  report
}

fn Model.undo(edit self, code: Str) {
  for edit entry in @entries {
    if entry.match_code == code and entry.undone_by is none { entry.undone_by = @revision }
  }
}

fn difference(before: ShownBoard, after: ShownBoard, disputed: Text?) -> RippleView {
  var others = List.filled_by(before.matches.size, at => MatchChange {
    before: before.matches[at],
    after: after.matches[at],
  })

  overturned = copy others.first_where(each => disputed == each.before.code)
  others.retain(each => disputed != each.before.code)
  moves = List.filled_by(before.teams.size, seed => TeamMove {
    name: before.teams[seed].name,
    from: before.teams[seed].spot,
    to: after.teams[seed].spot,
  })

  RippleView {
    overturned,
    voided: others.filter(each => had_begun(each) and not stands(each)),
    changed: others.filter(each => not had_begun(each) and is_changed(each)),
    stands: others.filter(each => had_begun(each) and stands(each)).map(each => each.before.code),
    moves: moves.filter(each => each.from != each.to),
  }
}

fn had_begun(change: MatchChange) -> Bool { change.before.status is :live | :played }

fn stands(change: MatchChange) -> Bool {
  keeps_participants(change) and change.after.status is not :forfeit
}

fn is_changed(change: MatchChange) -> Bool {
  not keeps_participants(change)
    or change.after.winner != change.before.winner
    or change.after.status is :live
}

fn keeps_participants(change: MatchChange) -> Bool {
  (was, now) = (change.before, change.after)
  (now.a == was.a and now.b == was.b) or (now.a == was.b and now.b == was.a)
}
