// Takes a list of steps in both the server and the model, and checks that the two agree.
import json
import server/scenarios { Reply }
import /src/bracket { Side }
import /src/model { Entry, Model, Ruling, ShownBoard, Withdrawal }
import /src/plan { Plan }
import /src/ripple { Action, Remedy }
import /src/samples { Pick }
import /src/views { MatchView, RippleView }
import ./changes { enter, rule, withdraw }
import ./people { Person }
import ./reads { board_of }
import ./refusals { expect_stale, is_refused, not_reached, undone_since }
import ./setup { add_started }

// A step picks among the matches that allow it. An appeal is a ruling on the latest ruling's match.
// A late result or ruling first picks how many revisions old its board is. An earliest result is
// for a match that's live, from the first board on which it was. A withdrawal or a reinstatement
// picks among the teams that allow it.
pub type Step =
  | result(Pick, Side)
  | late_result(Pick, Pick, Side, Cited)
  | earliest_result(Pick, Side)
  | ruling(Pick, Remedy)
  | late_ruling(Pick, Pick, Remedy)
  | appeal(Remedy)
  | withdrawal(Pick, Action)

pub type Cited = its_board | nothing | next_board

// What a ruling, a withdrawal or a late result can come across that a run could easily miss.
pub type Twist =
  | played_match_voided
  | bye_changed
  | live_rematch_swapped
  | played_rematch_swapped
  | award_overturned
  | late_for_overturned_match
  | late_for_voided_match
  | late_for_standing_match
  | late_for_stopped_game
  | result_undone_by_reinstatement
  | forfeit_reversed
  | forfeit_of_two_withdrawn_teams
  | replay_forfeited
  | award_to_withdrawn_team
  | late_ruling_made
  | late_ruling_with_another_ripple
  | late_ruling_after_an_intervention
  | late_ruling_before_its_result
  | late_ruling_after_a_result_nearby
  | late_ruling_that_would_void_more
  | late_ruling_that_would_take_a_place

data Run {
  organizer: Person,
  cup: Text,
  expected: Model,
  boards: Map<Int, ShownBoard> = Map(),  // by revision
  models: Map<Int, Model> = Map(),       // likewise
  twists: Set<Twist> = Set(),
}

// Takes each step in the server and in the model, and returns the twists that came up.
pub fn expect_run_agrees(organizer: Person, drawn: Plan, steps: [Step]) -> Set<Twist> {
  var run = Run { organizer, cup: add_started(organizer, drawn), expected: Model { drawn } }

  for step in steps {
    before = run.reload()
    live = before.matches.filter(each => each.status is :live)
    played = before.matches.filter(each => each.status is :played).map(each => each.code)
    match step {
      :result(pick, side) => if not live.is_empty() {
        expect run.enter(live[pick % live.size], side, before.revision).status() == 201
      }
      :late_result(age, pick, side, cited) => {
        taken_at = before.revision - age % (before.revision + 1)
        games = run.games_at(taken_at)
        if not games.is_empty() {
          run.enter_late(games[pick % games.size], side, taken_at, cited)
        }
      }
      :earliest_result(pick, side) => if not live.is_empty() {
        run.enter_earliest(live[pick % live.size].code, side)
      }
      :ruling(pick, remedy) => if not played.is_empty() {
        run.rule(before, played[pick % played.size], remedy)
      }
      :late_ruling(age, pick, remedy) => if not played.is_empty() {
        previewed_at = before.revision - age % (before.revision + 1)
        run.rule_late(before, played[pick % played.size], remedy, previewed_at)
      }
      :appeal(remedy) => {
        code = copy run.expected.rulings.last()?.match_code else continue
        if played.has(code) { run.rule(before, code, remedy) }
      }
      :withdrawal(pick, action) => {
        teams = before.teams.filter(team => team.is_withdrawn == (action is :reinstate))
        if not teams.is_empty() { run.withdraw(before, teams[pick % teams.size].name, action) }
      }
    }
  }

  _ = run.reload()
  expect json.decode<List<Entry>>(run.organizer.get("{run.cup}/results?limit=100").json_at("items"))
    == run.expected.entries
  expect json.decode<List<Ruling>>(
    run.organizer.get("{run.cup}/rulings?limit=100").json_at("items")
  ) == run.expected.rulings
  withdrawals = run.organizer.get("{run.cup}/withdrawals?limit=100").json_at("items")
  expect json.decode<List<Withdrawal>>(withdrawals) == run.expected.withdrawals
  run.twists
}

fn Run.reload(edit self) -> ShownBoard {
  shown = board_of(@organizer, @cup)
  expect shown == @expected.board()
  expect shown.is_finished != shown.matches.any(each => each.status is :live)
  expect not shown.teams.any(team => team.is_withdrawn and team.spot is :live(_))
  @boards[shown.revision] = shown
  @models[shown.revision] = @expected
  shown
}

fn Run.enter(edit self, game: MatchView, winning_side: Side, revision: Int?) -> Reply {
  (:team(a), :team(b)) = (game.a, game.b) else panic("a live match has two teams")
  (winner, loser) = if winning_side is :a { (a, b) } else { (b, a) }
  reply = enter(@organizer, @cup, "{game.code} {winner} {loser}", revision)
  if @expected.refusal(game.code, winner, loser, revision else 0) is some(code) {
    expect is_refused(reply, code)
    if code == "stale_result" {
      was_reached = @boards.has(revision else 0)
      expect reply.text_at("error") == if was_reached { undone_since } else { not_reached }
    }
  } else {
    @expected.enter(game.code, winner, loser)
    expect reply.int_at("revision") == @expected.revision
  }

  reply
}

fn Run.games_at(self, revision: Int) -> List<MatchView> {
  shown = @boards.get(revision) else panic("every board was read")
  shown.matches.filter(each => each.status is :live)
}

fn Run.enter_earliest(edit self, code: Str, side: Side) {
  for taken_at in 0..=@expected.revision {
    game = copy @games_at(taken_at).first_where(each => each.code == code) else continue
    return @enter_late(game, side, taken_at, :its_board)
  }
}

// The game was live on the board of revision `taken_at`.
fn Run.enter_late(edit self, game: MatchView, side: Side, taken_at: Int, cited: Cited) {
  revision: Int? = match cited {
    :its_board => taken_at
    :nothing => none
    :next_board => @expected.revision + 1
  }

  reply = @enter(game, side, revision)
  if cited is not :its_board { return }

  // This goes by the boards alone: a result counts just if its game has been on ever since.
  swapped = MatchView { ..game, a: game.b, b: game.a }
  is_still_on = @boards.all(
    (shown_at, shown) => shown_at < taken_at
      or shown.matches.has(game)
      or shown.matches.has(swapped)
  )
  expect (reply.status() == 201) == is_still_on

  is_stopped = @expected.withdrawals.any(
    each => each.revision > taken_at and each.action is :withdraw and each.voided.has(game.code)
  )
  if is_stopped and is_refused(reply, "stale_result") { @twists.add(:late_for_stopped_game) }

  for ruling in @expected.rulings.filter(each => each.revision > taken_at) {
    if is_still_on {
      @twists.add(:late_for_standing_match)
    } else if is_refused(reply, "stale_result") {
      if ruling.match_code == game.code { @twists.add(:late_for_overturned_match) }
      if ruling.voided.has(game.code) { @twists.add(:late_for_voided_match) }
    }
  }
}

fn Run.rule(edit self, before: ShownBoard, code: Str, remedy: Remedy) {
  shown = @organizer.get("{@cup}/matches/{code}/ruling?remedy={remedy.name}")
  ruled = rule(@organizer, @cup, code, shown.int_at("revision"), remedy)
  expect ruled.status() == 201 and ruled.json_at("ripple") == shown.json_at("ripple")

  preview = json.decode<RippleView>(shown.json_at("ripple"))
  expect preview == @expected.rule(code, remedy)
  after = @reload()
  expect_as_previewed(before, preview, after)
  @note_twists(before, preview, after)
  @note_forfeit_twists(preview, after)
}

fn Run.rule_late(edit self, before: ShownBoard, code: Str, remedy: Remedy, previewed_at: Int) {
  earlier = copy @models.get(previewed_at) else panic("every board was read")
  if @expected.staleness(earlier, code, remedy) is some(why) {
    expect_stale(@organizer, @cup, code, previewed_at, remedy)
    @twists.add(match why {
      :intervention_since => :late_ruling_after_an_intervention
      :unplayed_then => :late_ruling_before_its_result
      :result_nearby => :late_ruling_after_a_result_nearby
      :voids_more => :late_ruling_that_would_void_more
      :takes_a_place => :late_ruling_that_would_take_a_place
    })

    return
  }

  ruled = rule(@organizer, @cup, code, previewed_at, remedy)
  expect ruled.status() == 201 and ruled.int_at("revision") == before.revision + 1
  made = json.decode<RippleView>(ruled.json_at("ripple"))
  expect made == @expected.rule(code, remedy)
  after = @reload()
  expect_as_previewed(before, made, after)

  // It undoes just what its preview showed, and so no result that has been entered since.
  shown = earlier.preview(code, remedy) else panic("it had a result")
  expect made.overturned == shown.overturned and made.voided == shown.voided
  expect @expected.entries.all(entry => entry.revision <= previewed_at or entry.undone_by is none)
  if previewed_at < before.revision { @twists.add(:late_ruling_made) }
  if made != shown { @twists.add(:late_ruling_with_another_ripple) }
}

fn Run.withdraw(edit self, before: ShownBoard, team: Str, action: Action) {
  shown = @organizer.get("{@cup}/withdrawal?team={team}&action={action.name}")
  made = withdraw(@organizer, @cup, team, shown.int_at("revision"), action)
  expect made.status() == 201 and made.json_at("ripple") == shown.json_at("ripple")

  preview = json.decode<RippleView>(shown.json_at("ripple"))
  expect preview == @expected.withdraw(team, action)
  after = @reload()
  expect_as_previewed(before, preview, after)
  @note_forfeit_twists(preview, after)

  voided = preview.voided.map(change => change.before)
  if action is :withdraw {
    expect voided
      == before.matches.filter(each => each.status is :live and [each.a, each.b].has(:team(team)))
  } else if voided.any(each => each.status is :played) {
    @twists.add(:result_undone_by_reinstatement)
  }
}

// The board changed as the preview said and in no other way, except that teams may swap sides.
fn expect_as_previewed(before: ShownBoard, preview: RippleView, after: ShownBoard) {
  var changes = preview.voided + preview.changed
  if preview.overturned is some(change) { changes.push(change) }
  for at, was in before.matches {
    now = after.matches[at]
    if changes.first_where(change => change.before.code == was.code) is some(change) {
      expect change.before == was and change.after == now and not preview.stands.has(was.code)
    } else {
      expect now == was or now == MatchView { ..was, a: was.b, b: was.a }
      expect preview.stands.has(was.code) == (was.status is :live | :played)
    }
  }

  for seed, was in before.teams {
    now = after.teams[seed]
    if preview.moves.first_where(moved => moved.name == was.name) is some(moved) {
      expect moved.from == was.spot and moved.to == now.spot and now.spot != was.spot
    } else {
      expect now.name == was.name and now.spot == was.spot
    }
  }
}

fn Run.note_twists(edit self, before: ShownBoard, preview: RippleView, after: ShownBoard) {
  if preview.voided.any(change => change.before.status is :played) {
    @twists.add(:played_match_voided)
  }

  if preview.changed.any(change => change.before.status is :bye) { @twists.add(:bye_changed) }
  for at, was in before.matches {
    if preview.stands.has(was.code) and after.matches[at].a != was.a {
      @twists.add(if was.status is :live { :live_rematch_swapped } else { :played_rematch_swapped })
    }
  }

  // An award is the entry that has its ruling's revision.
  for entry in @expected.entries {
    if preview.overturned?.before.code == entry.match_code
        and entry.undone_by == after.revision
        and @expected.rulings.any(earlier => earlier.revision == entry.revision) {
      @twists.add(:award_overturned)
    }
  }
}

fn Run.note_forfeit_twists(edit self, preview: RippleView, after: ShownBoard) {
  gone = after.teams.filter(team => team.is_withdrawn).map(team => team.name)
  for change in preview.changed {
    (was, now) = (change.before, change.after)
    if now.status is not :forfeit { continue }
    if (was.a, was.b) == (now.a, now.b) { @twists.add(:forfeit_reversed) }
    if now.winner is some(name) and gone.has(name) { @twists.add(:forfeit_of_two_withdrawn_teams) }
  }

  ruled = preview.overturned?.after else return
  if ruled.status is :forfeit {
    @twists.add(:replay_forfeited)
  } else if ruled.winner is some(name) and gone.has(name) {
    @twists.add(:award_to_withdrawn_team)
  }
}
