// What an older build saved can still be read and played.
import error
import sql
import server/db { Schema }
import /src/database
import /src/main { with_older_database }
import /src/samples { invisible, semifinals }
import ./helpers/changes { enter, enter_all, save, withdraw }
import ./helpers/people { admin, person_with_token }
import ./helpers/postgres { execute_directly }
import ./helpers/reads { board_of, draw_of, ripple_in, spots_in, statuses_in }
import ./helpers/refusals { is_refused, reversed_final }

with main

// These say how many migrations the older build had. New ones go at the end, so the counts last.
const before_admin_token_rule = 19  // The next is admin_has_no_stored_token.
const before_withdrawals = 22       // The next is create_withdrawal.
const all_migrations = database.Migrations.steps.size

test "a token that an older build stored for the admin is ended, and nobody else's is" {
  stored: Sql = """
    update account set token_hash = sha256('the token of the admin');
    insert into account (name, role, token_hash) values ('sam', 'staff', sha256('the token of sam'))
    """
  with_older_database(stored, before_admin_token_rule, () => {
    expect person_with_token(1, "admin", "the token of the admin").get("/tournaments").status()
      == 401
    expect person_with_token(2, "sam", "the token of sam").get("/tournaments").status() == 200
    expect execute_directly("update account set token_hash = 'a' where id = 1") fails error.Error {
      status: 400,
      ..,
    }

    expect execute_directly("update account set token_hash = 'a' where id = 2") == 1
  })
}

// Tournament 1 has started, and its S2 was ordered replayed. Tournament 2 is a draft, in which a
// team's name has every invisible character.
const rows_with_invisible_names: Sql = """
  insert into tournament (name, organizer_id, started_at, revision)
    values ('Cup', 1, now(), 2), ('Draft', 1, null, 0);
  insert into bracket
    select id, jsonb_set('\{
      "teams": [
        \{"slot": "S1.a"}, \{"name": "HLE", "slot": "S1.b"},
        \{"name": "GEN", "slot": "S2.a"}, \{"name": "DK", "slot": "S2.b"}],
      "byes": [],
      "matches": [
        \{"code": "S1", "winner": \{"slot": "F.a"}, "loser": \{"place": 3}},
        \{"code": "S2", "winner": \{"slot": "F.b"}, "loser": \{"place": 3}},
        \{"code": "F", "winner": \{"place": 1}, "loser": \{"place": 2}}]
      }', array['teams', '0', 'name'], to_jsonb(name))
    from (values
      (1, 'T1\u{200b}'),
      (2, '\u{ad}\u{115f}\u{1160}\u{200b}\u{2060}\u{3164}\u{feff}\u{ffa0}')) as first (id, name);
  insert into ruling (tournament_id, revision, match_code, remedy, reason, voided, ruled_by)
    values (1, 2, 'S2', 'replay', ' ', array[]::text[], 1);
  insert into result (tournament_id, revision, match_code, winner, loser, entered_by, undone_by)
    values (1, 1, 'S2', 'GEN', 'DK', 1, 2)
  """

test "a tournament with an invisible name and a blank reason is still read, and played to its end" {
  with_older_database(rows_with_invisible_names, all_migrations, () => {
    (cup, name) = ("/tournaments/1", "T1\u{200b}")
    expect board_of(admin(), cup).teams[0].name == name
    expect statuses_in(admin(), cup) == "live live waiting"
    expect admin().get("{cup}/rulings").text_at("items.0.reason") == " "

    enter_all(admin(), cup, "S1 {name} HLE")
    expect is_refused(enter(admin(), cup, "S2 GEN DK"), "stale_result")
    enter_all(admin(), cup, "S2 GEN DK", revision: 2)
    enter_all(admin(), cup, "F {name} GEN")
    expect board_of(admin(), cup).is_finished
  })
}

test "a draft with an invisible name is still read, started and played" {
  with_older_database(rows_with_invisible_names, all_migrations, () => {
    cup = "/tournaments/2"
    expect draw_of(admin(), cup).teams[0].name == invisible
    expect admin().post("{cup}/start", "").status() == 204
    enter_all(admin(), cup, "S1 {invisible} HLE, S2 GEN DK, F {invisible} GEN")
    expect board_of(admin(), cup).teams[0].spot == :place(1)
  })
}

// This is a double elimination. T1 beat HLE, GEN beat DK, and S2 was awarded to DK.
const rows_before_withdrawals: Sql = """
  insert into tournament (name, organizer_id, started_at, revision) values ('Cup', 1, now(), 3);
  insert into bracket values (1, '\{
    "teams": [
      \{"name": "T1", "slot": "S1.a"}, \{"name": "HLE", "slot": "S1.b"},
      \{"name": "GEN", "slot": "S2.a"}, \{"name": "DK", "slot": "S2.b"}],
    "byes": [],
    "matches": [
      \{"code": "S1", "winner": \{"slot": "W.a"}, "loser": \{"slot": "L.a"}},
      \{"code": "S2", "winner": \{"slot": "W.b"}, "loser": \{"slot": "L.b"}},
      \{"code": "W", "winner": \{"slot": "F.a"}, "loser": \{"slot": "LF.a"}},
      \{"code": "L", "winner": \{"slot": "LF.b"}, "loser": \{"place": 4}},
      \{"code": "LF", "winner": \{"slot": "F.b"}, "loser": \{"place": 3}},
      \{"code": "F", "winner": \{"place": 1}, "loser": \{"place": 2}}]}');
  insert into ruling (tournament_id, revision, match_code, remedy, reason, voided, ruled_by)
    values (1, 3, 'S2', 'award_to_loser', 'Ineligible player', array['W', 'L'], 1);
  insert into result (tournament_id, revision, match_code, winner, loser, entered_by, undone_by)
    values
      (1, 1, 'S1', 'T1', 'HLE', 1, null),
      (1, 2, 'S2', 'GEN', 'DK', 1, 3),
      (1, 3, 'S2', 'DK', 'GEN', 1, null)
  """

test "a tournament from before there were withdrawals has nobody withdrawn, and can use them" {
  with_older_database(rows_before_withdrawals, before_withdrawals, () => {
    cup = "/tournaments/1"
    expect statuses_in(admin(), cup) == "played played live live waiting waiting"
    expect spots_in(admin(), cup) == "T1 plays W.a, HLE plays L.a, GEN plays L.b, DK plays W.b"
    made = withdraw(admin(), cup, "GEN", 3)
    expect made.int_at("revision") == 4
    expect ripple_in(made) == "voided [L] changed [LF] stands [S1 S2 W]"
    expect spots_in(admin(), cup) == "T1 plays W.a, HLE waits LF.b, GEN* place 4, DK plays W.b"
  })
}

// Both have the bracket of `semifinals("2 1")`. Tournament 1 has started, and 2 is a draft.
const rows_with_reversed_places: Sql = """
  insert into tournament (name, organizer_id, started_at) values ('Cup', 1, now()), ('Draft', 1, null);
  insert into bracket
    select id, '\{
      "teams": [
        \{"name": "T1", "slot": "S1.a"}, \{"name": "HLE", "slot": "S1.b"},
        \{"name": "GEN", "slot": "S2.a"}, \{"name": "DK", "slot": "S2.b"}],
      "byes": [],
      "matches": [
        \{"code": "S1", "winner": \{"slot": "F.a"}, "loser": \{"place": 3}},
        \{"code": "S2", "winner": \{"slot": "F.b"}, "loser": \{"place": 3}},
        \{"code": "F", "winner": \{"place": 2}, "loser": \{"place": 1}}]}'
    from tournament
  """

test "a tournament that started with reversed places has no problems, and plays as drawn" {
  with_older_database(rows_with_reversed_places, all_migrations, () => {
    cup = "/tournaments/1"
    expect admin().get("{cup}/bracket").json_at("problems") == "[]"
    expect is_refused(admin().post("{cup}/start", ""), "already_started")
    enter_all(admin(), cup, "S1 T1 HLE, S2 GEN DK, F T1 GEN")
    expect spots_in(admin(), cup) == "T1 place 2, HLE place 3, GEN place 1, DK place 3"
    expect board_of(admin(), cup).is_finished
  })
}

test "an older draft with reversed places starts once it's corrected" {
  with_older_database(rows_with_reversed_places, all_migrations, () => {
    cup = "/tournaments/2"
    expect admin().get("{cup}/bracket").json_at("problems") == reversed_final
    expect is_refused(admin().post("{cup}/start", ""), "unplayable")
    expect save(admin(), cup, semifinals()).json_at("problems") == "[]"
    expect admin().post("{cup}/start", "").status() == 204
  })
}
