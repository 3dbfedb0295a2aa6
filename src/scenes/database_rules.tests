// The rules that the database keeps, whichever program is writing.
import error
import sql
import server/test_db
import /src/main { with_server }
import ./helpers/changes { enter_all, rule, withdraw }
import ./helpers/people { add_person }
import ./helpers/postgres { execute_directly }
import ./helpers/setup { add_draft, add_started, ann_starts }

with main

// No route sends these, so they go straight to the database. Naming the rule shows that it wasn't a
// foreign key or a slip in the statement that refused it.
fn expect_breaks(rule_name: Str, statement: sql.Statement) {
  _ = execute_directly(statement) catch e {
    expect "{e}".contains(rule_name)
    return
  }

  panic("the database took a statement that breaks a rule")
}

test "the database doesn't let a started bracket change" {
  with_server(() => {
    _ = ann_starts()
    expect execute_directly("update bracket set plan = '[]'") fails _
  })
}

test "the database keeps one standing result for a match, and never rewrites or restores one" {
  with_server(() => {
    (ann, cup) = ann_starts(results: "W1 T1 GEN, W2 HLE DK, WF HLE T1")
    expect rule(ann, cup, "W1", 3).status() == 201

    expect execute_directly("""
      insert into result (tournament_id, revision, match_code, winner, loser, entered_by)
      values (1, 5, 'W2', 'DK', 'HLE', 1)
      """) fails error.Error { status: 409, .. }
    expect execute_directly("delete from result") fails _
    expect execute_directly("update result set undone_by = null where match_code = 'WF'") fails _
    expect execute_directly("update result set winner = 'KT' where match_code = 'W2'") fails _
  })
}

test "the database keeps the record, and a started tournament stays started" {
  with_server(() => {
    ann = add_person("ann", :organizer)
    (cup, _, _) = (add_started(ann), add_started(ann), add_draft(ann))
    expect ann.post("/tournaments", `{"name":"Empty"}`).status() == 201
    _ = add_person("cho", :captain)
    enter_all(ann, cup, "W1 T1 GEN, W2 HLE DK")
    expect rule(ann, cup, "W1", 2).status() == 201

    // No result refers to this copy of the ruling, so no foreign key keeps it.
    _ = execute_directly("""
      insert into ruling
      select 2, revision, match_code, remedy, reason, voided, ruled_by from ruling
      """)

    expect_breaks("ruling_is_kept", "delete from ruling where tournament_id = 2")
    expect_breaks("ruling_is_final", "update ruling set reason = 'Another'")
    expect_breaks("ruling_is_final", "update ruling set voided = array['GF']")

    expect_breaks("result_is_kept", "delete from result where match_code = 'W2'")
    expect_breaks(
      "result_keeps_its_origin",
      "update result set tournament_id = 2 where match_code = 'W2'",
    )
    expect_breaks(
      "result_keeps_its_origin",
      "update result set entered_by = 1 where match_code = 'W2'",
    )
    expect_breaks(
      "result_keeps_its_origin",
      "update result set entered_at = 'epoch' where match_code = 'W2'",
    )

    expect_breaks("bracket_is_kept", "delete from bracket where tournament_id = 1")
    expect_breaks("bracket_is_kept", "delete from bracket where tournament_id = 3")
    expect_breaks("tournament_is_kept", "delete from tournament where name = 'Empty'")
    expect_breaks("account_is_kept", "delete from account where name = 'cho'")

    expect_breaks("start_is_final", "update tournament set started_at = null where id = 2")
    expect_breaks("start_is_final", "update tournament set started_at = 'epoch' where id = 2")
    expect_breaks("revision_never_falls", "update tournament set revision = 2 where id = 1")

    // This refusal doesn't name its rule.
    expect execute_directly("truncate bracket, result, ruling") fails _

    enter_all(ann, cup, "WF GEN HLE", revision: 3)
  })
}

test "the database keeps each withdrawal, and only lets a ruling or a reinstatement undo a result" {
  with_server(() => {
    (ann, cup) = ann_starts()
    other_cup = add_started(ann)
    for path in [cup, other_cup] {
      enter_all(ann, path, "W1 T1 GEN")
      expect withdraw(ann, path, "T1", 1).status() == 201
    }

    expect withdraw(ann, other_cup, "T1", 2, :reinstate).status() == 201
    expect rule(ann, other_cup, "W1", 3).status() == 201
    expect_breaks("withdrawal_is_kept", "delete from withdrawal where tournament_id = 1")
    expect_breaks("withdrawal_is_final", "update withdrawal set reason = 'Another'")
    expect_breaks("withdrawal_is_final", "update withdrawal set revision = revision + 100")

    // These are its own withdrawal, another tournament's reinstatement and ruling, and nothing.
    for revision in [2, 3, 4, 5] {
      expect_breaks(
        "result_is_undone_on_record",
        "update result set undone_by = {revision} where tournament_id = 1",
      )
      expect_breaks(
        "new_result_is_undone_on_record",
        """
          insert into result (tournament_id, revision, match_code, winner, loser, entered_by, undone_by)
          values (1, 9, 'W2', 'DK', 'HLE', 1, {revision})
          """,
      )
    }
  })
}

// A foreign key doesn't stop this, since some row has the old id when the statement ends.
test "the database doesn't let a draft take a started tournament's id" {
  with_server(() => {
    _ = ann_starts()
    expect_breaks(
      "tournament_keeps_its_id",
      """
        with moved as (update tournament set id = 100 returning organizer_id)
        insert into tournament (id, name, organizer_id) select 1, 'Draft', organizer_id from moved
        """,
    )
  })
}

test "the database doesn't let a row that others refer to be given another key" {
  with_server(() => {
    (ann, cup) = ann_starts(results: "W1 T1 GEN")
    expect rule(ann, cup, "W1", 1).status() == 201

    parents = test_db.rows(
      "select distinct confrelid::regclass::text from pg_constraint where contype = 'f' order by 1"
    )
    expect parents.filter_map(parent => parent[0]) == ["account", "tournament"]
    expect_breaks(
      "account_keeps_its_id",
      """
        with moved as (update account set id = 100 where id = 2 returning role)
        insert into account (id, name, role) select 2, 'bo', role from moved
        """,
    )
    expect_breaks(
      "ruling_is_final",
      """
        with moved as (update ruling set revision = 100 returning *)
        insert into ruling select 1, 2, match_code, remedy, 'Another', voided, ruled_by from moved
        """,
    )
  })
}
