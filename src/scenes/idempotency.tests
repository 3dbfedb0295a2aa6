// Requests that are repeated under an idempotency key.
import tasks
import server/scenarios { becomes_true, day, kill, start, wait }
import server/test_db
import /src/main { with_server }
import /src/plan { Plan }
import /src/samples { plan_of, semifinals }
import ./helpers/changes { enter, save }
import ./helpers/people { add_person }
import ./helpers/postgres { queue_gap, while_busy }
import ./helpers/reads { draw_of, spots_in }
import ./helpers/refusals { is_refused }
import ./helpers/routes { changing_routes, working_change }
import ./helpers/setup { add_referee, ann_drafts, ann_starts }

with main

fn redrawn_semifinals() -> Plan {
  plan_of("T1 S1.a, HLE S2.a, GEN S1.b, DK S2.b", "S1 F.a 3, S2 F.b 3, F 1 2")
}

fn unfinished_semifinals() -> Plan {
  plan_of("T1 S1.a, HLE S1.b, GEN S2.a", "S1 F.a 3, S2 F.b 3, F 1 2")
}

test "a late retry of a save doesn't undo the corrected draw, before the start or after it" {
  with_server(() => {
    (ann, cup) = ann_drafts()
    expect save(ann.with_key("A"), cup, semifinals()).status() == 200
    expect save(ann.with_key("B"), cup, redrawn_semifinals()).status() == 200
    expect save(ann.with_key("A"), cup, semifinals()).status() == 200
    expect draw_of(ann, cup) == redrawn_semifinals()

    expect ann.post("{cup}/start", "").status() == 204
    expect save(ann.with_key("A"), cup, semifinals()).status() == 200
    expect is_refused(save(ann, cup, semifinals()), "already_started")
    expect spots_in(ann, cup) == "T1 plays S1.a, HLE plays S2.a, GEN plays S1.b, DK plays S2.b"
  })
}

test "a save's key is for one bracket, and its repeat gets the problems that it had" {
  with_server(() => {
    (ann, cup) = ann_drafts()
    first = save(ann.with_key("A"), cup, unfinished_semifinals())
    expect first.status() == 200
    expect first.json_at("problems") == `[{"kind":"unfilled_slot","slot":"S2.b"}]`
    expect is_refused(save(ann.with_key("A"), cup, semifinals()), "key_reused")
    expect draw_of(ann, cup) == unfinished_semifinals()

    expect save(ann, cup, semifinals()).status() == 200
    repeated = save(ann.with_key("A"), cup, unfinished_semifinals())
    expect repeated.status() == 200 and repeated.body == first.body
    expect draw_of(ann, cup) == semifinals()
    expect ann.get("{cup}/bracket").json_at("problems") == "[]"
  })
}

test "a repeated save that races a correction never undoes it, whatever fails" {
  set_time_limit(5m)
  with_server(() => {
    (ann, cup) = ann_drafts()
    (first, correcting) = (ann.with_key("A"), ann.with_key("B"))
    expect save(first, cup, semifinals()).status() == 200
    _ = simulate(
      () => tasks.all(
        () => save(correcting, cup, redrawn_semifinals()),
        () => save(first, cup, semifinals()),
      )
    )

    expect becomes_true(2m, () => save(correcting, cup, redrawn_semifinals()).end is :status(200))
    expect becomes_true(2m, () => save(first, cup, semifinals()).end is :status(200))
    expect draw_of(ann, cup) == redrawn_semifinals()
  })
}

test "a repeated save that's queued behind its first try and a correction doesn't undo that" {
  with_server(() => {
    (ann, cup) = ann_drafts()
    saves = [("A", semifinals()), ("B", redrawn_semifinals()), ("A", semifinals())]
    statuses = while_busy(() => tasks.map_index(saves.size, turn => {
      wait(queue_gap * turn)
      (key, drawn) = saves[turn]
      save(ann.with_key(key), cup, drawn).status()
    }))

    expect statuses == [200, 200, 200] and draw_of(ann, cup) == redrawn_semifinals()
  })
}

test "a refused request doesn't use its key up, and each account has its own keys" {
  with_server(() => {
    (ann, cup) = ann_starts(semifinals())
    ryu = add_referee(ann, cup, "ryu")
    expect is_refused(enter(ann.with_key("A"), cup, "S1 T1 DK"), "wrong_teams")
    corrected = enter(ann.with_key("A"), cup, "S1 T1 HLE")
    expect corrected.status() == 201 and corrected.int_at("revision") == 1

    expect is_refused(enter(ann.with_key("A"), cup, "S2 GEN DK"), "key_reused")
    by_referee = enter(ryu.with_key("A"), cup, "S2 GEN DK")
    expect by_referee.status() == 201 and by_referee.int_at("revision") == 2
  })
}

test "a key is kept for 24 hours, through a restart and a new token" {
  with_server(() => {
    (ann, cup) = ann_drafts()
    first = save(ann.with_key("A"), cup, unfinished_semifinals())
    expect save(ann, cup, semifinals()).status() == 200
    renewed = ann.with_new_token()
    kill()
    wait(day - 1m)
    start([])
    expect save(renewed.with_key("A"), cup, unfinished_semifinals()).body == first.body
    expect draw_of(renewed, cup) == semifinals()

    wait(2m)
    expect save(renewed.with_key("A"), cup, redrawn_semifinals()).status() == 200
    expect draw_of(renewed, cup) == redrawn_semifinals()
  })
}

// A row's xmin changes whenever it's written, even with the values that it had.
fn row_versions() -> List<List<Text?>> {
  test_db.rows("""
    select xmin::text from account union all select xmin::text from tournament
    union all select xmin::text from bracket union all select xmin::text from appointment
    union all select xmin::text from result union all select xmin::text from ruling
    union all select xmin::text from withdrawal
    order by 1
    """)
}

test "each route that takes a key gives a repeat the first reply, and writes nothing for it" {
  set_time_limit(5m)
  with_server(() => {
    sam = add_person("sam", :staff)
    for at, (method, pattern) in changing_routes() {
      // A token is never stored, so a retry has to be given a new one.
      if pattern == "/accounts/:id/token" { continue }
      (change, retrying) = (working_change(sam, method, pattern), sam.with_key("key-{at}"))
      first = change.send(retrying)
      expect first.status() is 200..=204

      before = row_versions()
      repeated = change.send(retrying)
      expect repeated.status() == first.status() and repeated.body == first.body
      expect row_versions() == before
      expect is_refused(retrying.post("/tournaments", `{"name":"Another"}`), "key_reused")
    }
  })
}
