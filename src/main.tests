// These tests run the real server beside an empty database, on a simulated network and clock.
import json
import keys { FakeKeys }
import tasks
import server/db { Schema }
import server/scenarios {
  Reply, TestClient, anonymous, as_user, becomes_true, day, kill, start, wait,
}
import server/test_db
import ./plan { Plan }
import ./samples { double_elimination, four_teams, plan_of }

with scenarios

const admin_token: Str = "the admin's token for tests"

// The test database accepts any client, so its password is empty.
with Keys, KeyChecks =
  FakeKeys.with_keys([("DATABASE_URL", "".bytes), ("ADMIN_TOKEN", admin_token.bytes)])

fn with_server(scene: fn()) { test_db.run(main, database.Migrations.steps, scene) }

fn with_token(name: Str, token: Str) -> TestClient {
  as_user(name).with_header("authorization", "Bearer {token}")
}

fn admin() -> TestClient { with_token("admin", admin_token) }

data Person { id: Int, client: TestClient }

fn add_person(name: Str, role: Role) -> Person {
  body = json.object().text("name", name).text("role", role.name).finish()
  id = admin().post("/accounts", body).int_at("id")
  Person { id, client: with_token(name, admin().post("/accounts/{id}/token", "").text_at("token")) }
}

// ## Accounts and tournaments

test "only staff hand out tokens, and a new token ends the last one" {
  with_server(() => {
    ann = add_person("ann", :organizer)
    expect ann.client.post("/tournaments", `{"name":"Cup"}`).status() == 201
    expect ann.client.post("/accounts/{ann.id}/token", "").status() == 403
    expect ann.client.post("/accounts", `{"name":"me","role":"staff"}`).status() == 403
    expect admin().post("/accounts/{ann.id}/token", "").status() == 201
    expect ann.client.post("/tournaments", `{"name":"Cup"}`).status() == 401
  })
}

test "only an organizer creates a tournament" {
  with_server(() => {
    body = `{"name":"서울 오픈"}`
    expect anonymous().post("/tournaments", body).status() == 401
    expect add_person("cho", :captain).client.post("/tournaments", body).status() == 403
    expect add_person("ryu", :referee).client.post("/tournaments", body).status() == 403

    ann = add_person("ann", :organizer)
    created = ann.client.post("/tournaments", body)
    expect created.status() == 201 and created.text_at("name") == "서울 오픈"
    expect created.int_at("organizer_id") == ann.id
    for bad in [`{"name":" "}`, `{"name":"a\u0000"}`, `{}`] {
      expect ann.client.post("/tournaments", bad).status() == 400
    }
  })
}

// ## Brackets

// Returns the new tournament's path.
fn add_draft(organizer: Person, drawn: Plan = plan_of(four_teams, double_elimination)) -> Text {
  body = json.object().text("name", "Cup of {organizer.client.name}").finish()
  path = "/tournaments/{organizer.client.post("/tournaments", body).int_at("id")}"
  expect organizer.client.put("{path}/bracket", json.encode(drawn)).status() == 200
  path
}

fn is_refused(reply: Reply, code: Str) -> Bool {
  reply.status() == 409 and reply.text_at("code") == code
}

test "a bracket with a loop or an unfilled slot is saved, but can't start until it's mended" {
  with_server(() => {
    ann = add_person("ann", :organizer)
    cup = add_draft(ann, plan_of("T1 A.a, GEN B.a", "A B.b 2, B 1 A.b"))
    refused = ann.client.post("{cup}/start", "")
    expect is_refused(refused, "unplayable")
      and refused.text_at("problems.0.kind") == "looping_links"

    unfilled = `[{"kind":"unfilled_slot","slot":"A.b"}]`
    saved =
      ann.client.put("{cup}/bracket", json.encode(plan_of("T1 A.a, GEN B.a", "A B.b 3, B 1 2")))
    expect saved.json_at("problems") == unfilled
    expect ann.client.get("{cup}/bracket").json_at("problems") == unfilled
    expect ann.client.post("{cup}/start", "").json_at("problems") == unfilled
    expect ann.client.get(cup).json_at("started_at") == "null"

    mended = json.encode(plan_of("T1 A.a, GEN B.a, bye A.b", "A B.b 3, B 1 2"))
    expect ann.client.put("{cup}/bracket", mended).json_at("problems") == "[]"
    expect ann.client.post("{cup}/start", "").status() == 204
    expect ann.client.get("{cup}/bracket").json_at("bracket") == mended
  })
}

test "a tournament with no bracket can't start" {
  with_server(() => {
    ann = add_person("ann", :organizer).client
    id = ann.post("/tournaments", `{"name":"Cup"}`).int_at("id")
    expect ann.post("/tournaments/{id}/start", "").text_at("problems.0.kind") == "too_few_teams"
  })
}

test "a draft is its organizer's alone, and a started bracket is public and fixed" {
  with_server(() => {
    (ann, bo) = (add_person("ann", :organizer), add_person("bo", :organizer).client)
    (cup, other) = (add_draft(ann), json.encode(plan_of("T1 F.a, GEN F.b", "F 1 2")))
    expect bo.get("{cup}/bracket").status() == 404 and bo.post("{cup}/start", "").status() == 404
    expect bo.get("/tournaments").int_at("items.size") == 0

    expect ann.client.post("{cup}/start", "").status() == 204
    expect bo.get("{cup}/bracket").int_at("bracket.teams.size") == 4
    expect bo.get("/tournaments").text_at("items.0.name") == "Cup of ann"
    expect bo.put("{cup}/bracket", other).status() == 403
    expect is_refused(ann.client.put("{cup}/bracket", other), "already_started")
    expect is_refused(ann.client.post("{cup}/start", ""), "already_started")
    with db.Pool = db.new_pool(), Db = test_db.of_scene() {
      expect db.transaction(tx => tx.execute("update bracket set plan = '[]'")) fails _
    }
  })
}

test "a broken bracket that's saved during the start never ends up started" {
  with_server(() => {
    ann = add_person("ann", :organizer)
    (cup, broken) = (add_draft(ann), json.encode(plan_of("T1 F.a, GEN F.a", "F 1 2")))
    first = each(0, 1)
    statuses = tasks.map_index(2, i => {
      if i == first {
        ann.client.post("{cup}/start", "").status()
      } else {
        ann.client.put("{cup}/bracket", broken).status()
      }
    })

    expect statuses.count(status => status == 409) == 1
    is_started = ann.client.get(cup).json_at("started_at") != "null"
    expect is_started == (ann.client.get("{cup}/bracket").json_at("problems") == "[]")
  })
}
