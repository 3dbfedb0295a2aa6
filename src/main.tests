// These tests run the real server beside an empty database, on a simulated network and clock.
import json
import keys { FakeKeys }
import tasks
import server/db { Schema }
import server/scenarios {
  Reply, TestClient, anonymous, as_user, becomes_true, day, kill, start, wait,
}
import server/test_db

with scenarios

const admin_token: Str = "the admin's token for tests"

// The test database accepts any client, so its password is empty.
with Keys, KeyChecks =
  FakeKeys.with_keys([("DATABASE_URL", "".bytes), ("ADMIN_TOKEN", admin_token.bytes)])

fn with_server(scene: fn()) { test_db.run(main, database.Migrations.steps, scene) }

fn with_token(name: Str, token: Str) -> TestClient {
  as_user(name).with_header("authorization", "Bearer {token}")
}

fn admin() -> TestClient { with_token("admin", admin_token) }

data Person { id: Int, client: TestClient }

fn add_person(name: Str, role: Role) -> Person {
  body = json.object().text("name", name).text("role", role.name).finish()
  id = admin().post("/accounts", body).int_at("id")
  Person { id, client: with_token(name, admin().post("/accounts/{id}/token", "").text_at("token")) }
}

// ## Accounts and tournaments

test "only staff hand out tokens, and a new token ends the last one" {
  with_server(() => {
    ann = add_person("ann", :organizer)
    expect ann.client.post("/tournaments", `{"name":"Cup"}`).status() == 201
    expect ann.client.post("/accounts/{ann.id}/token", "").status() == 403
    expect ann.client.post("/accounts", `{"name":"me","role":"staff"}`).status() == 403
    expect admin().post("/accounts/{ann.id}/token", "").status() == 201
    expect ann.client.post("/tournaments", `{"name":"Cup"}`).status() == 401
  })
}

test "only an organizer creates a tournament" {
  with_server(() => {
    body = `{"name":"서울 오픈"}`
    expect anonymous().post("/tournaments", body).status() == 401
    expect add_person("cho", :captain).client.post("/tournaments", body).status() == 403
    expect add_person("ryu", :referee).client.post("/tournaments", body).status() == 403

    ann = add_person("ann", :organizer)
    created = ann.client.post("/tournaments", body)
    expect created.status() == 201 and created.text_at("name") == "서울 오픈"
    expect created.int_at("organizer_id") == ann.id
    for bad in [`{"name":" "}`, `{"name":"a\u0000"}`, `{}`] {
      expect ann.client.post("/tournaments", bad).status() == 400
    }
  })
}
