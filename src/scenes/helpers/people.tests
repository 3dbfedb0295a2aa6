// The people who call the server in a scene.
import json
import server/scenarios { Reply, TestClient, as_user }
import /src/access { Role }
import /src/main { admin_token }

// An account, and a client that has its token.
pub data Person { id: Int, client: TestClient }

pub fn person_with_token(id: Int, name: Str, token: Str) -> Person {
  Person { id, client: as_user(name).with_header("authorization", "Bearer {token}") }
}

pub fn admin() -> Person { person_with_token(1, "admin", admin_token) }

pub fn add_person(name: Str, role: Role) -> Person {
  body = json.object().text("name", name).text("role", role.name).finish()
  id = admin().post("/accounts", body).int_at("id")
  person_with_token(id, name, issue_token(admin(), id))
}

pub fn issue_token(staff: Person, account_id: Int) -> Text {
  staff.post("/accounts/{account_id}/token", "").text_at("token")
}

// The admin replaces their token, so only the Person that this returns can sign in.
pub fn Person.with_new_token(self) -> Person {
  person_with_token(@id, @client.name, issue_token(admin(), @id))
}

pub fn Person.with_key(self, key: Str) -> Person {
  Person { id: @id, client: @client.with_header("idempotency-key", key) }
}

pub fn Person.with_timeout(self, limit: Duration) -> Person {
  Person { id: @id, client: @client.with_timeout(limit) }
}

pub fn Person.with_slow_body(self, time: Duration) -> Person {
  Person { id: @id, client: @client.with_slow_body(time) }
}

pub fn Person.get(self, path: Str) -> Reply { @client.get(path) }
pub fn Person.post(self, path: Str, body: Str) -> Reply { @client.post(path, body) }
pub fn Person.put(self, path: Str, body: Str) -> Reply { @client.put(path, body) }
pub fn Person.delete(self, path: Str) -> Reply { @client.delete(path) }
