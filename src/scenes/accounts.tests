// Accounts and their tokens.
import tasks
import server/scenarios { wait }
import /src/main { admin_token, with_server }
import ./helpers/people { add_person, admin, issue_token, person_with_token }
import ./helpers/refusals { is_refused }
import ./helpers/routes { Delay, changing_routes, working_change }

with main

test "only staff hand out tokens, and a new token ends the last one" {
  with_server(() => {
    ann = add_person("ann", :organizer)
    expect ann.post("/tournaments", `{"name":"Cup"}`).status() == 201
    expect ann.post("/accounts/{ann.id}/token", "").status() == 403
    expect ann.post("/accounts", `{"name":"me","role":"staff"}`).status() == 403
    expect admin().post("/accounts/{ann.id}/token", "").status() == 201
    expect ann.post("/tournaments", `{"name":"Cup"}`).status() == 401
  })
}

test "a repeat under a key gets a new token, which outlasts that of the staff who issued it" {
  with_server(() => {
    sam = add_person("sam", :staff)
    id = sam.post("/accounts", `{"name":"ryu","role":"referee"}`).int_at("id")
    first = issue_token(sam.with_key("A"), id)
    second = issue_token(sam.with_key("A"), id)
    _ = sam.with_new_token()

    expect sam.get("/tournaments").status() == 401
    expect person_with_token(id, "ryu", first).get("/tournaments").status() == 401
    expect person_with_token(id, "ryu", second).get("/tournaments").status() == 200
  })
}

test "the admin can't be given a token that would outlast a change of ADMIN_TOKEN" {
  with_server(() => {
    for staff in [admin(), add_person("sam", :staff)] {
      expect is_refused(staff.post("/accounts/1/token", ""), "admin_token")
    }
  })
}

test "a stolen token that has been replaced can't take its account back" {
  with_server(() => {
    sam = add_person("sam", :staff)
    path = "/accounts/{sam.id}/token"
    (held, renewed) = tasks.all(
      () => sam.with_slow_body(2s).post(path, `{      }`),
      () => {
        wait(1s)
        sam.with_new_token()
      },
    )

    expect held.status() == 401
    expect renewed.get("/tournaments").status() == 200
  })
}

test "if a thief races the replacement of their token, the owner's is the one that works" {
  set_time_limit(5m)
  with_server(() => {
    sam = add_person("sam", :staff)
    path = "/accounts/{sam.id}/token"
    (_, renewed) =
      simulate(only: [], () => tasks.all(() => sam.post(path, ""), () => sam.with_new_token()))
    expect renewed.get("/tournaments").status() == 200
  })
}

test "no route makes a change for a token that was replaced while its request waited" {
  set_time_limit(5m)
  delay = each(Delay.all)
  with_server(() => {
    for (method, pattern) in changing_routes() {
      if delay is :busy_tournament and not pattern.starts_with("/tournaments/:id") { continue }
      sam = add_person("sam", :staff)
      change = working_change(sam, method, pattern)
      (held, renewed) = tasks.all(
        () => change.send_delayed(sam, delay),
        () => {
          wait(500ms)
          sam.with_new_token()
        },
      )

      expect held.status() == 401
      expect change.send(renewed).status() is 200..=204
    }
  })
}
