// A working request for each route that changes something, for the scenes that try them all.
import server/scenarios { Reply, served_routes }
import ./people { Person, add_person }
import ./postgres { while_busy }
import ./setup { add_draft, add_started }

pub fn changing_routes() -> List<(Text, Text)> {
  routes = served_routes().filter(((method, _)) => method != "GET")
  expect not routes.is_empty()
  routes
}

pub data Change { method: Text, path: Text, body: Text }

pub fn Change.send(self, caller: Person) -> Reply { caller.client.call(@method, @path, @body) }

// Sets up a request that this route takes from `staff`. A new route has to be added here.
pub fn working_change(staff: Person, method: Str, pattern: Str) -> Change {
  (draft, cup) = (add_draft(staff), add_started(staff, results: "W1 T1 GEN"))
  expect staff.put("{cup}/referees/1", "").status() == 204
  (path, body): (Text, Text) = match "{method} {pattern}" {
    "POST /accounts" => ("/accounts", `{"name":"me","role":"staff"}`)
    "POST /accounts/:id/token" => ("/accounts/{add_person("cho", :captain).id}/token", `{}`)
    "POST /tournaments" => ("/tournaments", `{"name":"Cup"}`)
    "PUT /tournaments/:id/bracket" => ("{draft}/bracket", `{"teams":[],"matches":[]}`)
    "POST /tournaments/:id/start" => ("{draft}/start", `{}`)
    "PUT /tournaments/:id/referees/:account_id" => ("{cup}/referees/{staff.id}", `{}`)
    "DELETE /tournaments/:id/referees/:account_id" => ("{cup}/referees/1", `{}`)
    "POST /tournaments/:id/matches/:code/result" =>
      ("{cup}/matches/W2/result", `{"winner":"HLE","loser":"DK"}`)
    "POST /tournaments/:id/matches/:code/ruling" =>
      ("{cup}/matches/W1/ruling", `{"remedy":"replay","reason":"Lag","revision":1}`)
    "POST /tournaments/:id/withdrawal" =>
      ("{cup}/withdrawal", `{"team":"DK","action":"withdraw","reason":"Left","revision":1}`)
    else => panic("this route needs a working request")
  }

  Change { method, path, body }
}

pub type Delay = slow_body | busy_tournament

// The request is signed in at once, and can go on after two seconds.
pub fn Change.send_delayed(self, caller: Person, delay: Delay) -> Reply {
  match delay {
    :slow_body => @send(caller.with_slow_body(2s))
    :busy_tournament => while_busy(() => @send(caller))
  }
}
