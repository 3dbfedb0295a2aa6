// The requests that change a tournament. `cup` is always a tournament's path.
import json
import server/scenarios { Reply }
import /src/plan { Plan }
import /src/ripple { Action, Remedy }
import ./people { Person }

pub fn save(caller: Person, cup: Str, drawn: Plan) -> Reply {
  caller.put("{cup}/bracket", json.encode(drawn))
}

// `line` is a match's code, its winner and its loser.
pub fn enter(caller: Person, cup: Str, line: Str, revision: Int? = none) -> Reply {
  [code, winner, loser] = line.words().list() else panic("not a result")
  var body = json.object().text("winner", winner).text("loser", loser)
  if revision is some(cited) { body = body.int("revision", cited) }
  caller.post("{cup}/matches/{code}/result", body.finish())
}

pub fn enter_all(caller: Person, cup: Str, lines: Str, revision: Int? = none) {
  for line in lines.split(',') { expect enter(caller, cup, line, revision).status() == 201 }
}

pub fn rule(
  caller: Person,
  cup: Str,
  code: Str,
  revision: Int,
  remedy: Remedy = :award_to_loser,
  reason: Str = "부정 선수",
) -> Reply {
  body = json.object().text("remedy", remedy.name).text("reason", reason)
  caller.post("{cup}/matches/{code}/ruling", body.int("revision", revision).finish())
}

pub fn withdraw(
  caller: Person,
  cup: Str,
  team: Str,
  revision: Int,
  action: Action = :withdraw,
  reason: Str = "불참",
) -> Reply {
  body = json.object().text("team", team).text("action", action.name).text("reason", reason)
  caller.post("{cup}/withdrawal", body.int("revision", revision).finish())
}
