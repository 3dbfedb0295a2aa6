// What a tournament shows, in forms that are easy to compare.
import json
import server/scenarios { Reply }
import /src/model { ShownBoard }
import /src/plan { Plan }
import /src/views { MatchView, RippleView }
import ./people { Person }

pub fn draw_of(caller: Person, cup: Str) -> Plan {
  json.decode<Plan>(caller.get("{cup}/bracket").json_at("bracket"))
}

pub fn board_of(caller: Person, cup: Str) -> ShownBoard {
  json.decode<ShownBoard>(caller.get("{cup}/board").body)
}

pub fn statuses_in(caller: Person, cup: Str) -> Text {
  shown = caller.get("{cup}/board")
  List.filled_by(shown.int_at("matches.size"), at => shown.text_at("matches.{at}.status")).join(" ")
}

// Returns the match's status, and its winner if it has one.
pub fn match_in(caller: Person, cup: Str, code: Str) -> Text {
  matches = board_of(caller, cup).matches
  shown = matches.first_where(each => each.code == code) else panic("no such match")
  if shown.winner is some(name) { "{shown.status.name} {name}" } else { shown.status.name }
}

// A withdrawn team has a star.
pub fn spots_in(caller: Person, cup: Str) -> Text {
  board_of(caller, cup).teams
    .map(team => {
      spot = match team.spot {
        :waiting(slot) => "waits {slot}"
        :live(slot) => "plays {slot}"
        :place(place) => "place {place}"
      }

      "{team.name}{if team.is_withdrawn { "*" } else { "" }} {spot}"
    })
    .join(", ")
}

pub fn meetings_in(caller: Person, cup: Str, team: Str, rival: Str) -> Text {
  listed = caller.get("{cup}/meetings?team={team}&rival={rival}").json_at("meetings")
  json.decode<List<MatchView>>(listed).map(each => each.code).join(" ")
}

pub fn ripple_in(reply: Reply) -> Text {
  shown = json.decode<RippleView>(reply.json_at("ripple"))
  voided = shown.voided.map(change => change.before.code).join(" ")
  changed = shown.changed.map(change => change.before.code).join(" ")
  "voided [{voided}] changed [{changed}] stands [{shown.stands.join(" ")}]"
}

pub fn record_of(caller: Person, cup: Str) -> List<Text> {
  ["board", "results", "rulings", "withdrawals"].map(read => caller.get("{cup}/{read}").body)
}
