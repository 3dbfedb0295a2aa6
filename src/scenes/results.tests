// Entering results, and the board that they lead to.
import json
import tasks
import unicode
import server/scenarios { kill, start }
import /src/main { with_server }
import /src/samples { double_elimination, plan_of }
import ./helpers/changes { enter, enter_all }
import ./helpers/people { add_person }
import ./helpers/reads { board_of, match_in }
import ./helpers/refusals { is_refused }
import ./helpers/setup { add_draft, add_started, ann_starts }

with main

test "results advance teams past byes to their places, and outlast a restart" {
  with_server(() => {
    (ann, cup) = ann_starts(plan_of("T1 W1.a, bye W1.b, 한화 W2.a, DK W2.b", double_elimination))
    shown = ann.get("{cup}/board")
    expect shown.json_at("matches.0") == `{"code":"W1","status":"bye","a":{"team":"T1"},"b":"bye"}`
    expect shown.json_at("matches.2")
      == `{"code":"WF","status":"waiting","a":{"team":"T1"},"b":"unknown"}`
    expect shown.json_at("teams.0.spot") == `{"waiting":"WF.a"}`
    expect shown.json_at("teams.1.spot") == `{"live":"W2.a"}`

    enter_all(ann, cup, "W2 한화 dk, WF 한화 T1, LF DK T1")
    expect not board_of(ann, cup).is_finished
    kill()
    start([])
    expect enter(ann, cup, "GF DK 한화").int_at("revision") == 4

    ended = ann.get("{cup}/board")
    expect ended.json_at("is_finished") == "true" and ended.text_at("matches.5.winner") == "DK"
    expect ended.json_at("teams")
      == `[{"name":"T1","spot":{"place":3},"is_withdrawn":false},`
        + `{"name":"한화","spot":{"place":2},"is_withdrawn":false},`
        + `{"name":"DK","spot":{"place":1},"is_withdrawn":false}]`
  })
}

test "a result is refused unless its match is live between those teams" {
  with_server(() => {
    ann = add_person("ann", :organizer)
    expect is_refused(enter(ann, add_draft(ann), "W1 T1 GEN"), "not_started")

    cup = add_started(ann)
    expect enter(ann, cup, "W9 T1 GEN").status() == 404
    expect enter(ann, cup, "W1 T1 KT").text_at("field") == "loser"
    expect is_refused(enter(ann, cup, "W1 T1 DK"), "wrong_teams")
    expect is_refused(enter(ann, cup, "WF T1 DK"), "not_live")
    expect board_of(ann, cup).revision == 0
  })
}

test "a long Hangul name is known when it's typed as separate letters" {
  with_server(() => {
    name = "한".repeat(34)
    (ann, cup) = ann_starts(plan_of("{name} F.a, GEN F.b", "F 1 2"))
    expect enter(ann, cup, "F {unicode.nfd(name)} GEN").status() == 201
  })
}

// Each of these takes more characters in some other spelling.
test "a name of the greatest length is known in every spelling, wherever a team is named" {
  spelling = each(0..3)
  with_server(() => {
    (one, other) = ("한ß".repeat(50), "éﬁ".repeat(50))
    (ann, cup) = ann_starts(plan_of("{one} F.a, {other} F.b", "F 1 2"))
    typed = [one, other].map(
      name => [unicode.nfd(name), unicode.upper(name), " {name}\u{3000}"][spelling]
    )
    asked = "team={typed[0].percent_encode()}&rival={typed[1].percent_encode()}"
    shown = ann.get("{cup}/meetings?{asked}")
    expect shown.status() == 200
    expect shown.text_at("team.name") == one and shown.text_at("rival.name") == other

    body = json.object().text("winner", typed[0]).text("loser", typed[1]).finish()
    expect ann.post("{cup}/matches/F/result", body).status() == 201
    expect ann.get("{cup}/results").text_at("items.0.winner") == one
  })
}

test "of results that arrive at once, each match takes one" {
  with_server(() => {
    (ann, cup) = ann_starts()
    lines = ["W1 T1 GEN", "W1 GEN T1", "W2 HLE DK"]
    replies = tasks.map_index(3, i => enter(ann, cup, lines[i]))
    expect replies[2].status() == 201
      and is_refused(replies[0], "not_live") != is_refused(replies[1], "not_live")

    winner = if replies[0].status() == 201 { "T1" } else { "GEN" }
    expect board_of(ann, cup).revision == 2 and match_in(ann, cup, "W1") == "played {winner}"
  })
}
