// Withdrawing and reinstating teams, and the forfeits that follow.
import tasks
import server/scenarios { becomes_true }
import /src/main { with_server }
import /src/samples { double_elimination, plan_of, quarterfinals, semifinals }
import ./helpers/changes { enter, enter_all, rule, withdraw }
import ./helpers/people { add_person }
import ./helpers/reads { board_of, match_in, meetings_in, ripple_in, spots_in, statuses_in }
import ./helpers/refusals { is_bad_field, is_refused }
import ./helpers/setup { add_referee, ann_drafts, ann_starts }

with main

test "a no-show forfeits its way to a place, just as the preview showed" {
  with_server(() => {
    (ann, cup) = ann_starts()
    expect meetings_in(ann, cup, "T1", "HLE") == "WF L1 LF GF"
    shown = ann.get("{cup}/withdrawal?team=GEN")
    expect ripple_in(shown) == "voided [W1] changed [WF L1] stands [W2]"
    expect not shown.contains("overturned") and shown.int_at("revision") == 0
    expect shown.json_at("ripple.moves")
      == `[{"name":"T1","from":{"live":"W1.a"},"to":{"waiting":"WF.a"}},`
        + `{"name":"GEN","from":{"live":"W1.b"},"to":{"waiting":"L1.a"}}]`

    made = withdraw(ann, cup, "GEN", 0)
    expect made.status() == 201 and made.int_at("revision") == 1
    expect made.json_at("ripple") == shown.json_at("ripple")
    expect ann.get("{cup}/board").json_at("matches.0")
      == `{"code":"W1","status":"forfeit","a":{"team":"T1"},"b":{"team":"GEN"},"winner":"T1"}`
    expect spots_in(ann, cup) == "T1 waits WF.a, GEN* waits L1.a, HLE plays W2.a, DK plays W2.b"
    expect meetings_in(ann, cup, "T1", "HLE") == "WF LF GF"
    for rival in ["T1", "HLE", "DK"] { expect meetings_in(ann, cup, "GEN", rival) == "" }
    expect is_refused(enter(ann, cup, "W1 T1 GEN", revision: 1), "not_live")
    expect is_refused(rule(ann, cup, "W1", 1), "not_played")

    expect enter(ann, cup, "W2 HLE DK", revision: 0).int_at("revision") == 2
    expect match_in(ann, cup, "L1") == "forfeit DK"
    expect spots_in(ann, cup) == "T1 plays WF.a, GEN* place 4, HLE plays WF.b, DK waits LF.b"
    expect ann.get("{cup}/results").int_at("items.size") == 1
  })
}

test "a disqualified team's played matches stand, and can still be overturned" {
  with_server(() => {
    (ann, cup) = ann_starts(results: "W1 T1 GEN, W2 HLE DK, WF HLE T1")
    made = withdraw(ann, cup, "HLE", 3)
    expect ripple_in(made) == "voided [] changed [] stands [W1 W2 WF L1]"
    expect made.json_at("ripple.moves") == "[]"
    expect spots_in(ann, cup) == "T1 waits LF.a, GEN plays L1.a, HLE* waits GF.a, DK plays L1.b"

    expect ripple_in(rule(ann, cup, "W2", 4)) == "voided [WF L1] changed [LF GF] stands [W1]"
    expect match_in(ann, cup, "L1") == "forfeit GEN"
    expect spots_in(ann, cup) == "T1 plays WF.a, GEN waits LF.b, HLE* place 4, DK plays WF.b"

    expect ripple_in(rule(ann, cup, "W2", 5)) == "voided [WF] changed [L1 LF GF] stands [W1]"
    expect match_in(ann, cup, "WF") == "forfeit T1"
    expect spots_in(ann, cup) == "T1 waits GF.a, GEN plays L1.a, HLE* waits LF.a, DK plays L1.b"

    expect rule(ann, cup, "W2", 6, :replay).int_at("revision") == 7
    expect match_in(ann, cup, "W2") == "forfeit DK"
  })
}

test "when several teams leave, the last to go wins their forfeits" {
  with_server(() => {
    (ann, cup) = ann_starts()
    expect withdraw(ann, cup, "DK", 0).status() == 201
    expect withdraw(ann, cup, "HLE", 1).json_at("ripple.moves") == "[]"
    expect match_in(ann, cup, "W2") == "forfeit HLE"
    expect ripple_in(withdraw(ann, cup, "DK", 2, :reinstate))
      == "voided [] changed [W2 WF L1] stands [W1]"
    expect match_in(ann, cup, "W2") == "forfeit DK"
    expect withdraw(ann, cup, "DK", 3).status() == 201
    expect match_in(ann, cup, "W2") == "forfeit DK"

    expect ripple_in(withdraw(ann, cup, "T1", 4)) == "voided [W1] changed [WF L1 LF GF] stands []"
    expect statuses_in(ann, cup) == "forfeit forfeit forfeit forfeit forfeit forfeit"
    expect spots_in(ann, cup) == "T1* place 2, GEN place 1, HLE* place 4, DK* place 3"
    expect board_of(ann, cup).is_finished
  })
}

test "a withdrawn team beats a bye" {
  with_server(() => {
    (ann, cup) = ann_starts(plan_of("T1 W1.a, bye W1.b, HLE W2.a, DK W2.b", double_elimination))
    expect withdraw(ann, cup, "DK", 0).status() == 201
    expect statuses_in(ann, cup) == "bye forfeit live bye waiting waiting"
    expect spots_in(ann, cup) == "T1 plays WF.a, HLE plays WF.b, DK* waits LF.b"
    enter_all(ann, cup, "WF T1 HLE", revision: 1)
    expect match_in(ann, cup, "LF") == "forfeit HLE"
    expect spots_in(ann, cup) == "T1 plays GF.a, HLE plays GF.b, DK* place 3"
  })
}

test "a team that has gone home keeps its place, until an award brings it back into a match" {
  with_server(() => {
    (ann, cup) = ann_starts(results: "W1 T1 GEN, W2 HLE DK, L1 DK GEN")
    expect withdraw(ann, cup, "GEN", 3).status() == 201
    expect spots_in(ann, cup) == "T1 plays WF.a, GEN* place 4, HLE plays WF.b, DK waits LF.b"
    expect rule(ann, cup, "L1", 4).status() == 201 and match_in(ann, cup, "L1") == "played GEN"
    expect spots_in(ann, cup) == "T1 plays WF.a, GEN* waits LF.b, HLE plays WF.b, DK place 4"
    enter_all(ann, cup, "WF T1 HLE", revision: 5)
    expect match_in(ann, cup, "LF") == "forfeit HLE"
    expect spots_in(ann, cup) == "T1 plays GF.a, GEN* place 3, HLE plays GF.b, DK place 4"
  })
}

test "a reinstatement undoes the results that came of the team's forfeits" {
  with_server(() => {
    (ann, cup) = ann_starts()
    expect withdraw(ann, cup, "GEN", 0).status() == 201
    enter_all(ann, cup, "W2 HLE DK, WF T1 HLE")
    expect match_in(ann, cup, "LF") == "live"
    expect ripple_in(withdraw(ann, cup, "GEN", 3, :reinstate))
      == "voided [WF LF] changed [W1 L1 GF] stands [W2]"
    expect match_in(ann, cup, "W1") == "live"
    expect ann.get("{cup}/results").int_at("items.1.undone_by") == 4

    expect is_refused(enter(ann, cup, "W1 T1 GEN", revision: 0), "stale_result")
    enter_all(ann, cup, "W1 T1 GEN", revision: 4)
    expect match_in(ann, cup, "WF") == "live"
    expect is_refused(enter(ann, cup, "WF T1 HLE", revision: 2), "stale_result")
    enter_all(ann, cup, "WF T1 HLE", revision: 5)

    listed = ann.get("{cup}/withdrawals")
    expect listed.int_at("items.size") == 2 and listed.json_at("items.0.voided") == `["W1"]`
    expect listed.json_at("items.1")
      == `{"revision":4,"team":"GEN","action":"reinstate","reason":"불참","voided":["WF","LF"],`
        + "\"ruled_by\":{ann.id},\"ruled_at\":{listed.json_at("items.1.ruled_at")}}"
    expect ann.get("{cup}/rulings").int_at("items.size") == 0

    next = ann.get("{cup}/withdrawals?limit=1").text_at("next")
    expect ann.get("{cup}/withdrawals?after={next}").json_at("items.0") == listed.json_at("items.1")
  })
}

test "a withdrawn team can be champion, and reinstating both finalists reopens the final" {
  with_server(() => {
    (ann, cup) = ann_starts(semifinals(), "S1 T1 HLE, S2 GEN DK")
    expect withdraw(ann, cup, "T1", 2).int_at("revision") == 3
    expect withdraw(ann, cup, "GEN", 3).int_at("revision") == 4
    expect board_of(ann, cup).is_finished
    expect spots_in(ann, cup) == "T1* place 2, HLE place 3, GEN* place 1, DK place 3"
    shown = ann.get("{cup}/meetings?team=GEN&rival=T1")
    expect shown.json_at("meetings") == "[]"
    expect shown.json_at("team") == `{"name":"GEN","spot":{"place":1}}`

    reinstated = withdraw(ann, cup, "T1", 4, :reinstate)
    expect reinstated.int_at("revision") == 5
    expect ripple_in(reinstated) == "voided [] changed [F] stands [S1 S2]"
    expect spots_in(ann, cup) == "T1 place 1, HLE place 3, GEN* place 2, DK place 3"

    expect withdraw(ann, cup, "GEN", 5, :reinstate).int_at("revision") == 6
    expect not board_of(ann, cup).is_finished
    expect is_refused(enter(ann, cup, "F T1 GEN", revision: 2), "stale_result")
    entered = enter(ann, cup, "F T1 GEN", revision: 3)
    expect entered.status() == 201 and entered.int_at("revision") == 7
  })
}

test "a withdrawal needs the organizer, a started tournament, a team, a reason and a fresh preview" {
  with_server(() => {
    (ann, cup) = ann_drafts()
    ryu = add_referee(ann, cup, "ryu")
    cho = add_person("cho", :captain)
    preview = "{cup}/withdrawal?team=GEN"
    expect is_refused(ann.get(preview), "not_started")
    expect is_refused(withdraw(ann, cup, "GEN", 0), "not_started")
    for other in [cho, ryu] {
      expect other.get(preview).status() == 404 and withdraw(other, cup, "GEN", 0).status() == 404
    }

    expect ann.post("{cup}/start", "").status() == 204
    expect cho.get(preview).status() == 200 and withdraw(ryu, cup, "GEN", 0).status() == 403
    expect is_bad_field(cho.get("{cup}/withdrawal?team=X"), "team")
    expect is_bad_field(cho.get("{preview}&action=banish"), "action")
    expect is_bad_field(withdraw(ann, cup, "X", 0), "team")
    expect is_bad_field(withdraw(ann, cup, "GEN", 0, reason: " "), "reason")
    expect withdraw(ann, cup, "GEN", 0, reason: "a\u{0}").status() == 400
    expect is_bad_field(
      ann.post("{cup}/withdrawal", `{"team":"GEN","reason":"Left","revision":0}`),
      "action",
    )
    expect is_refused(cho.get("{preview}&action=reinstate"), "not_withdrawn")
    expect is_refused(withdraw(ann, cup, "GEN", 0, :reinstate), "not_withdrawn")

    enter_all(ann, cup, "W2 HLE DK")
    expect is_refused(withdraw(ann, cup, "GEN", 0), "stale_preview")
    retrying = ann.with_key("withdrawal-1")
    made = withdraw(retrying, cup, " gen ", 1)
    repeated = withdraw(retrying, cup, " gen ", 1)
    expect made.status() == 201 and made.int_at("revision") == 2
    expect repeated.status() == 201 and repeated.body == made.body
    listed = ann.get("{cup}/withdrawals")
    expect listed.int_at("items.size") == 1 and listed.text_at("items.0.team") == "GEN"

    expect is_refused(cho.get(preview), "already_withdrawn")
    expect is_refused(withdraw(ann, cup, "GEN", 2), "already_withdrawn")
    expect is_refused(withdraw(ann, cup, "GEN", 1), "stale_preview")
    expect is_refused(rule(ann, cup, "W2", 1), "stale_preview")
    expect withdraw(ann, cup, "GEN", 2, :reinstate, reason: "\u{200b}").status() == 201
  })
}

test "a result elsewhere makes the preview of a withdrawal or a reinstatement stale" {
  with_server(() => {
    (ann, cup) = ann_starts(quarterfinals(), "Q1 T1 HLE, Q3 KT NS")
    expect is_refused(withdraw(ann, cup, "HLE", 1), "stale_preview")
    expect withdraw(ann, cup, "HLE", 2).status() == 201
    enter_all(ann, cup, "Q4 DRX BRO")
    expect is_refused(withdraw(ann, cup, "HLE", 3, :reinstate), "stale_preview")
  })
}

test "if a withdrawal races a result for the team's match, only one of them is taken" {
  with_server(() => {
    (ann, cup) = ann_starts()
    leaving = each(0, 1)
    replies = tasks.map_index(2, i => {
      if i == leaving { withdraw(ann, cup, "GEN", 0) } else { enter(ann, cup, "W1 GEN T1") }
    })

    if replies[leaving].status() == 201 {
      expect is_refused(replies[1 - leaving], "not_live")
      expect match_in(ann, cup, "W1") == "forfeit T1"
    } else {
      expect is_refused(replies[leaving], "stale_preview")
      expect match_in(ann, cup, "W1") == "played GEN"
    }
  })
}

test "whatever fails, a retried reinstatement is made once and in full" {
  set_time_limit(5m)
  with_server(() => {
    (ann, cup) = ann_starts()
    expect withdraw(ann, cup, "GEN", 0).status() == 201
    enter_all(ann, cup, "W2 HLE DK, WF T1 HLE")
    retrying = ann.with_key("reinstatement-1")
    _ = simulate(() => withdraw(retrying, cup, "GEN", 3, :reinstate))
    expect becomes_true(2m, () => withdraw(retrying, cup, "GEN", 3, :reinstate).end is :status(201))

    expect board_of(ann, cup).revision == 4
    expect statuses_in(ann, cup) == "live played waiting waiting waiting waiting"
  })
}
