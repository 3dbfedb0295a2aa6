// Previewing a ruling, and making it.
import tasks
import server/scenarios { becomes_true }
import /src/main { with_server }
import /src/samples { semifinals }
import ./helpers/changes { enter, enter_all, rule }
import ./helpers/people { add_person }
import ./helpers/reads { board_of, match_in, statuses_in }
import ./helpers/refusals { is_bad_field, is_refused }
import ./helpers/setup { add_referee, add_started, ann_starts }

with main

test "a preview changes nothing, and the ruling does just what it showed" {
  with_server(() => {
    (ann, cup) = ann_starts()
    other_cup = add_started(ann)
    cho = add_person("cho", :captain)
    for path in [cup, other_cup] {
      enter_all(ann, path, "W1 T1 GEN, W2 HLE DK, WF HLE T1, L1 DK GEN")
    }

    before = cho.get("{cup}/board")
    shown = cho.get("{cup}/matches/L1/ruling")
    expect cho.get("{cup}/board").body == before.body
    expect shown.text_at("ripple.overturned.after.winner") == "GEN"
    expect shown.json_at("ripple.stands") == `["W1","W2","WF"]`
      and shown.json_at("ripple.changed") == "[]"
    expect shown.int_at("ripple.voided.size") == 1
    expect shown.json_at("ripple.voided.0.before") == before.json_at("matches.4")
    expect shown.json_at("ripple.moves.0")
      == `{"name":"GEN","from":{"place":4},"to":{"live":"LF.b"}}`
    expect shown.json_at("ripple.moves.1")
      == `{"name":"DK","from":{"live":"LF.b"},"to":{"place":4}}`
    expect shown.int_at("ripple.moves.size") == 2

    ruled = rule(ann, cup, "L1", shown.int_at("revision"))
    expect ruled.status() == 201 and ruled.json_at("ripple") == shown.json_at("ripple")
    expect cho.get("{cup}/board").json_at("matches.4") == shown.json_at("ripple.voided.0.after")
    expect cho.get("{other_cup}/board").body == before.body

    // The referee of the voided match hasn't heard yet.
    expect is_refused(enter(ann, cup, "LF T1 DK"), "wrong_teams")
  })
}

test "a finished tournament reopens, and its voided matches are played again" {
  with_server(() => {
    (ann, cup) =
      ann_starts(results: "W1 T1 GEN, W2 HLE DK, WF HLE T1, L1 DK GEN, LF T1 DK, GF T1 HLE")
    expect ann.get("{cup}/matches/W1/ruling?remedy=replay")
        .text_at("ripple.overturned.after.status")
      == "live"
    expect rule(ann, cup, "W1", 6, :replay).int_at("ripple.voided.size") == 4
    expect statuses_in(ann, cup) == "live played waiting waiting waiting waiting"

    // The same teams meet again, but the old results are gone for good.
    enter_all(ann, cup, "W1 T1 GEN", revision: 7)
    expect statuses_in(ann, cup) == "played played live live waiting waiting"
    enter_all(ann, cup, "WF T1 HLE, L1 GEN DK, LF GEN HLE, GF GEN T1", revision: 8)
    expect board_of(ann, cup).teams[1].spot == :place(1)
  })
}

test "a ruling needs the organizer, a result and a fresh preview" {
  with_server(() => {
    (ann, cup) = ann_starts()
    ryu = add_referee(ann, cup, "ryu")
    enter_all(ryu, cup, "W1 T1 GEN")
    expect rule(ryu, cup, "W1", 1).status() == 403
    expect is_refused(rule(ann, cup, "W2", 1), "not_played")
    expect is_refused(ann.get("{cup}/matches/W2/ruling"), "not_played")
    unsaveable = `{"remedy":"replay","reason":"a\u0000","revision":1}`
    expect ann.post("{cup}/matches/W1/ruling", unsaveable).status() == 400

    enter_all(ryu, cup, "W2 HLE DK")
    expect is_refused(rule(ann, cup, "W1", 1), "stale_preview")
    expect rule(ann, cup, "W1", 2).status() == 201
    expect is_refused(rule(ann, cup, "W1", 2), "stale_preview")
  })
}

test "a ruling needs a reason, which is saved with its outer spaces" {
  with_server(() => {
    (ann, cup) = ann_starts(semifinals(), "S2 GEN DK")
    for blank in [" ", " \n\u{3000}"] {
      expect is_bad_field(rule(ann, cup, "S2", 1, reason: blank), "reason")
    }

    expect board_of(ann, cup).revision == 1
    expect rule(ann, cup, "S2", 1, reason: " 부정 선수 ").status() == 201
    expect ann.get("{cup}/rulings").text_at("items.0.reason") == " 부정 선수 "
  })
}

const spaces_and_breaks: Str = " \t\n\u{b}\u{c}\r\u{85}\u{a0}\u{1680}\u{2000}\u{2009}\u{200a}\u{2028}\u{2029}\u{202f}\u{205f}\u{3000}"

test "no kind of space or line break is a reason, and any other text is saved as it was sent" {
  with_server(() => {
    (ann, cup) = ann_starts(semifinals(), "S2 GEN DK")
    blanks = spaces_and_breaks.char_list().map(char => "{char}")
    for blank in blanks + ["", blanks.join(""), " ".repeat(2_000)] {
      expect is_bad_field(rule(ann, cup, "S2", 1, reason: blank), "reason")
    }

    reasons = blanks.map(blank => "{blank}a{blank}b{blank}") + ["\u{200b}", ".".pad_start(2_000)]
    for at, reason in reasons {
      expect rule(ann, cup, "S2", 1 + at, reason: reason).status() == 201
      expect ann.get("{cup}/rulings?limit=100").text_at("items.{at}.reason") == reason
    }

    too_long = ".".pad_start(2_001)
    expect is_bad_field(rule(ann, cup, "S2", 1 + reasons.size, reason: too_long), "reason")
  })
}

test "if a ruling races a result that it would void, only one of them is taken" {
  with_server(() => {
    (ann, cup) = ann_starts(results: "W1 T1 GEN, W2 HLE DK")
    ruling = each(0, 1)
    replies = tasks.map_index(2, i => {
      if i == ruling { rule(ann, cup, "W1", 2) } else { enter(ann, cup, "WF T1 HLE") }
    })

    if replies[ruling].status() == 201 {
      expect is_refused(replies[1 - ruling], "wrong_teams")
      expect statuses_in(ann, cup) == "played played live live waiting waiting"
    } else {
      expect is_refused(replies[ruling], "stale_preview")
      expect statuses_in(ann, cup) == "played played played live waiting waiting"
    }
  })
}

test "whatever fails, a retried ruling is made once and in full" {
  set_time_limit(5m)
  with_server(() => {
    (ann, cup) = ann_starts(results: "W1 T1 GEN, W2 HLE DK, WF HLE T1")
    retrying = ann.with_key("ruling-1")
    _ = simulate(() => rule(retrying, cup, "W1", 3))
    expect becomes_true(2m, () => rule(retrying, cup, "W1", 3).end is :status(201))

    expect board_of(ann, cup).revision == 4 and match_in(ann, cup, "W1") == "played GEN"
    expect statuses_in(ann, cup) == "played played live live waiting waiting"
  })
}

test "a database failure while the plan is read isn't taken for a broken plan" {
  with_server(() => {
    (ann, cup) = ann_starts(results: "W1 T1 GEN, W2 HLE DK, WF HLE T1")
    retrying = ann.with_key("ruling-1")
    _ = simulate(replay: "lost_reply(sql_reply, 6)", () => rule(retrying, cup, "W1", 3))
    expect rule(retrying, cup, "W1", 3).int_at("revision") == 4
  })
}
