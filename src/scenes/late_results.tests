// Results that arrive after the board from which their game was taken has changed.
import /src/main { with_server }
import /src/samples { semifinals }
import ./helpers/changes { enter, enter_all, rule, withdraw }
import ./helpers/people { add_person }
import ./helpers/postgres { queue }
import ./helpers/reads { board_of, statuses_in }
import ./helpers/refusals { is_bad_field, is_refused, not_reached, undone_since }
import ./helpers/setup { add_referee, ann_starts }

with main

test "a result that's sent again after a replay is ordered is refused, unless its key was saved" {
  with_server(() => {
    (ann, cup) = ann_starts(semifinals())
    retrying = ann.with_key("result-1")
    enter_all(retrying, cup, "S2 GEN DK")
    expect rule(ann, cup, "S2", 1, :replay).status() == 201

    repeated = enter(retrying, cup, "S2 GEN DK")
    expect repeated.status() == 201 and repeated.int_at("revision") == 1
    expect is_refused(enter(ann, cup, "S2 GEN DK"), "stale_result")
    expect statuses_in(ann, cup) == "live live waiting"
  })
}

test "a voided final's late result crowns nobody, once the same two teams are back in it" {
  with_server(() => {
    (ann, cup) = ann_starts(semifinals(), "S1 T1 HLE, S2 GEN DK")
    for revision in [2, 3] { expect rule(ann, cup, "S2", revision).status() == 201 }

    expect is_refused(enter(ann, cup, "F T1 GEN"), "stale_result")
    expect statuses_in(ann, cup) == "played played live"
  })
}

test "a replay's result needs the revision of a board that shows the replay" {
  with_server(() => {
    (ann, cup) = ann_starts(semifinals(), "S2 GEN DK")
    expect rule(ann, cup, "S2", 1, :replay).status() == 201
    for revision in [none, some(0), some(1), some(3)] {
      expect is_refused(enter(ann, cup, "S2 GEN DK", revision), "stale_result")
    }

    expect board_of(ann, cup).revision == 2
    expect statuses_in(ann, cup) == "live live waiting"
    expect ann.get("{cup}/results").int_at("items.size") == 1
    replayed = enter(ann, cup, "S2 DK GEN", revision: 2)
    expect replayed.status() == 201 and replayed.int_at("revision") == 3
  })
}

test "a replay makes results stale for the live match that it voids" {
  with_server(() => {
    (ann, cup) = ann_starts(semifinals(), "S1 T1 HLE, S2 GEN DK")
    expect rule(ann, cup, "S2", 2, :replay).text_at("ripple.voided.0.before.code") == "F"
    expect is_refused(enter(ann, cup, "F T1 GEN", revision: 2), "not_live")

    enter_all(ann, cup, "S2 GEN DK", revision: 3)
    expect is_refused(enter(ann, cup, "F T1 GEN", revision: 2), "stale_result")
    enter_all(ann, cup, "F T1 GEN", revision: 4)
  })
}

test "an award makes results stale for the match that it voids, but wrong teams come first" {
  with_server(() => {
    (ann, cup) = ann_starts(semifinals(), "S1 T1 HLE, S2 GEN DK")
    expect rule(ann, cup, "S2", 2).status() == 201
    expect is_refused(enter(ann, cup, "F T1 GEN", revision: 2), "wrong_teams")
    expect is_refused(enter(ann, cup, "F T1 DK", revision: 2), "stale_result")

    expect rule(ann, cup, "S2", 3).status() == 201
    for revision in [2, 3] {
      expect is_refused(enter(ann, cup, "F T1 GEN", revision), "stale_result")
    }

    enter_all(ann, cup, "F T1 GEN", revision: 4)
  })
}

test "a ruling makes no result stale for a match that stands, or that it only changes" {
  with_server(() => {
    (ann, cup) = ann_starts(semifinals(), "S2 GEN DK")
    expect rule(ann, cup, "S2", 1).text_at("ripple.changed.0.before.code") == "F"
    expect enter(ann, cup, "S1 T1 HLE", revision: 0).int_at("revision") == 3
    expect enter(ann, cup, "F T1 DK").int_at("revision") == 4
  })
}

test "a revision is a whole number from 0, and a captain is refused before it's compared" {
  with_server(() => {
    (ann, cup) = ann_starts(semifinals(), "S2 GEN DK")
    cho = add_person("cho", :captain)
    expect rule(ann, cup, "S2", 1, :replay).status() == 201
    for bad in ["-1", "1.5", `"2"`, "null"] {
      body = `{"winner":"GEN","loser":"DK","revision":` + bad + `}`
      expect is_bad_field(ann.post("{cup}/matches/S2/result", body), "revision")
    }

    expect enter(cho, cup, "S2 GEN DK", revision: 0).status() == 403
  })
}

test "a result that's queued behind the order to replay its match is refused" {
  with_server(() => {
    (ann, cup) = ann_starts(semifinals())
    ryu = add_referee(ann, cup, "ryu")
    enter_all(ryu, cup, "S2 GEN DK", revision: 0)
    (ruled, entry) =
      queue(() => rule(ann, cup, "S2", 1, :replay), () => enter(ryu, cup, "S2 GEN DK", revision: 0))
    expect ruled.status() == 201 and is_refused(entry, "stale_result")
  })
}

test "a stopped game's late result isn't blamed on a ruling that was never made" {
  with_server(() => {
    (ann, cup) = ann_starts(semifinals())
    expect withdraw(ann, cup, "HLE", 0).status() == 201
    expect withdraw(ann, cup, "HLE", 1, :reinstate).status() == 201
    for (revision, why) in [(0, undone_since), (9, not_reached)] {
      refused = enter(ann, cup, "S1 T1 HLE", revision)
      expect is_refused(refused, "stale_result") and refused.text_at("error") == why
    }

    enter_all(ann, cup, "S1 T1 HLE", revision: 2)
  })
}

test "a stopped game's result is refused, even if it's queued behind its team's reinstatement" {
  with_server(() => {
    (ann, cup) = ann_starts()
    expect withdraw(ann, cup, "GEN", 0).status() == 201
    (reinstated, entry) = queue(
      () => withdraw(ann, cup, "GEN", 1, :reinstate),
      () => enter(ann, cup, "W1 T1 GEN", revision: 0),
    )
    expect reinstated.status() == 201 and is_refused(entry, "stale_result")
  })
}
