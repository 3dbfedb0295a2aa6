// Rulings that name the revision of an earlier preview.
import json
import tasks
import server/scenarios { becomes_true }
import /src/main { with_server }
import /src/model { Ruling }
import /src/ripple { Remedy }
import /src/samples { plan_of, quarterfinals, semifinals }
import ./helpers/changes { enter, enter_all, rule, withdraw }
import ./helpers/postgres { queue }
import ./helpers/reads { board_of, match_in, ripple_in, spots_in }
import ./helpers/refusals { expect_stale, is_bad_field, is_refused }
import ./helpers/setup { ann_starts }

with main

test "results elsewhere don't hold a ruling up, and it's made on the board as it is now" {
  with_server(() => {
    (ann, cup) = ann_starts(quarterfinals(), "Q1 T1 HLE, Q2 GEN DK")
    expect ripple_in(ann.get("{cup}/matches/Q1/ruling"))
      == "voided [S1] changed [] stands [Q2 Q3 Q4]"
    enter_all(ann, cup, "Q3 KT NS", revision: 2)
    enter_all(ann, cup, "Q4 DRX BRO", revision: 3)

    ruled = rule(ann, cup, "Q1", 2)
    expect ruled.status() == 201 and ruled.int_at("revision") == 5
    expect ripple_in(ruled) == "voided [S1] changed [] stands [Q2 Q3 Q4 S2]"
    expect spots_in(ann, cup)
      == "T1 place 5, HLE plays S1.a, GEN plays S1.b, DK place 5, "
        + "KT plays S2.a, NS place 5, DRX plays S2.b, BRO place 5"
    expect json.decode<List<Ruling>>(ann.get("{cup}/rulings").json_at("items"))
      == [Ruling { revision: 5, match_code: "Q1", remedy: :award_to_loser, voided: ["S1"] }]

    expect is_refused(enter(ann, cup, "S1 HLE GEN", revision: 4), "stale_result")
    enter_all(ann, cup, "S1 HLE GEN", revision: 5)
  })
}

test "a whole round of results elsewhere doesn't hold a ruling up" {
  with_server(() => {
    (ann, cup) =
      ann_starts(quarterfinals(), "Q1 T1 HLE, Q2 GEN DK, Q3 KT NS, Q4 DRX BRO, S2 KT DRX")
    ruled = rule(ann, cup, "Q1", 2, :replay)
    expect ruled.status() == 201 and ruled.int_at("revision") == 6
    expect ripple_in(ruled) == "voided [S1] changed [] stands [Q2 Q3 Q4 S2]"
    expect spots_in(ann, cup)
      == "T1 plays Q1.a, HLE plays Q1.b, GEN waits S1.b, DK place 5, "
        + "KT waits F.b, NS place 5, DRX place 3, BRO place 5"
  })
}

test "a forfeit since a preview only holds up a ruling that would take the forfeit's place away" {
  forfeited_to = each(3, 5)
  with_server(() => {
    var drawn = quarterfinals()
    drawn.matches[4].loser = :place(forfeited_to)
    (ann, cup) = ann_starts(drawn, "Q1 T1 HLE")
    expect withdraw(ann, cup, "T1", 1).status() == 201
    expect ripple_in(ann.get("{cup}/matches/Q1/ruling"))
      == "voided [] changed [S1] stands [Q2 Q3 Q4]"
    enter_all(ann, cup, "Q2 GEN DK")
    expect match_in(ann, cup, "S1") == "forfeit GEN"

    // The ruling sends T1 to place 5, as the loser of Q1.
    var revision = 2
    if forfeited_to != 5 {
      expect_stale(ann, cup, "Q1", revision)
      revision = 3
    }

    expect ripple_in(rule(ann, cup, "Q1", revision)) == "voided [] changed [S1 F] stands [Q2 Q3 Q4]"
    expect match_in(ann, cup, "S1") == "live"
  })
}

test "a result that isn't elsewhere makes a ruling's preview stale" {
  with_server(() => {
    (ann, cup) = ann_starts(quarterfinals(), "Q1 T1 HLE, Q2 GEN DK, S1 T1 GEN")
    expect_stale(ann, cup, "Q1", 2)
    ruled = rule(ann, cup, "Q1", 3)
    expect ruled.status() == 201 and ruled.int_at("revision") == 4
  })
}

test "a ruling is stale if a result elsewhere starts a game that its preview didn't void" {
  with_server(() => {
    (ann, cup) = ann_starts(quarterfinals(), "Q1 T1 HLE")
    expect ripple_in(ann.get("{cup}/matches/Q1/ruling"))
      == "voided [] changed [S1] stands [Q2 Q3 Q4]"
    enter_all(ann, cup, "Q2 GEN DK")
    for remedy in Remedy.all { expect_stale(ann, cup, "Q1", 1, remedy) }
    expect ripple_in(rule(ann, cup, "Q1", 2)) == "voided [S1] changed [] stands [Q2 Q3 Q4]"
  })
}

test "a ruling is stale if it would take a title that was won since its preview" {
  with_server(() => {
    (ann, cup) = ann_starts(semifinals(), "S1 T1 HLE")
    expect withdraw(ann, cup, "T1", 1).status() == 201
    enter_all(ann, cup, "S2 GEN DK")
    for remedy in Remedy.all { expect_stale(ann, cup, "S1", 2, remedy) }
    expect spots_in(ann, cup) == "T1* place 2, HLE place 3, GEN place 1, DK place 3"

    ruled = rule(ann, cup, "S1", 3)
    expect ruled.status() == 201 and ruled.int_at("revision") == 4
    expect spots_in(ann, cup) == "T1* place 3, HLE plays F.a, GEN plays F.b, DK place 3"
  })
}

test "a late ruling may take the places that its preview had each team leaving" {
  with_server(() => {
    drawn = plan_of(
      "T1 S1.a, HLE S1.b, GEN S2.a, DK S2.b, KT G.a, NS G.b",
      "S1 F.a 3, S2 F.b 3, F 1 2, G 5 6",
    )
    (ann, cup) = ann_starts(drawn, "S1 T1 HLE")
    expect withdraw(ann, cup, "T1", 1).status() == 201
    enter_all(ann, cup, "S2 GEN DK, G KT NS")
    expect_stale(ann, cup, "S1", 2)

    ruled = rule(ann, cup, "S1", 3)
    expect ruled.status() == 201 and ruled.int_at("revision") == 5
  })
}

test "any ruling, withdrawal or reinstatement makes a ruling's preview stale" {
  with_server(() => {
    (ann, cup) = ann_starts(quarterfinals(), "Q1 T1 HLE, Q3 KT NS")
    expect rule(ann, cup, "Q3", 2).int_at("revision") == 3
    expect_stale(ann, cup, "Q1", 2)
    expect withdraw(ann, cup, "BRO", 3).int_at("revision") == 4
    expect_stale(ann, cup, "Q1", 3)
    expect withdraw(ann, cup, "BRO", 4, :reinstate).int_at("revision") == 5
    expect_stale(ann, cup, "Q1", 4)
    expect rule(ann, cup, "Q1", 5).status() == 201
  })
}

test "a ruling names a revision at which its match had a result, and isn't made twice" {
  with_server(() => {
    (ann, cup) = ann_starts(quarterfinals(), "Q1 T1 HLE, Q3 KT NS")
    for revision in [-1, 0, 3, Int.min_value(), Int.max_value()] {
      expect_stale(ann, cup, "Q1", revision)
    }

    ruled = rule(ann, cup, "Q1", 1)
    expect ruled.status() == 201 and ruled.int_at("revision") == 3
    expect ripple_in(ruled) == "voided [] changed [S1] stands [Q2 Q3 Q4]"
    expect_stale(ann, cup, "Q1", 1)
    expect spots_in(ann, cup).contains("HLE waits S1.a")
    expect is_refused(rule(ann, cup, "Q2", 3), "not_played")

    enter_all(ann, cup, "Q4 DRX BRO")
    expect_stale(ann, cup, "Q2", 3)
  })
}

test "a preview from a revision that never was is stale, but a bad match or team comes first" {
  with_server(() => {
    (ann, cup) = ann_starts(semifinals(), "S1 T1 HLE")
    ruled = rule(ann, cup, "S1", 9)
    expect is_refused(ruled, "stale_preview")
    expect ruled.text_at("error") == "The board has changed. Preview the ruling again."
    withdrawn = withdraw(ann, cup, "DK", 9)
    expect is_refused(withdrawn, "stale_preview")
    expect withdrawn.text_at("error") == "The board has changed. Preview this again."

    expect rule(ann, cup, "X", 9).status() == 404
    expect is_bad_field(withdraw(ann, cup, "KT", 9), "team")
    expect is_refused(withdraw(ann, cup, "DK", -1), "stale_preview")
  })
}

type Ahead =
  | same_ruling
  | other_ruling
  | withdrawal
  | reinstatement
  | result_nearby
  | result_elsewhere

test "a ruling that's queued behind another change only goes through if that's a result elsewhere" {
  ahead = each(Ahead.all)
  with_server(() => {
    (ann, cup) = ann_starts(quarterfinals(), "Q1 T1 HLE, Q2 GEN DK")
    expect withdraw(ann, cup, "DK", 2).status() == 201
    enter_all(ann, cup, "Q3 KT NS")
    (first, queued) = queue(
      () => match ahead {
        :same_ruling => rule(ann, cup, "Q1", 3)
        :other_ruling => rule(ann, cup, "Q3", 4, :replay)
        :withdrawal => withdraw(ann, cup, "NS", 4)
        :reinstatement => withdraw(ann, cup, "DK", 4, :reinstate)
        :result_nearby => enter(ann, cup, "S1 T1 GEN")
        :result_elsewhere => enter(ann, cup, "Q4 DRX BRO")
      },
      () => rule(ann, cup, "Q1", 3),
    )

    expect first.int_at("revision") == 5
    if ahead is :result_elsewhere {
      expect queued.int_at("revision") == 6
    } else {
      expect is_refused(queued, "stale_preview") and board_of(ann, cup).revision == 5
    }
  })
}

test "whatever fails, a ruling that's sent again without a key overturns its match once" {
  set_time_limit(5m)
  with_server(() => {
    (ann, cup) = ann_starts(quarterfinals(), "Q1 T1 HLE, Q2 GEN DK, Q3 KT NS")
    _ = simulate(() => tasks.map_index(2, _ => rule(ann, cup, "Q1", 2)))
    expect becomes_true(2m, () => rule(ann, cup, "Q1", 2).end is :status(409))

    expect board_of(ann, cup).revision == 4 and match_in(ann, cup, "Q1") == "played HLE"
    expect ann.get("{cup}/rulings").int_at("items.size") == 1
  })
}
