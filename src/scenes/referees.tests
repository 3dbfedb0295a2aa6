// Appointing and dismissing referees.
import /src/main { with_server }
import ./helpers/changes { enter }
import ./helpers/people { add_person, admin }
import ./helpers/postgres { queue }
import ./helpers/reads { match_in }
import ./helpers/setup { add_referee, add_started, ann_starts }

with main

test "an organizer appoints and dismisses referees, and a captain can't be one" {
  with_server(() => {
    (ann, cup) = ann_starts()
    other_cup = add_started(ann)
    (ryu, cho) = (add_person("ryu", :referee), add_person("cho", :captain))
    expect ryu.put("{cup}/referees/{ryu.id}", "").status() == 403
    expect ann.put("{cup}/referees/{cho.id}", "").status() == 404
    expect ann.put("{cup}/referees/999", "").status() == 404

    for _ in 0..2 {
      expect ann.put("{cup}/referees/{ryu.id}", "").status() == 204
    }

    expect cho.get("{cup}/referees").json_at("items") == "[\{\"id\":{ryu.id},\"name\":\"ryu\"}]"
    expect cho.get("{other_cup}/referees").int_at("items.size") == 0

    expect ryu.delete("{cup}/referees/{ryu.id}").status() == 403
    expect ann.delete("{other_cup}/referees/{ryu.id}").status() == 404
    expect ann.delete("{cup}/referees/{ryu.id}").status() == 204
    expect cho.get("{cup}/referees").int_at("items.size") == 0
  })
}

test "a referee enters results only where and while they're appointed" {
  with_server(() => {
    (ann, cup) = ann_starts()
    other_cup = add_started(ann)
    ryu = add_referee(ann, cup, "ryu")
    for outsider in [add_person("cho", :captain), add_person("bo", :organizer), admin()] {
      expect enter(outsider, cup, "W1 T1 GEN").status() == 403
    }

    expect enter(ryu, other_cup, "W1 T1 GEN").status() == 403
    expect enter(ryu, cup, "W1 T1 GEN").status() == 201
    expect match_in(ann, other_cup, "W1") == "live"
    expect ann.delete("{cup}/referees/{ryu.id}").status() == 204
    expect enter(ryu, cup, "W2 HLE DK").status() == 403
  })
}

test "a result that's queued behind its referee's dismissal is refused" {
  with_server(() => {
    (ann, cup) = ann_starts()
    ryu = add_referee(ann, cup, "ryu")
    (dismissal, entry) =
      queue(() => ann.delete("{cup}/referees/{ryu.id}"), () => enter(ryu, cup, "W1 T1 GEN"))
    expect dismissal.status() == 204 and entry.status() == 403
  })
}
