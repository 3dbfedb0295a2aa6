// The lists of a tournament's results and rulings.
import /src/main { with_server }
import ./helpers/changes { enter_all, rule }
import ./helpers/setup { add_started, ann_starts }

with main

test "the record keeps undone results, with the ruling that undid them" {
  with_server(() => {
    (ann, cup) = ann_starts()
    other_cup = add_started(ann)
    enter_all(ann, cup, "W1 T1 GEN, W2 HLE DK, WF HLE T1")
    expect rule(ann, cup, "W1", 3).status() == 201

    results = ann.get("{cup}/results")
    lines = List.filled_by(results.int_at("items.size"), i => {
      ["match_code", "winner"].map(field => results.text_at("items.{i}.{field}")).join(" ")
        + " {results.json_at("items.{i}.undone_by")}"
    })

    expect lines.join(", ") == "W1 T1 4, W2 HLE null, WF HLE 4, W1 GEN null"
    rulings = ann.get("{cup}/rulings")
    expect rulings.json_at("items.0.voided") == `["WF","L1"]`
      and rulings.int_at("items.0.ruled_by") == ann.id
    expect rulings.text_at("items.0.reason") == "부정 선수"
      and rulings.int_at("items.0.revision") == 4
    for list in ["results", "rulings"] {
      expect ann.get("{other_cup}/{list}").int_at("items.size") == 0
    }
  })
}
