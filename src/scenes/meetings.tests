// Where two teams could next meet.
import /src/main { with_server }
import /src/samples { double_elimination, plan_of }
import ./helpers/changes { rule }
import ./helpers/people { add_person }
import ./helpers/setup { ann_starts }

with main

test "a captain sees where a rival could next be met, and a ruling changes that" {
  with_server(() => {
    (ann, cup) = ann_starts(
      plan_of("T1 W1.a, GEN W1.b, 한화 W2.a, DK W2.b", double_elimination),
      "W1 T1 GEN, W2 한화 DK",
    )
    cho = add_person("cho", :captain)
    path = "{cup}/meetings?team=t1&rival={"한화".percent_encode()}"
    expect cho.get(path).json_at("meetings")
      == `[{"code":"WF","status":"live","a":{"team":"T1"},"b":{"team":"한화"}}]`

    expect rule(ann, cup, "W1", 2).status() == 201
    shown = cho.get(path)
    expect shown.json_at("team") == `{"name":"T1","spot":{"live":"L1.a"}}`
    expect shown.int_at("meetings.size") == 2
    expect shown.text_at("meetings.0.code") == "LF" and shown.text_at("meetings.1.code") == "GF"

    expect cho.get("{cup}/meetings?team=T1&rival=KT").text_at("field") == "rival"
    expect cho.get("{cup}/meetings?team=T1&rival=t1").text_at("code") == "same_team"
  })
}
