// The tournaments with which scenes begin. Each is known by its path, which scenes call `cup`.
import json
import /src/plan { Plan }
import /src/samples { double_elimination, four_teams, plan_of }
import ./changes { enter_all, save }
import ./people { Person, add_person }

// It has no bracket yet.
pub fn add_tournament(organizer: Person) -> Text {
  body = json.object().text("name", "Cup of {organizer.client.name}").finish()
  "/tournaments/{organizer.post("/tournaments", body).int_at("id")}"
}

pub fn add_draft(organizer: Person, drawn: Plan = usual_plan()) -> Text {
  cup = add_tournament(organizer)
  expect save(organizer, cup, drawn).status() == 200
  cup
}

// The organizer enters `results`, which are written as for `enter_all`.
pub fn add_started(organizer: Person, drawn: Plan = usual_plan(), results: Str = "") -> Text {
  cup = add_draft(organizer, drawn)
  expect organizer.post("{cup}/start", "").status() == 204
  if not results.is_empty() { enter_all(organizer, cup, results) }
  cup
}

// Returns a new organizer, Ann, and her draft.
pub fn ann_drafts(drawn: Plan = usual_plan()) -> (Person, Text) {
  ann = add_person("ann", :organizer)
  (ann, add_draft(ann, drawn))
}

// Returns a new organizer, Ann, and her started tournament.
pub fn ann_starts(drawn: Plan = usual_plan(), results: Str = "") -> (Person, Text) {
  ann = add_person("ann", :organizer)
  (ann, add_started(ann, drawn, results))
}

// Returns a new referee, who is appointed to this tournament.
pub fn add_referee(organizer: Person, cup: Str, name: Str) -> Person {
  referee = add_person(name, :referee)
  expect organizer.put("{cup}/referees/{referee.id}", "").status() == 204
  referee
}

fn usual_plan() -> Plan { plan_of(four_teams, double_elimination) }
