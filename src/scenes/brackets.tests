// Saving a draft's bracket, and starting it.
import json
import tasks
import server/scenarios { Reply }
import /src/main { with_server }
import /src/plan { Plan }
import /src/samples { invisible, plan_of, semifinals }
import ./helpers/changes { enter, save }
import ./helpers/people { Person, add_person }
import ./helpers/reads { draw_of, spots_in }
import ./helpers/refusals { is_bad_field, is_refused, reversed_final }
import ./helpers/setup { add_tournament, ann_drafts }

with main

test "a bracket with a loop or an unfilled slot is saved, but can't start until it's mended" {
  with_server(() => {
    (ann, cup) = ann_drafts(plan_of("T1 A.a, GEN B.a", "A B.b 2, B 1 A.b"))
    refused = ann.post("{cup}/start", "")
    expect is_refused(refused, "unplayable")
      and refused.text_at("problems.0.kind") == "looping_links"

    unfilled = `[{"kind":"unfilled_slot","slot":"A.b"}]`
    saved = save(ann, cup, plan_of("T1 A.a, GEN B.a", "A B.b 3, B 1 2"))
    expect saved.json_at("problems") == unfilled
    expect ann.get("{cup}/bracket").json_at("problems") == unfilled
    expect ann.post("{cup}/start", "").json_at("problems") == unfilled
    expect ann.get(cup).json_at("started_at") == "null"

    mended = plan_of("T1 A.a, GEN B.a, bye A.b", "A B.b 3, B 1 2")
    expect save(ann, cup, mended).json_at("problems") == "[]"
    expect ann.post("{cup}/start", "").status() == 204
    expect ann.get("{cup}/bracket").json_at("bracket") == json.encode(mended)
  })
}

test "a final that ranks its loser first can't start, though places may be shared or skipped" {
  with_server(() => {
    (ann, cup) = ann_drafts()
    for places in ["2 1", "11 2"] {
      saved = save(ann, cup, semifinals(places))
      expect saved.status() == 200 and saved.json_at("problems") == reversed_final
      refused = ann.post("{cup}/start", "")
      expect is_refused(refused, "unplayable") and refused.json_at("problems") == reversed_final
    }

    for places in ["1 1", "5 8"] {
      expect save(ann, cup, semifinals(places)).json_at("problems") == "[]"
    }

    expect ann.post("{cup}/start", "").status() == 204
  })
}

// These are the semifinals, and one more match, in which KT has a bye.
fn semifinals_with_bye(code: Str, places: Str) -> Plan {
  (drawn, added) = (semifinals(), plan_of("KT {code}.a, bye {code}.b", "{code} {places}"))
  Plan { ..added, teams: drawn.teams + added.teams, matches: drawn.matches + added.matches }
}

test "a bye's match can't have reversed places, and codes that differ in case are different" {
  with_server(() => {
    (ann, cup) = ann_drafts()
    expect save(ann, cup, semifinals_with_bye("G", "6 5")).json_at("problems")
      == `[{"kind":"reversed_places","code":"G"}]`

    expect save(ann, cup, semifinals_with_bye("f", "1 1")).json_at("problems") == "[]"
    expect ann.post("{cup}/start", "").status() == 204
    expect spots_in(ann, cup).ends_with("KT place 1")
    expect enter(ann, cup, "s1 T1 HLE").status() == 404
  })
}

test "a match that's listed twice hides its reversed places, but not a repeated team" {
  with_server(() => {
    (ann, cup) = ann_drafts()
    var drawn = semifinals("2 1")
    drawn.teams[1].name = "t1"
    drawn.matches.push(drawn.matches[2])
    expect save(ann, cup, drawn).json_at("problems")
      == `[{"kind":"duplicate_team","team":"t1"},{"kind":"duplicate_match","code":"F"}]`
  })
}

fn save_renamed(organizer: Person, cup: Str, seed: Size, name: Str) -> Reply {
  var drawn = semifinals()
  drawn.teams[seed].name = name
  save(organizer, cup, drawn)
}

test "a team's name can't hide a zero-width space or be a filler, but may look like another" {
  with_server(() => {
    (ann, cup) = ann_drafts(semifinals())
    for name in ["T1\u{200b}", "\u{3164}"] {
      expect is_bad_field(save_renamed(ann, cup, 0, name), "teams[0].name")
      expect draw_of(ann, cup) == semifinals()
    }

    expect save_renamed(ann, cup, 1, "Ｔ１").json_at("problems") == "[]"
  })
}

// These are next to those in Unicode, and the joiners are a part of some emoji and scripts.
const allowed: Str = "\u{ac}\u{ae}\u{115e}\u{1161}\u{200c}\u{200d}\u{3163}\u{3165}\u{ffa1}"

test "no team is saved with an invisible character anywhere in its name, and others are let in" {
  with_server(() => {
    (ann, cup) = ann_drafts(semifinals())
    for char in invisible.char_list() + allowed.char_list() {
      for seed, name in ["{char}", "{char}한화", "한{char}화", "한화{char}"] {
        before = ann.get("{cup}/bracket").body
        saved = save_renamed(ann, cup, seed, name)
        after = ann.get("{cup}/bracket")
        if invisible.contains("{char}") {
          expect is_bad_field(saved, "teams[{seed}].name") and after.body == before
        } else {
          expect saved.status() == 200 and after.text_at("bracket.teams.{seed}.name") == name
        }
      }
    }
  })
}

test "a tournament with no bracket can't start" {
  with_server(() => {
    ann = add_person("ann", :organizer)
    cup = add_tournament(ann)
    expect ann.post("{cup}/start", "").text_at("problems.0.kind") == "too_few_teams"
  })
}

test "a draft is its organizer's alone, and a started bracket is public and fixed" {
  with_server(() => {
    (ann, cup) = ann_drafts()
    bo = add_person("bo", :organizer)
    other = plan_of("T1 F.a, GEN F.b", "F 1 2")
    expect bo.get("{cup}/bracket").status() == 404 and bo.post("{cup}/start", "").status() == 404
    expect bo.get("/tournaments").int_at("items.size") == 0

    expect ann.post("{cup}/start", "").status() == 204
    expect bo.get("{cup}/bracket").int_at("bracket.teams.size") == 4
    expect bo.get("/tournaments").text_at("items.0.name") == "Cup of ann"
    expect save(bo, cup, other).status() == 403
    expect is_refused(save(ann, cup, other), "already_started")
    expect is_refused(ann.post("{cup}/start", ""), "already_started")
  })
}

test "a broken bracket that's saved during the start never ends up started" {
  with_server(() => {
    (ann, cup) = ann_drafts()
    broken = plan_of("T1 F.a, GEN F.a", "F 1 2")
    first = each(0, 1)
    statuses = tasks.map_index(2, i => {
      if i == first {
        ann.post("{cup}/start", "").status()
      } else {
        save(ann, cup, broken).status()
      }
    })

    expect statuses.count(status => status == 409) == 1
    is_started = ann.get(cup).json_at("started_at") != "null"
    expect is_started == (ann.get("{cup}/bracket").json_at("problems") == "[]")
  })
}
