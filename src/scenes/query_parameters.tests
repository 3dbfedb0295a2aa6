// Query parameters that a route doesn't take.
import server/scenarios { served_routes }
import /src/main { with_server }
import /src/samples { semifinals }
import ./helpers/people { add_person }
import ./helpers/refusals { is_bad_field }
import ./helpers/routes { Change, working_change }
import ./helpers/setup { ann_starts }

with main

test "a preview refuses a misspelled parameter, and the board ignores one" {
  with_server(() => {
    (ann, cup) = ann_starts(semifinals(), "S1 T1 HLE")
    preview = "{cup}/matches/S1/ruling"
    expect is_bad_field(ann.get("{preview}?remedi=replay"), "remedi")
    expect is_bad_field(ann.get("{preview}?Remedy=replay"), "Remedy")
    expect ann.get("{preview}?remedy=replay").status() == 200 and ann.get(preview).status() == 200
    expect is_bad_field(ann.get("{cup}/withdrawal?team=DK&actoin=reinstate"), "actoin")
    expect is_bad_field(ann.get("{cup}/withdrawal?taem=DK"), "taem")
    expect ann.get("{cup}/board?x=1").status() == 200
  })
}

// These are the previews' own names, each with a letter dropped, doubled or raised, and odd ones.
fn parameter_names() -> List<Text> {
  var names: List<Text> = [
    " ",
    "revision",
    "limit",
    "remedy[]",
    "team.a",
    "a&b=c",
    "a\nb",
    "\"",
    "판정",
    "x".repeat(999),
  ]
  for name in ["remedy", "team", "action"] {
    names.extend([name, "{name} ", "?{name}"])
    for at in 0..name.size {
      (head, letter, tail) = (name[..at], name[at..at + 1], name[at + 1..])
      for slip in ["", letter.repeat(2), letter.upper_ascii()] { names.push("{head}{slip}{tail}") }
    }
  }

  names
}

test "a preview names any parameter that it doesn't take, wherever that is in the query" {
  set_time_limit(5m)
  with_server(() => {
    (ann, cup) = ann_starts(semifinals(), "S1 T1 HLE")
    previews = [("matches/S1/ruling", "remedy=replay"), ("withdrawal", "team=DK&action=withdraw")]
    for (path, good) in previews {
      taken = good.split('&').map(pair => copy pair.cut('=').0)
      for name in parameter_names().filter(each => not taken.has(each)) {
        sent = name.percent_encode()
        for query in ["{sent}=replay", "{sent}=1&{good}", "{good}&{sent}="] {
          refused = ann.get("{cup}/{path}?{query}")
          expect refused.status() == 400 and refused.text_at("field") == name
        }
      }

      expect is_bad_field(ann.get("{cup}/{path}?{good}&replay"), "replay")
      nameless = ann.get("{cup}/{path}?{good}&=replay")
      expect nameless.status() == 400 and not nameless.contains("field")

      shown = ann.get("{cup}/{path}?{good}")
      for query in ["&{good}&&", good.replace("e", "%65")] {
        expect shown.status() == 200 and ann.get("{cup}/{path}?{query}").body == shown.body
      }
    }
  })
}

test "every route but the two previews ignores a parameter that it doesn't take" {
  set_time_limit(5m)
  with_server(() => {
    (ann, cup) = ann_starts(semifinals(), "S1 T1 HLE")
    sam = add_person("sam", :staff)
    for (method, pattern) in served_routes() {
      if method != "GET" {
        change = working_change(sam, method, pattern)
        expect Change { ..change, path: "{change.path}?x=1" }.send(sam).status() is 200..=204
      } else if not pattern.ends_with("/ruling") and not pattern.ends_with("/withdrawal") {
        path = pattern.replace("/tournaments/:id", cup)
        expect ann.get("{path}?team=T1&rival=DK&x=1").status() == 200
      }
    }
  })
}
