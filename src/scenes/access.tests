// Who may see a tournament, and who may change it.
import tasks
import server/access_test { Customer }
import server/scenarios { anonymous }
import server/two_worlds
import /src/access { Role }
import /src/main { with_server }
import /src/samples { double_elimination, plan_of }
import ./helpers/changes { enter, enter_all, rule, save, withdraw }
import ./helpers/people { add_person, admin }
import ./helpers/postgres { queue }
import ./helpers/routes { changing_routes, working_change }
import ./helpers/setup {
  add_draft, add_referee, add_started, add_tournament, ann_drafts, ann_starts,
}

with main

fn set_up_organizer(name: Str) -> Customer {
  organizer = add_person(name, :organizer)
  referee = add_person("referee of {name}", :referee)
  captain = add_person("captain of {name}", :captain)
  entries = "{name}-one W1.a, bye W1.b, {name}-two W2.a, bye W2.b"
  _ = add_draft(organizer, plan_of(entries, double_elimination))

  cup = add_started(organizer)
  expect organizer.put("{cup}/referees/{referee.id}", "").status() == 204
  enter_all(referee, cup, "W1 T1 GEN")
  expect rule(organizer, cup, "W1", 1).status() == 201
  expect withdraw(organizer, cup, "T1", 2).status() == 201
  expect withdraw(organizer, cup, "T1", 3, :reinstate).status() == 201
  for read in ["matches/W1/ruling", "meetings?team=T1&rival=DK", "withdrawal?team=DK"] {
    expect captain.get("{cup}/{read}").status() == 200
  }

  Customer {
    people: [organizer.client, referee.client, captain.client],
    refused: [
      (captain.client, "POST PUT DELETE /tournaments/*"),
      (
        referee.client,
        "POST PUT DELETE /tournaments/* except /tournaments/:id/matches/:code/result",
      ),
    ],
  }
}

// This finds each route by itself, and fails if one lets an organizer change another's tournament,
// or lets a referee or a captain do more than they may.
test "each route keeps to its roles" {
  set_time_limit(5m)
  access_test.run(with_server, set_up_organizer, [
    :shared("GET /tournaments/*"),  // Anyone may read a started one. Drafts are tested below.
    // Referees work for the arena, so any organizer may appoint one.
    :shared_input("PUT /tournaments/:id/referees/:account_id", "account_id"),
    :untested("/accounts/*"),  // Only staff can call these, as accounts.tests shows.
  ])
}

test "only an organizer creates a tournament" {
  with_server(() => {
    body = `{"name":"서울 오픈"}`
    expect anonymous().post("/tournaments", body).status() == 401
    expect add_person("cho", :captain).post("/tournaments", body).status() == 403
    expect add_person("ryu", :referee).post("/tournaments", body).status() == 403

    ann = add_person("ann", :organizer)
    created = ann.post("/tournaments", body)
    expect created.status() == 201 and created.text_at("name") == "서울 오픈"
    expect created.int_at("organizer_id") == ann.id
    for bad in [`{"name":" "}`, `{"name":"a\u0000"}`, `{}`] {
      expect ann.post("/tournaments", bad).status() == 400
    }
  })
}

test "nobody but its organizer saves a tournament's bracket, starts it, picks its referees, rules or withdraws" {
  with_server(() => {
    ann = add_person("ann", :organizer)
    bo = add_person("bo", :organizer)
    (ryu, sol) = (add_person("ryu", :referee), add_person("sol", :referee))
    others = [add_person("cho", :captain), ryu, sol, bo, admin()]
    (draft, cup) = (add_draft(ann), add_started(ann))
    enter_all(ann, cup, "W1 T1 GEN")
    redrawn = plan_of("T1 F.a, GEN F.b", "F 1 2")
    reads = ["", "/bracket", "/referees", "/results", "/rulings", "/withdrawals"]
    for (path, refusal) in [(draft, 404), (cup, 403)] {
      for id in [ryu.id, bo.id] { expect ann.put("{path}/referees/{id}", "").status() == 204 }

      before = reads.map(read => ann.get("{path}{read}").body)
      for other in others {
        expect save(other, path, redrawn).status() == refusal
        expect other.post("{path}/start", "").status() == refusal
        expect other.put("{path}/referees/{sol.id}", "").status() == refusal
        expect other.delete("{path}/referees/{ryu.id}").status() == refusal
        expect rule(other, path, "W1", 1).status() == refusal
        expect withdraw(other, path, "T1", 1).status() == refusal
      }

      expect reads.map(read => ann.get("{path}{read}").body) == before
    }

    expect save(ann, draft, redrawn).status() == 200
    expect rule(ann, cup, "W1", 1).status() == 201
  })
}

test "no route lets an outsider queue for a tournament's lock" {
  set_time_limit(5m)
  with_server(() => {
    sam = add_person("sam", :staff)
    outsiders = Role.all.map(role => add_person(role.name, role).with_timeout(1s))
    for (method, pattern) in changing_routes() {
      if not pattern.starts_with("/tournaments/:id") { continue }
      change = working_change(sam, method, pattern)
      refusal = if pattern.ends_with("/bracket") or pattern.ends_with("/start") { 404 } else { 403 }
      for outsider in outsiders {
        expect change.send_delayed(outsider, :busy_tournament).end == :status(refusal)
      }
    }
  })
}

test "a captain's results for a busy tournament don't hold up another tournament" {
  with_server(() => {
    (ann, cup) = ann_starts()
    other_cup = add_started(ann)
    cho = add_person("cho", :captain)
    (_, other_board) = queue(
      () => tasks.map_index(20, _ => enter(cho, cup, "W1 T1 GEN")),
      () => ann.with_timeout(1s).get("{other_cup}/board"),
    )
    expect other_board.end is :status(200)
  })
}

test "no read shows a draft to anyone but its organizer" {
  with_server(() => {
    (ann, cup) = ann_drafts()
    ryu = add_referee(ann, cup, "ryu")
    reads = [
      "", "/bracket", "/referees", "/board", "/results", "/rulings", "/matches/W1/ruling",
      "/meetings?team=T1&rival=DK", "/withdrawal?team=T1", "/withdrawals",
    ]
    for other in [ryu, add_person("bo", :organizer), admin()] {
      expect other.get("/tournaments").int_at("items.size") == 0
      for read in reads { expect other.get("{cup}{read}").status() == 404 }
    }

    for read in reads { expect anonymous().get("{cup}{read}").status() == 401 }
  })
}

// The outsider is the most trusted that there can be: staff, and one of the draft's referees.
test "no reply to anyone but its organizer depends on a draft's draw" {
  set_time_limit(5m)
  playable = plan_of("T1 F.a, GEN F.b", "F 1 2")
  broken = plan_of("DK G.a, bye G.a", "G 1 2")

  // The scene sends these itself, which is far quicker than two more worlds for each.
  sent_in_scene = [
    "PUT /tournaments/:id/bracket",
    "POST /tournaments/:id/start",
    "PUT /tournaments/:id/referees/:account_id",
    "DELETE /tournaments/:id/referees/:account_id",
    "POST /tournaments/:id/matches/:code/result",
    "POST /tournaments/:id/matches/:code/ruling",
    "POST /tournaments/:id/withdrawal",
  ]

  two_worlds.run(with_server, worlds => {
    (ann, outsider) = (add_person("ann", :organizer), admin())
    cup = add_tournament(ann)
    expect ann.put("{cup}/referees/1", "").status() == 204
    _ = worlds.secretly_either(
      owner: ann.client,
      outsiders: [outsider.client],
      () => save(ann, cup, playable),
      () => save(ann, cup, broken),
    )

    for read in ["matches/F/ruling", "meetings?team=T1&rival=GEN", "withdrawal?team=T1"] {
      _ = outsider.get("{cup}/{read}")
    }

    _ = save(outsider, cup, playable)
    _ = outsider.post("{cup}/start", "")
    _ = outsider.put("{cup}/referees/{ann.id}", "")
    _ = outsider.delete("{cup}/referees/1")
    _ = enter(outsider, cup, "F T1 GEN")
    _ = rule(outsider, cup, "F", 0)
    _ = withdraw(outsider, cup, "T1", 0)
  }, except: sent_in_scene)
}
