#!/usr/bin/env python3
"""Sends the largest bracket through each route: 1,024 teams and 4,096 matches."""
import time
import urllib.parse

from desk import code, running, swiss_plan, team, win_for_a

TEAMS, ROUNDS = 1024, 8


def check(desk, matches_per_round):
    """Plays the first few live matches of each round, and then overturns the very first.

    After that it withdraws a team, and reinstates it."""

    def timed(method, path, body=None):
        began = time.monotonic()
        reply = desk.ok(method, cup + path, body)
        print(f"{time.monotonic() - began:6.3f} s  {method} {path[:60]}")
        return reply

    plan = swiss_plan(TEAMS, ROUNDS)
    plan["matches"].reverse()
    cup = "/tournaments/%d" % desk.ok("POST", "/tournaments", {"name": "Cup"})["id"]
    for part in ["teams", "matches"]:
        too_large = {**plan, part: plan[part] + plan[part][:1]}
        assert desk.send("PUT", cup + "/bracket", too_large)[0] == 400

    crowded = {**plan, "byes": [f"{m['code']}.{side}" for m in plan["matches"] for side in "ab"]}
    assert len(timed("PUT", "/bracket", crowded)["problems"]) == 8192
    finals = [{**m, "winner": {"place": 2}, "loser": {"place": 1}} for m in plan["matches"]]
    problems = timed("PUT", "/bracket", {**plan, "matches": finals})["problems"]
    assert sum(problem["kind"] == "reversed_places" for problem in problems) == 4096
    assert desk.send("POST", cup + "/start")[1]["problems"] == problems
    assert timed("PUT", "/bracket", plan)["problems"] == []
    assert timed("GET", "/bracket")["bracket"]["matches"] == plan["matches"]
    timed("POST", "/start")

    for round_number in range(ROUNDS):
        codes = {code(round_number, at) for at in range(matches_per_round)}
        for match in desk.ok("GET", cup + "/board")["matches"]:
            if match["code"] in codes and match["status"] == "live":
                desk.ok("POST", f"{cup}/matches/{match['code']}/result", win_for_a(match))

    before = timed("GET", "/board")
    first = f"/matches/{code(0, 0)}"
    shown = timed("GET", first + "/ruling?remedy=replay")
    ruling = {"remedy": "replay", "reason": "🎮" * 2000, "revision": shown["revision"]}
    assert timed("POST", first + "/ruling", ruling)["ripple"] == shown["ripple"]

    ripple = shown["ripple"]
    changes = [ripple["overturned"]] + ripple["voided"] + ripple["changed"]
    expected = {change["after"]["code"]: change["after"] for change in changes}
    after = timed("GET", "/board")
    assert after["matches"] == [expected.get(m["code"], m) for m in before["matches"]]

    replayed = win_for_a(ripple["overturned"]["after"])
    assert desk.send("POST", cup + first + "/result", replayed)[1]["code"] == "stale_result"
    timed("POST", first + "/result", {**replayed, "revision": after["revision"]})
    timed("GET", "/meetings?" + urllib.parse.urlencode({"team": team(0), "rival": team(TEAMS - 1)}))
    timed("GET", "/results")
    assert len(timed("GET", "/rulings")["items"][0]["voided"]) == len(ripple["voided"]) > 0

    for action in ["withdraw", "reinstate"]:
        asked = {"team": team(2 * matches_per_round - 1), "action": action}
        shown = timed("GET", "/withdrawal?" + urllib.parse.urlencode(asked))
        change = {**asked, "reason": "🎮" * 2000, "revision": shown["revision"]}
        assert timed("POST", "/withdrawal", change)["ripple"] == shown["ripple"]
        assert sum(each["is_withdrawn"] for each in timed("GET", "/board")["teams"]) == (
            action == "withdraw"
        )
    assert len(timed("GET", "/withdrawals")["items"]) == 2
    return before, ripple


def check_late_ruling(desk, matches_per_round):
    """Previews a ruling on the very first match, and makes it after rounds of results elsewhere."""
    cup = desk.start_tournament(swiss_plan(TEAMS, ROUNDS))
    for at in range(2):
        result = {"winner": team(2 * at), "loser": team(2 * at + 1)}
        desk.ok("POST", f"{cup}/matches/{code(0, at)}/result", result)
    path = f"{cup}/matches/{code(0, 0)}/ruling"
    shown = desk.ok("GET", path)
    voided = [change["before"]["code"] for change in shown["ripple"]["voided"]]

    for _ in range(ROUNDS):
        board = desk.ok("GET", cup + "/board")
        games = [m for m in board["matches"] if m["status"] == "live" and m["code"] not in voided]
        for match in games[:matches_per_round]:
            desk.ok("POST", f"{cup}/matches/{match['code']}/result", win_for_a(match))

    fresh = desk.ok("GET", path)
    ruling = {"remedy": "award_to_loser", "reason": "🎮" * 2000, "revision": shown["revision"]}
    began = time.monotonic()
    ruled = desk.ok("POST", path, ruling)
    since = fresh["revision"] - shown["revision"]
    print(f"{time.monotonic() - began:6.3f} s  a ruling after {since} results elsewhere")
    assert since >= matches_per_round and ruled["revision"] == fresh["revision"] + 1
    assert ruled["ripple"] == fresh["ripple"]
    assert ruled["ripple"]["voided"] == shown["ripple"]["voided"] != []
    assert desk.send("POST", path, ruling)[1]["code"] == "stale_preview"


def check_repeated_saves(desk):
    """Repeats two large saves after a correction. The second's reply is too long to be kept."""
    plan = swiss_plan(TEAMS, ROUNDS)
    crowded = {**plan, "byes": [f"{m['code']}.{side}" for m in plan["matches"] for side in "ab"]}
    recoded = {**crowded, "matches": [{**m, "code": m["code"].upper()} for m in plan["matches"]]}
    path = "/tournaments/%d/bracket" % desk.ok("POST", "/tournaments", {"name": "Cup"})["id"]
    first = desk.send("PUT", path, crowded, key="crowded")
    assert first[0] == desk.send("PUT", path, recoded, key="recoded")[0] == 200
    desk.ok("PUT", path, plan)

    assert desk.send("PUT", path, crowded, key="crowded") == first
    status, reply = desk.send("PUT", path, recoded, key="recoded")
    assert (status, reply["code"]) == (409, "already_done")
    assert desk.ok("GET", path) == {"bracket": {**plan, "byes": []}, "problems": []}


if __name__ == "__main__":
    with running() as desk:
        check(desk, matches_per_round=16)
        check_late_ruling(desk, matches_per_round=16)
        check_repeated_saves(desk)
