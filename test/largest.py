#!/usr/bin/env python3
"""Sends the largest bracket through each route: 1,024 teams and 4,096 matches."""
import time
import urllib.parse

from desk import code, running, swiss_plan, team, win_for_a

TEAMS, ROUNDS = 1024, 8
LONGEST_REASON = "🎮" * 2000


def backward_plan():
    """The largest plan, with each match listed before those that feed it."""
    plan = swiss_plan(TEAMS, ROUNDS)
    plan["matches"].reverse()
    return plan


def with_every_slot_crowded(plan):
    return {**plan, "byes": [f"{m['code']}.{side}" for m in plan["matches"] for side in "ab"]}


def check_limits(desk):
    """One more team is refused, and so is one more match."""
    plan, cup = backward_plan(), desk.add_draft()
    for part in ["teams", "matches"]:
        too_large = {**plan, part: plan[part] + plan[part][:1]}
        assert desk.send("PUT", cup + "/bracket", too_large)[0] == 400


def check_problems(desk):
    """A problem is reported for every slot, and then for every match."""
    plan, cup = backward_plan(), desk.add_draft()
    crowded = with_every_slot_crowded(plan)
    assert len(desk.timed("PUT", cup + "/bracket", crowded)["problems"]) == 8192
    finals = [{**m, "winner": {"place": 2}, "loser": {"place": 1}} for m in plan["matches"]]
    problems = desk.timed("PUT", cup + "/bracket", {**plan, "matches": finals})["problems"]
    assert sum(problem["kind"] == "reversed_places" for problem in problems) == 4096
    assert desk.send("POST", cup + "/start")[1]["problems"] == problems


def start_and_play(desk, matches_per_round):
    """Returns a new tournament, in which the first few live matches of each round are played."""
    plan, cup = backward_plan(), desk.add_draft()
    assert desk.timed("PUT", cup + "/bracket", plan)["problems"] == []
    assert desk.timed("GET", cup + "/bracket")["bracket"]["matches"] == plan["matches"]
    desk.timed("POST", cup + "/start")

    for round_number in range(ROUNDS):
        codes = {code(round_number, at) for at in range(matches_per_round)}
        for match in desk.ok("GET", cup + "/board")["matches"]:
            if match["code"] in codes and match["status"] == "live":
                desk.ok("POST", f"{cup}/matches/{match['code']}/result", win_for_a(match))
    return cup


def check_replay(desk, cup):
    """Has the very first match played again, and returns that ruling's ripple."""
    before = desk.timed("GET", cup + "/board")
    first = f"{cup}/matches/{code(0, 0)}"
    shown = desk.timed("GET", first + "/ruling?remedy=replay")
    ripple = shown["ripple"]
    ruling = {"remedy": "replay", "reason": LONGEST_REASON, "revision": shown["revision"]}
    assert desk.timed("POST", first + "/ruling", ruling)["ripple"] == ripple
    on_record = desk.timed("GET", cup + "/rulings")["items"][0]
    assert len(on_record["voided"]) == len(ripple["voided"]) > 0

    changes = [ripple["overturned"]] + ripple["voided"] + ripple["changed"]
    expected = {change["after"]["code"]: change["after"] for change in changes}
    after = desk.timed("GET", cup + "/board")
    assert after["matches"] == [expected.get(m["code"], m) for m in before["matches"]]

    replayed = win_for_a(ripple["overturned"]["after"])
    assert desk.send("POST", first + "/result", replayed)[1]["code"] == "stale_result"
    desk.timed("POST", first + "/result", {**replayed, "revision": after["revision"]})
    return ripple


def check_reads(desk, cup):
    """Asks where the first and the last team could meet, and for the results."""
    rivals = {"team": team(0), "rival": team(TEAMS - 1)}
    desk.timed("GET", cup + "/meetings?" + urllib.parse.urlencode(rivals))
    desk.timed("GET", cup + "/results")


def check_withdrawal(desk, cup, name):
    """Withdraws a team, and reinstates it."""
    for action in ["withdraw", "reinstate"]:
        asked = {"team": name, "action": action}
        shown = desk.timed("GET", cup + "/withdrawal?" + urllib.parse.urlencode(asked))
        change = {**asked, "reason": LONGEST_REASON, "revision": shown["revision"]}
        assert desk.timed("POST", cup + "/withdrawal", change)["ripple"] == shown["ripple"]
        teams = desk.timed("GET", cup + "/board")["teams"]
        assert sum(each["is_withdrawn"] for each in teams) == (action == "withdraw")
    assert len(desk.timed("GET", cup + "/withdrawals")["items"]) == 2


def check_late_ruling(desk, matches_per_round):
    """Previews a ruling on the very first match, and makes it after rounds of results elsewhere."""
    cup = desk.start_tournament(swiss_plan(TEAMS, ROUNDS))
    for at in range(2):
        result = {"winner": team(2 * at), "loser": team(2 * at + 1)}
        desk.ok("POST", f"{cup}/matches/{code(0, at)}/result", result)
    path = f"{cup}/matches/{code(0, 0)}/ruling"
    shown = desk.ok("GET", path)
    voided = [change["before"]["code"] for change in shown["ripple"]["voided"]]

    for _ in range(ROUNDS):
        board = desk.ok("GET", cup + "/board")
        games = [m for m in board["matches"] if m["status"] == "live" and m["code"] not in voided]
        for match in games[:matches_per_round]:
            desk.ok("POST", f"{cup}/matches/{match['code']}/result", win_for_a(match))

    fresh = desk.ok("GET", path)
    ruling = {"remedy": "award_to_loser", "reason": LONGEST_REASON, "revision": shown["revision"]}
    began = time.monotonic()
    ruled = desk.ok("POST", path, ruling)
    since = fresh["revision"] - shown["revision"]
    print(f"{time.monotonic() - began:6.3f} s  a ruling after {since} results elsewhere")
    assert since >= matches_per_round and ruled["revision"] == fresh["revision"] + 1
    assert ruled["ripple"] == fresh["ripple"]
    assert ruled["ripple"]["voided"] == shown["ripple"]["voided"] != []
    assert desk.send("POST", path, ruling)[1]["code"] == "stale_preview"


def check_repeated_saves(desk):
    """Repeats two large saves after a correction. The second's reply is too long to be kept."""
    plan = swiss_plan(TEAMS, ROUNDS)
    crowded = with_every_slot_crowded(plan)
    recoded = {**crowded, "matches": [{**m, "code": m["code"].upper()} for m in plan["matches"]]}
    path = desk.add_draft() + "/bracket"
    first = desk.send("PUT", path, crowded, key="crowded")
    assert first[0] == desk.send("PUT", path, recoded, key="recoded")[0] == 200
    desk.ok("PUT", path, plan)

    assert desk.send("PUT", path, crowded, key="crowded") == first
    status, reply = desk.send("PUT", path, recoded, key="recoded")
    assert (status, reply["code"]) == (409, "already_done")
    assert desk.ok("GET", path) == {"bracket": {**plan, "byes": []}, "problems": []}


if __name__ == "__main__":
    with running() as desk:
        check_limits(desk)
        check_problems(desk)
        played = start_and_play(desk, matches_per_round=16)
        check_replay(desk, played)
        check_reads(desk, played)
        check_withdrawal(desk, played, team(31))  # the last team that has played
        check_late_ruling(desk, matches_per_round=16)
        check_repeated_saves(desk)
