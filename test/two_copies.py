#!/usr/bin/env python3
"""Races results and rulings through two copies of the server that share one database."""
import concurrent.futures
import random

from desk import running, swiss_plan, win_for_a


def act(desk, cup, seed):
    """Acts on a board that may be stale by then, and returns the revisions that it made."""
    choices = random.Random(seed)
    made = []
    for _ in range(40):
        matches = desk.ok("GET", cup + "/board")["matches"]
        match = choices.choice([m for m in matches if m["status"] in ("live", "played")])
        path = f"{cup}/matches/{match['code']}"
        if match["status"] == "live":
            status, reply = desk.send("POST", path + "/result", win_for_a(match))
            assert status == 201 or reply["code"] in ("not_live", "wrong_teams"), reply
        else:
            remedy = choices.choice(["award_to_loser", "replay"])
            status, shown = desk.send("GET", f"{path}/ruling?remedy={remedy}")
            if status != 200:
                assert shown["code"] == "not_played", shown
                continue
            ruling = {"remedy": remedy, "reason": "Disputed.", "revision": shown["revision"]}
            status, reply = desk.send("POST", path + "/ruling", ruling)
            if status == 201:
                assert reply["ripple"] == shown["ripple"]
            else:
                assert reply["code"] == "stale_preview", reply
        if status == 201:
            made.append(reply["revision"])
    return made


def all_results(desk, cup):
    page = desk.ok("GET", cup + "/results")
    yield from page["items"]
    while page.get("next"):
        page = desk.ok("GET", f"{cup}/results?after={page['next']}")
        yield from page["items"]


with running(0) as first, running(1) as second:
    cup = first.start_tournament(swiss_plan(teams=8, rounds=4))
    with concurrent.futures.ThreadPoolExecutor(8) as pool:
        runs = [pool.submit(act, [first, second][seed % 2], cup, seed) for seed in range(8)]
    revisions = sorted(revision for run in runs for revision in run.result())

    board = second.ok("GET", cup + "/board")
    assert revisions and revisions == list(range(1, board["revision"] + 1))
    shown = {m["code"]: m["winner"] for m in board["matches"] if m["status"] == "played"}
    standing = [result for result in all_results(first, cup) if result["undone_by"] is None]
    assert shown == {result["match_code"]: result["winner"] for result in standing}
