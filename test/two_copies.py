#!/usr/bin/env python3
"""Races results, rulings and withdrawals through two copies of the server that share one database."""
import concurrent.futures
import random
import urllib.parse

from desk import running, swiss_plan, win_for_a


def withdraw_or_reinstate(desk, cup, teams, choices):
    """Returns the revision that it made, if any. It favors withdrawn teams, so that play goes on."""
    team = choices.choices(teams, [8 if each["is_withdrawn"] else 1 for each in teams])[0]
    asked = {"team": team["name"], "action": "reinstate" if team["is_withdrawn"] else "withdraw"}
    status, shown = desk.send("GET", cup + "/withdrawal?" + urllib.parse.urlencode(asked))
    if status != 200:
        assert shown["code"] == ("not_withdrawn" if team["is_withdrawn"] else "already_withdrawn")
        return []
    change = {**asked, "reason": "Went home.", "revision": shown["revision"]}
    status, reply = desk.send("POST", cup + "/withdrawal", change)
    if status != 201:
        assert reply["code"] == "stale_preview", reply
        return []
    assert reply["ripple"] == shown["ripple"]
    return [reply["revision"]]


def places_lost(report):
    moves = report["ripple"]["moves"]
    return {(move["name"], move["from"]["place"]) for move in moves if "place" in move["from"]}


def act(desk, cup, seed):
    """Acts on a board that may be stale by then, and returns the revisions that it made.

    It also returns each result that was taken or was stale: its match, its board's revision, and
    the revision that it made, if any. Last come its rulings: each one's preview and revision."""
    choices = random.Random(seed)
    made, sent, ruled, games = [], [], [], []
    for _ in range(50):
        board = desk.ok("GET", cup + "/board")
        assert board["is_finished"] != any(m["status"] == "live" for m in board["matches"])
        assert not any(team["is_withdrawn"] and "live" in team["spot"] for team in board["teams"])
        begun = [m for m in board["matches"] if m["status"] in ("live", "played")]
        if not begun or choices.random() < 0.2:
            made += withdraw_or_reinstate(desk, cup, board["teams"], choices)
            continue
        match = choices.choice(begun)
        if match["status"] == "live":
            games.append((match, board["revision"]))
            match, seen = choices.choice(games) if choices.random() < 0.3 else games[-1]
            result = {**win_for_a(match), "revision": seen}
            status, reply = desk.send("POST", f"{cup}/matches/{match['code']}/result", result)
            if status == 201 or reply["code"] == "stale_result":
                sent.append((match["code"], seen, reply.get("revision")))
            else:
                assert reply["code"] in ("not_live", "wrong_teams"), reply
        else:
            path = f"{cup}/matches/{match['code']}"
            remedy = choices.choice(["award_to_loser", "replay"])
            status, shown = desk.send("GET", f"{path}/ruling?remedy={remedy}")
            if status != 200:
                assert shown["code"] == "not_played", shown
                continue
            ruling = {"remedy": remedy, "reason": "Disputed.", "revision": shown["revision"]}
            status, reply = desk.send("POST", path + "/ruling", ruling)
            if status == 201:
                is_current = reply["revision"] == shown["revision"] + 1
                for part in shown["ripple"] if is_current else ["overturned", "voided"]:
                    assert reply["ripple"][part] == shown["ripple"][part]
                assert places_lost(reply) <= places_lost(shown)
                ruled.append((shown, reply["revision"]))
            else:
                assert reply["code"] == "stale_preview", reply
        if status == 201:
            made.append(reply["revision"])
    return made, sent, ruled


def all_items(desk, path):
    page = desk.ok("GET", path)
    yield from page["items"]
    while page.get("next"):
        page = desk.ok("GET", f"{path}?after={page['next']}")
        yield from page["items"]


with running(0) as first, running(1) as second:
    cup = first.start_tournament(swiss_plan(teams=8, rounds=4))
    with concurrent.futures.ThreadPoolExecutor(8) as pool:
        runs = [pool.submit(act, [first, second][seed % 2], cup, seed) for seed in range(8)]
    revisions = sorted(revision for run in runs for revision in run.result()[0])

    board = second.ok("GET", cup + "/board")
    assert revisions and revisions == list(range(1, board["revision"] + 1))
    shown = {m["code"]: m["winner"] for m in board["matches"] if m["status"] == "played"}
    results = list(all_items(first, cup + "/results"))
    standing = [each for each in results if each["undone_by"] is None]
    assert shown == {result["match_code"]: result["winner"] for result in standing}

    withdrawals = list(all_items(first, cup + "/withdrawals"))
    for team in board["teams"]:
        actions = [each["action"] for each in withdrawals if each["team"] == team["name"]]
        assert actions == [["withdraw", "reinstate"][at % 2] for at in range(len(actions))]
        assert team["is_withdrawn"] == (len(actions) % 2 == 1)

    rulings = list(all_items(first, cup + "/rulings"))
    for code, seen, made in (each for run in runs for each in run.result()[1]):
        undone_at = [r["revision"] for r in rulings if code in [r["match_code"], *r["voided"]]]
        undone_at += [each["revision"] for each in withdrawals if code in each["voided"]]
        if made is None:
            assert any(seen < at for at in undone_at), f"{code} wasn't stale at {seen}"
        else:
            assert not any(seen < at < made for at in undone_at), f"{code} was stale at {seen}"

    for preview, made in (each for run in runs for each in run.result()[2]):
        between = range(preview["revision"] + 1, made)
        assert not any(each["revision"] in between for each in rulings + withdrawals), made
        ripple = preview["ripple"]
        nearby = [m["before"]["code"] for m in [ripple["overturned"], *ripple["voided"], *ripple["changed"]]]
        assert not any(r["revision"] in between and r["match_code"] in nearby for r in results), made
