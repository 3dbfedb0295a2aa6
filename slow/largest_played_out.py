#!/usr/bin/env python3
"""Like test/largest.py, but plays all 4,096 matches before the ruling, which takes minutes.

It needs PROGRAM, a free PORT, and an empty database in DATABASE_URL."""
import pathlib
import sys

sys.path.insert(0, str(pathlib.Path(__file__).resolve().parent.parent / "test"))
from desk import code, running, swiss_plan, team
from largest import check_late_ruling, check_reads, check_replay, check_withdrawal, start_and_play


def check_finished_tournament(desk):
    cup = start_and_play(desk, matches_per_round=512)
    assert desk.ok("GET", cup + "/board")["is_finished"]

    # Each voided match voids two in the next round.
    assert len(check_replay(desk, cup)["voided"]) == 2 + 4 + 8 + 16 + 32 + 64 + 128
    check_reads(desk, cup)
    check_withdrawal(desk, cup, team(1023))


def check_longest_ripple(desk):
    """Two teams play every match, and the first is to be played again."""
    cup = desk.start_tournament(swiss_plan(teams=2, rounds=4096))
    for game in range(4096):
        desk.ok("POST", f"{cup}/matches/{code(game, 0)}/result", {"winner": team(0), "loser": team(1)})
    ruling = {"remedy": "replay", "reason": "Disputed.", "revision": 4096}
    ruled = desk.ok("POST", f"{cup}/matches/{code(0, 0)}/ruling", ruling)
    assert len(ruled["ripple"]["voided"]) == 4095

    # The first game's loser leaves, which forfeits all 4,096 matches, and then comes back.
    for revision, action in enumerate(["withdraw", "reinstate"], 4097):
        change = {"team": team(1), "action": action, "reason": "Left.", "revision": revision}
        ripple = desk.ok("POST", cup + "/withdrawal", change)["ripple"]
        assert len(ripple["voided"] + ripple["changed"]) == 4096


def check_everyone_leaves(desk):
    """The last to go wins all eight of its forfeits, and each halves its seat, from 1,023 to 3."""
    cup = desk.start_tournament(swiss_plan(teams=1024, rounds=8))
    for seed in range(1024):
        change = {"team": team(seed), "action": "withdraw", "reason": "Left.", "revision": seed}
        desk.ok("POST", cup + "/withdrawal", change)
    board = desk.ok("GET", cup + "/board")
    assert all(match["status"] == "forfeit" for match in board["matches"])
    assert sum(match["winner"] == team(1023) for match in board["matches"]) == 8
    assert board["is_finished"] and board["teams"][-1]["spot"] == {"place": 4}


with running() as desk:
    check_finished_tournament(desk)
    check_late_ruling(desk, matches_per_round=512)
    check_longest_ripple(desk)
    check_everyone_leaves(desk)
