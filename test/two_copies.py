#!/usr/bin/env python3
"""Races results, rulings and withdrawals through two copies of the server that share one database."""
import collections
import concurrent.futures
import random
import urllib.parse

from desk import running, swiss_plan, win_for_a

# `seen` is the revision of its board. `made` is the revision that it made, or None if it was stale.
SentResult = collections.namedtuple("SentResult", "code seen made")
MadeRuling = collections.namedtuple("MadeRuling", "preview made")
Record = collections.namedtuple("Record", "board results rulings withdrawals")


class Caller:
    """Acts at random on boards that may be stale by then, and notes what came of it."""

    def __init__(self, desk, cup, seed):
        self.desk, self.cup = desk, cup
        self.random = random.Random(seed)
        self.games = []  # each live match that it has picked, with its board's revision
        self.revisions_made = []
        self.results = []
        self.rulings = []

    def run(self):
        for _ in range(50):
            board = self.read_board()
            begun = [m for m in board["matches"] if m["status"] in ("live", "played")]
            if not begun or self.random.random() < 0.2:
                self.withdraw_or_reinstate(board["teams"])
                continue
            match = self.random.choice(begun)
            if match["status"] == "live":
                self.games.append((match, board["revision"]))
                self.enter_result()
            else:
                self.rule(match)

    def read_board(self):
        board = self.desk.ok("GET", self.cup + "/board")
        assert board["is_finished"] != any(m["status"] == "live" for m in board["matches"])
        assert not any(team["is_withdrawn"] and "live" in team["spot"] for team in board["teams"])
        return board

    def enter_result(self):
        """Enters the result of the latest game that it picked, or sometimes of an earlier one."""
        is_late = self.random.random() < 0.3
        match, seen = self.random.choice(self.games) if is_late else self.games[-1]
        result = {**win_for_a(match), "revision": seen}
        status, reply = self.desk.send("POST", f"{self.cup}/matches/{match['code']}/result", result)
        if status == 201:
            self.results.append(SentResult(match["code"], seen, reply["revision"]))
            self.revisions_made.append(reply["revision"])
        elif reply["code"] == "stale_result":
            self.results.append(SentResult(match["code"], seen, None))
        else:
            assert reply["code"] in ("not_live", "wrong_teams"), reply

    def rule(self, match):
        path = f"{self.cup}/matches/{match['code']}/ruling"
        remedy = self.random.choice(["award_to_loser", "replay"])
        status, shown = self.desk.send("GET", f"{path}?remedy={remedy}")
        if status != 200:
            assert shown["code"] == "not_played", shown
            return
        ruling = {"remedy": remedy, "reason": "Disputed.", "revision": shown["revision"]}
        status, reply = self.desk.send("POST", path, ruling)
        if status != 201:
            assert reply["code"] == "stale_preview", reply
            return
        is_current = reply["revision"] == shown["revision"] + 1
        for part in shown["ripple"] if is_current else ["overturned", "voided"]:
            assert reply["ripple"][part] == shown["ripple"][part]
        assert places_lost(reply) <= places_lost(shown)
        self.rulings.append(MadeRuling(shown, reply["revision"]))
        self.revisions_made.append(reply["revision"])

    def withdraw_or_reinstate(self, teams):
        """It favors withdrawn teams, so that play goes on."""
        path = self.cup + "/withdrawal"
        team = self.random.choices(teams, [8 if each["is_withdrawn"] else 1 for each in teams])[0]
        asked = {"team": team["name"], "action": "reinstate" if team["is_withdrawn"] else "withdraw"}
        status, shown = self.desk.send("GET", f"{path}?{urllib.parse.urlencode(asked)}")
        if status != 200:
            assert shown["code"] == ("not_withdrawn" if team["is_withdrawn"] else "already_withdrawn")
            return
        change = {**asked, "reason": "Went home.", "revision": shown["revision"]}
        status, reply = self.desk.send("POST", path, change)
        if status != 201:
            assert reply["code"] == "stale_preview", reply
            return
        assert reply["ripple"] == shown["ripple"]
        self.revisions_made.append(reply["revision"])


def places_lost(report):
    moves = report["ripple"]["moves"]
    return {(move["name"], move["from"]["place"]) for move in moves if "place" in move["from"]}


def all_items(desk, path):
    page = desk.ok("GET", path)
    yield from page["items"]
    while page.get("next"):
        page = desk.ok("GET", f"{path}?after={page['next']}")
        yield from page["items"]


def check_each_change_made_one_revision(record, callers):
    revisions = sorted(revision for caller in callers for revision in caller.revisions_made)
    assert revisions and revisions == list(range(1, record.board["revision"] + 1))


def check_board_has_the_standing_results(record):
    shown = {m["code"]: m["winner"] for m in record.board["matches"] if m["status"] == "played"}
    standing = [each for each in record.results if each["undone_by"] is None]
    assert shown == {result["match_code"]: result["winner"] for result in standing}


def check_withdrawals_and_reinstatements_alternate(record):
    for team in record.board["teams"]:
        actions = [each["action"] for each in record.withdrawals if each["team"] == team["name"]]
        assert actions == [["withdraw", "reinstate"][at % 2] for at in range(len(actions))]
        assert team["is_withdrawn"] == (len(actions) % 2 == 1)


def check_result_was_stale_just_if_undone(record, result):
    code, seen = result.code, result.seen
    undone_at = [r["revision"] for r in record.rulings if code in [r["match_code"], *r["voided"]]]
    undone_at += [each["revision"] for each in record.withdrawals if code in each["voided"]]
    if result.made is None:
        assert any(seen < at for at in undone_at), f"{code} wasn't stale at {seen}"
    else:
        assert not any(seen < at < result.made for at in undone_at), f"{code} was stale at {seen}"


def check_only_results_elsewhere_followed_the_preview(record, ruling):
    between = range(ruling.preview["revision"] + 1, ruling.made)
    interventions = record.rulings + record.withdrawals
    assert not any(each["revision"] in between for each in interventions), ruling.made
    ripple = ruling.preview["ripple"]
    changes = [ripple["overturned"], *ripple["voided"], *ripple["changed"]]
    played = [each["match_code"] for each in record.results if each["revision"] in between]
    assert not any(change["before"]["code"] in played for change in changes), ruling.made


def main():
    with running(0) as first, running(1) as second:
        cup = first.start_tournament(swiss_plan(teams=8, rounds=4))
        callers = [Caller([first, second][seed % 2], cup, seed) for seed in range(8)]
        with concurrent.futures.ThreadPoolExecutor(len(callers)) as pool:
            list(pool.map(Caller.run, callers))  # Reading the results raises any caller's failure.
        record = Record(
            board=second.ok("GET", cup + "/board"),
            results=list(all_items(first, cup + "/results")),
            rulings=list(all_items(first, cup + "/rulings")),
            withdrawals=list(all_items(first, cup + "/withdrawals")),
        )

    check_each_change_made_one_revision(record, callers)
    check_board_has_the_standing_results(record)
    check_withdrawals_and_reinstatements_alternate(record)
    for caller in callers:
        for result in caller.results:
            check_result_was_stale_just_if_undone(record, result)
        for ruling in caller.rulings:
            check_only_results_elsewhere_followed_the_preview(record, ruling)


if __name__ == "__main__":
    main()
