"""Starts the built program and calls it, for the scripts that drive it."""
import contextlib
import json
import os
import subprocess
import time
import urllib.error
import urllib.request

TOKEN = "the-admin-token-for-scripts"


class Desk:
    def __init__(self, port):
        self.url = f"http://127.0.0.1:{port}"

    def send(self, method, path, body=None, key=None):
        """Returns the status, and the reply's JSON if it has any."""
        data = None if body is None else json.dumps(body).encode()
        headers = {"authorization": f"Bearer {TOKEN}", "content-type": "application/json"}
        if key:
            headers["idempotency-key"] = key
        request = urllib.request.Request(self.url + path, data, headers, method=method)
        try:
            reply = urllib.request.urlopen(request, timeout=60)
        except urllib.error.HTTPError as refusal:
            reply = refusal
        with reply:
            return reply.status, json.loads(reply.read() or "null")

    def ok(self, method, path, body=None):
        status, reply = self.send(method, path, body)
        assert 200 <= status < 300, (method, path, status, reply)
        return reply

    def timed(self, method, path, body=None):
        """Like `ok`, but also prints how long it took."""
        began = time.monotonic()
        reply = self.ok(method, path, body)
        print(f"{time.monotonic() - began:6.3f} s  {method} {path[:75]}")
        return reply

    def add_draft(self):
        """Returns the path of a new tournament, which has no bracket yet."""
        return "/tournaments/%d" % self.ok("POST", "/tournaments", {"name": "Cup"})["id"]

    def start_tournament(self, plan):
        cup = self.add_draft()
        assert self.ok("PUT", cup + "/bracket", plan) == {"problems": []}
        self.ok("POST", cup + "/start")
        return cup


@contextlib.contextmanager
def running(copy=0):
    port = int(os.environ["PORT"]) + copy
    settings = dict(os.environ, PORT=str(port), ADMIN_TOKEN=TOKEN)
    with open(f"server-{copy}.log", "w") as log:
        server = subprocess.Popen([os.environ["PROGRAM"]], env=settings, stderr=log)
    try:
        desk = Desk(port)
        deadline = time.monotonic() + 60
        while not is_up(desk):
            assert server.poll() is None and time.monotonic() < deadline, "it didn't start"
            time.sleep(0.1)
        yield desk
    finally:
        server.terminate()
        server.wait()


def is_up(desk):
    try:
        urllib.request.urlopen(desk.url + "/healthz", timeout=5).close()
        return True
    except OSError:
        return False


def code(round_number, position):
    return f"{round_number}-{position}".rjust(32, "m")


def team(seed):
    return "🎮" * 96 + f"{seed:04}"


def swiss_plan(teams, rounds):
    """Every team plays in each round. Winners go to the top half, and losers to the bottom.

    The codes and the names are as long as they may be."""
    half = teams // 2

    def link(round_number, seat):
        if round_number == rounds:
            return {"place": seat + 1}
        return {"slot": f"{code(round_number, seat // 2)}.{'ab'[seat % 2]}"}

    return {
        "teams": [{"name": team(seed), **link(0, seed)} for seed in range(teams)],
        "matches": [
            {"code": code(r, at), "winner": link(r + 1, at), "loser": link(r + 1, half + at)}
            for r in range(rounds)
            for at in range(half)
        ],
    }


def win_for_a(match):
    return {"winner": match["a"]["team"], "loser": match["b"]["team"]}
