#!/usr/bin/env python3
"""Pauses the built server partway through each total, which must then give its usual figures.
Then checks that it answers other requests, and can be stopped, while many totals are running.

FILES and ROUNDS set the size of the history: each round downloads every file. PAUSE_SECONDS is how long
the pause lasts, which may be anything under ten minutes.
"""
import json
import os
import select
import signal
import time

from harness import DEAREST, TOKEN, call, connect, in_parallel, running_server, stop_cleanly

FILES = int(os.environ.get("FILES", 1000))
ROUNDS = int(os.environ.get("ROUNDS", 30))
PAUSE_SECONDS = int(os.environ.get("PAUSE_SECONDS", 32))
TOTALS = [("GET", "/bill", None), ("GET", "/hindsight", None), ("POST", "/replay", DEAREST)]


def build_history():
    call("PUT", "/prices", DEAREST)
    ids = in_parallel(lambda i: call("POST", f"/files?name={i}", b"hello", 201)["id"], range(FILES))
    for _ in range(ROUNDS):
        call("POST", "/skip", {"days": 9000})
        in_parallel(lambda id: call("GET", f"/files/{id}/contents"), ids)


def begin(method, path, body):
    connection = connect()
    connection.request(method, path, body and json.dumps(body), {"authorization": f"Bearer {TOKEN}"})
    return connection


def pause_during_totals(server):
    """Returns a connection for each total, once the server is paused with none of them answered."""
    for _ in range(100):
        connections = [begin(*total) for total in TOTALS]
        time.sleep(0.005)
        server.send_signal(signal.SIGSTOP)
        os.waitpid(server.pid, os.WUNTRACED)
        answered, _, _ = select.select([connection.sock for connection in connections], [], [], 0)
        if not answered:
            return connections

        server.send_signal(signal.SIGCONT)
        for connection in connections:
            connection.getresponse().read()
    raise AssertionError("the totals are too quick to interrupt, so raise ROUNDS")


def check_held_up(server):
    before = [call(*total) for total in TOTALS]
    connections = pause_during_totals(server)
    time.sleep(PAUSE_SECONDS)
    server.send_signal(signal.SIGCONT)
    replies = [connection.getresponse() for connection in connections]
    statuses = [reply.status for reply in replies]
    assert statuses == [200] * len(TOTALS), statuses

    # If midnight has passed, a total may have been made on either side of it.
    figures = [json.load(reply) for reply in replies]
    after = in_parallel(lambda total: call(*total), TOTALS)
    for sent, earlier, later in zip(figures, before, after):
        assert sent in (earlier, later), (sent, earlier)


def check_busy(server):
    connections = [begin(*total) for total in TOTALS * 100]
    for path in "/healthz", "/files?limit=200", "/bill/files", "/hindsight/files":
        call("GET", path)

    # Waiting for the totals would mean a slow stop, and an exit with 143 if a bill was cut off.
    stop_cleanly(server)
    assert {connection.getresponse().status for connection in connections} - {200} == {503}


def main():
    with running_server() as server:
        build_history()
        check_held_up(server)
        check_busy(server)


main()
