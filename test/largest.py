#!/usr/bin/env python3
"""Runs the largest file, the longest lists of prices and rules, and a long history through the built server.

FILES and ROUNDS set the size of the history: each round sets new rules, downloads a tenth of the files and
renames another tenth. NAMES is the number of days on which one more file is renamed.
"""
import hashlib
import os
import time

from harness import (DEAREST, GIB, MIB, call, in_parallel, listed_files, local, running_server, send,
                     skip_unless_disk_has, stop_cleanly, upload_largest)

FILES = int(os.environ.get("FILES", 1000))
ROUNDS = int(os.environ.get("ROUNDS", 20))
NAMES = int(os.environ.get("NAMES", 1000))


def timed(method, path, body=None):
    began = time.monotonic()
    reply = call(method, path, body)
    print(f"{method} {path}: {time.monotonic() - began:.2f} s")
    return reply


def longest_rules(turn):
    """Half of these have the longest prefix, in the form that's longest in JSON, and match no file."""
    classes = DEAREST["classes"]
    return {"rules": [
        {"class": classes[(turn + i) % len(classes)]["name"], "idle_days": (turn + i * 7) % 60,
         "prefix": "\x01" * 255 if i % 2 else str(i // 2), "min_size": i % 4}
        for i in range(20)]}


def rename(id, number):
    """Gives a file the longest name, which some of the rules' prefixes match."""
    name = str(number).ljust(255, "\x01")
    assert call("PATCH", f"/files/{id}", {"name": name})["name"] == name


def check_largest_file():
    call("PUT", "/prices", DEAREST)
    block = os.urandom(MIB)
    file = upload_largest(block)
    call("POST", "/skip", {"days": 900_000})
    rename(file["id"], 0)

    reply, digest = send("GET", f"/files/{file['id']}/contents"), hashlib.sha256()
    for _ in range(1024):
        assert reply.read(MIB) == block
        digest.update(block)
    assert reply.read() == b"" and digest.hexdigest() == file["sha256"]

    # A download that breaks off is still a use.
    today = call("POST", "/skip", {"days": 1})["today"]
    assert send("GET", f"/files/{file['id']}/contents").read(MIB) == block
    local.connection.close()
    assert call("GET", f"/files/{file['id']}")["last_used"] >= today

    bill = call("GET", f"/bill/files/{file['id']}")
    assert bill["total"] == sum(line["quantity"] * line["price"] for line in bill["charges"])
    call("DELETE", f"/files/{file['id']}", status=204)

    assert send("POST", "/files?name=larger", None, {"content-length": str(GIB + 1)}).status == 413
    local.connection = None


def build_history():
    ids = in_parallel(lambda i: call("POST", f"/files?name={i}", b"%d" % i, 201)["id"], range(FILES))
    for turn in range(ROUNDS):
        assert call("PUT", "/rules", longest_rules(turn)) == longest_rules(turn)
        call("POST", "/skip", {"days": 1 + turn * 7 % 90})
        chosen = range(turn % 10, FILES, 10)
        assert in_parallel(lambda i: call("GET", f"/files/{ids[i]}/contents"), chosen) == [b"%d" % i for i in chosen]
        in_parallel(lambda i: rename(ids[i], i + turn), range((turn + 5) % 10, FILES, 10))


def check_many_names():
    id = call("POST", "/files?name=renamed", b"hello", 201)["id"]
    for day in range(NAMES):
        rename(id, day)
        today = call("POST", "/skip", {"days": 1})["today"]

    bill = call("GET", f"/bill/files/{id}?through={today}")
    timed("PATCH", f"/files/{id}", {"name": "last"})
    assert timed("GET", f"/bill/files/{id}?through={today}") == {**bill, "name": "last"}


def check_reports(through):
    bill = timed("GET", f"/bill?through={through}")
    assert bill["total"] == sum(line["amount"] for line in bill["lines"])
    replays = [timed("POST", "/replay", body) for body in (DEAREST, {**DEAREST, **longest_rules(0)})]
    for totals in [timed("GET", "/hindsight")] + replays:
        assert 0 < totals["cheapest"]["total"] <= totals["actual"]["total"]

    # Looking for a class that no file has reads them all.
    assert call("PUT", "/rules", {"rules": [{"class": "none", "idle_days": 0}]}, 400)["field"] == "rules[0].class"

    files = listed_files("/bill/files", through=through, limit=200)
    assert sum(line["amount"] for file in files for line in file["charges"]) == bill["total"]
    return bill


def main():
    skip_unless_disk_has(gib=2)
    with running_server():
        check_largest_file()
        build_history()
        check_many_names()
        today = call("POST", "/skip", {"days": 0})["today"]
        bill = check_reports(today)

    with running_server() as server:
        assert call("GET", f"/bill?through={today}") == bill
        stop_cleanly(server)


main()
