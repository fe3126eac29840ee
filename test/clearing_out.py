#!/usr/bin/env python3
"""Deletes many files from many callers at once, while others keep uploading, and calling
the other routes.

An upload waits while deleted files are being freed. FILES and CALLERS set how many there are.
"""
import json
import multiprocessing
import os
import time

from harness import call, in_parallel, listed_files, running_server, send

FILES = int(os.environ.get("FILES", 100_000))
CALLERS = int(os.environ.get("CALLERS", 16))


def store(_):
    return call("POST", "/files?name=old", b"hello", 201)["id"]


def delete(id):
    call("DELETE", f"/files/{id}", status=204)


def upload_until(is_done, contents):
    """Returns the ids of the uploads that got 201."""
    ids, longest = [], 0
    while not is_done():
        began = time.monotonic()
        reply = send("POST", "/files?name=new", contents)
        body, waited = json.load(reply), time.monotonic() - began
        assert reply.status == 201 or (reply.status == 503 and waited >= 20), (reply.status, body, waited)
        if reply.status == 201:
            ids.append(body["id"])
        longest = max(longest, waited)
    print(f"{len(ids)} uploads were accepted, and the longest wait was {longest:.1f} s")
    return ids


def call_the_rest_until(is_done, id):
    """Every other route has to give its usual answer. Returns no new ids."""
    reports = [(method, report + part, body)
               for method, report, body in [("GET", "/bill", None), ("GET", "/hindsight", None), ("POST", "/replay", {})]
               for part in ("", "/files", f"/files/{id}")]
    while not is_done():
        call("POST", "/skip", {"days": 1})
        assert call("GET", f"/files/{id}/contents") == b"hello"
        call("PATCH", f"/files/{id}", {"name": str(time.monotonic())})
        for path in "/prices", "/rules":
            call("PUT", path, call("GET", path))
        for request in [("GET", "/files"), ("GET", f"/files/{id}"), *reports]:
            call(*request)
        time.sleep(1)
    return []


def main():
    with running_server():
        # Threads would be too slow to get ahead of the server.
        with multiprocessing.get_context("fork").Pool(CALLERS) as callers:
            kept = store(0)
            deleting = callers.map_async(delete, callers.map(store, range(FILES)))
            accepted = in_parallel(lambda work: work(), [
                lambda: upload_until(deleting.ready, b"hello"),
                lambda: upload_until(deleting.ready, bytes(1 << 20)),
                lambda: call_the_rest_until(deleting.ready, kept)])
            deleting.get()
        listed = [file["id"] for file in listed_files("/files", limit=200)]
        assert sorted(listed) == sorted(sum(accepted, [kept]))


main()
