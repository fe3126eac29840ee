#!/usr/bin/env python3
"""Deletes many files from many callers at once, while one more keeps uploading.

An upload waits while deleted files are being freed. FILES and CALLERS set how many there are.
"""
import json
import multiprocessing
import os
import time

from harness import call, send, start

FILES = int(os.environ.get("FILES", 100_000))
CALLERS = int(os.environ.get("CALLERS", 16))


def store(_):
    return call("POST", "/files?name=old", b"hello", 201)["id"]


def delete(id):
    call("DELETE", f"/files/{id}", status=204)


def upload_until(is_done):
    """Returns the ids of the uploads that got 201."""
    ids, longest = [], 0
    while not is_done():
        began = time.monotonic()
        reply = send("POST", "/files?name=new", b"hello")
        body, waited = json.load(reply), time.monotonic() - began
        assert reply.status == 201 or (reply.status == 503 and waited >= 20), (reply.status, body, waited)
        if reply.status == 201:
            ids.append(body["id"])
        longest = max(longest, waited)
    print(f"{len(ids)} uploads were accepted, and the longest wait was {longest:.1f} s")
    return ids


def listed():
    ids, cursor = [], ""
    while cursor is not None:
        page = call("GET", f"/files?limit=200&cursor={cursor}")
        ids += [file["id"] for file in page["files"]]
        cursor = page["next"]
    return ids


def main():
    server = start()
    try:
        # Threads would be too slow to get ahead of the server.
        with multiprocessing.get_context("fork").Pool(CALLERS) as callers:
            deleting = callers.map_async(delete, callers.map(store, range(FILES)))
            accepted = upload_until(deleting.ready)
            deleting.get()
        assert sorted(listed()) == sorted(accepted)
    finally:
        server.kill()
        server.wait()


main()
