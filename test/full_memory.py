#!/usr/bin/env python3
"""Fills the built server's memory with small files, which must all still come back.

MEMORY is the server's limit. slow/full_size.sh runs this with a larger one.

Run it as the gate does, by `stet test --thorough --scripts`. Without `--thorough`, it gets a development
build, whose code alone takes 7 MB of the limit. That one warns at its start that reads may get 503, and some do.
"""
import json
import os
import threading

from harness import avoid_midnight, call, in_parallel, listed_files, running_server, send

MEMORY = os.environ.get("MEMORY", "48M")


def fill():
    """Uploads files until one gets 507, and returns the ids of those that were accepted."""
    ids, is_full = [], threading.Event()

    def keep_uploading(_):
        while not is_full.is_set():
            reply = send("POST", "/files?name=a", b"hello")
            body = json.load(reply)
            assert reply.status in (201, 507), (reply.status, body)
            if reply.status == 201:
                ids.append(body["id"])
            else:
                is_full.set()

    in_parallel(keep_uploading, range(16))
    return ids


def download(id):
    """Returns whether the use was saved."""
    reply = send("GET", f"/files/{id}/contents")
    contents = reply.read()
    assert (reply.status, contents) == (200, b"hello"), (reply.status, contents)
    assert reply.getheader("use-saved") in (None, "false")
    return reply.getheader("use-saved") is None


def days_last_used():
    return {file["id"]: file["last_used"] for file in listed_files("/files")}


def check_next_day(ids):
    """Returns the number of uses that weren't saved."""
    before = days_last_used()
    today = call("POST", "/skip", {"days": 1})["today"]
    are_saved = in_parallel(download, ids)
    assert days_last_used() == {id: today if is_saved else before[id] for id, is_saved in zip(ids, are_saved)}
    return are_saved.count(False)


def main():
    avoid_midnight(120)
    with running_server(STET_MEMORY=MEMORY):
        ids = fill()

        # A use takes less room than an upload, so the first days' may all be saved.
        unsaved = []
        while len(unsaved) < 2 or unsaved[-1] == 0:
            assert len(unsaved) < 30, "there was room for every use"
            unsaved.append(check_next_day(ids))

        print(f"{len(ids)} files, and {unsaved} uses that weren't saved")
        assert call("GET", "/bill")["total"] == 20 * (1 + len(unsaved)) * len(ids)

    with running_server(STET_MEMORY="1G"):
        assert all(in_parallel(download, ids[:1000]))


main()
