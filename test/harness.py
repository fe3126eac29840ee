"""Starts the built server and calls it, for the scripts."""
import http.client
import json
import os
import shutil
import subprocess
import sys
import threading
import time
from concurrent.futures import ThreadPoolExecutor
from contextlib import contextmanager
from urllib.parse import urlencode

TOKEN = "a-token-for-this-script"
MIB = 1 << 20
GIB = 1 << 30
local = threading.local()

DEAREST = {"classes": [{"name": "first", "rent_per_kib_day": 1_000_000}] + [
    {"name": f"class {i}", "rent_per_kib_day": 1_000_000 >> i, "retrieval_per_kib": i * 8_000_000,
     "retrieval_per_file": 1_000_000_000, "min_days": i * 10}
    for i in range(1, 16)]}


@contextmanager
def running_server(**more_settings):
    """Yields the server's process, and at the end kills it unless it has stopped. Its data stays."""
    settings = dict(os.environ, OWNER_TOKEN=TOKEN, ALLOW_SKIP="true", **more_settings)
    with open("server.log", "a") as log:
        server = subprocess.Popen([os.environ["PROGRAM"]], env=settings, stdout=subprocess.PIPE, stderr=log)
    try:
        assert server.stdout.readline(), "the server didn't start"
        local.connection = None
        yield server
    finally:
        server.kill()
        server.wait()


def stop_cleanly(server):
    server.terminate()
    assert server.wait(30) == 0


def skip_unless_disk_has(gib):
    """Ends the script, as one that's skipped, if the disk has less than that free."""
    if shutil.disk_usage(".").free < gib * GIB:
        with open(os.environ["SKIP_FILE"], "w") as reason:
            reason.write(f"this needs {gib} GiB of free disk")
        sys.exit(0)


def avoid_midnight(seconds):
    """Waits for the new day if it's that near, since it would add a day's rent to exact figures."""
    left = 86_400 - time.time() % 86_400
    if left < seconds:
        time.sleep(left + 1)


def connect():
    return http.client.HTTPConnection("127.0.0.1", int(os.environ["PORT"]), timeout=120)


def send(method, path, body=None, headers={}):
    if getattr(local, "connection", None) is None:
        local.connection = connect()
    local.connection.request(method, path, body, {"authorization": f"Bearer {TOKEN}", **headers})
    return local.connection.getresponse()


def call(method, path, body=None, status=200):
    if isinstance(body, dict):
        reply = send(method, path, json.dumps(body), {"content-type": "application/json"})
    else:
        reply = send(method, path, body)
    contents = reply.read()
    assert reply.status == status, (method, path, reply.status, contents)
    return json.loads(contents) if reply.getheader("content-type") == "application/json" else contents


def listed_files(path, **query):
    """Yields the files of every page of a list."""
    cursor = ""
    while cursor is not None:
        page = call("GET", f"{path}?{urlencode({**query, 'cursor': cursor})}")
        yield from page["files"]
        cursor = page["next"]


def upload_largest(block):
    """Uploads 1 GiB that repeats the block, and returns the file's details."""
    blocks = (block for _ in range(GIB // len(block)))
    reply = send("POST", "/files?name=largest", blocks, {"content-length": str(GIB)})
    assert reply.status == 201, reply.read()
    return json.load(reply)


def in_parallel(work, items):
    with ThreadPoolExecutor(16) as pool:
        results = list(pool.map(work, items))
    local.connection = None  # It may have been closed as idle.
    return results
