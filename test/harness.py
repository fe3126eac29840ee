"""Starts the built server and calls it, for the scripts."""
import http.client
import json
import os
import subprocess
import threading
import time
from concurrent.futures import ThreadPoolExecutor

TOKEN = "a-token-for-this-script"
local = threading.local()

DEAREST = {"classes": [{"name": "first", "rent_per_kib_day": 1_000_000}] + [
    {"name": f"class {i}", "rent_per_kib_day": 1_000_000 >> i, "retrieval_per_kib": i * 8_000_000,
     "retrieval_per_file": 1_000_000_000, "min_days": i * 10}
    for i in range(1, 16)]}


def start(**more_settings):
    settings = dict(os.environ, OWNER_TOKEN=TOKEN, ALLOW_SKIP="true", **more_settings)
    with open("server.log", "a") as log:
        server = subprocess.Popen([os.environ["PROGRAM"]], env=settings, stdout=subprocess.PIPE, stderr=log)
    assert server.stdout.readline(), "the server didn't start"
    local.connection = None
    return server


def avoid_midnight(seconds):
    """Waits for the new day if it's that near, since it would add a day's rent to exact figures."""
    left = 86_400 - time.time() % 86_400
    if left < seconds:
        time.sleep(left + 1)


def connect():
    return http.client.HTTPConnection("127.0.0.1", int(os.environ["PORT"]), timeout=120)


def send(method, path, body=None, headers={}):
    if getattr(local, "connection", None) is None:
        local.connection = connect()
    local.connection.request(method, path, body, {"authorization": f"Bearer {TOKEN}", **headers})
    return local.connection.getresponse()


def call(method, path, body=None, status=200):
    if isinstance(body, dict):
        reply = send(method, path, json.dumps(body), {"content-type": "application/json"})
    else:
        reply = send(method, path, body)
    contents = reply.read()
    assert reply.status == status, (method, path, reply.status, contents)
    return json.loads(contents) if reply.getheader("content-type") == "application/json" else contents


def in_parallel(work, items):
    with ThreadPoolExecutor(16) as pool:
        results = list(pool.map(work, items))
    local.connection = None  # It may have been closed as idle.
    return results
