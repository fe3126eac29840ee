#!/usr/bin/env python3
"""Runs up charges of over 2^63 - 1 on one file, which takes the largest file and the built server."""
import shutil
from contextlib import contextmanager
from datetime import date, timedelta

from harness import MIB, avoid_midnight, call, running_server, skip_unless_disk_has, upload_largest

PRICES = {"classes": [
    {"name": "hot", "rent_per_kib_day": 1_000_000},
    {"name": "cold", "rent_per_kib_day": 999_999, "retrieval_per_kib": 1_000_000_000, "min_days": 3650}]}
RULES = {"rules": [{"class": "cold", "idle_days": 0}]}


@contextmanager
def new_store():
    avoid_midnight(60)
    try:
        with running_server(DATA="data"):
            yield
    finally:
        shutil.rmtree("data")


def use_largest_file_daily():
    """Returns the file's id, and a function from a day of its life to the date."""
    file = upload_largest(bytes(MIB))
    for turn in range(1892):
        call("POST", "/skip", {"days": 1})
        call("PATCH", f"/files/{file['id']}", {"instant": turn % 2 == 0})

    return file["id"], lambda day: date.fromisoformat(file["uploaded"]) + timedelta(day)


def is_too_large(method, path, body=None):
    return call(method, path, body, 422)["error"] == "total_too_large"


def totals(id, dates):
    bills = [call("GET", f"/bill?{dates}"), call("GET", f"/bill/files/{id}?{dates}")]
    return {bill["total"] for bill in bills + call("GET", f"/bill/files?{dates}")["files"]}


def check_bills():
    call("PUT", "/prices", PRICES)
    call("PUT", "/rules", RULES)
    id, day = use_largest_file_daily()
    for report in "/bill", "/hindsight":
        for part in "", "/files", f"/files/{id}":
            assert is_too_large("GET", report + part)

    assert totals(id, f"through={day(0)}") == {1_048_576_000_000}
    assert totals(id, f"through={day(1891)}") == {9_220_279_865_547_161_600}
    assert totals(id, f"from={day(1892)}") == {4_875_874_572_697_600}

    call("DELETE", f"/files/{id}", status=204)
    call("POST", "/skip", {"days": 1})
    assert totals(id, f"from={day(1893)}") == {0}


def check_replays():
    id, _ = use_largest_file_daily()
    for part in "", "/files", f"/files/{id}":
        assert is_too_large("POST", "/replay" + part, {**PRICES, **RULES})
    assert call("GET", "/bill")["total"] == 39_699_087_360


def check_pages():
    """Only the page that the costly file is on is refused."""
    call("PUT", "/prices", PRICES)
    call("PUT", "/rules", RULES)
    small = call("POST", "/files?name=small", b"hello", 201)["id"]
    use_largest_file_daily()
    for method, report, body in ("GET", "/bill", None), ("GET", "/hindsight", None), ("POST", "/replay", {}):
        page = call(method, f"{report}/files?limit=1", body)
        assert page["files"] == [call(method, f"{report}/files/{small}", body)]
        assert is_too_large(method, f"{report}/files?limit=1&cursor={page['next']}", body)
        assert is_too_large(method, f"{report}/files?limit=2", body)


def main():
    skip_unless_disk_has(gib=3)  # largest.py runs beside this.
    for check in check_bills, check_replays, check_pages:
        with new_store():
            check()


main()
