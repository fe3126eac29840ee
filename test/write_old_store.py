"""Writes a store, and the bills sent for it, for src/upgrades.tests to hold later versions to.

Never replace a store that's committed. To pin a new kind of charge, add a store beside it:

    PROGRAM=tmp/main PORT=8080 python3 test/write_old_store.py test/old_stores/NAME
"""
import os
import sys

from harness import call, running_server, send, stop_cleanly


def price_list(*classes):
    fields = "name", "rent_per_kib_day", "retrieval_per_kib", "retrieval_per_file", "min_days", "delay_hours"
    return {"classes": [dict(zip(fields, terms)) for terms in classes]}


PRICE_LISTS = {
    "standard": None,
    # Only the time to collect a file keeps it from moving, after a delay of whole days and of part of one.
    "tape": price_list(("hot", 9), ("tape", 0, 0, 0, 0, 24)),
    "vault": price_list(("hot", 7), ("shelf", 3, 5, 1, 0, 1), ("vault", 1, 40, 2, 4, 49)),
    # Extra rent equals a fee exactly. Two classes fall due during a minimum stay, and one is passed over.
    "ladder": price_list(("ssd", 12), ("disk", 10, 0, 4, 8), ("slow", 5, 60, 7, 6), ("deep", 2, 120, 0, 15)),
}

# Each price list gets one of each of these files, with its size and what's done to it on which days.
LIVES = {
    "idle": (5, {}),
    "used": (1025, {1: "get", 20: "get", 50: "get", 51: "get", 700: "get", 701: "get", 704: "get"}),
    "deleted": (0, {45: "delete"}),
    "marked": (1024, {2: "mark", 60: "get", 300: "unmark", 800: "delete"}),
    "instant": (3000, {0: "mark", 150: "get"}),
}

# The lists of rules that are set on each day, as a class, idle days, a prefix and a least size.
RULES = {
    0: [[("archive", 0, "standard-used", 0), ("cold", 7, "", 1025), ("slow", 1, "ladder-", 0), ("vault", 5, "", 0)]],
    # The first of these is never in force, and the second is removed during some minimum stays.
    10: [[("archive", 0, "", 0)], [("cool", 12, "standard-", 0), ("deep", 0, "", 6), ("cold", 20, "Standard-", 0)]],
    20: [[("cold", 15, "", 5)]],
    30: [[]],
    100: [[("archive", 30, "", 0), ("disk", 0, "", 0)]],
}

# The renames on each day, as a file's prices, its life and its new name. Each takes it into a prefix or out of one.
RENAMES = {
    0: [("ladder", "deleted", "spared")],
    # The first file is renamed and renamed back, and the second has a new name only from tonight.
    5: [("standard", "deleted", "standard-used"), ("standard", "deleted", "standard-deleted"),
        ("standard", "idle", "standard-used too")],
    # This one is already in the archive, and stays there.
    8: [("standard", "used", "no longer matched")],
    # These are before a rule falls due, and just after.
    13: [("standard", "marked", "just in time")],
    14: [("standard", "deleted", "too late")],
}


def act(action, id):
    if action == "get":
        reply = send("GET", f"/files/{id}/contents")
        reply.read()
        assert reply.status in (200, 202)
    elif action == "delete":
        call("DELETE", f"/files/{id}", status=204)
    else:
        call("PATCH", f"/files/{id}", {"instant": action == "mark"})


def live():
    """Takes the files through 900 days, and yields each bill's path on the day to ask for it."""
    ids = {}
    for prices_name, prices in PRICE_LISTS.items():
        if prices:
            call("PUT", "/prices", prices)
        for life, (size, _) in LIVES.items():
            contents = (b"hello" * size)[:size]
            ids[prices_name, life] = call("POST", f"/files?name={prices_name}-{life}", contents, 201)["id"]

    dates = {}
    for day in sorted({10, 900}.union(RULES, RENAMES, *(actions for _, actions in LIVES.values()))):
        dates[day] = call("POST", "/skip", {"days": day - max(dates, default=0)})["today"]
        for (_, life), id in ids.items():
            if action := LIVES[life][1].get(day):
                act(action, id)

        for rules in RULES.get(day, []):
            fields = "class", "idle_days", "prefix", "min_size"
            call("PUT", "/rules", {"rules": [dict(zip(fields, rule)) for rule in rules]})

        for prices_name, life, name in RENAMES.get(day, []):
            call("PATCH", f"/files/{ids[prices_name, life]}", {"name": name})

        if day == 10:
            yield f"/bill/files/{ids['tape', 'idle']}?through={dates[10]}"
        if day == 60:
            yield f"/bill?from={dates[20]}&through={dates[60]}"

    yield f"/bill?through={dates[900]}"
    for id in ids.values():
        yield f"/bill/files/{id}?through={dates[900]}"
    call("POST", "/skip", {"days": 1})  # Every day that was billed is now past, whatever the clock says.


def main():
    os.environ["PROGRAM"] = os.path.abspath(os.environ["PROGRAM"])
    os.makedirs(sys.argv[1])
    os.chdir(sys.argv[1])
    with running_server() as server:
        with open("bills.txt", "w") as bills:
            for path in live():
                reply = send("GET", path)
                assert reply.status == 200
                print(path, reply.read().decode(), file=bills)
        stop_cleanly(server)

    os.remove("server.log")
    os.remove("data/state.room")  # This is only the reserve for a full disk, which a start makes again.


main()
