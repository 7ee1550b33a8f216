#!/usr/bin/env python3
"""Uploads the largest catalog to the largest chain, with as many kinds of equipment as can be."""
from harness import call, full_id, largest_changes, log_in_as_owner, start

RESTAURANTS = 5000


def kinds(first, count):
    return [full_id("e", number) for number in range(first, first + count)]


def upload(status, declared=()):
    batch = {"title": "All", "changes": changes, "new_equipment": declared}
    return call("POST", "/batches", batch, status)


changes = largest_changes()
items = [change for change in changes if change["op"] == "put_item"]
for number, item in enumerate(items):
    item["requires"] = kinds(10 * number, 10)
needs = sorted((kind, item["id"]) for item in items for kind in item["requires"])
entries = [{"equipment": kind, "item": item} for kind, item in needs]

server = start()
try:
    log_in_as_owner()
    assert upload(422)["unknown_equipment"] == entries[:100]

    # The last 999 restaurants have all but 50 of the kinds that are needed.
    missing = kinds(0, 50)
    for number in range(RESTAURANTS):
        details = {"name": "R", "equipment": kinds(50 * (RESTAURANTS - number), 50), "excluded": []}
        call("PUT", f"/restaurants/r{number:04}", details, 201)
    assert upload(422)["unknown_equipment"] == [it for it in entries if it["equipment"] in missing]
    upload(201, missing)
finally:
    server.kill()
