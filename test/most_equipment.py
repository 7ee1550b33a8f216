#!/usr/bin/env python3
"""Uploads the largest catalog to the largest chain, with as many kinds of equipment as can be."""
from harness import Server, call, full_id, largest_changes, put_setup, restaurant_id

RESTAURANTS = 5000


def kinds(first, count):
    return [full_id("e", number) for number in range(first, first + count)]


def try_upload(status, declared=()):
    batch = {"title": "All", "changes": changes, "new_equipment": declared}
    return call("POST", "/batches", batch, status)


changes = largest_changes()
items = [change for change in changes if change["op"] == "put_item"]
for number, item in enumerate(items):
    item["requires"] = kinds(10 * number, 10)
needs = sorted((kind, item["id"]) for item in items for kind in item["requires"])
entries = [{"equipment": kind, "item": item} for kind, item in needs]

with Server():
    assert try_upload(422)["unknown_equipment"] == entries[:100]

    # The last 999 restaurants have all but 50 of the kinds that are needed.
    missing = kinds(0, 50)
    for number in range(RESTAURANTS):
        put_setup(restaurant_id(number), 201, equipment=kinds(50 * (RESTAURANTS - number), 50))
    assert try_upload(422)["unknown_equipment"] == [it for it in entries if it["equipment"] in missing]
    try_upload(201, missing)
