#!/usr/bin/env python3
"""Commits the largest catalog to restaurants with no entries, with 200 each, and at every limit.

Its argument is the number of restaurants.
"""
import sys
import time

from harness import (GROUPS, MEALS, Server, call, full_id, largest_changes, put_setup,
                     restaurant_id, sauces_in, starting_cents, upload, upload_largest)

RESTAURANTS, = map(int, sys.argv[1:] or (40,))
MOST_CENTS = 100_000_000
MOST_EXCLUSIONS = [full_id("z", number) for number in range(2000)]


def entries(number, prices, extras, defaults):
    """Each restaurant's are different. An extra is for a sauce that no cheapest order has."""
    meals = [(number + step) % MEALS for step in range(prices)]
    groups = [(number + step) % GROUPS for step in range(1000)]
    return {
        "prices": [{"item": full_id("m", meal), "price_cents": 501 + number,
                    "advertised_cents": starting_cents(meal) + 1 + number} for meal in meals],
        "extras": [{"group": full_id("g", group), "item": full_id("s", max(sauces_in(group))),
                    "extra_cents": MOST_CENTS - number} for group in groups[:extras]],
        "defaults": [{"group": full_id("g", group),
                      "items": [full_id("s", sauce) for sauce in sauces_in(group)]}
                     for group in groups[:defaults]],
    }


def put(number, local, excluded=(), status=200):
    return put_setup(restaurant_id(number), status, name="\N{HAMBURGER}" * 80, excluded=excluded, local=local)


def reopen(number, local, excluded=()):
    """A restaurant with no menu takes its setup at once, since there's nothing to check."""
    call("DELETE", f"/restaurants/r{number:04}", status=204)
    put(number, local, excluded, 201)


def timed_commit():
    began = time.monotonic()
    assert len(call("POST", f"{batch}/commit")["committed"]) == RESTAURANTS
    return time.monotonic() - began


with Server() as server:
    for number in range(RESTAURANTS):
        put(number, {}, status=201)
    batch = upload_largest()
    with_none = timed_commit()

    for number in range(RESTAURANTS):
        reopen(number, entries(number, 70, 70, 60))
    with_entries = timed_commit()
    if RESTAURANTS == 5000:  # A small chain's commit is too short to time beside other scripts.
        assert with_entries <= 2 * with_none
    listed = call("GET", "/restaurants/r0000/menu")["menu"]["listed"]
    assert [it["starting_cents"] for it in listed] == [starting_cents(n) + (n < 70) for n in range(MEALS)]

    for number in range(RESTAURANTS):
        reopen(number, entries(number, 0, 900, 100), MOST_EXCLUSIONS)
    timed_commit()

    # This is the longest setup that there can be, and all of its entries are idle.
    longest = {"prices": [],
               "extras": [{"group": full_id("g", 0), "item": item, "extra_cents": MOST_CENTS}
                          for item in MOST_EXCLUSIONS[:995]],
               "defaults": [{"group": id, "items": MOST_EXCLUSIONS[:200]} for id in MOST_EXCLUSIONS[:5]]}
    assert len(put(1, longest, MOST_EXCLUSIONS)["idle"]) == 1000

    # Each group's dearest sauce goes up, which masks every extra that isn't idle.
    dearer = [change for change in largest_changes() if change["op"] == "put_group"]
    for group in dearer:
        max(group["options"], key=lambda option: option["extra_cents"])["extra_cents"] += 1
    batch = upload(dearer)
    rows = call("GET", f"{batch}/report?limit=200")["restaurants"]
    assert rows.pop(1)["idle_count"] == 1000 and {row["masked_count"] for row in rows} == {900}
    assert len(call("GET", f"{batch}/report/r0000?skip=100")["masked"]) == 900

    server.kill_and_restart()
    assert call("GET", "/restaurants?limit=200")["restaurants"]
    assert call("GET", "/restaurants/r0001")["local"] == longest
    groups = call("GET", "/restaurants/r0000/menu")["menu"]["groups"]
    assert sum(len(group["defaults"]) for group in groups) == 1000
    assert sum(it["extra_cents"] == MOST_CENTS for group in groups for it in group["options"]) == 900
