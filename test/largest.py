#!/usr/bin/env python3
"""Runs the largest catalog through the built server, and checks that it outlasts a kill.

Its arguments are the number of restaurants, and how many of them have the most exclusions.
"""
import sys

from harness import (GROUPS_EACH, MEALS, SAUCES, Server, call, full_id, put_setup, restaurant_id,
                     starting_cents, upload_largest)

RESTAURANTS, WITH_MOST_EXCLUSIONS = map(int, sys.argv[1:] or (200, 20))


def exclusions(number):
    """Restaurant 0 lacks the cheapest sauces, which makes many of its prices wrong."""
    if number == 0:
        return [full_id("s", sauce) for sauce in range(90)]
    if number <= WITH_MOST_EXCLUSIONS:
        return [full_id("m", (number + meal) % MEALS) for meal in range(2000)]
    return []


with Server() as server:
    for number in range(RESTAURANTS):
        put_setup(restaurant_id(number), 201, excluded=exclusions(number))
    assert call("GET", "/restaurants?limit=200")["restaurants"]

    batch = upload_largest()
    assert len(call("GET", f"{batch}/catalog")["items"]) == SAUCES + MEALS
    report = call("GET", f"{batch}/report?limit=200")["restaurants"]
    assert [entry["restaurant"] for entry in report if not entry["passes"]] == ["r0000"]
    problems = call("GET", f"{batch}/report/r0000")["problems"]
    assert len(problems) == 100 and len(problems[0]["taps"]) == 1 + 9 * GROUPS_EACH
    assert sum(tap["cents"] for tap in problems[0]["taps"]) == problems[0]["cheapest_cents"]

    outcome = call("POST", f"{batch}/commit")
    assert len(outcome["committed"]) == RESTAURANTS - 1 and len(outcome["held"]) == 1
    assert len(put_setup("r0001", 409, excluded=exclusions(0))["problems"]) == 100
    put_setup("r0001")

    server.kill_and_restart()
    listed = call("GET", "/restaurants/r0001/menu")["menu"]["listed"]
    assert [entry["starting_cents"] for entry in listed] == [starting_cents(n) for n in range(MEALS)]
    call("GET", "/restaurants/r0000/menu", status=404)
    one_more = [{"op": "put_item", "id": "extra", "name": "Extra"}]
    call("POST", "/batches", {"title": "Too much", "changes": one_more}, 422)

    server.stop_cleanly()
