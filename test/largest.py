#!/usr/bin/env python3
"""Runs the largest catalog through the built server, and checks that it outlasts a kill.

Its arguments are the number of restaurants, and how many of them have the most exclusions.
"""
import sys

from harness import (EQUIPMENT, GROUPS_EACH, MEALS, SAUCES, call, full_id, largest_changes,
                     log_in_as_owner, start, starting_cents)

RESTAURANTS, WITH_MOST_EXCLUSIONS = map(int, sys.argv[1:] or (200, 20))


def setup(number):
    """Restaurant 0 lacks the cheapest sauces, which makes many of its prices wrong."""
    excluded = [full_id("s", sauce) for sauce in range(90)] if number == 0 else []
    if 0 < number <= WITH_MOST_EXCLUSIONS:
        excluded = [full_id("m", (number + meal) % MEALS) for meal in range(2000)]
    return {"name": "R", "equipment": EQUIPMENT, "excluded": excluded}


server = start()
try:
    log_in_as_owner()
    for number in range(RESTAURANTS):
        call("PUT", f"/restaurants/r{number:04}", setup(number), 201)
    assert call("GET", "/restaurants?limit=200")["restaurants"]

    batch = "/batches/" + call("POST", "/batches", {"title": "All", "changes": largest_changes()}, 201)["id"]
    assert len(call("GET", f"{batch}/catalog")["items"]) == SAUCES + MEALS
    report = call("GET", f"{batch}/report?limit=200")["restaurants"]
    assert [entry["restaurant"] for entry in report if not entry["passes"]] == ["r0000"]
    problems = call("GET", f"{batch}/report/r0000")["problems"]
    assert len(problems) == 100 and len(problems[0]["taps"]) == 1 + 9 * GROUPS_EACH
    assert sum(tap["cents"] for tap in problems[0]["taps"]) == problems[0]["cheapest_cents"]

    outcome = call("POST", f"{batch}/commit")
    assert len(outcome["committed"]) == RESTAURANTS - 1 and len(outcome["held"]) == 1
    assert len(call("PUT", "/restaurants/r0001", setup(0), 409)["problems"]) == 100
    call("PUT", "/restaurants/r0001", setup(RESTAURANTS))

    server.kill()
    server.wait()
    server = start()
    listed = call("GET", "/restaurants/r0001/menu")["menu"]["listed"]
    assert [entry["starting_cents"] for entry in listed] == [starting_cents(n) for n in range(MEALS)]
    call("GET", "/restaurants/r0000/menu", status=404)
    one_more = [{"op": "put_item", "id": "extra", "name": "Extra"}]
    call("POST", "/batches", {"title": "Too much", "changes": one_more}, 422)

    server.terminate()
    assert server.wait(30) == 0, "the server didn't stop cleanly"
finally:
    server.kill()
