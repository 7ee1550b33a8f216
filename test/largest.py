#!/usr/bin/env python3
"""Runs the largest catalog through the built server, and checks that it outlasts a kill.

Its arguments are the number of restaurants, and how many of them have the most exclusions.
"""
import http.client
import json
import os
import subprocess
import sys
import time

RESTAURANTS, WITH_MOST_EXCLUSIONS = map(int, sys.argv[1:] or (200, 20))
SAUCES, MEALS, GROUPS, OPTIONS_EACH, GROUPS_EACH = 1000, 4000, 5000, 10, 20


def full_id(prefix, number):
    return f"{prefix}{number:04}".ljust(64, "x")


def sauces_in(group):
    return [(group + step * 97) % SAUCES for step in range(OPTIONS_EACH)]


def groups_in(meal):
    return [(meal + step * 250) % GROUPS for step in range(GROUPS_EACH)]


def starting_cents(meal):
    return 500 + sum(sum(sorted(sauces_in(group))[:9]) for group in groups_in(meal))


EQUIPMENT = [full_id("e", number) for number in range(50)]


def largest_changes():
    item = {"op": "put_item", "name": "n" * 80, "requires": EQUIPMENT[:10]}
    changes = [{**item, "id": full_id("s", sauce)} for sauce in range(SAUCES)]
    for group in range(GROUPS):
        options = [{"item": full_id("s", n), "extra_cents": n} for n in sauces_in(group)]
        changes.append({"op": "put_group", "id": full_id("g", group), "name": "n" * 80,
                        "min": 9, "max": 10, "options": options})
    for meal in range(MEALS):
        changes.append({**item, "id": full_id("m", meal), "price_cents": 500,
                        "advertised_cents": starting_cents(meal),
                        "groups": [full_id("g", group) for group in groups_in(meal)]})
    return changes


def setup(number):
    """Restaurant 0 lacks the cheapest sauces, which makes many of its prices wrong."""
    excluded = [full_id("s", sauce) for sauce in range(90)] if number == 0 else []
    if 0 < number <= WITH_MOST_EXCLUSIONS:
        excluded = [full_id("m", (number + meal) % MEALS) for meal in range(2000)]
    return {"name": "R", "equipment": EQUIPMENT, "excluded": excluded}


def start():
    owner = {"OWNER_NAME": "olga", "OWNER_PASSWORD": "a long password"}
    started = subprocess.Popen([os.environ["PROGRAM"]], env={**os.environ, **owner},
                               stdout=subprocess.PIPE, stderr=open("server.log", "a"))
    assert started.stdout.readline(), "the server didn't start"
    return started


def call(method, path, body=None, status=200):
    connection = http.client.HTTPConnection("127.0.0.1", int(os.environ["PORT"]), timeout=300)
    sent = None if body is None else json.dumps(body)
    began = time.monotonic()
    connection.request(method, path, sent, headers)
    response = connection.getresponse()
    reply = response.read()
    if (took := time.monotonic() - began) > 0.05:
        print(f"{took:6.2f} s  {method} {path}, {len(sent or '')} bytes in, {len(reply)} out")
    assert response.status == status, (method, path, response.status, reply[:300])
    return json.loads(reply)


headers = {"content-type": "application/json"}
server = start()
try:
    token = call("POST", "/login", {"name": "olga", "password": "a long password"})["token"]
    headers["authorization"] = f"Bearer {token}"
    for number in range(RESTAURANTS):
        call("PUT", f"/restaurants/r{number:04}", setup(number), 201)
    assert call("GET", "/restaurants?limit=200")["restaurants"]

    batch = "/batches/" + call("POST", "/batches", {"title": "All", "changes": largest_changes()}, 201)["id"]
    assert len(call("GET", f"{batch}/catalog")["items"]) == SAUCES + MEALS
    report = call("GET", f"{batch}/report?limit=200")["restaurants"]
    assert [entry["restaurant"] for entry in report if not entry["passes"]] == ["r0000"]
    problems = call("GET", f"{batch}/report/r0000")["problems"]
    assert len(problems) == 100 and len(problems[0]["taps"]) == 1 + 9 * GROUPS_EACH
    assert sum(tap["cents"] for tap in problems[0]["taps"]) == problems[0]["cheapest_cents"]

    outcome = call("POST", f"{batch}/commit")
    assert len(outcome["committed"]) == RESTAURANTS - 1 and len(outcome["held"]) == 1
    assert len(call("PUT", "/restaurants/r0001", setup(0), 409)["problems"]) == 100
    call("PUT", "/restaurants/r0001", setup(RESTAURANTS))

    server.kill()
    server.wait()
    server = start()
    listed = call("GET", "/restaurants/r0001/menu")["menu"]["listed"]
    assert [entry["starting_cents"] for entry in listed] == [starting_cents(n) for n in range(MEALS)]
    call("GET", "/restaurants/r0000/menu", status=404)
    one_more = [{"op": "put_item", "id": "extra", "name": "Extra"}]
    call("POST", "/batches", {"title": "Too much", "changes": one_more}, 422)

    server.terminate()
    assert server.wait(30) == 0, "the server didn't stop cleanly"
finally:
    server.kill()
