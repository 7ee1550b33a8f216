#!/usr/bin/env python3
"""Runs the largest catalog through restaurants that all have a markup, from 1 to 100 percent.

Its argument is the number of restaurants.
"""
import sys

from harness import (GROUPS, MEALS, Server, call, full_id, groups_in, put_setup, restaurant_id,
                     sauces_in, upload_largest)

RESTAURANTS, = map(int, sys.argv[1:] or (100,))


def put(number, excluded=(), status=200):
    return put_setup(restaurant_id(number), status, excluded=excluded, markup_percent=1 + number % 100)


def plus_seven_percent(cents):
    return (cents * 107 + 50) // 100


with Server():
    for number in range(RESTAURANTS):
        put(number, status=201)

    # Each meal is advertised, and its cheapest order has 181 amounts to round.
    batch = upload_largest()
    assert all(row["passes"] for row in call("GET", f"{batch}/report?limit=200")["restaurants"])
    assert len(call("POST", f"{batch}/commit")["committed"]) == RESTAURANTS

    put(6, [full_id("z", number) for number in range(2000)])
    by_group = [sum(map(plus_seven_percent, sorted(sauces_in(group))[:9])) for group in range(GROUPS)]
    expected = [535 + sum(by_group[group] for group in groups_in(meal)) for meal in range(MEALS)]
    assert [it["starting_cents"] for it in call("GET", "/restaurants/r0006/menu")["menu"]["listed"]] == expected

    problems = put(6, [full_id("s", sauce) for sauce in range(90)], 409)["problems"]
    assert len(problems) == 100
    assert all(sum(tap["cents"] for tap in it["taps"]) == it["cheapest_cents"] for it in problems)
