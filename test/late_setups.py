#!/usr/bin/env python3
"""Adds many restaurants while the largest catalog is being committed, and keeps writing."""
import time
from concurrent.futures import ThreadPoolExecutor

from harness import Server, call, put_setup, restaurant_id, upload_largest

EARLY, LATE = 300, 1500


def timed_put(number, excluded=()):
    began = time.monotonic()
    put_setup(restaurant_id(number), 200 if excluded else 201, excluded=excluded)
    return time.monotonic() - began


with Server():
    for number in range(EARLY):
        timed_put(number)
    batch = upload_largest()

    began = time.monotonic()
    commit = ThreadPoolExecutor().submit(call, "POST", f"{batch}/commit")
    waits = [timed_put(number) for number in range(EARLY, EARLY + LATE)]

    # A steady stream of new setups mustn't keep the commit from ever landing.
    while not commit.done():
        waits.append(timed_put(len(waits) % EARLY, [f"item{len(waits)}"]))
        time.sleep(0.2)

    took = time.monotonic() - began
    outcome = commit.result()
    in_time = max(EARLY, len(outcome["committed"]))  # On a slow disk, it lands before the last.
    assert outcome == {"committed": [restaurant_id(number) for number in range(in_time)], "held": []}
    assert max(waits) < took / 4, f"a write waited {max(waits):.1f} s of the commit's {took:.1f} s"
