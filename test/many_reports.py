#!/usr/bin/env python3
"""One kiosk asks for many reports at once, while the largest catalog is being committed."""
from concurrent.futures import ThreadPoolExecutor

from harness import Server, call, put_setup, restaurant_id, upload_largest

RESTAURANTS, ON_A_PAGE, AT_ONCE, REPORTS = 200, 20, 24, 300

with Server():
    for number in range(RESTAURANTS):
        put_setup(restaurant_id(number), 201)
    batch = upload_largest()
    login = {"name": "kiosk", "password": "another password"}
    call("POST", "/accounts", {**login, "role": "viewer"}, 201)
    kiosk = call("POST", "/login", login)["token"]

    pool = ThreadPoolExecutor(AT_ONCE)
    path = f"{batch}/report?limit={ON_A_PAGE}"
    reports = [pool.submit(call, "GET", path, token=kiosk) for _ in range(REPORTS)]
    assert len(call("GET", path)["restaurants"]) == ON_A_PAGE
    assert len(call("POST", f"{batch}/commit")["committed"]) == RESTAURANTS
    checked = sum(len(report.result()["restaurants"]) for report in reports if report.done())
    pool.shutdown(wait=False, cancel_futures=True)

    # Counting work and not seconds gives the same answer on a slow machine.
    assert checked < 5 * RESTAURANTS, f"the kiosk had {checked} checks to the commit's {RESTAURANTS}"
