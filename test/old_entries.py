#!/usr/bin/env python3
"""Starts on data that was saved before there were markups, where a restaurant has entries."""
from harness import call, log_in_as_owner, restore, start

replies = restore("before_markup")

server = start()
try:
    log_in_as_owner()
    for path, reply in replies.items():
        assert call("GET", path) == reply, path

    details = {"name": "Air", "equipment": ["fryer"], "excluded": [], "markup_percent": 10}
    assert call("PUT", "/restaurants/air", details) == {**replies["/restaurants/air"], "markup_percent": 10}
    menu = call("GET", "/restaurants/air/menu")["menu"]
    assert [(it["item"], it["starting_cents"]) for it in menu["listed"]] == [("fries", 250), ("meal", 879)]
    assert [it["extra_cents"] for it in menu["groups"][0]["options"]] == [0, 60, 83]
finally:
    server.kill()
