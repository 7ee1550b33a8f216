#!/usr/bin/env python3
"""Starts on data that was saved before restaurants had entries, with a held restaurant and a draft.

before_entries/ has that data, and what the program that saved it replied at each path.
"""
from harness import Server, call, put_setup, restore

replies = restore("before_entries")

with Server():
    for path, reply in replies.items():
        assert call("GET", path) == reply, path

    local = {"prices": [{"item": "meal", "advertised_cents": 849}], "extras": [],
             "defaults": [{"group": "side", "items": ["salad"]}]}
    assert put_setup("air", name="Air", equipment=[], local=local)["local"] == local
    latest = replies["/restaurants/main"]["batch"]
    assert call("POST", f"/batches/{latest}/commit") == {"committed": ["air", "main"], "held": []}
