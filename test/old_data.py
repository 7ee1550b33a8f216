#!/usr/bin/env python3
"""Starts on data that was saved before restaurants had entries, with a held restaurant and a draft.

before_entries/ has that data, and what the program that saved it replied at each path.
"""
import json
import pathlib
import zipfile

from harness import call, log_in_as_owner, start

saved = pathlib.Path(__file__).parent / "before_entries"
zipfile.ZipFile(saved / "data.zip").extractall("data")
replies = json.loads((saved / "replies.json").read_text())

server = start()
try:
    log_in_as_owner()
    for path, reply in replies.items():
        assert call("GET", path) == reply, path

    local = {"prices": [{"item": "meal", "advertised_cents": 849}], "extras": [],
             "defaults": [{"group": "side", "items": ["salad"]}]}
    details = {"name": "Air", "equipment": [], "excluded": [], "local": local}
    assert call("PUT", "/restaurants/air", details)["local"] == local
    latest = replies["/restaurants/main"]["batch"]
    assert call("POST", f"/batches/{latest}/commit") == {"committed": ["air", "main"], "held": []}
finally:
    server.kill()
