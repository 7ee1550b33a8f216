#!/usr/bin/env python3
"""Starts on data that was saved before there were markups, where a restaurant has entries.

before_markup/ has that data, and what the program that saved it replied at each path.
"""
from harness import Server, call, put_setup, restore

replies = restore("before_markup")

with Server():
    for path, reply in replies.items():
        assert call("GET", path) == reply, path

    saved = put_setup("air", name="Air", equipment=["fryer"], markup_percent=10)
    assert saved == {**replies["/restaurants/air"], "markup_percent": 10}
    menu = call("GET", "/restaurants/air/menu")["menu"]
    assert [(it["item"], it["starting_cents"]) for it in menu["listed"]] == [("fries", 250), ("meal", 879)]
    assert [it["extra_cents"] for it in menu["groups"][0]["options"]] == [0, 60, 83]
