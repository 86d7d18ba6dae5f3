#!/usr/bin/env python3
"""Runs the deepest warning that the limits allow through the built program."""
from driver import ADMIN, call, promptly, publish, refusal, run


def deepest_warning(team):
    names = team.add_deepest_warning()
    root, last = names[0], names[-1]
    assert promptly(publish, root)["text"] == "50 V"
    search = (ADMIN, "GET", f"/fragments/{root}/outdated")
    assert promptly(call, *search)["items"] == []

    promptly(call, team.writer, "POST", f"/fragments/{last}/revisions", {"text": "500 V"}, 201)
    outdated = promptly(call, *search)["items"]
    assert outdated == [{"manual": root, "publication": 1, "revision": 1, "is_superseded": False}]
    assert promptly(refusal, root)["problems"]["unauthorized_warnings"] == [last]


run(deepest_warning)
