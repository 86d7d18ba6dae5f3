#!/usr/bin/env python3
"""Withdraws a new revision of each part of the deepest warning, and then has them all await renewal.

It takes two minutes, so the gate leaves it out. After `stet build`, run it from the project's top:
DATA=$(mktemp -d) PORT=8099 PROGRAM=tmp/main kit/bin/with-database slow/longest_queue.py
"""
import sys
from concurrent.futures import ThreadPoolExecutor
from datetime import datetime, timedelta, timezone
from pathlib import Path

sys.path.insert(0, str(Path(__file__).resolve().parent.parent / "test"))
from driver import ADMIN, MAX_FRAGMENTS, all_items, call, period_until, promptly, publish, run


def longest_queue(team):
    def revise_and_withdraw(name):
        promptly(call, team.writer, "POST", f"/fragments/{name}/revisions", {"text": "500 V"}, 201)
        promptly(call, team.writer, "POST", f"/fragments/{name}/revisions/2/withdrawal", None, 201)

    names = team.add_deepest_warning()
    root = names[0]
    with ThreadPoolExecutor(4) as pool:
        list(pool.map(revise_and_withdraw, names))

    published = promptly(publish, root)
    assert published["text"] == "50 V"
    assert [used["number"] for used in published["revisions"]] == [1] * MAX_FRAGMENTS
    assert promptly(call, ADMIN, "GET", f"/fragments/{root}/outdated")["items"] == []
    assert all_items("/review-queue") == []

    yesterday = datetime.now(timezone.utc).date() - timedelta(days=1)
    team.authorize(team.reviewer_id, period_until(str(yesterday)))
    queue = all_items("/review-queue")
    assert sorted(item["fragment"] for item in queue) == sorted(names)
    assert {(item["number"], item["in_warning"], item["need"]) for item in queue} == {(1, True, "renewal")}


run(longest_queue)
