#!/usr/bin/env python3
"""Runs the largest manuals that the limits allow, and a crowd of callers, through the built program."""
from concurrent.futures import ThreadPoolExecutor

from driver import (
    ADMIN, MAX_FRAGMENTS, MAX_MANUAL_BYTES, MAX_REVISION_BYTES, call, chain, include, publish, refusal, run,
)


def publish_while_others_write(team, manual):
    """A long publication and saves of unrelated fragments mustn't shut each other out."""
    with ThreadPoolExecutor(1) as pool:
        publishing, saved = pool.submit(publish, manual), 0
        while not publishing.done():
            team.add_fragment(f"unrelated-{saved}", "Hot!")
            saved += 1
        return publishing.result()


def deepest(team):
    """One chain that has the most fragments, with the longest names, and nearly the most bytes."""
    names, words = [f"{at:064}" for at in range(MAX_FRAGMENTS)], "x" * 732
    root, last = names[0], names[-1]
    team.add_manual(root, chain(names, "Hot!", words))
    assert not any(call(ADMIN, "GET", f"/manuals/{root}/problems").values())
    published = publish_while_others_write(team, root)
    assert published["text"] == words * (MAX_FRAGMENTS - 1) + "Hot!"
    assert len(published["revisions"]) == MAX_FRAGMENTS

    team.revise(last, include(root))
    outdated = call(ADMIN, "GET", f"/fragments/{last}/outdated")["items"]
    assert [item["manual"] for item in outdated] == [root]
    assert refusal(root)["problems"]["circular"] == names

    team.revise(last, include("one-too-many"))
    assert refusal(root)["code"] == "too_large"

    renamed = "z" * 64
    call(team.writer, "PUT", f"/manuals/{root}/name", {"name": renamed})
    assert call(ADMIN, "GET", f"/manuals/{renamed}/publications/1") == published
    assert call(ADMIN, "GET", f"/fragments/{last}/outdated")["items"] == [outdated[0] | {"manual": renamed}]


def longest(team):
    """The longest revision and the longest text, in a character that JSON needs six bytes for."""
    copies = include("filler") * (MAX_MANUAL_BYTES // MAX_REVISION_BYTES)
    team.add_manual("long", {"long": copies, "filler": "\x01" * MAX_REVISION_BYTES})
    assert not any(call(ADMIN, "GET", "/manuals/long/problems").values())
    assert publish("long")["text"] == "\x01" * MAX_MANUAL_BYTES

    team.revise("long", copies + ".")
    assert refusal("long")["code"] == "too_large"
    assert call(ADMIN, "GET", "/manuals/long/problems", None, 409) == refusal("long")


def densest(team):
    """Nearly the most bytes, all of them different inclusions, and then all in one loop."""
    names = [str(at) for at in range(1420)]
    fragments = {name: "".join(map(include, names[at + 1:])) or "." for at, name in enumerate(names)}
    team.add_manual("0", fragments)
    assert call(ADMIN, "GET", "/manuals/0/problems", None, 409) == refusal("0")
    assert "text would have" in refusal("0")["error"]

    team.revise(names[-1], include("0"))
    assert sorted(refusal("0")["problems"]["circular"], key=int) == names


def busiest(team):
    """Many callers revise one fragment at once, and then publish one manual at once."""
    team.add_manual("busy", {"busy": "Hot!"})
    with ThreadPoolExecutor(16) as pool:
        def numbers(token, path, body):
            replies = pool.map(lambda _: call(token, "POST", path, body, 201), range(32))
            return sorted(reply["number"] for reply in replies)

        assert numbers(team.writer, "/fragments/busy/revisions", {"text": "Hotter!"}) == list(range(2, 34))
        team.approve("busy", 33)
        assert numbers(ADMIN, "/manuals/busy/publications", None) == list(range(1, 33))


run(longest, densest, deepest, busiest)
