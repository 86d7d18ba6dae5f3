#!/usr/bin/env python3
"""Has administrators who also approve warnings publish at once, on the built program."""
import random
import time
from concurrent.futures import ThreadPoolExecutor
from contextlib import nullcontext
from threading import Lock

from driver import ADMIN, all_items, call, include, period_until, promptly, run, send


def publish_together(team, admins):
    """Each has approved one of the warnings, which all of the manuals include."""
    warnings = [f"hot-{at}" for at in range(len(admins))]
    for admin, name in zip(admins, warnings):
        team.add_fragment(name, "Hot", approver=admin)
    team.add_fragment("root", "".join(map(include, warnings)), is_warning=False, approver=admins[0])
    manuals = [f"m{at + 1}" for at in range(10 * len(admins))]
    for name in manuals:
        call(team.writer, "POST", "/manuals", {"name": name, "root": "root"}, 201)

    def publish_own(at):
        for name in manuals[10 * at:10 * at + 10]:
            assert call(admins[at], "POST", f"/manuals/{name}/publications", None, 201)["number"] == 1

    with ThreadPoolExecutor(len(admins)) as pool:
        promptly(lambda: list(pool.map(publish_own, range(len(admins)))))


def published_numbers():
    return [item["number"] for item in all_items("/manuals/m1/publications")]


def stop_busy_publisher(token, refusal, *removal):
    """The token publishes m1 on four connections, until the removal has it refused."""
    deadline = time.monotonic() + 30

    def keep_publishing():
        status = 201
        while status == 201 and time.monotonic() < deadline:
            status, _ = send(token, "POST", "/manuals/m1/publications")
        return status

    earlier = len(published_numbers())
    with ThreadPoolExecutor(4) as pool:
        endings = [pool.submit(keep_publishing) for _ in range(4)]
        while len(published_numbers()) < earlier + 8:
            assert not any(ending.done() for ending in endings)
        promptly(call, *removal)
        when_answered = published_numbers()
        assert [ending.result() for ending in endings] == [refusal] * 4

    assert published_numbers() == when_answered == list(range(1, len(when_answered) + 1))


def two_roles(team):
    admins = [team.add_person(f"both-{at}", ["reviewer", "admin"])[0] for at in range(8)]
    publish_together(team, admins)

    token, ninth = team.add_person("ninth", ["admin"])
    stop_busy_publisher(token, 401, admins[0], "DELETE", f"/accounts/{ninth}/token", None, 204)
    token = call(ADMIN, "POST", f"/accounts/{ninth}/token", None, 201)["token"]
    stop_busy_publisher(token, 403, admins[0], "PUT", f"/accounts/{ninth}/roles", {"roles": []})


def every_role(team):
    """People who hold every role write at random, to each other's accounts and to what they publish.

    A deadlock may take three requests or more, where src/races.tests only tries pairs.
    """
    roles = ["writer", "reviewer", "admin"]
    people = [team.add_person(f"all-{at}", roles) for at in range(6)]
    tokens = {account: token for token, account in people}
    for account, token in tokens.items():
        team.add_fragment(f"part-{account}", "Hot", approver=token)
    whole = "".join(include(f"part-{account}") for account in tokens)
    team.add_fragment("whole", whole, is_warning=False, approver=people[0][0])
    for account in tokens:
        call(team.writer, "POST", "/manuals", {"name": f"of-{account}", "root": "whole"}, 201)

    issuing = {account: Lock() for account in tokens}  # So that the token that's kept is the last.

    def act(seed):
        draw = random.Random(seed)
        me, other = draw.choice(list(tokens)), draw.choice(list(tokens))
        method, path, body = draw.choice([("POST", f"/manuals/of-{other}/publications", None)] * 5 + [
            ("PUT", f"/accounts/{other}/roles", {"roles": roles}),
            ("PUT", f"/accounts/{other}/authorization", {"periods": [period_until()] * 3}),
            ("POST", f"/accounts/{other}/token", None),
            ("POST", f"/fragments/part-{other}/revisions", {"text": "Hotter"}),
            ("PUT", f"/manuals/of-{other}/name", {"name": f"away-{other}"}),
        ])
        with issuing[other] if path.endswith("/token") else nullcontext():
            status, reply = send(tokens[me], method, path, body)
            if "token" in (reply or {}):
                tokens[other] = reply["token"]
        assert status < 500, (method, path, status, reply)

        # Publishing has to stay possible.
        if status == 201 and path.endswith("/revisions"):
            call(team.reviewer, "POST", f"{path}/{reply['number']}/rejection", {"reason": "No."}, 201)
        elif status == 200 and path.endswith("/name"):
            send(team.writer, "PUT", f"/manuals/away-{other}/name", {"name": f"of-{other}"})
        return status == 201 and path.endswith("/publications")

    with ThreadPoolExecutor(8) as pool:
        assert any(list(pool.map(act, range(600))))


run(two_roles, every_role)
