#!/usr/bin/env python3
"""Has crowds of callers name, rename and publish manuals at once, on the built program."""
from concurrent.futures import ThreadPoolExecutor

from driver import ADMIN, call, run, send


def crowd(team, role, size):
    return [team.add_person(f"{role}-{at}", [role])[0] for at in range(size)]


def contested_names(team):
    """Each writer makes a manual of their own, and then all want one name, for it or a new one."""
    team.add_fragment("hot", "Hot!")
    writers = crowd(team, "writer", 12)
    with ThreadPoolExecutor(len(writers)) as pool:
        for turn in range(20):
            wanted = f"{turn:064}"

            def create(at):
                call(writers[at], "POST", "/manuals", {"name": f"m-{turn}-{at}", "root": "hot"}, 201)

            def ask(at):
                if at % 2:
                    return send(writers[at], "POST", "/manuals", {"name": wanted, "root": "hot"})
                return send(writers[at], "PUT", f"/manuals/m-{turn}-{at}/name", {"name": wanted})

            list(pool.map(create, range(len(writers))))
            replies = pool.map(ask, range(len(writers)))
            winners = [reply for _, reply in replies if reply.get("code") != "name_taken"]
            assert winners == [call(ADMIN, "GET", f"/manuals/{wanted}")], winners


def renamed_while_published(team):
    """During each rename, administrators publish by both the old name and the new."""
    team.add_manual("v0", {"v0": "Hot!"})
    admins, published = crowd(team, "admin", 4), []
    with ThreadPoolExecutor(len(admins)) as pool:
        for turn in range(50):
            attempts = [
                pool.submit(send, token, "POST", f"/manuals/v{turn + at % 2}/publications")
                for at, token in enumerate(admins)
            ]
            call(team.writer, "PUT", f"/manuals/v{turn}/name", {"name": f"v{turn + 1}"})
            replies = [attempt.result() for attempt in attempts]
            assert all(status in (201, 404) for status, _ in replies), replies
            published += [reply for status, reply in replies if status == 201]
            published.append(call(ADMIN, "POST", f"/manuals/v{turn + 1}/publications", None, 201))

    assert sorted(reply["number"] for reply in published) == list(range(1, len(published) + 1))
    for reply in published:
        assert reply.items() <= call(ADMIN, "GET", f"/manuals/v0/publications/{reply['number']}").items()


run(contested_names, renamed_while_published)
