#!/usr/bin/env python3
"""Runs the largest manuals that the limits allow, and a crowd of callers, through the built program."""
import http.client
import json
import os
import subprocess
import time
from concurrent.futures import ThreadPoolExecutor

ADMIN = "the-admin-token-for-this-script"
MAX_FRAGMENTS, MAX_REVISION_BYTES, MAX_MANUAL_BYTES = 10_000, 200_000, 8_000_000


def call(token, method, path, body=None, status=200):
    connection = http.client.HTTPConnection("127.0.0.1", int(os.environ["PORT"]), timeout=60)
    headers = {"authorization": f"Bearer {token}", "content-type": "application/json"}
    connection.request(method, path, None if body is None else json.dumps(body), headers)
    response = connection.getresponse()
    reply = response.read()
    connection.close()
    assert response.status == status, (method, path, response.status, reply[:300])
    return json.loads(reply) if reply else None


def wait_until_serving():
    for _ in range(300):
        try:
            return call(ADMIN, "GET", "/accounts")
        except ConnectionError:
            time.sleep(0.1)
    raise SystemExit("the server didn't start")


class Team:
    def __init__(self):
        self.writer, _ = self.add_person("writer")
        self.reviewer, reviewer_id = self.add_person("reviewer")
        always = {"periods": [{"first_day": "0001-01-01", "last_day": "9999-12-31"}]}
        call(ADMIN, "PUT", f"/accounts/{reviewer_id}/authorization", always, 204)

    def add_person(self, role):
        account = call(ADMIN, "POST", "/accounts", {"name": role, "roles": [role]}, 201)["id"]
        return call(ADMIN, "POST", f"/accounts/{account}/token", None, 201)["token"], account

    def approve(self, name, number):
        call(self.reviewer, "POST", f"/fragments/{name}/revisions/{number}/approvals", None, 201)

    def add_warning(self, name, text):
        call(self.writer, "POST", "/fragments", {"name": name, "is_warning": True, "text": text}, 201)
        self.approve(name, 1)

    def revise(self, name, text):
        saved = call(self.writer, "POST", f"/fragments/{name}/revisions", {"text": text}, 201)
        self.approve(name, saved["number"])

    def add_manual(self, root, fragments):
        with ThreadPoolExecutor(4) as pool:
            list(pool.map(self.add_warning, fragments.keys(), fragments.values()))
        call(self.writer, "POST", "/manuals", {"name": root, "root": root}, 201)


def include(name):
    return "{{" + name + "}}"


def publish(manual):
    number = call(ADMIN, "POST", f"/manuals/{manual}/publications", None, 201)["number"]
    return call(ADMIN, "GET", f"/manuals/{manual}/publications/{number}")


def refusal(manual):
    return call(ADMIN, "POST", f"/manuals/{manual}/publications", None, 409)


def publish_while_others_write(team, manual):
    """A long publication and saves of unrelated fragments mustn't shut each other out."""
    with ThreadPoolExecutor(1) as pool:
        publishing, saved = pool.submit(publish, manual), 0
        while not publishing.done():
            team.add_warning(f"unrelated-{saved}", "Hot!")
            saved += 1
        return publishing.result()


def deepest(team):
    """One chain that has the most fragments, with the longest names, and nearly the most bytes."""
    names, words = [f"{at:064}" for at in range(MAX_FRAGMENTS)], "x" * 732
    root, last = names[0], names[-1]
    chain = {outer: words + include(inner) for outer, inner in zip(names, names[1:])}
    team.add_manual(root, chain | {last: "Hot!"})
    published = publish_while_others_write(team, root)
    assert published["text"] == words * (MAX_FRAGMENTS - 1) + "Hot!"
    assert len(published["revisions"]) == MAX_FRAGMENTS

    team.revise(last, include(root))
    outdated = call(ADMIN, "GET", f"/fragments/{last}/outdated")["items"]
    assert [item["manual"] for item in outdated] == [root]
    assert refusal(root)["problems"]["circular"] == names

    team.revise(last, include("one-too-many"))
    assert refusal(root)["code"] == "too_large"


def longest(team):
    """The longest revision and the longest text, in a character that JSON needs six bytes for."""
    copies = include("filler") * (MAX_MANUAL_BYTES // MAX_REVISION_BYTES)
    team.add_manual("long", {"long": copies, "filler": "\x01" * MAX_REVISION_BYTES})
    assert publish("long")["text"] == "\x01" * MAX_MANUAL_BYTES

    team.revise("long", copies + ".")
    assert refusal("long")["code"] == "too_large"


def densest(team):
    """Nearly the most bytes, all of them different inclusions, and then all in one loop."""
    names = [str(at) for at in range(1420)]
    fragments = {name: "".join(map(include, names[at + 1:])) or "." for at, name in enumerate(names)}
    team.add_manual("0", fragments)
    assert not any(call(ADMIN, "GET", "/manuals/0/problems").values())
    assert "text would have" in refusal("0")["error"]

    team.revise(names[-1], include("0"))
    assert sorted(refusal("0")["problems"]["circular"], key=int) == names


def busiest(team):
    """Many callers revise one fragment at once, and then publish one manual at once."""
    team.add_manual("busy", {"busy": "Hot!"})
    with ThreadPoolExecutor(16) as pool:
        def numbers(token, path, body):
            replies = pool.map(lambda _: call(token, "POST", path, body, 201), range(32))
            return sorted(reply["number"] for reply in replies)

        assert numbers(team.writer, "/fragments/busy/revisions", {"text": "Hotter!"}) == list(range(2, 34))
        team.approve("busy", 33)
        assert numbers(ADMIN, "/manuals/busy/publications", None) == list(range(1, 33))


with open("server.log", "w") as log:
    settings = os.environ | {"ADMIN_TOKEN": ADMIN}
    server = subprocess.Popen([os.environ["PROGRAM"]], env=settings, stdout=log, stderr=log)
try:
    wait_until_serving()
    team = Team()
    for scene in [longest, densest, deepest, busiest]:
        scene(team)
finally:
    server.terminate()
    server.wait()
