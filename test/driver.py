"""Starts the built program and calls it, for the scripts in this folder."""
import http.client
import json
import os
import subprocess
import time
from concurrent.futures import ThreadPoolExecutor

ADMIN = "the-admin-token-for-this-script"
MAX_FRAGMENTS, MAX_REVISION_BYTES, MAX_MANUAL_BYTES = 10_000, 200_000, 8_000_000


def send(token, method, path, body=None):
    connection = http.client.HTTPConnection("127.0.0.1", int(os.environ["PORT"]), timeout=60)
    headers = {"authorization": f"Bearer {token}", "content-type": "application/json"}
    connection.request(method, path, None if body is None else json.dumps(body), headers)
    response = connection.getresponse()
    reply = response.read()
    connection.close()
    return response.status, json.loads(reply) if reply else None


def call(token, method, path, body=None, status=200):
    answered, reply = send(token, method, path, body)
    assert answered == status, (method, path, answered, str(reply)[:300])
    return reply


def promptly(action, *arguments):
    began = time.monotonic()
    result = action(*arguments)
    assert time.monotonic() - began < 10, (action.__name__, arguments)
    return result


def wait_until_serving():
    for _ in range(300):
        try:
            return call(ADMIN, "GET", "/accounts")
        except ConnectionError:
            time.sleep(0.1)
    raise SystemExit("the server didn't start")


def all_items(path):
    """Follows a list's pages to the end."""
    items, after = [], ""
    while after is not None:
        page = promptly(call, ADMIN, "GET", f"{path}?after={after}")
        items += page["items"]
        after = page.get("next")
    return items


def period_until(last_day="9999-12-31"):
    return {"first_day": "0001-01-01", "last_day": last_day}


class Team:
    """A writer and a reviewer, who do whatever isn't given to someone else."""

    def __init__(self):
        self.writer, _ = self.add_person("writer", ["writer"])
        self.reviewer, self.reviewer_id = self.add_person("reviewer", ["reviewer"])

    def add_person(self, name, roles):
        """Returns their token and their id. A reviewer is authorized for every day."""
        account = call(ADMIN, "POST", "/accounts", {"name": name, "roles": roles}, 201)["id"]
        if "reviewer" in roles:
            self.authorize(account, period_until())
        return call(ADMIN, "POST", f"/accounts/{account}/token", None, 201)["token"], account

    def authorize(self, account, period):
        call(ADMIN, "PUT", f"/accounts/{account}/authorization", {"periods": [period]}, 204)

    def approve(self, name, number, approver=None):
        call(approver or self.reviewer, "POST", f"/fragments/{name}/revisions/{number}/approvals", None, 201)

    def add_fragment(self, name, text, is_warning=True, approver=None):
        call(self.writer, "POST", "/fragments", {"name": name, "is_warning": is_warning, "text": text}, 201)
        self.approve(name, 1, approver)

    def revise(self, name, text):
        saved = call(self.writer, "POST", f"/fragments/{name}/revisions", {"text": text}, 201)
        self.approve(name, saved["number"])

    def add_manual(self, root, fragments, marks_all=True):
        """The root is marked as a warning in any case."""
        marks = [marks_all or name == root for name in fragments]
        with ThreadPoolExecutor(4) as pool:
            list(pool.map(self.add_fragment, fragments.keys(), fragments.values(), marks))
        call(self.writer, "POST", "/manuals", {"name": root, "root": root}, 201)

    def add_deepest_warning(self):
        """Adds a manual that says "50 V": one warning at the head of the longest chain of unmarked fragments.

        Returns their names. The first is the warning's, and the manual's too.
        """
        names = [f"link-{at}" for at in range(MAX_FRAGMENTS)]
        self.add_manual(names[0], chain(names, "50 V"), marks_all=False)
        return names


def include(name):
    return "{{" + name + "}}"


def chain(names, last_text, words=""):
    """The texts of fragments that each have these words and then include the next."""
    return {outer: words + include(inner) for outer, inner in zip(names, names[1:])} | {names[-1]: last_text}


def publish(manual):
    number = call(ADMIN, "POST", f"/manuals/{manual}/publications", None, 201)["number"]
    return call(ADMIN, "GET", f"/manuals/{manual}/publications/{number}")


def refusal(manual):
    return call(ADMIN, "POST", f"/manuals/{manual}/publications", None, 409)


def run(*scenes):
    with open("server.log", "w") as log:
        settings = os.environ | {"ADMIN_TOKEN": ADMIN}
        server = subprocess.Popen([os.environ["PROGRAM"]], env=settings, stdout=log, stderr=log)
    try:
        wait_until_serving()
        team = Team()
        for scene in scenes:
            scene(team)
    finally:
        server.terminate()
        server.wait()

    # A deadlock's loser is run again, so the replies may not show it.
    with open("server.log") as log:
        assert "40P01" not in log.read(), "the database reported a deadlock"
