"""What the scripts here share: the largest catalog, the built server, and a client for it."""
import http.client
import json
import os
import pathlib
import subprocess
import time
import zipfile

SAUCES, MEALS, GROUPS, OPTIONS_EACH, GROUPS_EACH = 1000, 4000, 5000, 10, 20


def full_id(prefix, number):
    return f"{prefix}{number:04}".ljust(64, "x")


def sauces_in(group):
    return [(group + step * 97) % SAUCES for step in range(OPTIONS_EACH)]


def groups_in(meal):
    return [(meal + step * 250) % GROUPS for step in range(GROUPS_EACH)]


def starting_cents(meal):
    return 500 + sum(sum(sorted(sauces_in(group))[:9]) for group in groups_in(meal))


EQUIPMENT = [full_id("e", number) for number in range(50)]


def largest_changes():
    item = {"op": "put_item", "name": "n" * 80, "requires": EQUIPMENT[:10]}
    changes = [{**item, "id": full_id("s", sauce)} for sauce in range(SAUCES)]
    for group in range(GROUPS):
        options = [{"item": full_id("s", n), "extra_cents": n} for n in sauces_in(group)]
        changes.append({"op": "put_group", "id": full_id("g", group), "name": "n" * 80,
                        "min": 9, "max": 10, "options": options})
    for meal in range(MEALS):
        changes.append({**item, "id": full_id("m", meal), "price_cents": 500,
                        "advertised_cents": starting_cents(meal),
                        "groups": [full_id("g", group) for group in groups_in(meal)]})
    return changes


def restore(folder):
    """Unpacks data that an earlier program saved, and returns what that replied at each path."""
    saved = pathlib.Path(__file__).parent / folder
    zipfile.ZipFile(saved / "data.zip").extractall("data")
    return json.loads((saved / "replies.json").read_text())


OWNER = {"name": "olga", "password": "a long password"}

headers = {"content-type": "application/json"}


def call(method, path, body=None, status=200, token=None):
    connection = http.client.HTTPConnection("127.0.0.1", int(os.environ["PORT"]), timeout=300)
    sent = None if body is None else json.dumps(body)
    began = time.monotonic()
    caller = {"authorization": f"Bearer {token}"} if token else {}
    connection.request(method, path, sent, {**headers, **caller})
    response = connection.getresponse()
    reply = response.read()
    if (took := time.monotonic() - began) > 0.05:
        print(f"{took:6.2f} s  {method} {path}, {len(sent or '')} bytes in, {len(reply)} out")
    assert response.status == status, (method, path, response.status, reply[:300])
    return None if status == 204 else json.loads(reply)


class Server:
    """Runs the built server for a `with` block, in which `call` is logged in as the owner."""

    def __enter__(self):
        try:
            self._start()
            headers["authorization"] = "Bearer " + call("POST", "/login", OWNER)["token"]
        except BaseException:
            self._kill()
            raise
        return self

    def __exit__(self, *_):
        self._kill()

    def kill_and_restart(self):
        self._kill()
        self._start()

    def stop_cleanly(self):
        self._process.terminate()
        assert self._process.wait(30) == 0, "the server didn't stop cleanly"

    def _start(self):
        owner = {"OWNER_NAME": OWNER["name"], "OWNER_PASSWORD": OWNER["password"]}
        self._process = subprocess.Popen([os.environ["PROGRAM"]], env={**os.environ, **owner},
                                         stdout=subprocess.PIPE, stderr=open("server.log", "a"))
        assert self._process.stdout.readline(), "the server didn't start"

    def _kill(self):
        self._process.kill()
        self._process.wait()


def restaurant_id(number):
    return f"r{number:04}"


def put_setup(restaurant, status=200, **fields):
    """Unless `fields` says otherwise, the restaurant has all of EQUIPMENT and excludes nothing."""
    details = {"name": "R", "equipment": EQUIPMENT, "excluded": [], **fields}
    return call("PUT", f"/restaurants/{restaurant}", details, status)


def upload(changes):
    """Returns the new batch's path."""
    return "/batches/" + call("POST", "/batches", {"title": "All", "changes": changes}, 201)["id"]


def upload_largest():
    return upload(largest_changes())
