"""Helpers for the scripts that start the built server and call it as its owner."""
import http.client
import json
import os
import subprocess
import threading
import time
from concurrent.futures import ThreadPoolExecutor
from datetime import datetime, timedelta

OPENING = datetime(2027, 3, 1, 8)
JPEG = b"\xff\xd8\xff\xe0"
OWNER = {"name": "shelter", "password": "a long password"}

connections = threading.local()
token = ""


class Server:
    """Runs the built server for a `with` block, and logs in as the account that it's started with."""

    def __init__(self, login=OWNER):
        self.first_login = login

    def __enter__(self):
        try:
            self._start(self.first_login)
            self.account = log_in(self.first_login)
        except BaseException:
            self._kill()
            raise
        return self

    def __exit__(self, *_):
        self._kill()

    def restart(self, login=OWNER):
        """Kills it and starts it again, with this as its ADMIN_NAME. The caller keeps their token."""
        self._kill()
        self._start(login)

    def shut_down(self):
        self.process.terminate()
        assert self.process.wait(30) == 0

    def _start(self, login):
        settings = {**os.environ, "ADMIN_NAME": login["name"], "ADMIN_PASSWORD": login["password"]}
        with open("server.log", "a") as log:
            self.process = subprocess.Popen([os.environ["PROGRAM"]], env=settings, stdout=subprocess.PIPE, stderr=log)
        assert self.process.stdout.readline(), "the server didn't start"
        connections.open = None

    def _kill(self):
        self.process.kill()
        self.process.wait()


def log_in(login):
    global token
    account = call("POST", "/login", login)
    token = account["token"]
    return account


def call(method, path, body=None, status=200):
    if getattr(connections, "open", None) is None:
        connections.open = http.client.HTTPConnection("127.0.0.1", int(os.environ["PORT"]), timeout=120)
    headers = {"Authorization": f"Bearer {token}"} if token else {}
    if isinstance(body, dict):
        body, headers["Content-Type"] = json.dumps(body), "application/json"
    connections.open.request(method, path, body, headers)
    reply = connections.open.getresponse()
    content = reply.read()
    assert reply.status == status, (method, path, reply.status, content[:200])
    return json.loads(content) if "json" in reply.getheader("Content-Type", "") else content


def timed(label, *args, **options):
    began = time.monotonic()
    reply = call(*args, **options)
    print(f"{label}: {time.monotonic() - began:.3f} s")
    return reply


def each(work, items):
    with ThreadPoolExecutor(16) as pool:
        results = list(pool.map(work, items))
    connections.open = None  # The main thread's may have been closed as idle meanwhile.
    return results


def create(path, body):
    return call("POST", path, body, 201)["id"]


def upload(camera, taken_at, file, filename="IMG.JPG", status=201):
    return call("POST", f"/cameras/{camera}/photos?filename={filename}&taken_at={taken_at}", file, status)["id"]


def all_photos(day):
    page = timed("a page of pictures", "GET", f"/days/{day}/photos?limit=1000")
    yield from page["photos"]
    while "next" in page:
        page = call("GET", f"/days/{day}/photos?limit=1000&from={page['next']}")
        yield from page["photos"]


def sorted_as(day):
    """Returns each picture's status and its animals' names, by its filename."""
    names = {animal["id"]: animal["name"] for animal in call("GET", "/animals")["animals"]}
    return {photo["filename"]: (photo["status"], [names[id] for id in photo["animals"]]) for photo in all_photos(day)}


def stamp(seconds):
    return (OPENING + timedelta(seconds=seconds)).isoformat()
