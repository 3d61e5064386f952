"""Helpers for the scripts that start the built server and call it as its owner."""
import http.client
import json
import os
import subprocess
import threading
import time
from concurrent.futures import ThreadPoolExecutor
from datetime import datetime, timedelta

OPENING = datetime(2027, 3, 1, 8)
JPEG = b"\xff\xd8\xff\xe0"
OWNER = {"name": "shelter", "password": "a long password"}

connections = threading.local()
token = ""


def start(login=OWNER):
    settings = {**os.environ, "ADMIN_NAME": login["name"], "ADMIN_PASSWORD": login["password"]}
    with open("server.log", "a") as log:
        started = subprocess.Popen([os.environ["PROGRAM"]], env=settings, stdout=subprocess.PIPE, stderr=log)
    assert started.stdout.readline(), "the server didn't start"
    connections.open = None
    return started


def log_in(login=OWNER):
    global token
    account = call("POST", "/login", login)
    token = account["token"]
    return account


def call(method, path, body=None, status=200):
    if getattr(connections, "open", None) is None:
        connections.open = http.client.HTTPConnection("127.0.0.1", int(os.environ["PORT"]), timeout=120)
    headers = {"Authorization": f"Bearer {token}"} if token else {}
    if isinstance(body, dict):
        body, headers["Content-Type"] = json.dumps(body), "application/json"
    connections.open.request(method, path, body, headers)
    reply = connections.open.getresponse()
    content = reply.read()
    assert reply.status == status, (method, path, reply.status, content[:200])
    return json.loads(content) if "json" in reply.getheader("Content-Type", "") else content


def timed(label, *args, **options):
    began = time.monotonic()
    reply = call(*args, **options)
    print(f"{label}: {time.monotonic() - began:.3f} s")
    return reply


def each(work, items):
    with ThreadPoolExecutor(16) as pool:
        results = list(pool.map(work, items))
    connections.open = None  # The main thread's may have been closed as idle meanwhile.
    return results


def create(path, body):
    return call("POST", path, body, 201)["id"]


def all_photos(day):
    page = timed("a page of pictures", "GET", f"/days/{day}/photos?limit=1000")
    yield from page["photos"]
    while "next" in page:
        page = call("GET", f"/days/{day}/photos?limit=1000&from={page['next']}")
        yield from page["photos"]


def stamp(seconds):
    return (OPENING + timedelta(seconds=seconds)).isoformat()
