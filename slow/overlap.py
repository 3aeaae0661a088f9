#!/usr/bin/env python3
"""A warm climber stays warm while her reads overlap her reports.

A simulation only switches tasks where they wait. This crowds the built server's threads onto one
processor, so that the system also switches them in the middle of a handler. It takes a minute
or two. From the project's top, run `stet build && slow/overlap.py tmp/main`.
"""
import contextlib
import json
import os
import socket
import subprocess
import sys
import tempfile
from concurrent.futures import ThreadPoolExecutor
from http.client import HTTPConnection

ADDRESS = ("127.0.0.1", int(os.environ.get("PORT", 8091)))
PASSWORD = "a long password"
CLIMBERS, REPORTS, READERS, BATCH = 60, 500, 2, 500


def post(path, body, token=None):
    connection = HTTPConnection(*ADDRESS)
    headers = {"content-type": "application/json"}
    if token:
        headers["authorization"] = f"Bearer {token}"
    connection.request("POST", path, json.dumps(body), headers)
    reply = connection.getresponse()
    assert reply.status in (200, 201), f"{path} got {reply.status}"
    return json.load(reply)


def count_cold_replies(token, reporting):
    """Asks for her session until `reporting` is done, in batches that keep the server busy."""
    request = f"GET /me/session HTTP/1.1\r\nhost: 127.0.0.1\r\nauthorization: Bearer {token}\r\n"
    batch = (request + "\r\n") * (BATCH - 1) + request + "connection: close\r\n\r\n"
    cold = 0
    while not reporting.done():
        with socket.create_connection(ADDRESS) as connection:
            connection.sendall(batch.encode())
            replies = connection.makefile("rb").read()
        assert replies.count(b"HTTP/1.1 200") == BATCH, "a read was refused"
        cold += BATCH - replies.count(b'"warm_up_moves_left":0')
    return cold


def climb_while_reading(name, climb_id):
    token = post("/join", {"name": name, "password": PASSWORD})["token"]
    post("/me/profile", {"level": 900}, token)

    def top(times):
        for _ in range(times):
            post(f"/climbs/{climb_id}/attempts", {"reached": 12, "outcome": "topped"}, token)

    top(1)
    with ThreadPoolExecutor(READERS + 1) as pool:
        reporting = pool.submit(top, REPORTS)
        readers = [pool.submit(count_cold_replies, token, reporting) for _ in range(READERS)]
    reporting.result()
    return sum(reader.result() for reader in readers)


data = tempfile.TemporaryDirectory()
settings = dict(PORT=str(ADDRESS[1]), DATA=data.name, ADMIN_NAME="head", ADMIN_PASSWORD=PASSWORD)
with data, subprocess.Popen(
    [sys.argv[1]], env=settings, stdout=subprocess.PIPE, stderr=subprocess.DEVNULL
) as server:
    try:
        server.stdout.readline()
        head = post("/login", {"name": "head", "password": PASSWORD})["token"]
        moves = [{"style": "slab", "difficulty": 100}] * 12
        ladder = post("/climbs", {"name": "Ladder", "moves": moves}, head)["id"]
        if hasattr(os, "sched_setaffinity"):
            for thread in os.listdir(f"/proc/{server.pid}/task"):
                with contextlib.suppress(ProcessLookupError):  # A helper thread may have ended.
                    os.sched_setaffinity(int(thread), [min(os.sched_getaffinity(0))])

        cold = sum(climb_while_reading(f"climber{number}", ladder) for number in range(CLIMBERS))
        assert cold == 0, f"{cold} replies said that a warm climber was cold"
    finally:
        server.terminate()
