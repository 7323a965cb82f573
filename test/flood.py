#!/usr/bin/env python3
"""One birdwatcher writes as fast as they can, and has to be stopped before they fill the disk.

A withdrawal makes room in the season's quota, but the record of each write is kept for a day, in
case it's retried.
"""
import http.client
import itertools
import json
import os
import secrets
import subprocess
import time
from collections import Counter
from concurrent.futures import ThreadPoolExecutor

TOKEN = secrets.token_hex(16)
WRITES_A_DAY = 10_000
WRITERS = 4
SEASON = {"species": "Gull", "starts_on": "2020-01-01", "ends_on": "2020-12-31"}
REPORT = {"seen_at": "2020-06-01T12:00:00Z", "place": {"latitude": 52, "longitude": 1}}


class Client:
    def __init__(self, token):
        self.token = token
        self.connection = http.client.HTTPConnection("127.0.0.1", int(os.environ["PORT"]), timeout=60)

    def call(self, method, path, body=None):
        self.connection.request(method, path, body and json.dumps(body).encode(), {
            "authorization": f"Bearer {self.token}",
            "content-type": "application/json",
            "idempotency-key": secrets.token_hex(16),
        })
        reply = self.connection.getresponse()
        return reply.status, json.loads(reply.read() or "null")


def sign_in_as_recorder():
    for _ in range(300):
        try:
            recorder = Client(TOKEN)
            recorder.call("GET", "/seasons")
            return recorder
        except ConnectionError:
            time.sleep(0.1)
    raise TimeoutError("the server didn't start")


def add_watcher(recorder):
    _, account = recorder.call("POST", "/accounts", {"name": "A watcher", "role": "watcher"})
    return recorder.call("POST", f"/accounts/{account['id']}/token")[1]["token"]


def report_and_withdraw(token, season):
    """Yields the status of each request, until a report is refused."""
    watcher = Client(token)
    while True:
        status, sighting = watcher.call("POST", f"/seasons/{season}/sightings", REPORT)
        yield status
        if status != 201:
            return
        yield watcher.call("DELETE", f"/sightings/{sighting['id']}")[0]


def main():
    server = subprocess.Popen([os.environ["PROGRAM"]], env={**os.environ, "ADMIN_TOKEN": TOKEN})
    try:
        recorder = sign_in_as_recorder()
        flooder, other = add_watcher(recorder), add_watcher(recorder)
        seasons = [recorder.call("POST", "/seasons", SEASON)[1]["id"] for _ in range(WRITERS)]

        def flood(season):
            return Counter(itertools.islice(report_and_withdraw(flooder, season), WRITES_A_DAY // 2))

        with ThreadPoolExecutor(WRITERS) as pool:
            statuses = sum(pool.map(flood, seasons), Counter())

        # All of the allowance can be used, and no more, whichever seasons and cores it's spread over.
        assert statuses[201] + statuses[204] == WRITES_A_DAY, statuses
        assert set(statuses) == {201, 204, 429}, statuses

        path = f"/seasons/{seasons[0]}/sightings"
        assert Client(flooder).call("GET", path)[0] == 200
        assert Client(other).call("POST", path, REPORT)[0] == 201
    finally:
        server.terminate()
        server.wait()


main()
