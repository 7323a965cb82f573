#!/usr/bin/env python3
"""One birdwatcher writes as fast as they can, and has to be stopped before they fill the disk.

A withdrawal makes room in the season's quota, but the record of each write is kept for a day, in
case it's retried.
"""
import itertools
import secrets
from collections import Counter
from concurrent.futures import ThreadPoolExecutor

from harness.server import add_watcher, call, open_season, send, with_server

WRITES_A_DAY = 10_000
WRITERS = 4
REPORT = {"seen_at": "2020-06-01T12:00:00Z", "place": {"latitude": 52, "longitude": 1}}


def report_and_withdraw(token, season):
    """Yields the status of each request, until a report is refused."""
    def write(method, path, body=None):
        return send(method, path, body, token, idempotency_key=secrets.token_hex(16))

    while True:
        status, sighting = write("POST", f"{season}/sightings", REPORT)
        yield status
        if status != 201:
            return
        yield write("DELETE", f"/sightings/{sighting['id']}")[0]


def run_flood():
    flooder, other = add_watcher(), add_watcher()
    seasons = [open_season("Gull") for _ in range(WRITERS)]

    def flood(season):
        return Counter(itertools.islice(report_and_withdraw(flooder, season), WRITES_A_DAY // 2))

    with ThreadPoolExecutor(WRITERS) as pool:
        statuses = sum(pool.map(flood, seasons), Counter())

    # All of the allowance can be used, and no more, whichever seasons and cores it's spread over.
    assert statuses[201] + statuses[204] == WRITES_A_DAY, statuses
    assert set(statuses) == {201, 204, 429}, statuses

    call("GET", f"{seasons[0]}/sightings", status=200, token=flooder)
    call("POST", f"{seasons[0]}/sightings", REPORT, status=201, token=other)


with_server(run_flood)
