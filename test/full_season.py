#!/usr/bin/env python3
"""Fills seasons to their limits through the built server, and checks its counts independently."""
import http.client
import itertools
import json
import math
import os
import random
import secrets
import subprocess
import time
from concurrent.futures import ThreadPoolExecutor
from datetime import datetime, timedelta, timezone

TOKEN = secrets.token_hex(16)
START = datetime(2020, 1, 1, tzinfo=timezone.utc)
SIGHTINGS, SPEED_KMH = 2000, 20


def call(method, path, body=None, status=200):
    connection = http.client.HTTPConnection("127.0.0.1", int(os.environ["PORT"]), timeout=60)
    headers = {"authorization": f"Bearer {TOKEN}", "content-type": "application/json"}
    connection.request(method, path, body and json.dumps(body, ensure_ascii=False).encode(), headers)
    reply = connection.getresponse()
    text = reply.read()
    connection.close()
    assert reply.status == status, (method, path, reply.status, text[:300])
    return json.loads(text) if text.startswith(b"{") else None


def wait_until_up():
    for _ in range(300):
        try:
            return call("GET", "/seasons")
        except ConnectionError:
            time.sleep(0.1)
    raise TimeoutError("the server didn't start")


def invent(birds, features, chance):
    """Sightings of birds that wander along one meridian, at under 10 km/h."""
    rng = random.Random(1)
    looks = [{name: rng.choice(values) for name, values in features.items()} for _ in range(birds)]
    homes = [50 + 3 * rng.random() for _ in range(birds)]
    for _ in range(SIGHTINGS):
        bird, second = rng.randrange(birds), rng.randrange(90 * 86400)
        yield {
            "seen_at": (START + timedelta(seconds=second)).isoformat(),
            "place": {"latitude": homes[bird] + math.sin(second / 21000 + bird) / 2, "longitude": 1},
            "features": {name: value for name, value in looks[bird].items() if rng.random() < chance},
            "note": "🐦" * 1000,
        }


def could_be_one(a, b):
    metres = round(math.radians(abs(a["latitude"] - b["latitude"])) * 6_371_008.8)
    in_range = metres * 3600 <= SPEED_KMH * 1000 * abs(a["second"] - b["second"])
    return in_range and all(b["features"].get(name, v) == v for name, v in a["features"].items())


def run_season(species, birds, features, chance):
    dates = {"starts_on": "2020-01-01", "ends_on": "2020-12-31"}
    season = "/seasons/%d" % call("POST", "/seasons", {"species": species, **dates}, 201)["id"]
    call("PUT", f"{season}/flight", {"max_speed_kmh": SPEED_KMH}, 204)
    for name, values in features.items():
        call("PUT", f"{season}/features/{name}", {"kind": "fixed", "values": values}, 204)

    def add(body):
        sighting = call("POST", f"{season}/sightings", body, 201)["id"]
        call("PUT", f"/sightings/{sighting}/status", {"status": "accepted"}, 204)
        second = datetime.fromisoformat(body["seen_at"]).timestamp()
        return sighting, {"second": second, "features": body["features"], **body["place"]}

    sent = dict(map(add, invent(birds, features, chance)))
    # The database checks this against every sighting in the season.
    name, values = next(iter(features.items()))
    began = time.monotonic()
    call("PUT", f"{season}/features/{name}", {"kind": "fixed", "values": values[::-1]}, 204)
    print(f"{species}: a feature was defined again in {time.monotonic() - began:.1f} s")

    began = time.monotonic()
    count = call("GET", f"{season}/count")
    took = time.monotonic() - began
    print(f"{species}: {count['at_least']} to {count['birds']} birds, counted in {took:.1f} s")
    assert call("GET", f"{season}/count") == count
    assert len(call("GET", f"{season}/sightings")["items"]) == 100

    chains = [[stop["id"] for stop in chain] for chain in count["chains"]]
    assert sorted(itertools.chain(*chains)) == sorted(sent)
    for chain in chains:
        for a, b in itertools.combinations([sent[at] for at in chain], 2):
            assert a["second"] <= b["second"] and could_be_one(a, b)

    different = count["must_be_different"]
    assert not any(could_be_one(sent[a], sent[b]) for a, b in itertools.combinations(different, 2))
    assert count["birds"] == len(chains) <= birds
    assert count["is_minimum"] == (len(different) == len(chains))
    return count


def main():
    server = subprocess.Popen([os.environ["PROGRAM"]], env={**os.environ, "ADMIN_TOKEN": TOKEN})
    try:
        wait_until_up()
        plain = {f"mark_{n}": ["a", "b", "c"] for n in range(6)}
        many = {f"mark_{n}": ["a", "b", "c"] for n in range(30)}
        longest = {f"{n:060}": ["🐦" * 57 + f"{v:03}" for v in range(200)] for n in range(30)}
        with ThreadPoolExecutor() as pool:
            few = pool.submit(run_season, "A few birds", 12, plain, chance=0.3)
            full = pool.submit(run_season, "The longest reports", 2000, longest, chance=1)
            # There are so many birds, seen so poorly, that the searches run out of steps.
            vague = pool.submit(run_season, "Vague reports", 2000, many, chance=0.15)

        assert few.result()["is_minimum"] and full.result()["is_minimum"]
        assert not vague.result()["is_minimum"]
    finally:
        server.terminate()
        server.wait()


main()
