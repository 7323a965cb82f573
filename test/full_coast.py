#!/usr/bin/env python3
"""Has the built server count full seasons at one moment and one longitude, which get the minimum."""
import os
import random
import subprocess
import sys
from concurrent.futures import ThreadPoolExecutor

sys.path.insert(0, os.path.dirname(__file__))
from full_season import SIGHTINGS, START, TOKEN, call, check_count, wait_until_up
from full_rulings import Season


def run_coast(species, places, slacks):
    reports = [
        {"seen_at": START.isoformat(), "place": {"latitude": latitude, "longitude": longitude}, "features": {}}
        for latitude, longitude in places
    ]
    season = Season(species, {"max_speed_kmh": 40}, {}, reports)
    for slack in slacks:
        flight = {"max_speed_kmh": 40, "slack_m": slack}
        call("PUT", f"{season.path}/flight", flight, 204)
        count, _ = season.count()
        check_count(count, flight, {}, season.accepted)
        assert count["is_minimum"], (species, slack, count["at_least"], count["birds"])


def main():
    rng = random.Random(1)
    even = [(52 + 0.0005 * (777 * n % SIGHTINGS), 1) for n in range(SIGHTINGS)]
    # The date line is one longitude, whichever way it's written.
    scattered = [(rng.uniform(-90, 90), rng.choice([-180, 180])) for _ in range(SIGHTINGS)]

    server = subprocess.Popen([os.environ["PROGRAM"]], env={**os.environ, "ADMIN_TOKEN": TOKEN})
    try:
        wait_until_up()
        with ThreadPoolExecutor() as pool:
            for running in [
                pool.submit(run_coast, "Evenly spaced", even, [56, 500]),
                pool.submit(run_coast, "From pole to pole", scattered, [30_000, 900_000]),
            ]:
                running.result()
    finally:
        server.terminate()
        server.wait()


main()
