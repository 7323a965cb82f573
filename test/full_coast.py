#!/usr/bin/env python3
"""Has the built server count full seasons at one moment and one longitude, which get the minimum."""
import random

from harness.invented import SIGHTINGS, plain_report
from harness.season import Season
from harness.server import with_server


def check_coast(species, places, slacks):
    reports = [plain_report(0, latitude, longitude) for latitude, longitude in places]
    season = Season(species, {"max_speed_kmh": 40}, {}, reports)
    for slack in slacks:
        season.set_flight({"max_speed_kmh": 40, "slack_m": slack})
        count = season.checked_count()
        assert count["is_minimum"], (species, slack, count["at_least"], count["birds"])


def run_evenly_spaced():
    places = [(52 + 0.0005 * (777 * n % SIGHTINGS), 1) for n in range(SIGHTINGS)]
    check_coast("Evenly spaced", places, slacks=[56, 500])


def run_scattered():
    """The date line is one longitude, whichever way it's written."""
    rng = random.Random(1)
    places = [(rng.uniform(-90, 90), rng.choice([-180, 180])) for _ in range(SIGHTINGS)]
    check_coast("From pole to pole", places, slacks=[30_000, 900_000])


with_server(run_evenly_spaced, run_scattered)
