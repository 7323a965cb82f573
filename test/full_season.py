#!/usr/bin/env python3
"""Fills seasons to their limits through the built server, and checks its counts independently."""
import itertools

from harness.invented import (
    LONGEST_FEATURES, ROAMING_FEATURES, SIGHTINGS, invent, invent_roaming, plain_features,
)
from harness.season import Season
from harness.server import add_watcher, call, with_server


def count_season(species, flight, features, reports, unaccepted=()):
    season = Season(species, flight, features)

    # These come from someone else, since the accepted ones use up the recorder's quota.
    token = add_watcher()
    histories = itertools.cycle([[], ["rejected"], ["accepted", "rejected"], ["accepted", "pending"]])
    for body, decisions in zip(unaccepted, histories):
        season.report(body, decisions, token)
    for body in reports:
        season.report(body)

    # The database checks this against every sighting in the season.
    name, feature = next(iter(features.items()))
    season.timed("a definition", season.define, name, {**feature, "values": feature["values"][::-1]})

    count = season.checked_count()
    assert len(call("GET", f"{season.path}/sightings")["items"]) == 100

    # Sightings that are close in time are the ones whose flights are in doubt.
    by_time = season.checker.in_order(season.checker.sightings)
    season.check_comparisons(list(zip(by_time[5:], by_time))[::8])
    return count


def count_meridian(species, birds, features, chance):
    flight = {"max_speed_kmh": 20, "slack_m": 0}
    count = count_season(species, flight, features, invent(birds, features, chance))
    assert count["birds"] <= birds
    return count


def run_few():
    assert count_meridian("A few birds", 12, plain_features(6), chance=0.3)["is_minimum"]


def run_longest():
    assert count_meridian("The longest reports", 2000, LONGEST_FEATURES, chance=1)["is_minimum"]


def run_vague():
    """There are so many birds, seen so poorly, that the searches run out of steps."""
    assert not count_meridian("Vague reports", 2000, plain_features(30), chance=0.15)["is_minimum"]


def run_roaming():
    flight = {"max_speed_kmh": 20.5, "slack_m": 800}
    reports, unaccepted = invent_roaming(12, SIGHTINGS, seed=1), invent_roaming(40, 400, seed=2)
    count = count_season("Roaming birds", flight, ROAMING_FEATURES, reports, unaccepted)
    assert count["birds"] == 12 and count["is_minimum"]


with_server(run_few, run_longest, run_vague, run_roaming)
