#!/usr/bin/env python3
"""Gives full seasons 1,000 rulings through the built server, and checks its counts independently."""
import random

from harness.checker import chains_of
from harness.invented import (
    LONGEST_FEATURES, ROAMING_FEATURES, SIGHTINGS, invent, invent_roaming, plain_features,
)
from harness.season import Season
from harness.server import call, with_server

RULINGS = 1000


def run_roaming():
    """The rulings agree with the first count's twelve chains, so twelve birds are still enough."""
    rng, flight = random.Random(1), {"max_speed_kmh": 20.5, "slack_m": 800}
    season = Season("Roaming birds", flight, ROAMING_FEATURES, invent_roaming(12, SIGHTINGS, seed=1))
    chains = chains_of(season.count())
    for _ in range(RULINGS // 2):
        season.rule("same", rng.sample(rng.choice(chains), 3))
        season.rule("different", [rng.choice(chain) for chain in rng.sample(chains, 4)])

    count = season.checked_count()
    assert count["rulings"] == RULINGS and count["birds"] == 12 and count["is_minimum"]


def run_vague():
    """So many are ruled different, and so few follow from that, that the searches run out of steps."""
    rng, features = random.Random(1), plain_features(30)
    flight = {"max_speed_kmh": 20, "slack_m": 0}
    season = Season("Vague reports", flight, features, invent(2000, features, chance=0.15))
    for n in range(RULINGS):
        season.rule("different", rng.sample(season.checker.accepted, 200 if n % 10 == 0 else 50))

    count = season.checked_count()
    assert count["rulings"] == RULINGS and count["at_least"] >= 200 and not count["is_minimum"]


def run_one_group():
    """The longest reports and rulings, which make one group of two million pairs."""
    rng, flight = random.Random(1), {"max_speed_kmh": 20, "slack_m": 0}
    season = Season("One bird", flight, LONGEST_FEATURES, invent(1, LONGEST_FEATURES, chance=1))
    ids = season.checker.accepted
    for n in range(RULINGS):
        season.rule("same", ids[199 * n:][:200] if n <= 10 else rng.sample(ids, 200))

    # The checker would be too slow over that many pairs.
    count = season.count()
    assert count["is_minimum"] and chains_of(count) == [season.checker.in_order(ids)]
    compared = season.timed("a comparison", season.compare, ids[0], ids[-1])
    assert compared["could_be_one_bird"] and compared["ruled"] == "same"

    season.timed("a definition", season.define, *next(iter(LONGEST_FEATURES.items())))
    season.timed("a speed", season.set_flight, {"max_speed_kmh": 19})
    assert call("PUT", f"{season.path}/flight", {"max_speed_kmh": 1}, 409)["code"] == "ruling_conflict"


with_server(run_roaming, run_vague, run_one_group)
