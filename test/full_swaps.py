#!/usr/bin/env python3
"""Has the built server shorten large seasons' journeys, and checks them independently."""
import itertools
import random

from harness.checker import chains_of
from harness.invented import ROAMING_FEATURES, SIGHTINGS, invent_roaming, plain_report
from harness.season import Season
from harness.server import with_server

FLIGHT = {"max_speed_kmh": 40, "slack_m": 800}


def has_swap_left(checker, one, other):
    def second(id):
        return checker.sightings[id].second

    def length(chain):
        return sum(checker.legs(chain))

    times, before = sorted(set(map(second, one + other))), length(one) + length(other)
    for first, last in itertools.combinations_with_replacement(times, 2):
        swapped = [
            [s for s in keeper if second(s) < first]
            + [s for s in giver if first <= second(s) <= last]
            + [s for s in keeper if last < second(s)]
            for keeper, giver in [(one, other), (other, one)]
        ]
        if sum(map(length, swapped)) < before and all(map(checker.is_one_bird, swapped)):
            return True
    return False


def run_largest_finished():
    """200 sightings, which is the most that are sure to have no swap left, with rulings and without."""
    rng = random.Random(1)
    season = Season("200 sightings", FLIGHT, ROAMING_FEATURES, invent_roaming(12, 200, seed=3))
    checker = season.checker
    for _ in range(3):
        chains = chains_of(season.checked_count())
        assert not any(has_swap_left(checker, *pair) for pair in itertools.combinations(chains, 2))
        for _ in range(20):
            a, b = rng.sample(checker.accepted, 2)
            if checker.could_be_one(a, b) and b not in checker.groups[a]:
                season.rule(rng.choice(["same", "different"]), [a, b])


def run_stayers():
    """Twenty birds stay put for 100 days, and are reported in a new order each day."""
    rng, homes = random.Random(1), [50 + n / 4 for n in range(20)]
    reports = [plain_report(24 * day, home) for day in range(100) for home in rng.sample(homes, 20)]
    count = Season("Twenty stayers", FLIGHT, {}, reports).checked_count()
    assert (count["sightings"], count["birds"], count["total_metres"]) == (SIGHTINGS, 20, 0)


def run_out_of_steps():
    """There are too many spans to try between 1,000 birds that are seen once and two that stay."""
    rng = random.Random(1)
    reports = [plain_report(0, 40 + n / 50) for n in range(1000)]
    for day in range(500):
        reports += [plain_report(100 + 8 * day, home + rng.random() / 10_000) for home in rng.sample([52, 52.5], 2)]
    count = Season("A passing flock", FLIGHT, {}, reports).checked_count()

    # The two are 55 km apart, so they never change places.
    assert count["birds"] == 1000 and count["total_metres"] < 55_000


with_server(run_largest_finished, run_stayers, run_out_of_steps)
