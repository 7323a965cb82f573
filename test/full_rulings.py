#!/usr/bin/env python3
"""Gives full seasons 1,000 rulings through the built server, and checks its counts independently."""
import itertools
import random
import time

from full_season import Sighting, compare
from harness.invented import (
    LONGEST_FEATURES, ROAMING_FEATURES, SIGHTINGS, invent, invent_roaming, plain_features,
)
from harness.server import call, open_season, with_server

RULINGS = 1000


class Season:
    def __init__(self, species, flight, features, reports):
        self.species, self.flight, self.features = species, flight, features
        self.path = open_season(species)
        call("PUT", f"{self.path}/flight", flight, 204)
        for name, feature in features.items():
            call("PUT", f"{self.path}/features/{name}", feature, 204)

        self.accepted = {}
        for body in reports:
            sighting = call("POST", f"{self.path}/sightings", body, 201)["id"]
            call("PUT", f"/sightings/{sighting}/status", {"status": "accepted"}, 204)
            self.accepted[sighting] = Sighting(body)

        self.groups = {sighting: {sighting} for sighting in self.accepted}
        # Each has a bit for each `different` ruling that lists it.
        self.listings = dict.fromkeys(self.accepted, 0)

    def rule(self, verdict, sightings):
        body = {"verdict": verdict, "sightings": sightings, "reason": "🐦" * 1000}
        ruling = call("POST", f"{self.path}/rulings", body, 201)["id"]
        if verdict == "different":
            for sighting in sightings:
                self.listings[sighting] |= 1 << ruling
        elif not self.groups[sightings[0]].issuperset(sightings):
            group = set().union(*(self.groups[sighting] for sighting in sightings))
            self.groups.update(dict.fromkeys(group, group))

    def clash(self, a, b):
        if a != b and self.listings[a] & self.listings[b]:
            return True
        pair = self.accepted[a], self.accepted[b]
        return not compare(self.flight, self.features, *pair)["could_be_one_bird"]

    def lowest_clash(self, a, b):
        pairs = itertools.product(sorted(self.groups[a]), sorted(self.groups[b]))
        return next((list(pair) for pair in pairs if self.clash(*pair)), None)

    def timed(self, what, *request):
        began = time.monotonic()
        reply = call(*request)
        print(f"{self.species}: {what} took {time.monotonic() - began:.1f} s")
        return reply

    def count(self):
        count = self.timed("a count", "GET", f"{self.path}/count")
        return count, [[stop["id"] for stop in chain] for chain in count["chains"]]

    def check_count(self):
        count, chains = self.count()
        assert count["rulings"] == RULINGS
        assert sorted(itertools.chain(*chains)) == sorted(self.accepted)
        for chain in chains:
            assert set().union(*(self.groups[sighting] for sighting in chain)) == set(chain)
            for a, b in itertools.combinations(chain, 2):
                assert self.accepted[a].second <= self.accepted[b].second and not self.clash(a, b)

        different = count["must_be_different"]
        assert all(self.lowest_clash(a, b) for a, b in itertools.combinations(different, 2))
        assert (count["birds"], count["at_least"]) == (len(chains), len(different))
        assert count["is_minimum"] == (len(different) == len(chains))

        for a, b in list(zip(different, chains[0]))[:20]:
            clash = [a, b] if self.clash(a, b) else self.lowest_clash(a, b)
            compared = call("GET", f"/sightings/{a}/versus/{b}")
            assert (compared["could_be_one_bird"], compared.get("clash")) == (clash is None, clash)
        return count


def run_roaming():
    """The rulings agree with the first count's twelve chains, so twelve birds are still enough."""
    rng, flight = random.Random(1), {"max_speed_kmh": 20.5, "slack_m": 800}
    season = Season("Roaming birds", flight, ROAMING_FEATURES, invent_roaming(12, SIGHTINGS, seed=1))
    _, chains = season.count()
    for _ in range(RULINGS // 2):
        season.rule("same", rng.sample(rng.choice(chains), 3))
        season.rule("different", [rng.choice(chain) for chain in rng.sample(chains, 4)])

    count = season.check_count()
    assert count["birds"] == 12 and count["is_minimum"]


def run_vague():
    """So many are ruled different, and so few follow from that, that the searches run out of steps."""
    rng, features = random.Random(1), plain_features(30)
    flight = {"max_speed_kmh": 20, "slack_m": 0}
    season = Season("Vague reports", flight, features, invent(2000, features, chance=0.15))
    for n in range(RULINGS):
        season.rule("different", rng.sample(list(season.accepted), 200 if n % 10 == 0 else 50))

    count = season.check_count()
    assert count["at_least"] >= 200 and not count["is_minimum"]


def run_one_group():
    """The longest reports and rulings, which make one group of two million pairs."""
    rng, flight = random.Random(1), {"max_speed_kmh": 20, "slack_m": 0}
    season = Season("One bird", flight, LONGEST_FEATURES, invent(1, LONGEST_FEATURES, chance=1))
    ids = list(season.accepted)
    for n in range(RULINGS):
        season.rule("same", ids[199 * n:][:200] if n <= 10 else rng.sample(ids, 200))

    count, chains = season.count()
    assert count["is_minimum"] and chains == [sorted(ids, key=lambda id: season.accepted[id].second)]
    compared = season.timed("a comparison", "GET", f"/sightings/{ids[0]}/versus/{ids[-1]}")
    assert compared["could_be_one_bird"] and compared["ruled"] == "same"

    name, feature = next(iter(LONGEST_FEATURES.items()))
    season.timed("a definition", "PUT", f"{season.path}/features/{name}", feature, 204)
    season.timed("a speed", "PUT", f"{season.path}/flight", {"max_speed_kmh": 19}, 204)
    assert call("PUT", f"{season.path}/flight", {"max_speed_kmh": 1}, 409)["code"] == "ruling_conflict"


if __name__ == "__main__":
    with_server(run_roaming, run_vague, run_one_group)
