#!/usr/bin/env python3
"""Fills seasons to their limits through the built server, and checks its counts independently."""
import itertools
import math
import time
from datetime import datetime

from harness.invented import (
    LONGEST_FEATURES, ROAMING_FEATURES, SIGHTINGS, invent, invent_roaming, plain_features,
)
from harness.server import ADMIN_TOKEN, add_watcher, call, open_season, with_server


class Sighting:
    def __init__(self, body):
        self.second = int(datetime.fromisoformat(body["seen_at"].replace("Z", "+00:00")).timestamp())
        self.place, self.features = body["place"], body["features"]
        north, east = math.radians(self.place["latitude"]), math.radians(self.place["longitude"])
        from_axis = math.cos(north)
        self.point = (from_axis * math.cos(east), from_axis * math.sin(east), math.sin(north))


def metres_between(a, b):
    """This goes by the chord through the Earth, where the server uses haversines."""
    return round(2 * math.asin(math.dist(a.point, b.point) / 2) * 6_371_008.8)


def contradicts(feature, before, after, seconds):
    if before is None or after is None or before == after or feature["kind"] == "unreliable":
        return False
    order = feature["values"].index
    return feature["kind"] == "fixed" or seconds == 0 or order(after) < order(before)


def compare(flight, features, a, b):
    """What the server should say of two sightings."""
    a, b = sorted([a, b], key=lambda sighting: sighting.second)
    metres, seconds = metres_between(a, b), b.second - a.second
    is_too_far = (metres - flight["slack_m"]) * 3600 > flight["max_speed_kmh"] * 1000 * seconds
    contradictory = sorted(
        name for name, value in a.features.items()
        if contradicts(features[name], value, b.features.get(name), seconds)
    )
    return {
        "could_be_one_bird": not is_too_far and not contradictory,
        "metres": metres,
        "seconds": seconds,
        "is_too_far": is_too_far,
        "contradictory_features": contradictory,
    }


def check_count(count, flight, features, accepted):
    def could_be_one(a, b):
        return compare(flight, features, accepted[a], accepted[b])["could_be_one_bird"]

    chains = [[stop["id"] for stop in chain] for chain in count["chains"]]
    assert sorted(itertools.chain(*chains)) == sorted(accepted)
    for ids in chains + [[chain[0] for chain in chains]]:
        assert ids == sorted(ids, key=lambda sighting: (accepted[sighting].second, sighting))
    for chain in chains:
        for a, b in itertools.combinations(chain, 2):
            assert accepted[a].second <= accepted[b].second and could_be_one(a, b)

    for chain in count["chains"]:
        stops = [accepted[stop["id"]] for stop in chain]
        assert [vars(Sighting(stop)) for stop in chain] == [vars(stop) for stop in stops]
        legs = [metres_between(a, b) for a, b in zip(stops, stops[1:])]
        assert [stop.get("metres_from_previous") for stop in chain] == [None] + legs

    shown = itertools.chain(*count["chains"])
    assert count["total_metres"] == sum(stop.get("metres_from_previous", 0) for stop in shown)

    different = count["must_be_different"]
    assert set(different) <= set(accepted)
    assert not any(could_be_one(a, b) for a, b in itertools.combinations(different, 2))
    assert (count["birds"], count["at_least"]) == (len(chains), len(different))
    assert count["is_minimum"] == (len(different) == len(chains))
    assert (count["flight"], count["sightings"]) == (flight, len(accepted))


def run_season(species, flight, features, reports, unaccepted=()):
    season = open_season(species)
    call("PUT", f"{season}/flight", flight, 204)
    for name, feature in features.items():
        call("PUT", f"{season}/features/{name}", feature, 204)

    def add(body, decisions, token=ADMIN_TOKEN):
        sighting = call("POST", f"{season}/sightings", body, 201, token)["id"]
        for status in decisions:
            call("PUT", f"/sightings/{sighting}/status", {"status": status}, 204)
        return sighting, Sighting(body)

    # These come from someone else, since the accepted ones use up the recorder's quota.
    token = add_watcher()
    histories = itertools.cycle([[], ["rejected"], ["accepted", "rejected"], ["accepted", "pending"]])
    left_out = dict(add(body, history, token) for body, history in zip(unaccepted, histories))
    accepted = dict(add(body, ["accepted"]) for body in reports)

    # The database checks this against every sighting in the season.
    name, feature = next(iter(features.items()))
    began = time.monotonic()
    call("PUT", f"{season}/features/{name}", {**feature, "values": feature["values"][::-1]}, 204)
    print(f"{species}: a feature was defined again in {time.monotonic() - began:.1f} s")

    began = time.monotonic()
    count = call("GET", f"{season}/count")
    took = time.monotonic() - began
    print(f"{species}: {count['at_least']} to {count['birds']} birds, counted in {took:.1f} s")
    assert call("GET", f"{season}/count") == count
    assert len(call("GET", f"{season}/sightings")["items"]) == 100
    check_count(count, flight, features, accepted)

    # Sightings that are close in time are the ones whose flights are in doubt.
    sent = {**accepted, **left_out}
    by_time = sorted(sent, key=lambda sighting: sent[sighting].second)
    for a, b in list(zip(by_time[5:], by_time))[::8]:
        expected = compare(flight, features, sent[a], sent[b])
        if not expected["could_be_one_bird"]:
            expected["clash"] = [a, b]
        assert call("GET", f"/sightings/{a}/versus/{b}") == expected
    return count


def count_meridian(species, birds, features, chance):
    flight = {"max_speed_kmh": 20, "slack_m": 0}
    count = run_season(species, flight, features, invent(birds, features, chance))
    assert count["birds"] <= birds
    return count


def run_few():
    assert count_meridian("A few birds", 12, plain_features(6), chance=0.3)["is_minimum"]


def run_longest():
    assert count_meridian("The longest reports", 2000, LONGEST_FEATURES, chance=1)["is_minimum"]


def run_vague():
    """There are so many birds, seen so poorly, that the searches run out of steps."""
    assert not count_meridian("Vague reports", 2000, plain_features(30), chance=0.15)["is_minimum"]


def run_roaming():
    flight = {"max_speed_kmh": 20.5, "slack_m": 800}
    reports, unaccepted = invent_roaming(12, SIGHTINGS, seed=1), invent_roaming(40, 400, seed=2)
    count = run_season("Roaming birds", flight, ROAMING_FEATURES, reports, unaccepted)
    assert count["birds"] == 12 and count["is_minimum"]


if __name__ == "__main__":
    with_server(run_few, run_longest, run_vague, run_roaming)
