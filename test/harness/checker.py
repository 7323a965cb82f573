"""Judges the server's counts and comparisons by the rules, and shares no code with it."""
import itertools
import math
from datetime import datetime


class Sighting:
    def __init__(self, body):
        self.second = int(datetime.fromisoformat(body["seen_at"].replace("Z", "+00:00")).timestamp())
        self.place, self.features = body["place"], body["features"]
        north, east = math.radians(self.place["latitude"]), math.radians(self.place["longitude"])
        from_axis = math.cos(north)
        self.point = (from_axis * math.cos(east), from_axis * math.sin(east), math.sin(north))


def metres_between(a, b):
    """This goes by the chord through the Earth, where the server uses haversines."""
    return round(2 * math.asin(math.dist(a.point, b.point) / 2) * 6_371_008.8)


def is_too_far(flight, a, b):
    seconds = abs(a.second - b.second)
    return (metres_between(a, b) - flight["slack_m"]) * 3600 > flight["max_speed_kmh"] * 1000 * seconds


def contradictions(features, a, b):
    """Yields the name of each feature that tells the two apart."""
    earlier, later = (a, b) if a.second <= b.second else (b, a)
    for name, before in earlier.features.items():
        after = later.features.get(name)
        if after is None or after == before:
            continue
        kind, order = features[name]["kind"], features[name]["values"].index
        if kind == "fixed" or (kind == "one_way" and (a.second == b.second or order(after) < order(before))):
            yield name


def chains_of(count):
    return [[stop["id"] for stop in chain] for chain in count["chains"]]


class Checker:
    """What the server has been told of one season. The methods know a sighting by its id."""

    def __init__(self):
        self.flight, self.features = {"slack_m": 0}, {}
        self.sightings, self.accepted = {}, []
        self.rulings = 0
        self.groups = {}
        self.different_rulings = {}  # Each sighting has a bit for each such ruling that lists it.

    def add_sighting(self, id, body, is_accepted):
        self.sightings[id], self.groups[id], self.different_rulings[id] = Sighting(body), {id}, 0
        if is_accepted:
            self.accepted.append(id)

    def add_ruling(self, verdict, ids):
        if verdict == "different":
            for id in ids:
                self.different_rulings[id] |= 1 << self.rulings
        elif not self.groups[ids[0]].issuperset(ids):
            group = set().union(*(self.groups[id] for id in ids))
            self.groups.update(dict.fromkeys(group, group))
        self.rulings += 1

    def in_order(self, ids):
        return sorted(ids, key=lambda id: (self.sightings[id].second, id))

    def legs(self, chain):
        stops = [self.sightings[id] for id in chain]
        return list(map(metres_between, stops, stops[1:]))

    def is_ruled_apart(self, a, b):
        return a != b and self.different_rulings[a] & self.different_rulings[b] != 0

    def clash(self, a, b):
        pair = self.sightings[a], self.sightings[b]
        return self.is_ruled_apart(a, b) or any(contradictions(self.features, *pair)) or is_too_far(self.flight, *pair)

    def group_pairs(self, a, b):
        return itertools.product(self.groups[a], self.groups[b])

    def could_be_one(self, a, b):
        return not any(itertools.starmap(self.clash, self.group_pairs(a, b)))

    def is_one_bird(self, chain):
        is_whole = set().union(*(self.groups[id] for id in chain)) == set(chain)
        return chain and is_whole and not any(itertools.starmap(self.clash, itertools.combinations(chain, 2)))

    def check_count(self, count):
        assert count["flight"] == self.flight
        assert (count["sightings"], count["rulings"]) == (len(self.accepted), self.rulings)

        chains = chains_of(count)
        assert sorted(itertools.chain(*chains)) == sorted(self.accepted)
        assert all(map(self.is_one_bird, chains))
        for ids in chains + [[chain[0] for chain in chains]]:
            assert ids == self.in_order(ids)

        for ids, stops in zip(chains, count["chains"]):
            assert [vars(Sighting(stop)) for stop in stops] == [vars(self.sightings[id]) for id in ids]
            assert [stop.get("metres_from_previous") for stop in stops] == [None] + self.legs(ids)
        assert count["total_metres"] == sum(sum(self.legs(chain)) for chain in chains)

        distinct = count["must_be_different"]
        assert set(distinct) <= set(self.accepted)
        assert not any(itertools.starmap(self.could_be_one, itertools.combinations(distinct, 2)))
        assert (count["birds"], count["at_least"]) == (len(chains), len(distinct))
        assert count["is_minimum"] == (len(distinct) == len(chains))

    def comparison(self, a, b):
        """What the server should say of two sightings."""
        one, other = self.sightings[a], self.sightings[b]
        clashes = [pair for pair in self.group_pairs(a, b) if self.clash(*pair)]
        expected = {
            "could_be_one_bird": not clashes,
            "metres": metres_between(one, other),
            "seconds": abs(one.second - other.second),
            "is_too_far": is_too_far(self.flight, one, other),
            "contradictory_features": sorted(contradictions(self.features, one, other)),
        }
        if clashes:
            expected["clash"] = [a, b] if (a, b) in clashes else list(min(clashes))
        if a != b and b in self.groups[a]:
            expected["ruled"] = "same"
        elif any(self.is_ruled_apart(*pair) for pair in clashes):
            expected["ruled"] = "different"
        return expected
