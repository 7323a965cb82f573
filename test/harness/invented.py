"""Features and reports that several scripts fill their seasons with."""
import math
import random
from datetime import datetime, timedelta, timezone

START = datetime(2020, 1, 1, tzinfo=timezone.utc)
SIGHTINGS = 2000  # In a full season.


def plain_report(hour, latitude, longitude=1):
    seen_at = (START + timedelta(hours=hour)).isoformat()
    return {"seen_at": seen_at, "place": {"latitude": latitude, "longitude": longitude}, "features": {}}


def invent(birds, features, chance):
    """Sightings of birds that wander along one meridian, at under 10 km/h."""
    rng = random.Random(1)
    looks = [{name: rng.choice(f["values"]) for name, f in features.items()} for _ in range(birds)]
    homes = [50 + 3 * rng.random() for _ in range(birds)]
    for _ in range(SIGHTINGS):
        bird, second = rng.randrange(birds), rng.randrange(90 * 86400)
        yield {
            "seen_at": (START + timedelta(seconds=second)).isoformat(),
            "place": {"latitude": homes[bird] + math.sin(second / 21000 + bird) / 2, "longitude": 1},
            "features": {name: value for name, value in looks[bird].items() if rng.random() < chance},
            "note": "🐦" * 1000,
        }


def fixed(values):
    return {"kind": "fixed", "values": values}


def plain_features(size):
    return {f"mark_{n}": fixed(["a", "b", "c"]) for n in range(size)}


LONGEST_FEATURES = {
    f"{n:060}": fixed(["🐦" * 57 + f"{v:03}" for v in range(200)]) for n in range(30)
}

# The ages aren't in alphabetical order, and nor are the features.
ROAMING_FEATURES = {
    "ring": fixed(["none", "red", "blue"]),
    "age": {"kind": "one_way", "values": ["juvenile", "first-winter", "adult"]},
    "oiled": {"kind": "unreliable", "values": ["yes", "no"]},
}


def invent_roaming(birds, size, seed):
    """Sightings of birds that circle about the date line at 65° north, at under 20 km/h, and age.

    Each place is up to 400 m out. They're all seen on the hour, so many share a moment.
    """
    rng = random.Random(seed)
    for _ in range(size):
        bird, hour = rng.randrange(birds), rng.randrange(240)
        turn = hour * 0.4 + bird
        north_km = 45 * math.sin(turn) + rng.uniform(-0.25, 0.25)
        east_km = 45 * math.cos(turn) + 10 * (bird % 4) + rng.uniform(-0.25, 0.25)
        features = {
            "ring": ROAMING_FEATURES["ring"]["values"][bird % 3],
            "age": ROAMING_FEATURES["age"]["values"][min((hour + 17 * bird) // 160, 2)],
            "oiled": rng.choice(["yes", "no"]),
        }
        yield {
            "seen_at": (START + timedelta(hours=hour)).isoformat(),
            "place": {"latitude": 65 + north_km / 111.2, "longitude": east_km / 47 % 360 - 180},
            "features": {name: value for name, value in features.items() if rng.random() < 0.7},
        }
