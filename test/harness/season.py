"""A season on the built server. Its checker is told of each change that's made here."""
import time

from .checker import Checker, chains_of
from .server import ADMIN_TOKEN, call, open_season


class Season:
    def __init__(self, species, flight, features, reports=()):
        """Opens a season, and has the recorder send and accept the reports."""
        self.species, self.path, self.checker = species, open_season(species), Checker()
        self.set_flight(flight)
        for name, feature in features.items():
            self.define(name, feature)
        for body in reports:
            self.report(body)

    def set_flight(self, flight):
        call("PUT", f"{self.path}/flight", flight, 204)
        self.checker.flight.update(flight)

    def define(self, name, feature):
        call("PUT", f"{self.path}/features/{name}", feature, 204)
        self.checker.features[name] = feature

    def report(self, body, decisions=("accepted",), token=ADMIN_TOKEN):
        id = call("POST", f"{self.path}/sightings", body, 201, token)["id"]
        status = "pending"
        for status in decisions:
            call("PUT", f"/sightings/{id}/status", {"status": status}, 204)
        self.checker.add_sighting(id, body, is_accepted=status == "accepted")

    def rule(self, verdict, ids):
        call("POST", f"{self.path}/rulings", {"verdict": verdict, "sightings": ids, "reason": "🐦" * 1000}, 201)
        self.checker.add_ruling(verdict, ids)

    def timed(self, what, function, *arguments):
        began = time.monotonic()
        result = function(*arguments)
        print(f"{self.species}: {what} took {time.monotonic() - began:.1f} s")
        return result

    def count(self):
        return self.timed("a count", call, "GET", f"{self.path}/count")

    def compare(self, a, b):
        return call("GET", f"/sightings/{a}/versus/{b}")

    def check_comparisons(self, pairs):
        for a, b in pairs:
            assert self.compare(a, b) == self.checker.comparison(a, b), (a, b)

    def checked_count(self):
        """Returns a count that's right and that comes again, once some comparisons agree with it."""
        count = self.count()
        print(f"{self.species}: {count['at_least']} to {count['birds']} birds")
        assert self.count() == count
        self.checker.check_count(count)
        self.check_comparisons(zip(count["must_be_different"][:20], chains_of(count)[0]))
        return count
