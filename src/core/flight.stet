// How far apart two places are, and whether a bird could fly that far in time.
import json { Json }
import sql { Row }

pub type Latitude = F64 where -90.0 <= it <= 90.0, "must be from -90 to 90"
pub type Longitude = F64 where -180.0 <= it <= 180.0, "must be from -180 to 180"

pub data Place is Json, Row { latitude: Latitude, longitude: Longitude }

const earth_radius_m = 6_371_008.8

// No two places are further apart than half of the way around the Earth.
pub type Metres = Int where 0 <= it <= 20_100_000

// The great-circle distance, to the nearest metre. It's always measured from the same one of the
// two places, so that rounding can't let a bird fly one way and not the other.
pub fn metres_between(one: Place, other: Place) -> Metres {
  // The formula gives 0 too, but the proof that no sighting clashes with itself can't see that.
  if one.sort_key() == other.sort_key() { return 0 }
  if one.sort_key() <= other.sort_key() { metres_from(one, other) } else { metres_from(other, one) }
}

pub proof fn is_as_far_both_ways(one: Place, other: Place) {
  claim metres_between(one, other) == metres_between(other, one)
}

fn Place.sort_key(self) -> (u64, u64) { (@latitude.bits(), @longitude.bits()) }

fn metres_from(from: Place, to: Place) -> Metres {
  north = ((to.latitude - from.latitude).to_radians() / 2.0).sin()
  east = ((to.longitude - from.longitude).to_radians() / 2.0).sin()
  narrowing = from.latitude.to_radians().cos() * to.latitude.to_radians().cos()

  // Between opposite places, rounding can take this a hair past 1, which has no arcsine.
  haversine = (north * north + narrowing * east * east).clamp(0.0, 1.0)
  metres = 2.0 * earth_radius_m * haversine.sqrt().asin()
  metres.round().to_int(0, 20_100_000) else panic("a distance on Earth is in range")
}

pub type KmPerHour = Decimal(1) where 0.1 <= it <= 1000

// What the reviewers think plausible. Any two sightings may be `slack_m` apart with no flight at
// all, since reported places aren't exact.
pub data Flight is Json { max_speed_kmh: KmPerHour, slack_m: Metres }

const micros_per_hour = 3_600_000_000

// The speed's units are tenths of a km/h, so each is 100 metres an hour.
pub spec fn is_in_range(flight: Flight, metres: Int, leaves: Moment, arrives: Moment) -> Bool {
  leaves <= arrives
    and metres
      <= flight.slack_m
        + flight.max_speed_kmh.units * 100 * (arrives.micros() - leaves.micros()) / micros_per_hour
}

pub fn Flight.allows(self, metres: Metres, leaves: Moment, arrives: Moment) -> Bool {
  claim result == is_in_range(self, metres, leaves, arrives)

  // No bird is in two places at once, and one can always stay where it is.
  claim if leaves == arrives and metres > @slack_m { not result }
  claim if leaves <= arrives and metres == 0 { result }

  micros = arrives.micros() - leaves.micros()
  micros >= 0
    and i128(metres - @slack_m) * micros_per_hour <= i128(@max_speed_kmh.units * 100) * micros
}
