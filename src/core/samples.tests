// Rules and sightings for the tests of this folder.
import ./flight { Flight, Place }
import ./sighting { Rules, Sighting }

// The features are a ring, an age and the state of the plumage.
pub fn gull_rules() -> Rules {
  Rules { flight: Flight { max_speed_kmh: 40 }, kinds: [:fixed, :one_way, :unreliable] }
}

// A sighting on a straight coast that runs north from the equator.
pub fn seen(hour: Int, km: Int, take marks: List<Int?> = []) -> Sighting {
  place = Place { latitude: F64(km) / 111.195_080, longitude: 0.0 }
  Sighting { seen_at: Moment.from_seconds(hour * 3600), place, marks }
}
