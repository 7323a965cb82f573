// Tolerances, sightings and rulings for the tests of this folder.
import bitset { BitSet }
import ./flight { Flight, Place }
import ./sighting { Sighting, Tolerances }
import ./ruling { Ruling, RulingIndex }

// The features are a ring, an age and the state of the plumage.
pub fn gull_tolerances() -> Tolerances {
  Tolerances {
    flight: Flight { max_speed_kmh: 40, slack_m: 0 },
    kinds: [:fixed, :one_way, :unreliable],
  }
}

// A sighting on a straight coast that runs north from the equator.
pub fn seen(hour: Int, km: Int, take marks: List<Int?> = []) -> Sighting {
  place = Place { latitude: F64(km) / 111.195_080, longitude: 0.0 }
  seen_at = Moment.from_seconds(hour * 3600)
  Sighting { id: 0, seen_at, place, marks, group: 0, different_rulings: BitSet.new() }
}

// Gives each sighting its position as its id, and applies the rulings.
pub fn ruled(sightings: [Sighting], take rulings: List<Ruling> = []) -> List<Sighting> {
  index = RulingIndex(rulings)
  List.filled_by(sightings.size, id => Sighting {
    ..sightings[id],
    id,
    group: index.group_of(id),
    different_rulings: index.different_rulings_on(id),
  })
}

pub fn same(take sightings: List<Int>) -> Ruling { Ruling { verdict: :same, sightings } }

pub fn different(take sightings: List<Int>) -> Ruling { Ruling { verdict: :different, sightings } }
