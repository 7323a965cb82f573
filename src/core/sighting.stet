// Whether two sightings could be of one bird.
import bitset { BitSet }
import json { Json }
import sql { Row }
import ./flight { Flight, Place, is_in_range, metres_between }

// How one bird's feature can differ between sightings.
pub type Kind =
  | fixed       // It stays the same all season, as a ring does.
  | one_way     // It only moves on through its list of values, as age does.
  | unreliable  // It may be anything, so it never tells birds apart.

pub Kind is Json
pub Kind is Row

// How far two sightings of one bird may differ, in their place and in each feature. A season's
// features are numbered, and so are each feature's values, in their order.
pub data Tolerances { flight: Flight, kinds: List<Kind> }

pub data Sighting {
  id: Int,
  seen_at: Moment,
  place: Place,
  marks: List<Int?>,          // The value of each feature, or none for one that wasn't seen.
  group: Int,                 // The id that its group is known by.
  different_rulings: BitSet,  // The positions of those that list it.
}

pub fn Sighting.mark(self, feature: Int) -> Int? {
  claim result == if 0 <= feature < @marks.size { @marks[feature] } else { none }

  try @marks.get(feature)
}

// One bird could show what `earlier` does of this feature, and then what `later` does.
pub spec fn is_consistent(kind: Kind, feature: Int, earlier: Sighting, later: Sighting) -> Bool {
  before = earlier.mark(feature) else return true
  after = later.mark(feature) else return true
  match kind {
    :fixed => before == after
    :one_way => before == after or (before < after and earlier.seen_at < later.seen_at)
    :unreliable => true
  }
}

// A `different` ruling lists both.
pub fn is_ruled_apart(one: Sighting, other: Sighting) -> Bool {
  one.id != other.id and one.different_rulings.has_any(other.different_rulings)
}

// One bird could be `earlier`, and then `later`, leaving aside the rest of their groups.
pub spec fn could_follow(tolerances: Tolerances, earlier: Sighting, later: Sighting) -> Bool {
  metres = metres_between(earlier.place, later.place)
  is_in_range(tolerances.flight, metres, earlier.seen_at, later.seen_at)
    and every feature, kind in tolerances.kinds { is_consistent(kind, feature, earlier, later) }
    and not is_ruled_apart(earlier, later)
}

pub spec fn clash(tolerances: Tolerances, one: Sighting, other: Sighting) -> Bool {
  not could_follow(tolerances, one, other) and not could_follow(tolerances, other, one)
}

// No sighting clashes with itself.
pub proof fn follows_itself(tolerances: Tolerances, sighting: Sighting) {
  claim could_follow(tolerances, sighting, sighting)
}

pub fn contradicts(kind: Kind, feature: Int, earlier: Sighting, later: Sighting) -> Bool {
  claim result != is_consistent(kind, feature, earlier, later)

  before = earlier.mark(feature) else return false
  after = later.mark(feature) else return false
  if before == after or kind == :unreliable { return false }
  kind == :fixed or after < before or later.seen_at <= earlier.seen_at
}

pub fn Tolerances.can_follow(self, earlier: Sighting, later: Sighting) -> Bool {
  claim result == could_follow(self, earlier, later)

  for feature, kind in @kinds {
    if contradicts(kind, feature, earlier, later) { return false }
  }

  @flight.allows(metres_between(earlier.place, later.place), earlier.seen_at, later.seen_at)
    and not is_ruled_apart(earlier, later)
}

pub fn Tolerances.is_clash(self, one: Sighting, other: Sighting) -> Bool {
  claim result == clash(self, one, other)

  // Two sightings of one moment could come in either order, and only one order is tried.
  proof flight.is_as_far_both_ways(one.place, other.place)
  not if one.seen_at <= other.seen_at { @can_follow(one, other) } else { @can_follow(other, one) }
}

pub fn Tolerances.has_clash(self, ones: [Sighting], others: [Sighting]) -> Bool {
  claim result == any one in ones, other in others { clash(self, one, other) }

  ones.any(one => others.any(other => @is_clash(one, other)))
}

// The ids of a member of each group that clash, with the lowest first id, and then the lowest
// second.
pub fn Tolerances.lowest_clash(self, sightings: [Sighting], group: Int, other: Int) -> (Int, Int)? {
  claim if result is some(ids) {
    any a in sightings, b in sightings {
      a.group == group and b.group == other and clash(self, a, b) and ids == (a.id, b.id)
    }
  }

  claim every a in sightings, b in sightings {
    if a.group == group and b.group == other and clash(self, a, b) {
      result is some(ids) and ids <= (a.id, b.id)
    }
  }

  var lowest: (Int, Int)? = none
  for a in sightings {
    if a.group != group { continue }
    for b in sightings {
      is_lower = lowest is not some(ids) or (a.id, b.id) < ids
      if b.group == other and is_lower and @is_clash(a, b) { lowest = (a.id, b.id) }
    }
  }

  lowest
}
