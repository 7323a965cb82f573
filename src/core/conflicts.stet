// Which pairs of sightings can't be one bird. The searches see only this, and know a sighting by
// its position in order of time. To them, a group that's been ruled one bird is one sighting.
import bitset { BitSet }

pub type Conflicts { sets: List<BitSet> }

// `is_conflict` is asked about each pair once, with the earlier sighting first.
pub fn Conflicts.new(size: Size, is_conflict: fn(Size, Size) -> Bool) -> Conflicts {
  var sets = List.filled(size, BitSet.new())
  for later in 0..size {
    for earlier in 0..later {
      if not is_conflict(earlier, later) { continue }
      sets[earlier].add(later)
      sets[later].add(earlier)
    }
  }

  Conflicts { sets }
}

pub fn Conflicts.size(self) -> Size { @sets.size }

pub fn Conflicts.of(self, sighting: Size) -> read BitSet { @sets[sighting] }

pub fn Conflicts.everyone(self) -> BitSet { BitSet.new().complement(@sets.size) }

// Puts each sighting, in the given order, in the first chain where it has no conflict. If the order
// lists some valid chains one after another, this never makes more chains than those.
pub fn Conflicts.first_fit(self, order: [Size]) -> List<List<Size>> {
  var chains = List<List<Size>>(), barred = List<BitSet>()
  for sighting in order {
    if barred.find_where(set => not set.has(sighting)) is some(chain) {
      chains[chain].push(sighting)
      barred[chain].add_all(@sets[sighting])
    } else {
      chains.push([sighting])
      barred.push(@sets[sighting])
    }
  }

  chains
}

// Chooses each sighting, in the given order, that conflicts with all that were chosen before it.
pub fn Conflicts.first_apart(self, order: [Size]) -> List<Size> {
  var chosen = List<Size>()
  for sighting in order {
    if chosen.all(other => @sets[sighting].has(other)) { chosen.push(sighting) }
  }

  chosen
}
