// Which pairs of groups can't be one bird. The searches see only this.
import bitset { BitSet }

// A group's position among the season's groups, which are in order of their earliest sightings.
// A sighting that no `same` ruling lists is a group by itself.
pub type Group = Size

pub type Conflicts { sets: List<BitSet> }

// `is_conflict` is asked about each pair once, with the earlier group first.
pub fn Conflicts.new(size: Size, is_conflict: fn(Group, Group) -> Bool) -> Conflicts {
  var sets = List.filled(size, BitSet.new())
  for later in 0..size {
    for earlier in 0..later {
      if not is_conflict(earlier, later) { continue }
      sets[earlier].add(later)
      sets[later].add(earlier)
    }
  }

  Conflicts { sets }
}

pub fn Conflicts.size(self) -> Size { @sets.size }

pub fn Conflicts.of(self, group: Group) -> read BitSet { @sets[group] }

pub fn Conflicts.everyone(self) -> BitSet { BitSet.new().complement(@sets.size) }

// Puts each group, in the given order, in the first chain where it has no conflict. If the order
// lists some valid chains one after another, this never makes more chains than those.
pub fn Conflicts.first_fit(self, order: [Group]) -> List<List<Group>> {
  var chains = List<List<Group>>(), barred = List<BitSet>()
  for group in order {
    if barred.find_where(set => not set.has(group)) is some(chain) {
      chains[chain].push(group)
      barred[chain].add_all(@sets[group])
    } else {
      chains.push([group])
      barred.push(@sets[group])
    }
  }

  chains
}

// Chooses each group, in the given order, that conflicts with all that were chosen before it.
pub fn Conflicts.first_distinct(self, order: [Group]) -> List<Group> {
  var chosen = List<Group>()
  for group in order {
    if chosen.all(other => @sets[group].has(other)) { chosen.push(group) }
  }

  chosen
}
