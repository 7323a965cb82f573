// A season's sightings, arranged for the searches and the swaps. Three kinds of number are used in
// counting, and this is the module that goes from one to another:
// - A `Position` is where a sighting is in the season's list. An answer has those.
// - A `Rank` is where it comes in order of time. The swaps work with those.
// - A `Group` is where its group comes among the groups. The searches work with those.
import ./answer { Answer, Position }
import ./conflicts { Conflicts, Group }
import ./sighting { Sighting, Tolerances }

// Sightings of one moment keep the order of the season's list.
pub type Rank = Size

pub type Timeline {
  pub readonly sightings: List<Sighting>,  // The sighting of each rank.
  positions: List<Position>,               // The position of each rank.
  pub readonly groups: List<List<Rank>>,   // Each group's members, earliest first.
}

pub fn Timeline.new(season: [Sighting]) -> Timeline {
  positions = List
    .filled_by(season.size, position => Position(position))
    .sorted_by(position => season[position].seen_at)
  sightings = positions.map(position => season[position])
  ranks = List.filled_by(sightings.size, rank => Rank(rank))
  groups = ranks.group_by(rank => sightings[rank].group).values()
  Timeline { sightings, positions, groups }
}

// Two groups conflict if a member of one clashes with a member of the other.
pub fn Timeline.conflicts(self, tolerances: Tolerances) -> Conflicts {
  members = @groups.map(ranks => ranks.map(rank => @sightings[rank]))
  Conflicts.new(members.size, (one, other) => tolerances.has_clash(members[one], members[other]))
}

// The groups that the longest `different` ruling lists.
pub fn Timeline.most_ruled_apart(self) -> List<Group> {
  var by_ruling = Map<Int, List<Group>>()
  for group, ranks in @groups {
    for rank in ranks {
      for ruling in @sightings[rank].different_rulings.iter() {
        by_ruling.get_or_insert(ruling, []).push(group)
      }
    }
  }

  by_ruling.values().max_by(groups => groups.size) else []
}

// All the groups, by the latitude of their earliest sightings.
pub fn Timeline.south_to_north(self) -> List<Group> {
  List
    .filled_by(@groups.size, group => Group(group))
    .sorted_by(group => @sightings[@earliest(group)].place.latitude)
}

// All the sightings in a chain of groups, in order of time.
pub fn Timeline.journey(self, chain: [Group]) -> List<Rank> {
  chain.flat_map(group => @groups[group]).sorted()
}

// The chains come in order of their first sightings. A distinct group's earliest sighting stands
// for it, and those are in order of time too.
pub fn Timeline.answer(self, journeys: [List<Rank>], distinct: [Group]) -> Answer {
  Answer {
    chains: journeys.sorted_by(ranks => ranks[0]).map(ranks => ranks.map(rank => @positions[rank])),
    distinct: distinct.sorted().map(group => @positions[@earliest(group)]),
  }
}

fn Timeline.earliest(self, group: Group) -> Rank { @groups[group][0] }
