// Counts a season's birds. The searches propose an answer, and a proved check decides.
import ./answer { Answer, are_distinct, explains, is_shortening }
import ./chains
import ./conflicts { Conflicts }
import ./distinct
import ./matching
import ./sighting { Tolerances, Sighting }
import ./swaps

pub data Count { answer: Answer, is_minimum: Bool }

pub fn count_birds(tolerances: Tolerances, sightings: [Sighting]) -> Count {
  claim explains(tolerances, sightings, result.answer.chains)
  claim are_distinct(tolerances, sightings, result.answer.distinct)
  claim result.answer.distinct.size <= result.answer.chains.size
  claim result.is_minimum == (result.answer.distinct.size == result.answer.chains.size)
  claim is_shortening(sightings, propose(tolerances, sightings).unshortened, result.answer)

  // The recorder is never told of a minimum that some other set of journeys would beat.
  claim every other: List<List<Size>> {
    if result.is_minimum and explains(tolerances, sightings, other) {
      other.size >= result.answer.chains.size
    }
  }

  Proposal { unshortened, shortened: found } = propose(tolerances, sightings)
  if not found.is_right(tolerances, sightings) { panic("the search found a wrong answer") }
  if not found.shortens(sightings, unshortened) { panic("the swaps made the answer worse") }
  prove every other: List<List<Size>> {
    if explains(tolerances, sightings, other) { found.distinct.size <= other.size }
  } by {
    answer.needs_a_bird_each(tolerances, sightings, found.distinct, other)
  }

  is_minimum = found.distinct.size == found.chains.size
  Count { answer: found, is_minimum }
}

pub data Proposal { unshortened: Answer, shortened: Answer }

// The searches take each group for one sighting, at the time of its earliest, which also stands for
// it among the distinct ones. Chains come in order of their first sightings, and every list is in
// order of time.
pub fn propose(tolerances: Tolerances, sightings: [Sighting]) -> Proposal {
  positions = List.filled_by(sightings.size, at => Size(at))
  by_time = positions.sorted_by(at => sightings[at].seen_at)

  // Each has its members' positions in `by_time`.
  groups = positions.group_by(at => sightings[by_time[at]].group).values()
  members = groups.map(group => group.map(at => sightings[by_time[at]]))
  conflicts = Conflicts.new(
    groups.size,
    (earlier, later) => tolerances.has_clash(members[earlier], members[later]),
  )
  found = sweep(conflicts, northward(members), search(conflicts, most_ruled_apart(members)))

  journeys = found.chains.map(chain => chain.flat_map(group => groups[group]).sorted())
  shortened = swaps.shorten(
    by_time.map(at => sightings[at]),
    groups,
    conflicts,
    journeys,
    swaps.max_steps_for(sightings.size),
  )
  different = found.distinct.sorted().map(group => by_time[groups[group][0]])
  Proposal {
    unshortened: Answer { chains: in_order(journeys, by_time), distinct: different },
    shortened: Answer { chains: in_order(shortened, by_time), distinct: different },
  }
}

// Goes from positions in `by_time` to those in the season's list.
fn in_order(journeys: [List<Size>], by_time: [Size]) -> List<List<Size>> {
  journeys.sorted_by(chain => chain[0]).map(chain => chain.map(at => by_time[at]))
}

// The positions of the groups that the longest `different` ruling lists.
fn most_ruled_apart(groups: [List<Sighting>]) -> List<Size> {
  var by_ruling = Map<Int, List<Size>>()
  for at, group in groups {
    for member in group {
      for ruling in member.different_rulings.iter() { by_ruling.get_or_insert(ruling, []).push(at) }
    }
  }

  by_ruling.values().max_by(apart => apart.size) else []
}

// The positions of the groups, from south to north.
fn northward(groups: [List<Sighting>]) -> List<Size> {
  List.filled_by(groups.size, at => Size(at)).sorted_by(at => groups[at][0].place.latitude)
}

// Each stage is skipped once there are as many distinct sightings as chains.
fn search(conflicts: Conflicts, ruled_apart: List<Size>) -> Answer {
  start = matching.fewest_paths(conflicts)
  known = if ruled_apart.size > start.distinct.size { ruled_apart } else { start.distinct }
  first = conflicts.first_fit(start.paths.flat_map(path => path))
  refitted = chains.refit(conflicts, first, enough: known.size)
  different = distinct.branch_and_bound(conflicts, known, enough: refitted.size)
  squeezed = chains.squeeze(conflicts, refitted, enough: different.size)
  Answer { chains: chains.backtrack(conflicts, squeezed, different), distinct: different }
}

// Takes the sightings in the given order, and improves on either half of `found` if it can. If they
// lie along a line in that order, and only their distances tell them apart, this finds the minimum:
// each chain begins with the first sighting that's too far from where the last one began.
fn sweep(conflicts: Conflicts, order: [Size], take found: Answer) -> Answer {
  claim result.chains.size <= (old found).chains.size
  claim result.distinct.size >= (old found).distinct.size

  (fitted, apart) = (conflicts.first_fit(order), conflicts.first_distinct(order))
  if fitted.size < found.chains.size { found.chains = fitted }
  if apart.size > found.distinct.size { found.distinct = apart }
  found
}
