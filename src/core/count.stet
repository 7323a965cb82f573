// Counts a season's birds. The searches propose an answer, and a proved check decides.
import ./answer { Answer, are_distinct, explains, is_shortening }
import ./chains
import ./conflicts { Conflicts, Group }
import ./distinct
import ./matching
import ./sighting { Sighting, Tolerances }
import ./swaps
import ./timeline { Timeline }

pub data Count { answer: Answer, is_minimum: Bool }

pub fn count_birds(tolerances: Tolerances, sightings: [Sighting]) -> Count {
  claim explains(tolerances, sightings, result.answer.chains)
  claim are_distinct(tolerances, sightings, result.answer.distinct)
  claim result.is_minimum == (result.answer.distinct.size == result.answer.chains.size)
  claim is_shortening(sightings, propose(tolerances, sightings).unshortened, result.answer)

  Proposal { unshortened, shortened: found } = propose(tolerances, sightings)
  if not found.is_right(tolerances, sightings) { panic("the search found a wrong answer") }
  if not found.shortens(sightings, unshortened) { panic("the swaps made the answer worse") }

  is_minimum = found.distinct.size == found.chains.size
  Count { answer: found, is_minimum }
}

pub data Proposal { unshortened: Answer, shortened: Answer }

// The searches put whole groups in as few chains as they can, and the swaps then shorten those
// journeys. timeline.stet says what the numbers stand for at each stage.
pub fn propose(tolerances: Tolerances, sightings: [Sighting]) -> Proposal {
  timeline = Timeline(sightings)
  conflicts = timeline.conflicts(tolerances)
  found = search(timeline, conflicts)

  journeys = found.chains.map(chain => timeline.journey(chain))
  shortened = swaps.shorten(timeline, conflicts, journeys, swaps.max_steps_for(sightings.size))
  Proposal {
    unshortened: timeline.answer(journeys, found.distinct),
    shortened: timeline.answer(shortened, found.distinct),
  }
}

// The best that the searches have so far. The fewest birds possible is between the two sizes.
data Findings { chains: List<List<Group>>, distinct: List<Group> }

// Each stage improves on the ones before it, or leaves their findings alone.
fn search(timeline: Timeline, conflicts: Conflicts) -> Findings {
  // A matching gives a start, and so does the longest `different` ruling.
  matched = matching.fewest_paths(conflicts)
  var found = Findings {
    chains: conflicts.first_fit(matched.paths.flat_map(path => path)),
    distinct: matched.distinct,
  }

  found.offer_distinct(timeline.most_ruled_apart())

  // Each of these stops once there are as many distinct groups as chains.
  found.chains = chains.refit(conflicts, found.chains, enough: found.distinct.size)
  found.distinct = distinct.branch_and_bound(conflicts, found.distinct, enough: found.chains.size)
  found.chains = chains.squeeze(conflicts, found.chains, enough: found.distinct.size)
  found.chains = chains.backtrack(conflicts, found.chains, found.distinct)

  // The stages above know nothing of places, and can run out of steps along a plain coast.
  found.sweep(conflicts, timeline.south_to_north())
  found
}

// Takes the groups in the given order. If they lie along a line in that order, and only their
// distances tell them apart, this finds the minimum: each chain begins with the first group that's
// too far from where the last one began.
fn Findings.sweep(edit self, conflicts: Conflicts, order: [Group]) {
  claim @chains.size <= (old @chains).size
  claim @distinct.size >= (old @distinct).size

  @offer_chains(conflicts.first_fit(order))
  @offer_distinct(conflicts.first_distinct(order))
}

fn Findings.offer_chains(edit self, take offered: List<List<Group>>) {
  if offered.size < @chains.size { @chains = offered }
}

fn Findings.offer_distinct(edit self, take offered: List<Group>) {
  if offered.size > @distinct.size { @distinct = offered }
}
