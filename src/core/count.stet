// Counts a season's birds. The searches propose an answer, and a proved check decides.
import ./answer { Answer, are_distinct, explains, is_shortening }
import ./chains
import ./conflicts { Conflicts }
import ./distinct
import ./matching
import ./sighting { Tolerances, Sighting }
import ./swaps
import ./timeline { Timeline }

pub data Count { answer: Answer, is_minimum: Bool }

pub fn count_birds(tolerances: Tolerances, sightings: [Sighting]) -> Count {
  claim explains(tolerances, sightings, result.answer.chains)
  claim are_distinct(tolerances, sightings, result.answer.distinct)
  claim result.answer.distinct.size <= result.answer.chains.size
  claim result.is_minimum == (result.answer.distinct.size == result.answer.chains.size)
  claim is_shortening(sightings, propose(tolerances, sightings).unshortened, result.answer)

  // The recorder is never told of a minimum that some other set of journeys would beat.
  claim every other: List<List<Size>> {
    if result.is_minimum and explains(tolerances, sightings, other) {
      other.size >= result.answer.chains.size
    }
  }

  Proposal { unshortened, shortened: found } = propose(tolerances, sightings)
  if not found.is_right(tolerances, sightings) { panic("the search found a wrong answer") }
  if not found.shortens(sightings, unshortened) { panic("the swaps made the answer worse") }
  prove every other: List<List<Size>> {
    if explains(tolerances, sightings, other) { found.distinct.size <= other.size }
  } by {
    answer.needs_a_bird_each(tolerances, sightings, found.distinct, other)
  }

  is_minimum = found.distinct.size == found.chains.size
  Count { answer: found, is_minimum }
}

pub data Proposal { unshortened: Answer, shortened: Answer }

// The searches put whole groups in as few chains as they can, and the swaps then shorten those
// journeys. timeline.stet says what the numbers stand for at each stage.
pub fn propose(tolerances: Tolerances, sightings: [Sighting]) -> Proposal {
  timeline = Timeline(sightings)
  conflicts = timeline.conflicts(tolerances)
  found =
    sweep(conflicts, timeline.south_to_north(), search(conflicts, timeline.most_ruled_apart()))

  journeys = found.chains.map(chain => timeline.journey(chain))
  shortened = swaps.shorten(timeline, conflicts, journeys, swaps.max_steps_for(sightings.size))
  Proposal {
    unshortened: timeline.answer(journeys, found.distinct),
    shortened: timeline.answer(shortened, found.distinct),
  }
}

// Each stage is skipped once there are as many distinct sightings as chains.
fn search(conflicts: Conflicts, ruled_apart: List<Size>) -> Answer {
  start = matching.fewest_paths(conflicts)
  known = if ruled_apart.size > start.distinct.size { ruled_apart } else { start.distinct }
  first = conflicts.first_fit(start.paths.flat_map(path => path))
  refitted = chains.refit(conflicts, first, enough: known.size)
  different = distinct.branch_and_bound(conflicts, known, enough: refitted.size)
  squeezed = chains.squeeze(conflicts, refitted, enough: different.size)
  Answer { chains: chains.backtrack(conflicts, squeezed, different), distinct: different }
}

// Takes the sightings in the given order, and improves on either half of `found` if it can. If they
// lie along a line in that order, and only their distances tell them apart, this finds the minimum:
// each chain begins with the first sighting that's too far from where the last one began.
fn sweep(conflicts: Conflicts, order: [Size], take found: Answer) -> Answer {
  claim result.chains.size <= (old found).chains.size
  claim result.distinct.size >= (old found).distinct.size

  (fitted, apart) = (conflicts.first_fit(order), conflicts.first_distinct(order))
  if fitted.size < found.chains.size { found.chains = fitted }
  if apart.size > found.distinct.size { found.distinct = apart }
  found
}
