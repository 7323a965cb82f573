// Looks for the largest set of sightings that all conflict with each other. That's a maximum
// clique, so there's no fast way to be sure of it.
import bitset { BitSet }
import ./conflicts { Conflicts }

// The searches count steps and not time, so the same sightings always get the same answer.
const max_steps = 2_000_000

type Search { best: List<Size>, enough: Size, chosen: List<Size> = [], steps: Int = 0 }

// Splits the candidates into chains, and lists each sighting with its chain's number, from 1. A set
// can have only one from each chain, so that number limits what the list can add, up to there.
fn numbered_by_chain(conflicts: Conflicts, candidates: BitSet) -> List<(Size, Int)> {
  var left = copy candidates, numbered = List<(Size, Int)>(), number = 0
  while not left.is_empty() {
    number += 1
    var fitting = copy left, from = 0
    while fitting.first_from(from) is some(sighting) {
      numbered.push((sighting, number))
      left.remove(sighting)
      fitting.remove_all(conflicts.of(sighting))
      from = sighting + 1
    }
  }

  numbered
}

// Each candidate conflicts with all that are chosen.
fn Search.choose_from(edit self, conflicts: Conflicts, take candidates: BitSet) {
  if @chosen.size > @best.size { @best = @chosen }
  numbered = numbered_by_chain(conflicts, candidates)
  @steps += numbered.size + 1
  for (sighting, limit) in reverse numbered {
    if @chosen.size + limit <= @best.size or @best.size >= @enough or @steps > max_steps { return }

    var next = copy candidates
    next.retain_all(conflicts.of(sighting))
    @chosen.push(sighting)

    // allow(may-not-terminate): no sighting conflicts with itself, so `next` has fewer candidates
    @choose_from(conflicts, next)
    _ = @chosen.pop()
    candidates.remove(sighting)
  }
}

// Returns `known` or a larger set, and stops at one of size `enough`. Unless it runs out of steps,
// it tries every set that could be larger.
pub fn branch_and_bound(conflicts: Conflicts, take known: List<Size>, enough: Size) -> List<Size> {
  var search = Search { best: known, enough }
  search.choose_from(conflicts, conflicts.everyone())
  search.best
}
