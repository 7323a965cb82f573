// Looks for the largest set of groups that all conflict with each other. That's a maximum
// clique, so there's no fast way to be sure of it.
import bitset { BitSet }
import ./conflicts { Conflicts, Group }

// The searches count steps and not time, so the same season always gets the same answer.
const max_steps = 2_000_000

type Search { best: List<Group>, enough: Size, chosen: List<Group> = [], steps: Int = 0 }

// Splits the candidates into chains, and lists each group with its chain's number, from 1. A set
// can have only one from each chain, so that number limits what the list can add, up to there.
fn numbered_by_chain(conflicts: Conflicts, candidates: BitSet) -> List<(Group, Int)> {
  var left = copy candidates, numbered = List<(Group, Int)>(), number = 0
  while not left.is_empty() {
    number += 1
    var fitting = copy left, from = 0
    while fitting.first_from(from) is some(group) {
      numbered.push((group, number))
      left.remove(group)
      fitting.remove_all(conflicts.of(group))
      from = group + 1
    }
  }

  numbered
}

// Each candidate conflicts with all that are chosen.
fn Search.choose_from(edit self, conflicts: Conflicts, take candidates: BitSet) {
  if @chosen.size > @best.size { @best = @chosen }
  numbered = numbered_by_chain(conflicts, candidates)
  @steps += numbered.size + 1
  for (group, limit) in reverse numbered {
    if @chosen.size + limit <= @best.size or @best.size >= @enough or @steps > max_steps { return }

    var next = copy candidates
    next.retain_all(conflicts.of(group))
    @chosen.push(group)

    // allow(may-not-terminate): no group conflicts with itself, so `next` has fewer candidates
    @choose_from(conflicts, next)
    _ = @chosen.pop()
    candidates.remove(group)
  }
}

// Returns `known` or a larger set, and stops at one of size `enough`. Unless it runs out of steps,
// it tries every set that could be larger.
pub fn branch_and_bound(
  conflicts: Conflicts,
  take known: List<Group>,
  enough: Size,
) -> List<Group> {
  var search = Search { best: known, enough }
  search.choose_from(conflicts, conflicts.everyone())
  search.best
}
