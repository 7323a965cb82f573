// Looks for the fewest chains of groups with no conflict inside one. That's graph colouring, so
// there's no fast way to be sure of it.
import random
import ./conflicts { Conflicts, Group }

// The searches count steps and not time, so the same season always gets the same answer.
const max_rounds = 300
const max_moves_per_group = 50
const max_steps = 100_000_000

// Deals the groups out again, a chain at a time in a new order (Culberson's iterated greedy).
// That never adds a chain, and often empties one. It stops once there are only `enough`.
pub fn refit(
  conflicts: Conflicts,
  take chains: List<List<Group>>,
  enough: Size,
) -> List<List<Group>> {
  var rng = random.new(1)
  for round in 0..max_rounds {
    if chains.size <= enough { break }
    match round % 3 {
      0 => chains.reverse()
      1 => chains.sort_by(chain => -chain.size)
      else => rng.shuffle(edit chains)
    }

    chains = conflicts.first_fit(chains.flat_map(chain => chain))
  }

  chains
}

// Breaks up the shortest chain, and moves each of its groups into another. Whatever conflicts
// with it there is pushed out, and has to move in turn. A group gets heavier with each move, and
// goes where it pushes out the least weight, so the ones that are hard to place come to stay put.
// It goes on until there are only `enough` chains, or it's out of moves.
pub fn squeeze(
  conflicts: Conflicts,
  take chains: List<List<Group>>,
  enough: Size,
) -> List<List<Group>> {
  var rng = random.new(1), weights = List.filled(conflicts.size(), 1)
  var fewer = copy chains, waiting = List<Group>()
  for _ in 0..max_moves_per_group * conflicts.size() {
    if chains.size <= max(enough, 1) { break }
    if waiting.is_empty() {
      shortest = fewer.find_min_by(chain => chain.size) else panic("there are two chains or more")
      waiting = fewer.swap_remove(shortest)
    }

    group = waiting.swap_remove(rng.below(waiting.size))
    rivals = conflicts.of(group)

    // The random number breaks ties. Multiplying is faster than an `if`, which is hard to predict.
    lightest = fewer.find_min_by(
      chain => (chain.sum(other => weights[other] * Int(rivals.has(other))), rng.next())
    ) else panic("a chain is left")

    edit chain = fewer[lightest]
    waiting.append(chain.filter(other => rivals.has(other)))
    chain.retain(other => not rivals.has(other))
    chain.push(group)
    weights[group] += 1
    if waiting.is_empty() { chains = fewer }
  }

  chains
}

// An attempt to fit every group into a fixed number of chains.
type Attempt {
  chains: List<List<Group>>,
  is_placed: List<Bool>,
  blockers: List<List<Int>>,  // For each chain and group, how many in the chain conflict with it.
  barred: List<Int>,          // For each group, how many chains it can't join.
  steps: Int,
}

fn Attempt.place(edit self, conflicts: Conflicts, group: Group, chain: Size) {
  @chains[chain].push(group)
  @is_placed[group] = true
  for other in conflicts.of(group).iter() {
    if @blockers[chain][other] == 0 { @barred[other] += 1 }
    @blockers[chain][other] += 1
  }
}

fn Attempt.take_back(edit self, conflicts: Conflicts, chain: Size) {
  group = @chains[chain].pop() else panic("only what was placed is taken back")
  @is_placed[group] = false
  for other in conflicts.of(group).iter() {
    @blockers[chain][other] -= 1
    if @blockers[chain][other] == 0 { @barred[other] -= 1 }
  }
}

// The unplaced group that has the fewest chains left to join (Brélaz's rule).
fn Attempt.hardest(self) -> Group? {
  var hardest: Group? = none, most = -1
  for group, barred in @barred {
    if barred > most and not @is_placed[group] { (hardest, most) = (group, barred) }
  }

  hardest
}

fn Attempt.place_the_rest(edit self, conflicts: Conflicts) -> Bool {
  group = @hardest() else return true
  for chain in 0..@chains.size {
    if @blockers[chain][group] > 0 { continue }
    @steps += conflicts.size()
    if @steps > max_steps { return false }

    @place(conflicts, group, chain)

    // allow(may-not-terminate): each level places one more of the season's groups
    if @place_the_rest(conflicts) { return true }
    @take_back(conflicts, chain)

    // The chains after an empty one are empty too, and would fail in the same way.
    if @chains[chain].is_empty() { break }
  }

  false
}

// Returns `chains` or fewer. Unless it runs out of steps, it tries every way to do with one less.
pub fn backtrack(
  conflicts: Conflicts,
  take chains: List<List<Group>>,
  distinct: [Group],
) -> List<List<Group>> {
  var steps = 0
  while chains.size > distinct.size {
    (size, target) = (conflicts.size(), chains.size - 1)
    var attempt = Attempt {
      chains: List.filled(target, List<Group>()),
      is_placed: List.filled(size, false),
      blockers: List.filled(target, List.filled(size, 0)),
      barred: List.filled(size, 0),
      steps,
    }

    // These need a chain each, and it doesn't matter which.
    for chain, group in distinct { attempt.place(conflicts, group, chain) }
    if not attempt.place_the_rest(conflicts) { break }
    steps = attempt.steps
    chains = attempt.chains.filter(chain => not chain.is_empty())
  }

  chains
}
