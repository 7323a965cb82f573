// What makes an answer right, and a check of that. Finding one is left to other modules.
import ./flight { metres_between }
import ./sighting { Sighting, Tolerances, clash, could_follow }

// Where a sighting is in the season's list, which is `sightings` in this file.
pub type Position = Size

pub data Answer {
  chains: List<List<Position>>,  // Each is one bird's journey, in order of time.
  distinct: List<Position>,      // These must all be different birds.
}

// Every sighting is compared with all that come after it, and not just with the next, so a vague
// one can't join two that contradict each other.
pub spec fn is_journey(tolerances: Tolerances, sightings: [Sighting], chain: [Size]) -> Bool {
  chain.size > 0 and (every at in chain { at < sightings.size }) and every later in 0..chain.size {
    every earlier in 0..later {
      could_follow(tolerances, sightings[chain[earlier]], sightings[chain[later]])
    }
  }
}

pub spec fn times_used(chains: [List<Size>], at: Int) -> Int {
  opaque
  chains.sum(chain => chain.count(member => member == at))
}

// No group has a member in this chain and another in that one.
pub spec fn share_no_group(sightings: [Sighting], chain: [Size], other: [Size]) -> Bool {
  every a in chain, b in other {
    a < sightings.size and b < sightings.size and sightings[a].group != sightings[b].group
  }
}

// The chains are possible journeys, each sighting is in exactly one of them, once, and no group is
// split between two.
pub spec fn explains(tolerances: Tolerances, sightings: [Sighting], chains: [List<Size>]) -> Bool {
  (every chain in chains { is_journey(tolerances, sightings, chain) })
    and every at in 0..sightings.size { times_used(chains, at) == 1 }
    and every d in 0..chains.size, c in 0..d { share_no_group(sightings, chains[c], chains[d]) }
}

// A member of one group clashes with a member of the other.
pub spec fn groups_clash(
  tolerances: Tolerances,
  sightings: [Sighting],
  group: Int,
  other: Int,
) -> Bool {
  opaque
  any a in sightings, b in sightings {
    a.group == group and b.group == other and clash(tolerances, a, b)
  }
}

// The `i`th that's chosen isn't any of the others, and its group clashes with each of theirs.
pub spec fn is_distinct(
  tolerances: Tolerances,
  sightings: [Sighting],
  chosen: [Size],
  i: Int,
) -> Bool {
  0 <= i < chosen.size
    and (every at in chosen { at < sightings.size })
    and every j in 0..chosen.size {
      i == j
        or (chosen[i] != chosen[j]
          and groups_clash(
            tolerances,
            sightings,
            sightings[chosen[i]].group,
            sightings[chosen[j]].group,
          ))
    }
}

// No two of these could be one bird.
pub spec fn are_distinct(tolerances: Tolerances, sightings: [Sighting], chosen: [Size]) -> Bool {
  every i in 0..chosen.size { is_distinct(tolerances, sightings, chosen, i) }
}

// The length of the flights from each sighting in the chain to the next.
pub spec fn metres_along(sightings: [Sighting], chain: [Size]) -> Int {
  last = chain.size - 1
  if last < 1 or chain[last - 1] >= sightings.size or chain[last] >= sightings.size { return 0 }
  metres_along(sightings, chain[..last])
    + metres_between(sightings[chain[last - 1]].place, sightings[chain[last]].place)
}

pub spec fn metres_flown(sightings: [Sighting], chains: [List<Size>]) -> Int {
  chains.sum(chain => metres_along(sightings, chain))
}

fn count_uses(chains: [List<Size>], at: Int) -> Int {
  claim result == times_used(chains, at)

  chains.sum(chain => chain.count(member => member == at))
}

fn check_journey(tolerances: Tolerances, sightings: [Sighting], chain: [Size]) -> Bool {
  claim result == is_journey(tolerances, sightings, chain)

  if chain.is_empty() or chain.any(at => at >= sightings.size) { return false }
  for later in 0..chain.size {
    for earlier in 0..later {
      if not tolerances.can_follow(sightings[chain[earlier]], sightings[chain[later]]) {
        return false
      }
    }
  }

  true
}

fn check_unsplit(sightings: [Sighting], chain: [Size], other: [Size]) -> Bool {
  claim result == share_no_group(sightings, chain, other)

  chain.all(a => other.all(b => {
    a < sightings.size and b < sightings.size and sightings[a].group != sightings[b].group
  }))
}

proof fn members_clash(
  tolerances: Tolerances,
  sightings: [Sighting],
  group: Int,
  other: Int,
  ones: [Sighting],
  others: [Sighting],
) {
  require identical(ones, sightings.filter(member => member.group == group))
  require identical(others, sightings.filter(member => member.group == other))
  claim groups_clash(tolerances, sightings, group, other)
    == any a in ones, b in others { clash(tolerances, a, b) }
}

fn check_distinct(tolerances: Tolerances, sightings: [Sighting], chosen: [Size]) -> Bool {
  claim result == are_distinct(tolerances, sightings, chosen)

  if chosen.any(at => at >= sightings.size) { return false }
  groups = chosen.map(at => sightings.filter(member => member.group == sightings[at].group))
  for i in 0..chosen.size {
    invariant every done in 0..i { is_distinct(tolerances, sightings, chosen, done) }

    for j in 0..chosen.size {
      invariant every done in 0..j {
        i == done
          or (chosen[i] != chosen[done]
            and groups_clash(
              tolerances,
              sightings,
              sightings[chosen[i]].group,
              sightings[chosen[done]].group,
            ))
      }

      if i == j { continue }
      proof members_clash(
        tolerances,
        sightings,
        sightings[chosen[i]].group,
        sightings[chosen[j]].group,
        groups[i],
        groups[j],
      )
      if chosen[i] == chosen[j] or not tolerances.has_clash(groups[i], groups[j]) { return false }
    }
  }

  true
}

pub fn Answer.is_right(self, tolerances: Tolerances, sightings: [Sighting]) -> Bool {
  claim result
    == (explains(tolerances, sightings, @chains) and are_distinct(tolerances, sightings, @distinct))

  for at in 0..sightings.size {
    invariant every done in 0..at { times_used(@chains, done) == 1 }

    if count_uses(@chains, at) != 1 { return false }
  }

  for d, chain in @chains {
    invariant every done in 0..d { is_journey(tolerances, sightings, @chains[done]) }
    invariant every done in 0..d, c in 0..done {
      share_no_group(sightings, @chains[c], @chains[done])
    }

    if not check_journey(tolerances, sightings, chain) { return false }
    for c in 0..d {
      if not check_unsplit(sightings, @chains[c], chain) { return false }
    }
  }

  check_distinct(tolerances, sightings, @distinct)
}

fn measure(sightings: [Sighting], chains: [List<Size>]) -> Int {
  claim result == metres_flown(sightings, chains)

  var total = 0
  for c, chain in chains {
    invariant total == metres_flown(sightings, chains[..c])

    for i in 1..chain.size {
      invariant total
        == metres_flown(sightings, chains[..c])
          + metres_along(sightings, chain[..min(i, chain.size)])

      total += metres_between(sightings[chain[i - 1]].place, sightings[chain[i]].place)
    }
  }

  total
}

// It counts the same birds as `before`, for the same reasons, and they fly no further.
pub spec fn is_shortening(sightings: [Sighting], before: Answer, after: Answer) -> Bool {
  after.chains.size == before.chains.size
    and after.distinct == before.distinct
    and metres_flown(sightings, after.chains) <= metres_flown(sightings, before.chains)
}

pub fn Answer.shortens(self, sightings: [Sighting], before: Answer) -> Bool {
  claim result == is_shortening(sightings, before, self)

  @chains.size == before.chains.size
    and @distinct == before.distinct
    and measure(sightings, @chains) <= measure(sightings, before.chains)
}
