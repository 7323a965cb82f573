// A count as the recorder gets it. The claims here are rules 1 to 4 of NOTES.md, and they're about
// the ids in the reply and the reports that have those ids.
part lemmas/summary

import json { Json }
import ./core/answer {
  are_distinct, explains, is_distinct, is_journey, metres_along, metres_flown, times_used,
}
import ./core/sighting { Sighting, Tolerances, could_follow }
import ./core/count
import ./core/flight { Flight, Metres, Place, metres_between }
import ./core/ruling { Ruling, are_ruled_apart }
import ./criteria { Criteria, could_be_one, could_lead_to, do_clash, in_one_group, judges_alike }
import ./reports { Report }

pub data Stop is Json {
  id: Int,
  seen_at: Moment,
  place: Place,
  features: Map<Text, Text>,
  metres_from_previous: Metres?,
}

pub data Summary is Json {
  flight: Flight,
  sightings: Int,
  rulings: Int,
  birds: Int,
  at_least: Int,
  is_minimum: Bool,
  must_be_different: List<Int>,
  total_metres: Int,
  chains: List<List<Stop>>,
}

// ## What makes a summary right

pub spec fn have_unique_ids(reports: [Report]) -> Bool {
  every j in 0..reports.size, i in 0..j { reports[i].id.value != reports[j].id.value }
}

spec fn shows(stop: Stop, report: Report) -> Bool {
  stop.id == report.id.value
    and stop.seen_at == report.seen_at
    and identical(stop.place, report.place)
    and identical(stop.features, report.features.value)
}

spec fn times_shown(chains: [List<Stop>], id: Int) -> Int {
  chains.sum(chain => chain.count(stop => stop.id == id))
}

// Each accepted report is in exactly one chain, once, and the chains show nothing else.
spec fn covers(chains: [List<Stop>], accepted: [Report]) -> Bool {
  (every report in accepted { times_shown(chains, report.id.value) == 1 })
    and every chain in chains {
      chain.size > 0 and every stop in chain {
        any report in accepted { shows(stop, report) }
      }
    }
}

// One bird could go from each stop to every later one, and not just to the next.
spec fn is_possible(chain: [Stop], criteria: Criteria, accepted: [Report]) -> Bool {
  every j in 0..chain.size, i in 0..j, earlier in accepted, later in accepted {
    if earlier.id.value == chain[i].id and later.id.value == chain[j].id {
      could_lead_to(criteria, earlier, later)
    }
  }
}

spec fn keeps_groups_whole(chains: [List<Stop>], criteria: Criteria) -> Bool {
  every c in 0..chains.size, d in 0..chains.size, one in chains[c], other in chains[d] {
    if in_one_group(criteria, one.id, other.id) { c == d }
  }
}

// Any two that the ruling lists share a chain if it says `same`, and don't if it says `different`.
spec fn obeys(chains: [List<Stop>], ruling: Ruling) -> Bool {
  every c in 0..chains.size, d in 0..chains.size, one in chains[c], other in chains[d] {
    if one.id != other.id and ruling.sightings.has(one.id) and ruling.sightings.has(other.id) {
      (c == d) == (ruling.verdict == :same)
    }
  }
}

// These are different accepted reports, and no two of them could be one bird.
spec fn are_incompatible(ids: [Int], criteria: Criteria, accepted: [Report]) -> Bool {
  (every id in ids {
    any report in accepted { report.id.value == id }
  })
    and every i in 0..ids.size, j in 0..ids.size {
      if i != j {
        ids[i] != ids[j] and not could_be_one(criteria, accepted, ids[i], ids[j])
      }
    }
}

spec fn is_explanation(chains: [List<Stop>], criteria: Criteria, accepted: [Report]) -> Bool {
  covers(chains, accepted)
    and keeps_groups_whole(chains, criteria)
    and every chain in chains { is_possible(chain, criteria, accepted) }
}

// The distance from each stop's place to the next one's.
spec fn length_of(chain: [Stop]) -> Int {
  last = chain.size - 1
  if last < 1 { return 0 }
  length_of(chain[..last]) + metres_between(chain[last - 1].place, chain[last].place)
}

spec fn sum_of_legs(chain: [Stop]) -> Int { chain.sum(stop => stop.metres_from_previous else 0) }

spec fn has_true_legs(chain: [Stop]) -> Bool {
  every i, stop in chain {
    if i == 0 {
      stop.metres_from_previous is none
    } else {
      stop.metres_from_previous == some(metres_between(chain[i - 1].place, stop.place))
    }
  }
}

// ## Making one

spec fn shows_chain(stops: [Stop], chain: [Size], accepted: [Report]) -> Bool {
  stops.size == chain.size
    and every i, at in chain { at < accepted.size and shows(stops[i], accepted[at]) }
}

fn journey(accepted: [Report], chain: [Size]) -> List<Stop> {
  claim shows_chain(result, chain, accepted)
  claim has_true_legs(result)

  List.filled_by(chain.size, i => {
    report = accepted[chain[i]]
    Stop {
      id: report.id.value,
      seen_at: report.seen_at,
      place: report.place,
      features: report.features.value,
      metres_from_previous: if i > 0 {
        metres_between(accepted[chain[i - 1]].place, report.place)
      } else {
        none
      },
    }
  })
}

fn total_metres(chains: [List<Stop>]) -> Int {
  claim result == chains.sum(chain => sum_of_legs(chain))

  chains.sum(chain => chain.sum(stop => stop.metres_from_previous else 0))
}

pub fn summarize(criteria: Criteria, accepted: [Report]) -> Summary {
  // A proof can't see which rows a query returns, so these are checked on every count.
  require every report in accepted { report.status == :accepted }
  require every j in 0..accepted.size, i in 0..j { accepted[i].id.value != accepted[j].id.value }

  claim is_explanation(result.chains, criteria, accepted)
  claim are_incompatible(result.must_be_different, criteria, accepted)
  claim every ruling in criteria.rulings.all { obeys(result.chains, ruling) }
  claim every chain in result.chains, one in chain, other in chain {
    could_be_one(criteria, accepted, one.id, other.id)
  }

  claim result.flight == criteria.flight and result.sightings == accepted.size
  claim result.rulings == criteria.rulings.all.size
  claim result.birds == result.chains.size and result.at_least == result.must_be_different.size
  claim result.at_least <= result.birds
  claim result.is_minimum == (result.must_be_different.size == result.birds)

  // The recorder is never told of more birds than there have to be: no chains at all can explain
  // the reports with fewer than `at_least`.
  claim every other: List<List<Stop>> {
    if is_explanation(other, criteria, accepted) { other.size >= result.at_least }
  }

  claim every chain in result.chains { has_true_legs(chain) }
  claim result.total_metres == result.chains.sum(chain => length_of(chain))

  // Shortening the journeys leaves the count as the searches found it, and never adds a metre.
  spec numbered = criteria.number(accepted)
  spec unshortened = count.propose(numbered.0, numbered.1).unshortened
  claim result.birds == unshortened.chains.size
  claim result.must_be_different == unshortened.distinct.map(at => accepted[at].id.value)
  claim result.total_metres <= metres_flown(numbered.1, unshortened.chains)

  (tolerances, sightings) = criteria.number(accepted)
  counted = count.count_birds(tolerances, sightings)
  found = counted.answer
  chains = found.chains.map(chain => journey(accepted, chain))
  must_be_different = found.distinct.map(at => accepted[at].id.value)

  proof chains_carry_over(tolerances, sightings, found.chains, criteria, accepted, chains)
  proof distinct_carry_over(
    tolerances, sightings, found.distinct, criteria, accepted, must_be_different,
  )
  proof metres_carry_over(sightings, found.chains, accepted, chains)
  prove every at in 0..criteria.rulings.all.size { obeys(chains, criteria.rulings.all[at]) } by {
    ruling_is_obeyed(chains, criteria, accepted, at)
  }

  prove every c in 0..chains.size, one in chains[c], other in chains[c] {
    could_be_one(criteria, accepted, one.id, other.id)
  } by {
    chain_is_one_bird(chains, criteria, accepted, c, one.id, other.id)
  }

  prove every other: List<List<Stop>> {
    if is_explanation(other, criteria, accepted) { must_be_different.size <= other.size }
  } by {
    ids_need_a_bird_each(must_be_different, other, criteria, accepted)
  }

  Summary {
    flight: criteria.flight,
    sightings: accepted.size,
    rulings: criteria.rulings.all.size,
    birds: chains.size,
    at_least: must_be_different.size,
    is_minimum: counted.is_minimum,
    must_be_different,
    total_metres: total_metres(chains),
    chains,
  }
}
