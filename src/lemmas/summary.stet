// Carries what the core proves about positions in a list over to the ids in a summary.
part of summary

// The core was given these reports, in this order, and judges each pair as the rules do.
spec fn judges_alike(
  rules: Rules,
  sightings: [Sighting],
  criteria: Criteria,
  accepted: [Report],
) -> Bool {
  sightings.size == accepted.size and every i in 0..accepted.size, j in 0..accepted.size {
    could_follow(rules, sightings[i], sightings[j])
      == could_lead_to(criteria, accepted[i], accepted[j])
  }
}

proof fn all_are_numbered(
  rules: Rules,
  sightings: [Sighting],
  criteria: Criteria,
  accepted: [Report],
) {
  require are_rules_of(rules, criteria), sightings.size == accepted.size
  require every at, report in accepted { stands_for(sightings[at], report, criteria) }
  claim judges_alike(rules, sightings, criteria, accepted)

  prove every i in 0..accepted.size, j in 0..accepted.size {
    could_follow(rules, sightings[i], sightings[j])
      == could_lead_to(criteria, accepted[i], accepted[j])
  } by {
    // It's true of any two reports.
    numbering_loses_nothing(criteria, rules, accepted[i], accepted[j], sightings[i], sightings[j])
  }
}

spec fn show_chains(shown: [List<Stop>], chains: [List<Size>], accepted: [Report]) -> Bool {
  shown.size == chains.size
    and every c in 0..chains.size { shows_chain(shown[c], chains[c], accepted) }
}

proof fn id_is_counted_in_chain(stops: [Stop], chain: [Size], accepted: [Report], at: Int) {
  require have_unique_ids(accepted), shows_chain(stops, chain, accepted), 0 <= at < accepted.size
  claim stops.count(stop => stop.id == accepted[at].id.value) == chain.count(member => member == at)

  if chain.size > 0 {
    last = chain.size - 1
    id_is_counted_in_chain(stops[..last], chain[..last], accepted, at)
  }
}

proof fn id_is_counted(shown: [List<Stop>], chains: [List<Size>], accepted: [Report], at: Int) {
  require have_unique_ids(accepted), show_chains(shown, chains, accepted), 0 <= at < accepted.size
  claim times_shown(shown, accepted[at].id.value) == times_used(chains, at)

  if chains.size > 0 {
    last = chains.size - 1
    id_is_counted(shown[..last], chains[..last], accepted, at)
    id_is_counted_in_chain(shown[last], chains[last], accepted, at)
  }
}

proof fn chains_carry_over(
  rules: Rules,
  sightings: [Sighting],
  chains: [List<Size>],
  criteria: Criteria,
  accepted: [Report],
  shown: [List<Stop>],
) {
  require have_unique_ids(accepted), judges_alike(rules, sightings, criteria, accepted)
  require explains(rules, sightings, chains), show_chains(shown, chains, accepted)
  claim is_explanation(shown, criteria, accepted)

  prove every at in 0..accepted.size { times_shown(shown, accepted[at].id.value) == 1 } by {
    id_is_counted(shown, chains, accepted, at)
  }

  prove every c in 0..shown.size { is_possible(shown[c], criteria, accepted) } by {
    prove is_journey(rules, sightings, chains[c]) and shows_chain(shown[c], chains[c], accepted)
  }
}

proof fn distinct_carry_over(
  rules: Rules,
  sightings: [Sighting],
  chosen: [Size],
  criteria: Criteria,
  accepted: [Report],
  ids: [Int],
) {
  require have_unique_ids(accepted), judges_alike(rules, sightings, criteria, accepted)
  require are_distinct(rules, sightings, chosen), ids.size == chosen.size
  require every i, at in chosen { at < accepted.size and ids[i] == accepted[at].id.value }
  claim are_incompatible(ids, criteria, accepted)
}

spec fn chain_with(chains: [List<Stop>], id: Int) -> Int {
  chains.find_where(chain => chain.any(stop => stop.id == id)) else -1
}

// However the reports are explained, it takes a bird for each of those that must be different.
proof fn ids_need_a_bird_each(
  ids: [Int],
  chains: [List<Stop>],
  criteria: Criteria,
  accepted: [Report],
) {
  require are_incompatible(ids, criteria, accepted), is_explanation(chains, criteria, accepted)
  claim ids.size <= chains.size

  prove every id in ids {
    0 <= chain_with(chains, id) < chains.size
      and any stop in chains[chain_with(chains, id)] { stop.id == id }
  }

  // Two in one chain could be one bird, so each has a chain to itself.
  prove every j in 0..ids.size, i in 0..j {
    chain_with(chains, ids[i]) != chain_with(chains, ids[j])
  }

  pigeonhole_in_range(ids, id => chain_with(chains, id), 0, chains.size)
}
