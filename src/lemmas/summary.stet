// Carries what the core proves about positions in a list over to the ids in a summary.
part of summary

spec fn show_chains(shown: [List<Stop>], chains: [List<Size>], accepted: [Report]) -> Bool {
  shown.size == chains.size
    and every c in 0..chains.size { shows_chain(shown[c], chains[c], accepted) }
}

proof fn id_is_counted_in_chain(stops: [Stop], chain: [Size], accepted: [Report], at: Int) {
  require have_unique_ids(accepted), shows_chain(stops, chain, accepted), 0 <= at < accepted.size
  claim stops.count(stop => stop.id == accepted[at].id.value) == chain.count(member => member == at)

  if chain.size > 0 {
    last = chain.size - 1
    id_is_counted_in_chain(stops[..last], chain[..last], accepted, at)
  }
}

proof fn id_is_counted(shown: [List<Stop>], chains: [List<Size>], accepted: [Report], at: Int) {
  require have_unique_ids(accepted), show_chains(shown, chains, accepted), 0 <= at < accepted.size
  claim times_shown(shown, accepted[at].id.value) == times_used(chains, at)

  if chains.size > 0 {
    last = chains.size - 1
    id_is_counted(shown[..last], chains[..last], accepted, at)
    id_is_counted_in_chain(shown[last], chains[last], accepted, at)
  }
}

proof fn chains_carry_over(
  tolerances: Tolerances,
  sightings: [Sighting],
  chains: [List<Size>],
  criteria: Criteria,
  accepted: [Report],
  shown: [List<Stop>],
) {
  require have_unique_ids(accepted), judges_alike(tolerances, sightings, criteria, accepted)
  require explains(tolerances, sightings, chains), show_chains(shown, chains, accepted)
  claim is_explanation(shown, criteria, accepted)

  prove every at in 0..accepted.size { times_shown(shown, accepted[at].id.value) == 1 } by {
    id_is_counted(shown, chains, accepted, at)
  }

  prove every c in 0..shown.size { is_possible(shown[c], criteria, accepted) } by {
    prove is_journey(tolerances, sightings, chains[c])
      and shows_chain(shown[c], chains[c], accepted)
  }
}

proof fn distinct_carry_over(
  tolerances: Tolerances,
  sightings: [Sighting],
  chosen: [Size],
  criteria: Criteria,
  accepted: [Report],
  ids: [Int],
) {
  require have_unique_ids(accepted), judges_alike(tolerances, sightings, criteria, accepted)
  require are_distinct(tolerances, sightings, chosen), ids.size == chosen.size
  require every i, at in chosen { at < accepted.size and ids[i] == accepted[at].id.value }
  claim are_incompatible(ids, criteria, accepted)
}

spec fn have_same_places(sightings: [Sighting], accepted: [Report]) -> Bool {
  sightings.size == accepted.size
    and every at, report in accepted { identical(sightings[at].place, report.place) }
}

proof fn legs_add_up(sightings: [Sighting], chain: [Size], accepted: [Report], stops: [Stop]) {
  require have_same_places(sightings, accepted), shows_chain(stops, chain, accepted)
  require has_true_legs(stops)
  claim sum_of_legs(stops) == length_of(stops), length_of(stops) == metres_along(sightings, chain)

  if chain.size > 0 {
    last = chain.size - 1
    legs_add_up(sightings, chain[..last], accepted, stops[..last])
  }
}

proof fn metres_carry_over(
  sightings: [Sighting],
  chains: [List<Size>],
  accepted: [Report],
  shown: [List<Stop>],
) {
  require have_same_places(sightings, accepted), show_chains(shown, chains, accepted)
  require every stops in shown { has_true_legs(stops) }
  claim shown.sum(stops => sum_of_legs(stops)) == metres_flown(sightings, chains)
  claim shown.sum(stops => length_of(stops)) == metres_flown(sightings, chains)

  if chains.size > 0 {
    last = chains.size - 1
    metres_carry_over(sightings, chains[..last], accepted, shown[..last])
    legs_add_up(sightings, chains[last], accepted, shown[last])
  }
}

spec fn chain_with(chains: [List<Stop>], id: Int) -> Int {
  chains.find_where(chain => chain.any(stop => stop.id == id)) else -1
}

// However the reports are explained, it takes a bird for each of those that must be different.
proof fn ids_need_a_bird_each(
  ids: [Int],
  chains: [List<Stop>],
  criteria: Criteria,
  accepted: [Report],
) {
  require are_incompatible(ids, criteria, accepted), is_explanation(chains, criteria, accepted)
  require have_unique_ids(accepted)
  claim ids.size <= chains.size

  prove every id in ids {
    0 <= chain_with(chains, id) < chains.size
      and any stop in chains[chain_with(chains, id)] { stop.id == id }
  }

  // Two in one chain could be one bird, so each has a chain to itself.
  prove every j in 0..ids.size, i in 0..j {
    chain_with(chains, ids[i]) != chain_with(chains, ids[j])
  } by {
    chain_is_one_bird(chains, criteria, accepted, chain_with(chains, ids[i]), ids[i], ids[j])
  }

  pigeonhole_in_range(ids, id => chain_with(chains, id), 0, chains.size)
}

spec fn has_stop(chain: [Stop], id: Int) -> Bool {
  any stop in chain { stop.id == id }
}

proof fn chain_has_group(
  chains: [List<Stop>],
  criteria: Criteria,
  accepted: [Report],
  c: Int,
  id: Int,
  member: Size,
) {
  require is_explanation(chains, criteria, accepted), 0 <= c < chains.size, member < accepted.size
  require has_stop(chains[c], id), in_one_group(criteria, id, accepted[member].id.value)
  claim has_stop(chains[c], accepted[member].id.value)

  shown_is_found(chains, accepted[member].id.value)
}

proof fn shown_is_found(chains: [List<Stop>], id: Int) {
  require times_shown(chains, id) > 0
  claim any chain in chains { has_stop(chain, id) }
}

proof fn chain_has_no_clash(
  chain: [Stop],
  criteria: Criteria,
  accepted: [Report],
  a: Size,
  b: Size,
) {
  require have_unique_ids(accepted), is_possible(chain, criteria, accepted)
  require a < accepted.size, b < accepted.size
  require has_stop(chain, accepted[a].id.value), has_stop(chain, accepted[b].id.value)
  claim not do_clash(criteria, accepted[a], accepted[b])
}

// Two sightings in a chain bring their groups with them, so those can't clash.
proof fn chain_is_one_bird(
  chains: [List<Stop>],
  criteria: Criteria,
  accepted: [Report],
  c: Int,
  one: Int,
  other: Int,
) {
  require have_unique_ids(accepted),
    is_explanation(chains, criteria, accepted),
    0 <= c < chains.size
  claim if has_stop(chains[c], one) and has_stop(chains[c], other) {
    could_be_one(criteria, accepted, one, other)
  }

  if has_stop(chains[c], one) and has_stop(chains[c], other) {
    prove every a in 0..accepted.size, b in 0..accepted.size {
      if in_one_group(criteria, one, accepted[a].id.value)
          and in_one_group(criteria, other, accepted[b].id.value) {
        not do_clash(criteria, accepted[a], accepted[b])
      }
    } by {
      chain_has_group(chains, criteria, accepted, c, one, a)
      chain_has_group(chains, criteria, accepted, c, other, b)
    }
  }
}

proof fn ruling_is_obeyed(chains: [List<Stop>], criteria: Criteria, accepted: [Report], at: Size) {
  require have_unique_ids(accepted), is_explanation(chains, criteria, accepted)
  require at < criteria.rulings.all.size
  claim obeys(chains, criteria.rulings.all[at])

  ruling = criteria.rulings.all[at]
  if ruling.verdict == :same {
    prove every one in ruling.sightings, other in ruling.sightings {
      in_one_group(criteria, one, other)
    }
  } else {
    prove every c in 0..chains.size, a in 0..accepted.size, b in 0..accepted.size {
      if has_stop(chains[c], accepted[a].id.value) and has_stop(chains[c], accepted[b].id.value) {
        not are_ruled_apart(criteria.rulings.all, accepted[a].id.value, accepted[b].id.value)
      }
    } by {
      chain_has_no_clash(chains[c], criteria, accepted, a, b)
    }
  }
}
