// Whether two reports could be of one bird, and if not, why.
import format
import json { Json }
import ./core/flight { Metres, metres_between }
import ./core/sighting { contradicts }
import ./core/ruling { Verdict, are_ruled_apart }
import ./criteria {
  Criteria, agree_on, could_be_one, could_lead_to, do_clash, in_one_group, is_clash_between,
  is_in_reach, numbering_loses_nothing,
}
import ./reports { Report }
import ./summary { summarize }

pub data Comparison is Json {
  could_be_one_bird: Bool,
  pair: format.Flat<Pair>,
  ruled: Verdict?,
  clash: (Int, Int)?,  // The id of a member of each one's group.
}

// These describe just the two, whatever their groups.
pub data Pair is Json {
  metres: Metres,
  seconds: Int,
  is_too_far: Bool,
  contradictory_features: List<Text>,
}

// `members` has the sightings in their groups.
pub fn compare(criteria: Criteria, members: [Report], one: Report, other: Report) -> Comparison {
  spec id = one.id.value
  spec other_id = other.id.value
  spec pair = result.pair.value
  claim result.could_be_one_bird
    == (not do_clash(criteria, one, other) and could_be_one(criteria, members, id, other_id))

  // A no always has a reason, and a yes never does.
  claim result.could_be_one_bird == (result.clash is none)
  claim if do_clash(criteria, one, other) {
    result.clash == some((id, other_id))
  } else {
    is_lowest_clash(result.clash, criteria, members, id, other_id)
  }

  claim do_clash(criteria, one, other)
    == (pair.is_too_far
      or not pair.contradictory_features.is_empty()
      or are_ruled_apart(criteria.rulings.all, id, other_id))

  claim if one.seen_at <= other.seen_at {
    has_reasons(pair, criteria, one, other)
  } else {
    has_reasons(pair, criteria, other, one)
  }

  claim result.ruled == criteria.rulings.verdict_on(id, other_id)

  clash = if is_clash(criteria, one, other) {
    some((one.id.value, other.id.value))
  } else {
    lowest_clash(criteria, members, one.id.value, other.id.value)
  }

  // Two reports of one moment could come in either order, and only one order is tried.
  proof flight.is_as_far_both_ways(one.place, other.place)
  described = if one.seen_at <= other.seen_at {
    describe(criteria, one, other)
  } else {
    describe(criteria, other, one)
  }

  Comparison {
    could_be_one_bird: clash is none,
    pair: format.Flat(described),
    ruled: criteria.rulings.verdict_on(one.id.value, other.id.value),
    clash,
  }
}

fn is_clash(criteria: Criteria, one: Report, other: Report) -> Bool {
  claim result == do_clash(criteria, one, other)

  (tolerances, first, second) =
    (criteria.tolerances(), criteria.sighting(one), criteria.sighting(other))
  proof numbering_loses_nothing(criteria, tolerances, one, other, first, second)
  proof numbering_loses_nothing(criteria, tolerances, other, one, second, first)
  tolerances.is_clash(first, second)
}

// Of the clashes between the two groups, this has the lowest first id, and then the lowest second.
spec fn is_lowest_clash(
  found: (Int, Int)?,
  criteria: Criteria,
  members: [Report],
  one: Int,
  other: Int,
) -> Bool {
  opaque
  ids = found else return could_be_one(criteria, members, one, other)
  (any a in members, b in members {
    is_clash_between(criteria, one, other, a, b) and ids == (a.id.value, b.id.value)
  })
    and every a in members, b in members {
      if is_clash_between(criteria, one, other, a, b) { ids <= (a.id.value, b.id.value) }
    }
}

fn lowest_clash(criteria: Criteria, members: [Report], one: Int, other: Int) -> (Int, Int)? {
  claim is_lowest_clash(result, criteria, members, one, other)

  (tolerances, sightings) = criteria.number(members)
  tolerances.lowest_clash(
    sightings,
    criteria.rulings.group_of(one),
    criteria.rulings.group_of(other),
  )
}

spec fn has_reasons(found: Pair, criteria: Criteria, earlier: Report, later: Report) -> Bool {
  found.metres == metres_between(earlier.place, later.place)
    and found.seconds == (later.seen_at.micros() - earlier.seen_at.micros()) / 1_000_000
    and found.is_too_far == not is_in_reach(criteria.flight, earlier, later)
    and found.contradictory_features
      == criteria.features
        .filter(feature => not agree_on(feature, earlier, later))
        .map(feature => feature.name)
}

fn describe(criteria: Criteria, earlier: Report, later: Report) -> Pair {
  require earlier.seen_at <= later.seen_at
  claim has_reasons(result, criteria, earlier, later)
  claim could_lead_to(criteria, earlier, later)
    == (not result.is_too_far
      and result.contradictory_features.is_empty()
      and not are_ruled_apart(criteria.rulings.all, earlier.id.value, later.id.value))

  (first, second) = (criteria.sighting(earlier), criteria.sighting(later))
  proof numbering_loses_nothing(criteria, criteria.tolerances(), earlier, later, first, second)

  var contradictory_features = List<Text>()
  for at, feature in criteria.features {
    invariant contradictory_features
      == criteria.features[..at]
        .filter(done => not agree_on(done, earlier, later))
        .map(done => done.name)

    if contradicts(feature.kind, at, first, second) { contradictory_features.push(feature.name) }
  }

  metres = metres_between(earlier.place, later.place)
  Pair {
    metres,
    seconds: (later.seen_at - earlier.seen_at).seconds(),
    is_too_far: not criteria.flight.allows(metres, earlier.seen_at, later.seen_at),
    contradictory_features,
  }
}

// A reviewer who looks into a count is never told the opposite of what it says.
pub proof fn agrees_with_count(
  criteria: Criteria,
  accepted: [Report],
  members: [Report],
  one: Size,
  other: Size,
) {
  require one < accepted.size, other < accepted.size, one != other
  require every report in accepted { report.status == :accepted }
  require summary.have_unique_ids(accepted)

  spec (id, other_id) = (accepted[one].id.value, accepted[other].id.value)

  // The comparison is given the accepted sightings that are in the two groups.
  require every member in members {
    any report in accepted { identical(report, member) }
  }

  require every report in accepted {
    if in_one_group(criteria, id, report.id.value)
        or in_one_group(criteria, other_id, report.id.value) {
      any member in members { identical(report, member) }
    }
  }

  claim if summarize(criteria, accepted) returns counted {
    if compare(criteria, members, accepted[one], accepted[other]) returns compared {
      if compared.could_be_one_bird {
        not (counted.must_be_different.has(id) and counted.must_be_different.has(other_id))
      } else {
        every chain in counted.chains {
          not (chain.any(stop => stop.id == id) and chain.any(stop => stop.id == other_id))
        }
      }
    }
  }

  prove could_be_one(criteria, members, id, other_id)
    == could_be_one(criteria, accepted, id, other_id)
  prove if do_clash(criteria, accepted[one], accepted[other]) {
    not could_be_one(criteria, accepted, id, other_id)
  }
}
