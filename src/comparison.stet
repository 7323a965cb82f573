// Whether two reports could be of one bird, and if not, why.
import json { Json }
import ./core/flight { Metres, metres_between }
import ./core/sighting { contradicts }
import ./criteria { Criteria, agree_on, could_lead_to, is_in_reach, numbering_loses_nothing }
import ./reports { Report }
import ./summary { summarize }

pub data Comparison is Json {
  could_be_one_bird: Bool,
  metres: Metres,
  seconds: Int,
  is_too_far: Bool,
  contradictory_features: List<Text>,
}

pub fn compare(criteria: Criteria, one: Report, other: Report) -> Comparison {
  claim result.could_be_one_bird
    == (could_lead_to(criteria, one, other) or could_lead_to(criteria, other, one))

  // A no always has a reason, and a yes never does.
  claim result.could_be_one_bird
    == (not result.is_too_far and result.contradictory_features.is_empty())

  claim if one.seen_at <= other.seen_at {
    has_reasons(result, criteria, one, other)
  } else {
    has_reasons(result, criteria, other, one)
  }

  // Two reports of one moment could come in either order, and only one order is tried.
  proof flight.is_as_far_both_ways(one.place, other.place)
  if one.seen_at <= other.seen_at {
    compare_in_order(criteria, one, other)
  } else {
    compare_in_order(criteria, other, one)
  }
}

spec fn has_reasons(found: Comparison, criteria: Criteria, earlier: Report, later: Report) -> Bool {
  found.metres == metres_between(earlier.place, later.place)
    and found.seconds == (later.seen_at.micros() - earlier.seen_at.micros()) / 1_000_000
    and found.is_too_far == not is_in_reach(criteria.flight, earlier, later)
    and found.contradictory_features
      == criteria.features
        .filter(feature => not agree_on(feature, earlier, later))
        .map(feature => feature.name)
}

fn compare_in_order(criteria: Criteria, earlier: Report, later: Report) -> Comparison {
  require earlier.seen_at <= later.seen_at
  claim has_reasons(result, criteria, earlier, later)
  claim result.could_be_one_bird == could_lead_to(criteria, earlier, later)
  claim result.could_be_one_bird
    == (not result.is_too_far and result.contradictory_features.is_empty())

  (rules, first, second) = (criteria.rules(), criteria.sighting(earlier), criteria.sighting(later))
  proof numbering_loses_nothing(criteria, rules, earlier, later, first, second)

  var contradictory_features = List<Text>()
  for at, feature in criteria.features {
    invariant contradictory_features
      == criteria.features[..at]
        .filter(done => not agree_on(done, earlier, later))
        .map(done => done.name)

    if contradicts(feature.kind, at, first, second) { contradictory_features.push(feature.name) }
  }

  metres = metres_between(earlier.place, later.place)
  Comparison {
    could_be_one_bird: rules.can_follow(first, second),
    metres,
    seconds: (later.seen_at - earlier.seen_at).seconds(),
    is_too_far: not criteria.flight.allows(metres, earlier.seen_at, later.seen_at),
    contradictory_features,
  }
}

// A reviewer who looks into a count is never told the opposite of what it says.
pub proof fn agrees_with_count(criteria: Criteria, accepted: [Report], one: Size, other: Size) {
  require one < accepted.size, other < accepted.size, one != other
  require every report in accepted { report.status == :accepted }
  require summary.have_unique_ids(accepted)

  spec (id, other_id) = (accepted[one].id.value, accepted[other].id.value)
  claim if summarize(criteria, accepted) returns counted {
    if compare(criteria, accepted[one], accepted[other]) returns compared {
      if compared.could_be_one_bird {
        not (counted.must_be_different.has(id) and counted.must_be_different.has(other_id))
      } else {
        every chain in counted.chains {
          not (chain.any(stop => stop.id == id) and chain.any(stop => stop.id == other_id))
        }
      }
    }
  }
}
