// What a season's reports are judged by. The core knows features and values only by number, so this
// says what the rules mean for reports as they were sent, and proves that numbering loses nothing.
import error
import server/db { Tx }
import ./access { Reviewer }
import ./core/flight { Flight, is_in_range, metres_between }
import ./core/sighting { Sighting, Tolerances, could_follow, is_consistent }
import ./core/ruling { RulingIndex, are_joined, are_ruled_apart, is_different_ruling_on }
import ./features { Feature }
import ./reports { Report }
import ./rulings
import ./seasons

pub data Criteria { flight: Flight, features: List<Feature>, rulings: RulingIndex }

pub fn read_criteria(reviewer: Reviewer, edit tx: Tx, season_id: Int) -> Criteria {
  season = seasons.find(edit tx, season_id)
  max_speed_kmh = season.max_speed_kmh
    else fail error.conflict("A reviewer has to set the flight speed first.", code: "no_speed")
  Criteria {
    flight: Flight { max_speed_kmh, slack_m: season.slack_m },
    features: features.of_season(edit tx, season_id),
    rulings: RulingIndex(rulings.of_season(reviewer, edit tx, season_id)),
  }
}

// ## The rules, for reports

pub spec fn is_listed_before(values: [Text], first: Text, second: Text) -> Bool {
  values.find(first) is some(i) and values.find(second) is some(j) and i < j
}

// One bird could show what `earlier` says of this feature, and then what `later` says.
pub spec fn agree_on(feature: Feature, earlier: Report, later: Report) -> Bool {
  before = earlier.features.value.get(feature.name) else return true
  after = later.features.value.get(feature.name) else return true
  match feature.kind {
    :fixed => before == after
    :one_way => before == after
      or (is_listed_before(feature.values, before, after) and earlier.seen_at < later.seen_at)
    :unreliable => true
  }
}

pub spec fn is_in_reach(flight: Flight, earlier: Report, later: Report) -> Bool {
  is_in_range(flight, metres_between(earlier.place, later.place), earlier.seen_at, later.seen_at)
}

// One bird could be `earlier`, and then `later`, leaving aside the rest of their groups.
pub spec fn could_lead_to(criteria: Criteria, earlier: Report, later: Report) -> Bool {
  opaque
  is_in_reach(criteria.flight, earlier, later)
    and every feature in criteria.features { agree_on(feature, earlier, later) }
    and not are_ruled_apart(criteria.rulings.all, earlier.id.value, later.id.value)
}

pub spec fn do_clash(criteria: Criteria, one: Report, other: Report) -> Bool {
  not could_lead_to(criteria, one, other) and not could_lead_to(criteria, other, one)
}

pub spec fn in_one_group(criteria: Criteria, one: Int, other: Int) -> Bool {
  are_joined(criteria.rulings.all, one, other)
}

// `a` is in the group of the sighting `one`, `b` is in that of `other`, and they clash.
pub spec fn is_clash_between(
  criteria: Criteria,
  one: Int,
  other: Int,
  a: Report,
  b: Report,
) -> Bool {
  in_one_group(criteria, one, a.id.value)
    and in_one_group(criteria, other, b.id.value)
    and do_clash(criteria, a, b)
}

// Among these reports, no member of one's group clashes with a member of the other's.
pub spec fn could_be_one(criteria: Criteria, reports: [Report], one: Int, other: Int) -> Bool {
  every a in reports, b in reports { not is_clash_between(criteria, one, other, a, b) }
}

// ## Numbering them

pub spec fn are_tolerances_of(tolerances: Tolerances, criteria: Criteria) -> Bool {
  tolerances.flight == criteria.flight
    and tolerances.kinds.size == criteria.features.size
    and every at, feature in criteria.features { tolerances.kinds[at] == feature.kind }
}

pub spec fn stands_for(sighting: Sighting, report: Report, criteria: Criteria) -> Bool {
  sighting.id == report.id.value
    and sighting.group == criteria.rulings.group_of(sighting.id)
    and (every at: Int {
      sighting.different_rulings.has(at)
        == is_different_ruling_on(criteria.rulings.all, at, sighting.id)
    })
    and sighting.seen_at == report.seen_at
    and identical(sighting.place, report.place)
    and sighting.marks.size == criteria.features.size
    and every at, feature in criteria.features {
      features.is_position_of(sighting.marks[at], feature, report.features.value)
    }
}

pub fn Criteria.tolerances(self) -> Tolerances {
  claim are_tolerances_of(result, self)

  Tolerances { flight: @flight, kinds: @features.map(feature => feature.kind) }
}

pub fn Criteria.sighting(self, report: Report) -> Sighting {
  claim stands_for(result, report, self)

  id = report.id.value
  Sighting {
    id,
    seen_at: report.seen_at,
    place: report.place,
    marks: @features.map(feature => feature.position_in(report.features.value)),
    group: @rulings.group_of(id),
    different_rulings: @rulings.different_rulings_on(id),
  }
}

// The core decides of two sightings just what the rules say of their reports.
pub proof fn numbering_loses_nothing(
  criteria: Criteria,
  tolerances: Tolerances,
  earlier: Report,
  later: Report,
  first: Sighting,
  second: Sighting,
) {
  require are_tolerances_of(tolerances, criteria)
  require stands_for(first, earlier, criteria), stands_for(second, later, criteria)
  claim every at, feature in criteria.features {
    is_consistent(feature.kind, at, first, second) == agree_on(feature, earlier, later)
  }

  claim could_follow(tolerances, first, second) == could_lead_to(criteria, earlier, later)
  claim (first.group == second.group) == in_one_group(criteria, earlier.id.value, later.id.value)
}

// The core was given these reports, in this order, and judges each pair as the rules do.
pub spec fn judges_alike(
  tolerances: Tolerances,
  sightings: [Sighting],
  criteria: Criteria,
  reports: [Report],
) -> Bool {
  sightings.size == reports.size
    and (every at, report in reports {
      sightings[at].id == report.id.value
        and sightings[at].group == criteria.rulings.group_of(report.id.value)
        and identical(sightings[at].place, report.place)
    })
    and every i in 0..reports.size, j in 0..reports.size {
      could_follow(tolerances, sightings[i], sightings[j])
        == could_lead_to(criteria, reports[i], reports[j])
    }
}

pub fn Criteria.number(self, reports: [Report]) -> (Tolerances, List<Sighting>) {
  claim judges_alike(result.0, result.1, self, reports)

  (tolerances, sightings) = (@tolerances(), reports.map(report => @sighting(report)))
  prove every i in 0..reports.size, j in 0..reports.size {
    could_follow(tolerances, sightings[i], sightings[j])
      == could_lead_to(self, reports[i], reports[j])
  } by {
    // It's true of any two reports.
    numbering_loses_nothing(self, tolerances, reports[i], reports[j], sightings[i], sightings[j])
  }

  (tolerances, sightings)
}
