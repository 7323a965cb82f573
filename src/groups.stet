// No group may hold a clash, or its season couldn't be counted. A change that could cause one is
// checked here, under the season's lock, and a refusal rolls it back. Other programs make no such
// check, so a count looks again.
import error
import server/db { Tx }
import server/http
import ./access { Reviewer }
import ./core/sighting { clash }
import ./core/ruling { Ruling }
import ./criteria { Criteria, do_clash, in_one_group, read_criteria }
import ./reports { Report }

// For the routes that check. One group of a full season has two million pairs.
pub const options = http.Options { cpu: 3s }

// Fails with 409 if any of the season's groups holds a clash.
pub fn check_all(reviewer: Reviewer, edit tx: Tx, season_id: Int) {
  criteria = read_criteria(reviewer, edit tx, season_id)
  members = reports.with_ids(reviewer, edit tx, criteria.rulings.joined())
  refuse_clash(criteria, members, :if_changed)
}

// Fails with 409 if adding this ruling would cause a clash. It only looks where one could be new.
pub fn check_ruling(reviewer: Reviewer, edit tx: Tx, take criteria: Criteria, ruling: Ruling) {
  is_one_group = Set.of(ruling.sightings.map(id => criteria.rulings.group_of(id))).size == 1
  criteria.rulings.add(ruling)
  affected = match ruling.verdict {
    :same if is_one_group => return
    :same => criteria.rulings.with_groups(ruling.sightings)
    :different => ruling.sightings
  }

  refuse_clash(criteria, reports.with_ids(reviewer, edit tx, affected), :if_changed)
}

// Whether the groups are checked as they've been saved, or as a change would leave them.
pub table Tense | verb: Literal {
  as_saved      | "are"
  if_changed    | "would be"
}

// Fails with 409 if a group among these reports holds a clash.
pub fn refuse_clash(criteria: Criteria, members: [Report], tense: Tense) {
  claim succeeds == have_no_inner_clash(criteria, members)

  (one, other) = first_clash(criteria, members) else return
  fail error.conflict(
    "Sightings {one} and {other} {tense.verb} ruled one bird, and yet clash.",
    code: "ruling_conflict",
  )
}

spec fn is_inner_clash(criteria: Criteria, one: Report, other: Report) -> Bool {
  in_one_group(criteria, one.id.value, other.id.value) and do_clash(criteria, one, other)
}

spec fn have_no_inner_clash(criteria: Criteria, members: [Report]) -> Bool {
  every j in 0..members.size, i in 0..j { not is_inner_clash(criteria, members[i], members[j]) }
}

// The ids of two members of one group that clash.
fn first_clash(criteria: Criteria, members: [Report]) -> (Int, Int)? {
  claim (result is none) == have_no_inner_clash(criteria, members)
  claim if result is some(ids) {
    any a in members, b in members {
      is_inner_clash(criteria, a, b) and ids == (a.id.value, b.id.value)
    }
  }

  (tolerances, sightings) = criteria.number(members)
  prove every j in 0..members.size, i in 0..j {
    (sightings[i].group == sightings[j].group and clash(tolerances, sightings[i], sightings[j]))
      == is_inner_clash(criteria, members[i], members[j])
  }

  for j, other in sightings {
    invariant every done in 0..j, i in 0..done {
      not is_inner_clash(criteria, members[i], members[done])
    }

    for i, one in sightings[..j] {
      invariant every done in 0..i { not is_inner_clash(criteria, members[done], members[j]) }

      if one.group == other.group and tolerances.is_clash(one, other) { return (one.id, other.id) }
    }
  }

  none
}
