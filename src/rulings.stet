// Reviewers rule that some sightings are the same bird, or different birds. A ruling can be
// removed, but never edited.
import error
import json { Json }
import sql { Row }
import server/db { Page, Tx }
import server/http { Created }
import server/owned
import server/row
import server/row_ids { Id }
import server/verbs { Verbs }
import ./access { Reviewer, Rulings }
import ./core/ruling { Ruling, Verdict }
import ./criteria { read_criteria }
import ./groups
import ./reports { Status }
import ./seasons

pub fn add_routes(edit router: http.Router<Text>) {
  claim before http.Router.adds(_, route, _) { route.entry is :staff }

  router.with(groups.options, group => group.change("POST /seasons/:season_id/rulings", add_ruling))
  router.query("GET /seasons/:season_id/rulings", list_rulings)
  router.change("DELETE /rulings/:id", remove_ruling)
}

// In each season.
const max_rulings = 1000

// A ruling as it's stored and shown.
data Entry is Json, Row {
  id: Id<Rulings>,
  season_id: Int,
  reviewer_id: Int,
  verdict: Verdict,
  sightings: List<Int>,  // In ascending order.
  reason: Text,
}

pub fn of_season(reviewer: Reviewer, edit tx: Tx, season_id: Int) -> List<Ruling> {
  tx.all<Ruling>("""
    select verdict, sightings from {access.rulings(reviewer)}
    where season_id = {season_id}
    order by id
    """)
}

type SightingIds = List<Int> where 2 <= it.size <= 200, "must have 2 to 200 sightings"

type Reason = Text
  where not it.is_blank() and it.char_count() <= 1000, "must have 1 to 1000 characters"

data NewRuling is Json { verdict: Verdict, sightings: SightingIds, reason: Reason }

fn add_ruling(reviewer: Reviewer, edit tx: Tx, season_id: Int, new: NewRuling) -> Created<Entry> {
  // What it checks is read under the lock, so it's still true at the commit.
  claim before Tx.all { seasons.lock(_, season_id) returned _ }

  _ = seasons.lock(edit tx, season_id)
  ids = new.sightings.sorted()
  check_accepted(reviewer, edit tx, season_id, ids)
  criteria = read_criteria(reviewer, edit tx, season_id)
  if criteria.rulings.all.size >= max_rulings {
    fail error.conflict("A season can have {max_rulings} rulings.", code: "too_many_rulings")
  }

  groups.check_ruling(reviewer, edit tx, criteria, Ruling { verdict: new.verdict, sightings: ids })
  Created(row.required(tx.execute_one<Entry>("""
    insert into {access.rulings_to_add(reviewer, season_id)}
      (season_id, reviewer_id, verdict, sightings, reason)
    values ({season_id}, {reviewer.id}::text::bigint, {new.verdict}, {ids}::bigint[], {new.reason})
    returning *
    """)))
}

data Standing is Row { id: Int, status: Status }

// Fails unless these are the season's accepted sightings, each listed once.
fn check_accepted(reviewer: Reviewer, edit tx: Tx, season_id: Int, ids: [Int]) {
  error.check(Set.of(ids).size == ids.size, "A ruling can't list a sighting twice.")
  found = tx.all<Standing>("""
    select id, status from {access.sightings_for_reviewer(reviewer)}
    where season_id = {season_id} and id = any({ids})
    order by id
    """)
  error.check(found.size == ids.size, "A ruling can only list this season's sightings.")
  if found.first_where(sighting => sighting.status != :accepted) is some(sighting) {
    fail error.conflict("Sighting {sighting.id} isn't accepted.", code: "not_accepted")
  }
}

fn list_rulings(
  reviewer: Reviewer,
  edit tx: Tx,
  season_id: Int,
  paging: owned.Wanted<100>,
) -> Page<Entry> {
  _ = seasons.find(edit tx, season_id)
  tx.page<Entry>(access.rulings(reviewer).where("season_id = {season_id}"), "id", paging.page())
}

// This needs no lock, since whatever a season allows with a ruling, it allows without.
fn remove_ruling(reviewer: Reviewer, edit tx: Tx, id: Int) {
  tx.must_change("delete from {access.rulings_to_remove(reviewer)} where id = {id}")
}
