// Reviewers accept or reject sightings, and may change their minds.
import error
import json { Json }
import server/db { Tx }
import server/http
import server/row
import server/verbs { Verbs }
import ./access { Reviewer }
import ./features
import ./reports { Report, Status }
import ./seasons

pub fn add_routes(edit router: http.Router<Text>) {
  router.change("PUT /sightings/:id/status", review)
}

// In each season. A count compares every pair, so this keeps it to a few seconds.
const max_accepted = 2000

data Decision is Json { status: Status }

fn review(reviewer: Reviewer, edit tx: Tx, id: Int, decision: Decision) {
  // The accepted sightings, the rulings and the features are read under the lock, so at the commit
  // there's still room, or still no ruling, and the values are still listed.
  claim before Tx.one<Int> { seasons.lock returned _ }
  claim before Tx.all { seasons.lock returned _ }
  claim if succeeds and decision.status != :rejected { features.check_still_listed returned _ }

  sightings = access.sightings_for_reviewer(reviewer)
  report = error.found(tx.find<Report>(sightings, id))
  _ = seasons.lock(edit tx, report.season_id)
  if decision.status == :accepted {
    others = row.required(tx.one<Int>("""
      select count(*) from {sightings}
      where season_id = {report.season_id} and status = {Status.accepted} and id <> {id}
      """))
    if others >= max_accepted {
      fail error.conflict(
        "A season can have {max_accepted} accepted sightings.",
        code: "season_full",
      )
    }
  } else {
    oldest_ruling = tx.one<Int>("""
      select id from {access.rulings(reviewer)}
      where season_id = {report.season_id} and {id} = any(sightings)
      order by id limit 1
      """)
    if oldest_ruling is some(ruling_id) {
      fail error.conflict("Ruling {ruling_id} lists that sighting.", code: "has_ruling")
    }
  }

  in_season = access.sightings_to_review(reviewer, report.season_id)
  tx.must_change("update {in_season} set status = {decision.status} where id = {id}")

  // Any other refusal comes first, even the 404 for a sighting that's just been withdrawn.
  if decision.status != :rejected {
    listed = features.of_season(edit tx, report.season_id)
    features.check_still_listed(listed, id, report.features.value)
  }
}
