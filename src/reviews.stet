// Reviewers accept or reject sightings, and may change their minds.
import error
import json { Json }
import server/db { Tx }
import server/http
import server/row
import server/verbs { Verbs }
import ./access { Reviewer }
import ./reports { Report, Status }
import ./seasons

pub fn add_routes(edit router: http.Router<Text>) {
  router.change("PUT /sightings/:id/status", review)
}

// In each season. A count compares every pair, so this keeps it to a few seconds.
const max_accepted = 2000

data Decision is Json { status: Status }

fn review(reviewer: Reviewer, edit tx: Tx, id: Int, decision: Decision) {
  // The accepted sightings are counted under the lock, so there's still room at the commit.
  claim before Tx.one<Int> { seasons.lock returned _ }

  sightings = access.sightings_for_reviewer(reviewer)
  report = error.found(tx.find<Report>(sightings, id))
  _ = seasons.lock(edit tx, report.season_id)
  if decision.status == :accepted {
    others = row.required(tx.one<Int>("""
      select count(*) from {sightings}
      where season_id = {report.season_id} and status = {Status.accepted} and id <> {id}
      """))
    if others >= max_accepted {
      fail error.conflict(
        "A season can have {max_accepted} accepted sightings.",
        code: "season_full",
      )
    }
  }

  in_season = access.sightings_to_review(reviewer, report.season_id)
  tx.must_change("update {in_season} set status = {decision.status} where id = {id}")
}
