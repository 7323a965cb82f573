// The count of a season's birds, and the reasons behind it. They're worked out afresh for each
// request, so they're never stale.
import error
import json { Json }
import server/db { Tx }
import server/http
import server/verbs { Verbs }
import ./access { Reviewer }
import ./comparison { Comparison, compare }
import ./criteria { Criteria, read_criteria }
import ./features
import ./groups
import ./reports { Report, Status }
import ./summary { summarize }

pub fn add_routes(edit router: http.Router<Text>) {
  // These show everyone's sightings.
  claim before http.Router.adds(_, route, _) { route.entry is :staff }

  router.with(http.Options { slow: :finish }, group => {
    group.read("GET /seasons/:season_id/count", show_count)
    group.read("GET /sightings/:id/versus/:other_id", show_comparison)
  })
}

// The snapshot ends before the search starts, so that the search holds no connection. A full
// season's reply can be megabytes long, so it's encoded on the helper thread too.
fn show_count(reviewer: Reviewer, request: http.Request, season_id: Int) -> http.Response {
  (criteria, accepted) = db.snapshot(
    tx => (
      read_criteria(reviewer, edit tx, season_id),
      tx.all<Report>("""
        select * from {access.sightings_for_reviewer(reviewer)}
        where season_id = {season_id} and status = {Status.accepted}
        order by id
        """),
    )
  )

  http.json(200, request.compute(() => {
    groups.refuse_clash(criteria, accepted, :as_saved)
    json.encode(summarize(criteria, accepted))
  }))
}

// The sightings needn't be accepted, so that a reviewer can look before deciding.
fn show_comparison(
  reviewer: Reviewer,
  request: http.Request,
  id: Int,
  other_id: Int,
) -> http.Response {
  (criteria, members, one, other) = db.snapshot(tx => {
    sightings = access.sightings_for_reviewer(reviewer)
    asked = error.found(tx.find<Report>(sightings, id))
    other_asked = error.found(tx.find<Report>(sightings, other_id))
    error.check(
      asked.season_id == other_asked.season_id,
      "Those sightings are in different seasons.",
    )

    current = read_criteria(reviewer, edit tx, asked.season_id)
    features.check_still_listed(current.features, id, asked.features.value)
    features.check_still_listed(current.features, other_id, other_asked.features.value)
    in_groups = reports.with_ids(reviewer, edit tx, current.rulings.with_groups([id, other_id]))
    (current, in_groups, asked, other_asked)
  })

  // Large groups have millions of pairs. Most are small, and shouldn't queue behind the counts.
  request.run_time_sliced(() => http.json(200, json.encode(compare(criteria, members, one, other))))
}
