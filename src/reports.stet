// Birdwatchers report sightings. A report can be withdrawn, but never edited.
import error
import json { Json }
import sql { Row }
import server/db { Page, Tx }
import server/http { Created, MaybeStaff }
import server/owned
import server/row
import server/row_ids { Id }
import server/verbs { Verbs }
import ./access { Reporter, Reviewer, Sightings }
import ./core/flight { Place }
import ./features
import ./seasons

pub fn add_routes(edit router: http.Router<Text>) {
  router.change("POST /seasons/:season_id/sightings", submit)
  router.query("GET /seasons/:season_id/sightings", list_reports)
  router.query("GET /sightings/:id", show_report)
  router.change("DELETE /sightings/:id", withdraw)
}

// For each birdwatcher, in each season.
const max_reports = 2000

// The reporter's clock may be this far ahead of ours.
const max_clock_lead = 5m

pub type Status = pending | accepted | rejected
pub Status is Json
pub Status is Row

// A sighting as it's stored and shown.
pub data Report is Json, Row {
  id: Id<Sightings>,
  season_id: Int,
  watcher_id: Int,
  seen_at: Moment,
  place: Place,
  features: json.AsText<Map<Text, Text>>,
  note: Text,
  status: Status,
}

pub fn with_ids(reviewer: Reviewer, edit tx: Tx, ids: [Int]) -> List<Report> {
  tx.all<Report>(
    "select * from {access.sightings_for_reviewer(reviewer)} where id = any({ids}) order by id"
  )
}

type Note = Text where it.char_count() <= 1000, "must have at most 1000 characters"

data NewReport is Json {
  seen_at: Moment,
  place: Place,
  features: Map<Text, Text> = Map(),  // One that wasn't seen is left out.
  note: Note = "",
}

fn submit(reporter: Reporter, edit tx: Tx, season_id: Int, new: NewReport) -> Created<Report> {
  // What it checks is read under the lock, so it's still true at the commit.
  claim before Tx.all { seasons.lock(_, season_id) returned _ }
  claim before Tx.one<Int> { seasons.lock(_, season_id) returned _ }

  season = seasons.lock(edit tx, season_id)
  error.check(season.covers(new.seen_at), "That time is outside the season.")
  error.check(new.seen_at <= Clock.now() + max_clock_lead, "That time is in the future.")
  features.check_listed(features.of_season(edit tx, season_id), new.features)

  own = access.sightings_for_watcher(reporter.watcher)
  sent = row.required(tx.one<Int>("select count(*) from {own} where season_id = {season_id}"))
  if sent >= max_reports {
    fail error.conflict(
      "You can report {max_reports} sightings a season.",
      code: "too_many_reports",
    )
  }

  Created(row.required(tx.execute_one<Report>("""
    insert into {access.sightings_to_submit(reporter, season_id)}
      (season_id, seen_at, latitude, longitude, features, note)
    values (
      {season_id}, {new.seen_at}, {new.place.latitude}, {new.place.longitude},
      {json.AsText(new.features)}, {new.note})
    returning *
    """)))
}

data Filter is http.Query { status: Status? = none }

fn list_reports(
  user: MaybeStaff<Text>,
  edit tx: Tx,
  season_id: Int,
  filter: Filter,
  paging: owned.Wanted<100>,
) -> Page<Report> {
  _ = seasons.find(edit tx, season_id)
  var rows = access.visible_sightings(user).where("season_id = {season_id}")
  if filter.status is some(status) { rows = rows.where("status = {status}") }
  tx.page<Report>(rows, "id", paging.page())
}

fn show_report(user: MaybeStaff<Text>, edit tx: Tx, id: Int) -> Report {
  error.found(tx.find<Report>(access.visible_sightings(user), id))
}

// Someone else's report gets 404, as if it didn't exist.
fn withdraw(reporter: Reporter, edit tx: Tx, id: Int) {
  pending = access.sightings_to_withdraw(reporter)
  if tx.execute_and_count("delete from {pending} where id = {id}") == 0 {
    _ = error.found(tx.find<Report>(access.sightings_for_watcher(reporter.watcher), id))
    fail error.conflict("That sighting has been reviewed.", code: "already_reviewed")
  }
}
