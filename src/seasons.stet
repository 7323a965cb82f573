// A season is one species between two dates. Its sightings are counted together.
import error
import json { Json }
import sql { Row }
import time { Date }
import server/db { Page, Tx }
import server/http { Created, SignedIn }
import server/owned
import server/row
import server/row_ids { Id }
import server/verbs { Verbs }
import ./access { Recorder, Reviewer, Seasons }
import ./core/flight { KmPerHour, Metres }
import ./groups

pub fn add_routes(edit router: http.Router<Text>) {
  router.read("GET /seasons", list_seasons)
  router.query("GET /seasons/:id", show_season)
  router.change("POST /seasons", open_season)
  router.with(groups.options, group => group.change("PUT /seasons/:id/flight", set_flight))
}

pub data Season is Json, Row {
  id: Id<Seasons>,
  species: Text,
  starts_on: Date,
  ends_on: Date,
  max_speed_kmh: KmPerHour?,  // None until a reviewer sets it.
  slack_m: Metres,
}

// Both dates are included, and they're in UTC.
pub fn Season.covers(self, moment: Moment) -> Bool {
  @starts_on.start_of_day() <= moment < @ends_on.start_of_day() + 24h
}

pub fn find(edit tx: Tx, id: Int) -> Season { error.found(tx.find<Season>(access.seasons(), id)) }

// Like `find`, but other changes to the season, its features, its rulings and its quotas wait until
// this transaction ends. Call it before reading any of those.
pub fn lock(edit tx: Tx, id: Int) -> Season {
  claim if succeeds { Tx.find_for_update returned _ }

  error.found(tx.find_for_update<Season>(access.seasons_for_locking(), id))
}

fn list_seasons(_: SignedIn<Text>, paging: owned.Wanted<100>) -> Page<Season> {
  db.page<Season>(access.seasons(), "id", paging.page())
}

fn show_season(_: SignedIn<Text>, edit tx: Tx, id: Int) -> Season { find(edit tx, id) }

type Species = Text
  where not it.is_blank() and it.char_count() <= 200, "must have 1 to 200 characters"

data NewSeason is Json { species: Species, starts_on: Date, ends_on: Date }

fn open_season(recorder: Recorder, edit tx: Tx, new: NewSeason) -> Created<Season> {
  error.check(not new.ends_on.is_before(new.starts_on), "A season can't end before it starts.")
  Created(row.required(tx.execute_one<Season>("""
    insert into {access.seasons_for_recorder(recorder)} (species, starts_on, ends_on)
    values ({new.species}, {new.starts_on}, {new.ends_on})
    returning *
    """)))
}

// Without a slack, the season keeps the one that it has.
data NewFlight { max_speed_kmh: KmPerHour, slack_m: Metres? }
NewFlight is Json { null_is_none = false }

fn set_flight(reviewer: Reviewer, edit tx: Tx, id: Int, new: NewFlight) {
  // The groups are checked with the new speed, and nothing that they depend on can change
  // meanwhile.
  claim before Tx.all { lock(_, id) returned _ }
  claim before Tx.must_change { lock(_, id) returned _ }
  claim if succeeds {
    after Tx.must_change returned _ { groups.check_all(_, _, id) returned _ }
  }

  season = lock(edit tx, id)
  tx.must_change("""
    update {access.seasons_for_reviewer(reviewer)}
    set max_speed_kmh = {new.max_speed_kmh}, slack_m = {new.slack_m else season.slack_m}
    where id = {id}
    """)
  groups.check_all(reviewer, edit tx, id)
}
