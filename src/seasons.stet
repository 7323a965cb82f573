// A season is one species between two dates. Its sightings are counted together.
import error
import json { Json }
import sql { Row }
import time { Date }
import server/db { Tx }
import server/http { Created }
import server/row
import server/row_ids { Id }
import server/verbs { Verbs }
import ./access { Recorder, Seasons }

pub fn add_routes(edit router: http.Router<Text>) { router.change("POST /seasons", open_season) }

pub data Season is Json, Row { id: Id<Seasons>, species: Text, starts_on: Date, ends_on: Date }

type Species = Text
  where not it.is_blank() and it.char_count() <= 200, "must have 1 to 200 characters"

data NewSeason is Json { species: Species, starts_on: Date, ends_on: Date }

fn open_season(recorder: Recorder, edit tx: Tx, new: NewSeason) -> Created<Season> {
  error.check(not new.ends_on.is_before(new.starts_on), "A season can't end before it starts.")
  Created(row.required(tx.execute_one<Season>("""
    insert into {access.seasons_for_recorder(recorder)} (species, starts_on, ends_on)
    values ({new.species}, {new.starts_on}, {new.ends_on})
    returning *
    """)))
}
