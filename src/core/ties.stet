// What a season's rulings say about its sightings, which are known here by their ids.
import json { Json }
import sql { Row }

pub type Verdict =
  | same       // The sightings are all one bird.
  | different  // No two of them are.

pub Verdict is Json
pub Verdict is Row
