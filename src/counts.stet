// The count of a season's birds. It's worked out afresh for each request, so it's never stale.
import error
import json { Json }
import server/db { Tx }
import server/http
import server/verbs { Verbs }
import ./access { Reviewer }
import ./core/count
import ./core/flight { Flight, Metres, Place, metres_between }
import ./core/sighting { Rules, Sighting }
import ./features { Feature }
import ./reports { Report, Status }
import ./seasons

pub fn add_routes(edit router: http.Router<Text>) {
  router.read("GET /seasons/:season_id/count", show_count)
}

// What a season's sightings are judged by.
data Criteria { flight: Flight, features: List<Feature> }

fn read_criteria(edit tx: Tx, season_id: Int) -> Criteria {
  season = seasons.find(edit tx, season_id)
  max_speed_kmh = season.max_speed_kmh
    else fail error.conflict("A reviewer has to set the flight speed first.", code: "no_speed")
  Criteria {
    flight: Flight { max_speed_kmh, slack_m: season.slack_m },
    features: features.of_season(edit tx, season_id),
  }
}

fn Criteria.rules(self) -> Rules {
  Rules { flight: @flight, kinds: @features.map(feature => feature.kind) }
}

fn Criteria.sighting(self, report: Report) -> Sighting {
  marks = @features.map(feature => feature.position_in(report.features.value))
  Sighting { seen_at: report.seen_at, place: report.place, marks }
}

data Stop is Json {
  id: Int,
  seen_at: Moment,
  place: Place,
  features: Map<Text, Text>,
  metres_from_previous: Metres?,
}

fn journey(accepted: [Report], chain: [Size]) -> List<Stop> {
  claim result.size == chain.size
  claim every i in 0..chain.size { result[i].id == accepted[chain[i]].id.value }

  List.filled_by(chain.size, i => {
    report = accepted[chain[i]]
    Stop {
      id: report.id.value,
      seen_at: report.seen_at,
      place: report.place,
      features: report.features.value,
      metres_from_previous: if i > 0 {
        metres_between(accepted[chain[i - 1]].place, report.place)
      } else {
        none
      },
    }
  })
}

data Summary is Json {
  flight: Flight,
  sightings: Int,
  birds: Int,
  at_least: Int,
  is_minimum: Bool,
  must_be_different: List<Int>,
  chains: List<List<Stop>>,
}

fn summarize(criteria: Criteria, accepted: [Report]) -> Summary {
  claim result.birds == result.chains.size and result.at_least == result.must_be_different.size
  claim result.at_least <= result.birds
  claim result.is_minimum == (result.must_be_different.size == result.birds)

  counted = count.count_birds(criteria.rules(), accepted.map(report => criteria.sighting(report)))
  found = counted.answer
  Summary {
    flight: criteria.flight,
    sightings: accepted.size,
    birds: found.chains.size,
    at_least: found.distinct.size,
    is_minimum: counted.is_minimum,
    must_be_different: found.distinct.map(at => accepted[at].id.value),
    chains: found.chains.map(chain => journey(accepted, chain)),
  }
}

// The snapshot ends before the search starts, so that the search holds no connection.
fn show_count(reviewer: Reviewer, request: http.Request, season_id: Int) -> Summary {
  (criteria, accepted) = db.snapshot(
    tx => (
      read_criteria(edit tx, season_id),
      tx.all<Report>("""
        select * from {access.sightings_for_reviewer(reviewer)}
        where season_id = {season_id} and status = {Status.accepted}
        order by id
        """),
    )
  )

  request.compute(() => summarize(criteria, accepted))
}
