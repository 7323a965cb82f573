// Reviewers list what can be seen of a season's birds, and birdwatchers choose from those lists. So
// "Adult" and "ad." can't be taken for two birds.
import error
import json { Json }
import sql { Row }
import unicode
import server/db { Tx }
import server/http
import server/verbs { Verbs }
import ./access { Reviewer }
import ./core/sighting { Kind }
import ./groups
import ./reports { Status }
import ./seasons

pub fn add_routes(edit router: http.Router<Text>) {
  router.query("GET /seasons/:season_id/features", list_features)

  // The longest list of values takes 145 KB if every character is escaped.
  router.with(http.Options { ..groups.options, max_body: 256 << 10 }, group => {
    group.change("PUT /seasons/:season_id/features/:name", define_feature)
  })
}

const max_features = 30
const max_values = 200

pub data Feature is Json, Row { name: Text, kind: Kind, values: List<Text> }

// Where the value that was seen comes in the feature's list, or none if the feature wasn't seen.
pub spec fn is_position_of(position: Int?, feature: Feature, seen: Map<Text, Text>) -> Bool {
  value = seen.get(feature.name) else return position is none
  position is some(at) and feature.values.find(value) is some(found) and at == found
}

pub fn Feature.position_in(self, seen: Map<Text, Text>) -> Int? {
  claim is_position_of(result, self, seen)

  value = try seen.get(@name)
  @values.find(value) else panic("a sighting is only judged while its values are listed")
}

pub fn of_season(edit tx: Tx, season_id: Int) -> List<Feature> {
  tx.all<Feature>("select * from {access.features()} where season_id = {season_id} order by name")
}

// Each feature that was seen is the season's, with one of its values.
spec fn are_values_listed(features: [Feature], seen: Map<Text, Text>) -> Bool {
  every name, value in seen {
    any feature in features { feature.name == name and feature.values.has(value) }
  }
}

fn first_unlisted(features: [Feature], seen: Map<Text, Text>) -> Text? {
  claim (result is none) == are_values_listed(features, seen)

  for name, value in seen {
    if not features.any(feature => feature.name == name and feature.values.has(value)) {
      return name
    }
  }

  none
}

// For a new report, which gets 400 if a value isn't listed.
pub fn check_listed(features: [Feature], seen: Map<Text, Text>) {
  claim succeeds == are_values_listed(features, seen)

  name = first_unlisted(features, seen) else return
  fail error.with_field(error.bad_request("isn't in the season's lists"), "features.{name}")
}

// For a stored one, which gets 409 if a value has been dropped since it was rejected.
pub fn check_still_listed(features: [Feature], id: Int, seen: Map<Text, Text>) {
  claim succeeds == are_values_listed(features, seen)

  name = first_unlisted(features, seen) else return
  fail error.with_field(
    error.conflict("sighting {id} has a value that's no longer listed", code: "value_not_listed"),
    "features.{name}",
  )
}

data FeatureList is Json { items: List<Feature> }

fn list_features(_: http.SignedIn<Text>, edit tx: Tx, season_id: Int) -> FeatureList {
  _ = seasons.find(edit tx, season_id)
  FeatureList { items: of_season(edit tx, season_id) }
}

fn is_name(name: Str) -> Bool {
  1 <= name.size <= 60 and name.bytes.all(byte => byte is 'a'..='z' | '0'..='9' | '_')
}

type Value = Text where not it.is_blank() and it.char_count() <= 60, "must have 1 to 60 characters"
type Values = List<Value> where 1 <= it.size <= max_values, "must have 1 to 200 values"

data Definition is Json { kind: Kind, values: Values }

fn define_feature(reviewer: Reviewer, edit tx: Tx, season_id: Int, name: Str, new: Definition) {
  // What it checks is read under the lock, so it's still true at the commit.
  claim before Tx.all { seasons.lock(_, season_id) returned _ }
  claim before Tx.one<Int> { seasons.lock(_, season_id) returned _ }

  // The groups are checked with the new definition.
  claim if succeeds and any seasons.lock returned locked { locked.max_speed_kmh is not none } {
    after Tx.execute returned _ { groups.check_all(_, _, season_id) returned _ }
  }

  season = seasons.lock(edit tx, season_id)
  error.check(is_name(name), "A feature's name has 1 to 60 of a to z, 0 to 9 and _.")
  spellings = Set.of(new.values.map(value => unicode.name_key(value)))
  error.check(spellings.size == new.values.size, "A feature can't list a value twice.")
  if of_season(edit tx, season_id).count(feature => feature.name != name) >= max_features {
    fail error.conflict("A season can have {max_features} features.", code: "too_many_features")
  }

  stray = tx.one<Int>("""
    select id from {access.sightings_for_reviewer(reviewer)}
    where season_id = {season_id} and status <> {Status.rejected}
      and features ->> {name}::text <> all({new.values}::text[])
    order by id limit 1
    """)
  if stray is some(id) {
    fail error.conflict("Sighting {id} has a value that's left out.", code: "value_in_use")
  }

  tx.execute("""
    insert into {access.features_to_define(reviewer, season_id)} (season_id, name, kind, "values")
    values ({season_id}, {name}, {new.kind}, {new.values}::text[])
    on conflict (season_id, name) do update set kind = excluded.kind, "values" = excluded."values"
    """)

  // A season has no rulings until it has a speed.
  if season.max_speed_kmh is not none { groups.check_all(reviewer, edit tx, season_id) }
}
