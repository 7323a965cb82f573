// What the tests in this folder share. Each of those runs a scene: the real server beside a
// database, on a simulated network and clock.
import json
import keys { FakeKeys }
import sql
import tasks
import time
import server/access_test { Customer }
import server/db { Schema }
import server/scenarios { Reply, TestClient, as_user }
import server/test_db
import ../access { Role }
import ../database
import ../main

// ## Callers

const admin_token: Str = "the admin's token for tests"

fn with_token(name: Str, token: Str) -> TestClient {
  as_user(name).with_header("authorization", "Bearer {token}")
}

pub fn recorder() -> TestClient { with_token("admin", admin_token) }

pub fn add_account(name: Str, role: Role) -> TestClient {
  id = recorder()
    .post("/accounts", json.object().put("name", name).put("role", role).finish())
    .int_at("id")
  with_token(name, recorder().post("/accounts/{id}/token", "").text_at("token"))
}

// ## Scenes

// Each file of scenes provides these. The test database accepts any client, so its password is
// empty.
pub fn server_keys() -> FakeKeys {
  FakeKeys.with_keys([("DATABASE_URL", "".bytes), ("ADMIN_TOKEN", admin_token.bytes)])
}

pub fn with_server(scene: fn()) { test_db.run(main.main, database.Migrations.steps, scene) }

// The clock starts on 2027-03-01, so this season is still running.
pub const winter: Str = `{"species":"Ross's Gull","starts_on":"2026-11-01","ends_on":"2027-03-31"}`

// Runs a scene with season 1 open, in which birds have an age and a ring.
pub fn with_winter(scene: fn()) {
  with_server(() => {
    expect recorder().post("/seasons", winter).int_at("id") == 1
    expect define("age", "one_way", ["first-winter", "adult"]).status() == 204
    expect define("ring", "fixed", ["none", "red", "blue"]).status() == 204
    scene()
  })
}

// Runs a scene in which season 1 covers 2026, and has a speed of 40 km/h and nothing else.
pub fn with_empty_season(scene: fn()) {
  with_server(() => {
    season = `{"species":"Ross's Gull","starts_on":"2026-01-01","ends_on":"2026-12-31"}`
    expect recorder().post("/seasons", season).int_at("id") == 1
    set_flight(`{"max_speed_kmh":40}`)
    scene()
  })
}

// Likewise, with an accepted sighting for each day and latitude. Day 0 is 5 January 2026.
pub fn with_daily_sightings(seen: [(Int, F64)], scene: fn()) {
  with_empty_season(() => {
    first = time.parse("2026-01-05T09:00:00Z") else panic("it's a time")
    for (days, latitude) in seen { add_accepted("{first + 24h * days}", latitude) }
    scene()
  })
}

// Runs a scene with four accepted sightings. 1 and 2 have different rings, and 3 is too far from 2
// and from 4. It's 55,598 m from 1, four hours later.
pub fn with_four_sightings(scene: fn()) {
  with_winter(() => {
    set_flight(`{"max_speed_kmh":40}`)
    add_accepted("2027-01-05T09:00:00Z", 52.0, [("ring", "red")])
    add_accepted("2027-01-05T13:00:00Z", 52.0, [("ring", "none")])
    add_accepted("2027-01-05T13:00:00Z", 52.5)
    add_accepted("2027-01-05T13:30:00Z", 52.0)
    scene()
  })
}

// ## Requests about season 1, which the recorder sends unless a client is given

pub fn put_flight(body: Str) -> Reply { recorder().put("/seasons/1/flight", body) }

pub fn set_flight(body: Str) { expect put_flight(body).status() == 204 }

pub fn define(name: Str, kind: Str, values: List<Text>) -> Reply {
  body = json.object().put("kind", kind).put("values", values).finish()
  recorder().put("/seasons/1/features/{name}", body)
}

pub const noon: Str = "2027-01-05T12:00:00Z"

// Many JSON libraries escape all but ASCII, which takes up to 12 bytes for a character.
pub const escaped_bird: Str = `\ud83d\udc26`

// A tenth of a degree of latitude is 11.1 km.
pub fn sighting_body(
  seen_at: Str,
  latitude: F64,
  marks: [(Text, Text)] = [],
  longitude: F64 = 1.0,
) -> Text {
  place = json.object().put("latitude", latitude).put("longitude", longitude)
  json.object()
    .put("seen_at", seen_at)
    .object("place", place)
    .put("features", Map.of_pairs(marks))
    .finish()
}

pub fn submit(
  client: TestClient,
  seen_at: Str,
  latitude: F64 = 52.0,
  marks: [(Text, Text)] = [],
  longitude: F64 = 1.0,
) -> Reply {
  client.post("/seasons/1/sightings", sighting_body(seen_at, latitude, marks, longitude))
}

pub fn review(client: TestClient, id: Int, status: Str = "accepted") -> Reply {
  client.put("/sightings/{id}/status", json.object().put("status", status).finish())
}

pub fn add_accepted(seen_at: Str, latitude: F64, marks: [(Text, Text)] = []) {
  expect review(recorder(), submit(recorder(), seen_at, latitude, marks).int_at("id")).status()
    == 204
}

pub fn ruling_body(verdict: Str, ids: List<Int>, reason: Str = "Photographs") -> Text {
  json.object().put("verdict", verdict).put("sightings", ids).put("reason", reason).finish()
}

pub fn rule(verdict: Str, ids: List<Int>, reason: Str = "Photographs") -> Reply {
  recorder().post("/seasons/1/rulings", ruling_body(verdict, ids, reason))
}

// The ids in a page of any list.
pub fn item_ids(page: Reply) -> List<Int> {
  List.filled_by(page.int_at("items.size"), i => page.int_at("items.{i}.id"))
}

pub fn ruling_ids(query: Str = "") -> List<Int> {
  item_ids(recorder().get("/seasons/1/rulings{query}"))
}

pub fn count() -> Reply { recorder().get("/seasons/1/count") }

// The ids in each chain.
pub fn chains() -> List<List<Int>> {
  reply = count()
  List.filled_by(reply.int_at("chains.size"), chain => {
    List.filled_by(
      reply.int_at("chains.{chain}.size"),
      at => reply.int_at("chains.{chain}.{at}.id"),
    )
  })
}

// A comparison's answer, `ruled` and `clash`, of those that it has.
pub fn versus(one: Int, other: Int) -> Text {
  reply = recorder().get("/sightings/{one}/versus/{other}")
  var words: List<Text> = [if reply.json_at("could_be_one_bird") == "true" { "yes" } else { "no" }]
  if reply.contains(`"ruled"`) { words.push(reply.text_at("ruled")) }
  if reply.contains(`"clash"`) { words.push(reply.json_at("clash")) }
  words.join(" ")
}

// ## Refusals

// The code of a 409.
pub fn conflict(reply: Reply) -> Text {
  expect reply.status() == 409
  reply.text_at("code")
}

pub fn is_clash(reply: Reply, one: Int, other: Int) -> Bool {
  conflict(reply) == "ruling_conflict" and reply.contains("Sightings {one} and {other} ")
}

pub fn is_in_use(reply: Reply, id: Int) -> Bool {
  conflict(reply) == "value_in_use" and reply.contains("Sighting {id} ")
}

pub fn is_unlisted(reply: Reply, feature: Str) -> Bool {
  conflict(reply) == "value_not_listed" and reply.text_at("error").contains(feature)
}

// ## Races, and other programs

// Sends two requests at once, in many orders.
pub fn race_for_replies(send: concurrent fn(Int) -> Reply) -> List<Reply> {
  _ = tasks.map_index(2, _ => count().status())  // so that two connections are open
  simulate(only: [], () => tasks.map_index(2, i => send(i)))
}

// Likewise, and returns their statuses.
pub fn race(send: concurrent fn(Int) -> Reply) -> List<Int> {
  race_for_replies(send).map(reply => reply.status())
}

pub fn change_directly(statement: sql.Statement) {
  with db.Pool = db.new_pool(), db.Db = test_db.of_scene() {
    db.transaction(tx => tx.must_change(statement))
  }
}

// Gives season 1 a sighting at each latitude, much faster than requests would. They're the
// recorder's, all at one moment and one longitude, and their ids follow the list's order.
pub fn fill_season(latitudes: [F64], status: Str = "accepted") {
  change_directly("""
    insert into sighting (season_id, watcher_id, seen_at, latitude, longitude, features, note, status)
    select season.id, 1, season.starts_on, latitude, 1, jsonb_build_object(), '', {status}
    from season, unnest({latitudes}::float8[]) with ordinality as place (latitude, n)
    where season.id = 1
    order by n
    """)
}

// ## For the tests that find each route by themselves

// Adds a birdwatcher with sightings of each status, and rulings on those, and says what they can't
// do.
pub fn set_up_watcher(name: Str) -> Customer {
  watcher = add_account(name, :watcher)
  body = sighting_body(noon, 52.0, [("age", "adult"), ("ring", "red")])
    .replace(`"features"`, "\"note\":\"by {name}\",\"features\"")
  for _ in 0..2 { _ = watcher.post("/seasons/1/sightings", body) }
  _ = review(recorder(), watcher.post("/seasons/1/sightings", body).int_at("id"), "rejected")
  accepted = List.filled_by(3, _ => watcher.post("/seasons/1/sightings", body).int_at("id"))
  for id in accepted { _ = review(recorder(), id) }
  set_flight(`{"max_speed_kmh":40}`)
  expect rule("same", accepted[..2]).status() == 201
  expect rule("different", accepted[1..]).status() == 201
  next_ruling = recorder().get("/seasons/1/rulings?limit=1").text_at("next")
  _ = recorder().get("/seasons/1/rulings?after={next_ruling}")
  next = watcher.get("/seasons/1/sightings?limit=1").text_at("next")
  _ = watcher.get("/seasons/1/sightings?after={next}")
  Customer {
    people: [watcher],
    staff: [recorder()],
    staff_only: [
      "/accounts/*",
      "POST /seasons",
      "PUT /seasons/*",
      "PUT /sightings/:id/status",
      "GET /seasons/:season_id/count",
      "GET /sightings/:id/versus/:other_id",
      "/seasons/:season_id/rulings",
      "DELETE /rulings/:id",
    ],
    never_changes: [
      ([watcher], "select * from sighting where status <> 'pending' order by id"),
      ([watcher], "select * from season order by id"),
      ([watcher], "select * from feature order by season_id, name"),
      ([watcher], "select * from ruling order by id"),
      ([watcher], "select id, role, token_hash::text from account order by id"),
    ],
  }
}
