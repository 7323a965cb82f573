// Opening a season, and setting its speed and slack.
import keys
import server/scenarios
import ./helpers {
  add_accepted, add_account, chains, count, is_clash, item_ids, noon, put_flight, race, recorder,
  rule, server_keys, set_flight, winter, with_daily_sightings, with_server, with_winter,
}

with scenarios, Keys, keys.KeyChecks = server_keys()

test "the recorder opens a season, which can't end before it starts" {
  with_server(() => {
    opened = recorder().post("/seasons", winter)
    expect opened.status() == 201 and opened.text_at("species") == "Ross's Gull"
    expect recorder().post("/seasons", winter.replace("2027", "2025")).status() == 400
    expect recorder().post("/seasons", winter.replace("Ross's Gull", " ")).status() == 400
    expect add_account("rae", :reviewer).post("/seasons", winter).status() == 403
  })
}

test "seasons are listed in pages" {
  with_server(() => {
    for _ in 0..3 { expect recorder().post("/seasons", winter).status() == 201 }
    first = recorder().get("/seasons?limit=2")
    last = recorder().get("/seasons?limit=2&after={first.text_at("next")}")
    expect item_ids(first) == [1, 2] and item_ids(last) == [3] and not last.contains(`"next"`)
  })
}

// ## The speed and the slack

// Runs a scene with 500 m of slack, and two sightings that are 334 m apart at one moment.
fn with_slack(scene: fn()) {
  with_daily_sightings([(0, 52.0), (0, 52.003)], () => {
    set_flight(`{"max_speed_kmh":40,"slack_m":500}`)
    scene()
  })
}

test "reviewers set the speed, and birdwatchers can only read it" {
  with_winter(() => {
    (ann, rae) = (add_account("ann", :watcher), add_account("rae", :reviewer))
    expect not ann.get("/seasons/1").contains("max_speed_kmh")
    expect ann.put("/seasons/1/flight", `{"max_speed_kmh":900}`).status() == 403
    expect rae.put("/seasons/1/flight", `{"max_speed_kmh":42.5,"slack_m":300}`).status() == 204
    for speed in ["0", "-1", "1000.1", "0.01", "null"] {
      expect rae.put("/seasons/1/flight", "\{\"max_speed_kmh\":{speed}}").status() == 400
    }

    expect rae.put("/seasons/2/flight", `{"max_speed_kmh":40}`).status() == 404
    expect ann.get("/seasons").json_at("items.0.max_speed_kmh") == "42.5"
    expect ann.get("/seasons/1").int_at("slack_m") == 300
    expect rae.put("/seasons/1/flight", `{"max_speed_kmh":42.5}`).status() == 204
    expect ann.get("/seasons/1").int_at("slack_m") == 300
  })
}

test "the speed and the slack decide how many birds there are" {
  with_winter(() => {
    add_accepted("2027-01-05T13:00:00Z", 52.3)
    add_accepted(noon, 52.0)
    set_flight(`{"max_speed_kmh":33.4}`)
    expect chains() == [[2, 1]] and count().int_at("chains.0.1.metres_from_previous") == 33_359

    set_flight(`{"max_speed_kmh":33.3}`)
    expect chains() == [[2], [1]] and count().json_at("must_be_different") == "[2,1]"
    expect count().json_at("is_minimum") == "true"

    set_flight(`{"max_speed_kmh":33.3,"slack_m":59}`)
    expect chains() == [[2, 1]]
  })
}

test "setting just the speed keeps the slack, and giving a slack replaces it, even with 0" {
  with_slack(() => {
    set_flight(`{"max_speed_kmh":50}`)
    expect count().json_at("flight") == `{"max_speed_kmh":50.0,"slack_m":500}`
    expect count().int_at("birds") == 1

    for body in [`{"slack_m":0}`, `{"max_speed_kmh":50,"slack_m":null}`] {
      expect put_flight(body).status() == 400
    }

    set_flight(`{"max_speed_kmh":50,"slack_m":0}`)
    expect count().int_at("birds") == 2
  })
}

test "rulings are judged with the slack that's kept" {
  with_slack(() => {
    expect rule("same", [1, 2]).status() == 201
    set_flight(`{"max_speed_kmh":50}`)
    expect is_clash(put_flight(`{"max_speed_kmh":60,"slack_m":0}`), 1, 2)
    expect count().json_at("flight") == `{"max_speed_kmh":50.0,"slack_m":500}`
  })
}

test "a slack isn't lost to a speed that's set at the same moment" {
  with_slack(() => {
    bodies = [`{"max_speed_kmh":50}`, `{"max_speed_kmh":60,"slack_m":700}`]
    expect race(i => put_flight(bodies[i])) == [204, 204]
    expect recorder().get("/seasons/1").int_at("slack_m") == 700
  })
}
