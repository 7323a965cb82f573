// Outages, the longest bodies and random requests, across the routes.
import keys
import server/access_test { Customer }
import server/request_search
import server/scenarios { Reply, anonymous, becomes_true, set_peer }
import ./helpers {
  add_account, count, escaped_bird, noon, recorder, server_keys, set_flight, set_up_watcher,
  sighting_body, submit, winter, with_server, with_winter,
}

with scenarios, Keys, keys.KeyChecks = server_keys()

fn longest_value(n: Int) -> Text { "\"{escaped_bird.repeat(57)}{n.zero_pad(3)}\"" }

fn define_longest(name: Str) -> Reply {
  values = List.filled_by(200, n => longest_value(n)).join(", ")
  recorder().put("/seasons/1/features/{name}", "\{\"kind\": \"fixed\", \"values\": [{values}]}")
}

fn set_up_watcher_and_reviewer(name: Str) -> Customer {
  Customer {
    people: [recorder(), add_account("{name}'s reviewer", :reviewer)] + set_up_watcher(name).people,
  }
}

test "while the database is down, nobody is told that their token or their season is gone" {
  with_winter(() => {
    ann = add_account("ann", :watcher)
    set_flight(`{"max_speed_kmh":40}`)
    set_peer("sql", :down)
    expect submit(ann, noon).status() == 503 and count().status() == 503
    expect anonymous().get("/healthz").status() == 200

    set_peer("sql", :ok)
    expect becomes_true(1m, () => submit(ann, noon).status() == 201)
    expect ann.get("/seasons/1/sightings").int_at("items.size") == 1
  })
}

test "each body is taken with all of its fields at their limits, even if they're escaped" {
  with_server(() => {
    account = `{"name": "NAME", "role": "recorder"}`.replace("NAME", escaped_bird.repeat(100))
    expect recorder().post("/accounts", account).status() == 201
    season = winter.replace("Ross's Gull", escaped_bird.repeat(200))
    expect recorder().post("/seasons", season).status() == 201

    names = List.filled_by(30, n => n.zero_pad(60))
    for name in names { expect define_longest(name).status() == 204 }

    marks = names.map(name => "\"{name}\": {longest_value(0)}").join(", ")
    report = sighting_body(noon, 52.0).replace(
      `"features":{}`,
      "\"features\": \{{marks}}, \"note\": \"{escaped_bird.repeat(1000)}\"",
    )
    sent = recorder().post("/seasons/1/sightings", report)
    expect sent.status() == 201 and sent.text_at("note") == "🐦".repeat(1000)
  })
}

// A request that broke one of the database's rules, or that a count panicked on, would get a 500.
test "no run of requests gets a 500" (seed: request_search.Seed) {
  set_time_limit(5m)
  request_search.run(with_winter, seed, set_up_watcher_and_reviewer, requests: 250)
}
