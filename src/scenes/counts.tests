// How many birds a count finds, and which sightings it gives to each.
import keys
import server/scenarios { kill, start }
import ./helpers {
  add_accepted, add_account, chains, count, define, fill_season, noon, recorder, review, rule,
  server_keys, set_flight, sighting_body, submit, winter, with_empty_season, with_four_sightings,
  with_winter,
}

with scenarios, Keys, keys.KeyChecks = server_keys()

test "a count needs a speed, and has only this season's accepted sightings" {
  with_winter(() => {
    expect count().text_at("code") == "no_speed"
    set_flight(`{"max_speed_kmh":40}`)
    expect count().int_at("birds") == 0
    expect recorder().get("/seasons/2/count").status() == 404

    ann = add_account("ann", :watcher)
    for latitude in [50.0, 51.0, 52.0] { _ = submit(ann, noon, latitude) }
    _ = recorder().post("/seasons", winter)
    _ = ann.post("/seasons/2/sightings", sighting_body(noon, 53.0))
    for (id, status) in [(2, "rejected"), (3, "accepted"), (4, "accepted")] {
      expect review(recorder(), id, status).status() == 204
    }

    expect chains() == [[3]] and ann.get("/seasons/1/count").status() == 403
    _ = review(recorder(), 2)
    _ = review(recorder(), 3, "rejected")
    kill()
    start([])
    expect chains() == [[2]]
  })
}

test "features tell birds apart, even with a vague sighting between them" {
  with_winter(() => {
    set_flight(`{"max_speed_kmh":40}`)
    add_accepted("2027-01-01T12:00:00Z", 52.0, [("age", "first-winter"), ("ring", "red")])
    add_accepted("2027-01-02T12:00:00Z", 52.0)
    add_accepted("2027-01-03T12:00:00Z", 52.0, [("age", "adult"), ("ring", "blue")])
    expect count().int_at("birds") == 2 and count().json_at("must_be_different") == "[1,3]"

    _ = define("ring", "unreliable", ["red", "blue"])
    expect chains() == [[1, 2, 3]]
    _ = define("age", "one_way", ["adult", "first-winter"])
    expect count().int_at("birds") == 2
  })
}

test "five sightings that each contradict two others give a count that isn't called the minimum" {
  with_winter(() => {
    set_flight(`{"max_speed_kmh":40}`)
    for n in 0..5 { _ = define("p{n}", "fixed", ["missing", "present"]) }
    for n in 0..5 {
      add_accepted(noon, 52.0, [("p{n}", "missing"), ("p{(n + 1) % 5}", "present")])
    }

    reply = count()
    expect reply.int_at("birds") == 3 and reply.int_at("at_least") == 2
    expect reply.json_at("is_minimum") == "false"
  })
}

// The places are 56 m apart, so a bird can have ten of them. Each report is `stride` on from the
// last.
test "400 or 2,000 reports along a coast get the fewest birds, and that's called the minimum" {
  set_time_limit(2m)
  (size, stride, birds) = each((400, 37, 40), (2000, 777, 200))
  with_empty_season(() => {
    set_flight(`{"max_speed_kmh":40,"slack_m":500}`)
    fill_season(List.filled_by(size, n => 52.0 + 0.0005 * F64(n * stride % size)))

    reply = count()
    expect reply.int_at("birds") == birds and reply.int_at("at_least") == birds
    expect reply.json_at("is_minimum") == "true"
  })
}

// ## With rulings

test "sightings that are ruled different are in different chains" {
  with_four_sightings(() => {
    expect chains() == [[1, 3], [2, 4]] and count().int_at("rulings") == 0
    expect rule("different", [1, 3, 4]).status() == 201
    expect chains() == [[1], [2, 4], [3]] and count().json_at("is_minimum") == "true"
    expect count().int_at("birds") == 3 and count().int_at("rulings") == 1

    _ = recorder().post("/seasons", winter)
    _ = recorder().put("/seasons/2/flight", `{"max_speed_kmh":40}`)
    expect recorder().get("/seasons/2/count").int_at("rulings") == 0
  })
}

test "sightings that are ruled the same are in one chain, until the ruling is removed" {
  with_four_sightings(() => {
    unruled = count()
    expect unruled.int_at("birds") == 2 and unruled.json_at("is_minimum") == "true"
    expect rule("same", [4, 1]).status() == 201
    counted = count()
    expect chains() == [[1, 4], [2], [3]] and counted.json_at("must_be_different") == "[1,2,3]"
    expect counted.json_at("is_minimum") == "true" and counted.int_at("rulings") == 1

    expect add_account("rae", :reviewer).delete("/rulings/1").status() == 204
    expect count().body == unruled.body
  })
}

test "sightings that are ruled the same through another are in one chain" {
  with_four_sightings(() => {
    _ = define("ring", "unreliable", ["none", "red"])
    expect rule("same", [1, 4]).status() == 201 and rule("same", [2, 4]).status() == 201
    expect chains() == [[1, 2, 4], [3]] and count().json_at("is_minimum") == "true"
  })
}

test "a group is in order of time and not of id, and its earliest sighting stands for it" {
  with_empty_season(() => {
    add_accepted("2026-01-05T11:00:00Z", 52.0)
    add_accepted("2026-01-05T09:00:00Z", 52.0)
    add_accepted("2026-01-05T10:00:00Z", 53.0)
    expect rule("same", [1, 2]).status() == 201

    reply = count()
    expect chains() == [[2, 1], [3]] and reply.json_at("must_be_different") == "[2,3]"
    expect reply.json_at("is_minimum") == "true" and reply.int_at("total_metres") == 0
  })
}
