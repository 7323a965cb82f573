// Whether two sightings could be one bird, and the reasons that are given.
import keys
import server/scenarios
import ./helpers {
  add_accepted, define, noon, recorder, rule, server_keys, set_flight, sighting_body, submit,
  versus, winter, with_four_sightings, with_winter,
}

with scenarios, Keys, keys.KeyChecks = server_keys()

test "a comparison says why two sightings must be different birds" {
  with_winter(() => {
    set_flight(`{"max_speed_kmh":40}`)
    _ = submit(recorder(), "2027-01-05T13:00:00Z", 53.0, [("age", "adult"), ("ring", "red")])
    _ = submit(recorder(), noon, 52.0, [("age", "first-winter"), ("ring", "blue")])
    _ = submit(recorder(), noon, 53.0)

    apart = recorder().get("/sightings/1/versus/2")
    expect apart.json_at("could_be_one_bird") == "false" and apart.json_at("is_too_far") == "true"
    expect apart.int_at("metres") == 111_195 and apart.int_at("seconds") == 3600
    expect apart.json_at("contradictory_features") == `["ring"]`
    expect apart.json_at("clash") == "[1,2]"
    expect recorder().get("/sightings/2/versus/1").body == apart.body.replace("[1,2]", "[2,1]")
    expect recorder().get("/sightings/1/versus/3").json_at("could_be_one_bird") == "true"

    _ = recorder().post("/seasons", winter)
    _ = recorder().post("/seasons/2/sightings", sighting_body(noon, 53.0))
    expect recorder().get("/sightings/1/versus/4").status() == 400
    expect recorder().get("/sightings/1/versus/5").status() == 404
  })
}

test "two sightings at one moment compare the same either way round" {
  with_winter(() => {
    set_flight(`{"max_speed_kmh":40,"slack_m":111}`)
    _ = submit(recorder(), noon, 52.001, [("age", "first-winter")])
    _ = submit(recorder(), noon, 52.0, [("age", "adult")])

    apart = recorder().get("/sightings/1/versus/2")
    expect apart.json_at("could_be_one_bird") == "false" and apart.json_at("is_too_far") == "false"
    expect apart.json_at("contradictory_features") == `["age"]`
    expect recorder().get("/sightings/2/versus/1").body == apart.body.replace("[1,2]", "[2,1]")
    expect recorder().get("/sightings/1/versus/1").json_at("could_be_one_bird") == "true"
  })
}

// ## With rulings

test "a comparison goes by the two sightings' groups, and still describes just the two" {
  with_four_sightings(() => {
    expect versus(2, 4) == "yes" and versus(4, 3) == "no [4,3]"
    expect rule("same", [1, 4]).status() == 201
    expect versus(1, 4) == "yes same" and versus(4, 4) == "yes"
    expect recorder().get("/sightings/2/versus/4").body
      == `{"could_be_one_bird":false,"metres":0,"seconds":1800,"is_too_far":false,`
        + `"contradictory_features":[],"clash":[2,1]}`
    expect versus(1, 3) == "no [4,3]" and versus(3, 4) == "no [3,4]"
    expect recorder().get("/sightings/3/versus/4").json_at("is_too_far") == "true"

    _ = submit(recorder(), "2027-01-05T16:00:00Z", 52.0, [("ring", "none")])
    expect versus(5, 4) == "no [5,1]" and versus(5, 2) == "yes"

    _ = define("ring", "unreliable", ["none", "red"])
    expect rule("same", [2, 4]).status() == 201 and versus(1, 2) == "yes same"
  })
}

test "a comparison says when two sightings' groups are ruled different" {
  with_four_sightings(() => {
    expect rule("different", [1, 3, 4]).status() == 201
    expect versus(3, 1) == "no different [3,1]" and versus(1, 2) == "no [1,2]"
    expect recorder().get("/sightings/3/versus/1").json_at("is_too_far") == "false"
    expect versus(1, 1) == "yes"

    expect rule("same", [2, 4]).status() == 201
    expect versus(1, 2) == "no different [1,2]" and versus(2, 4) == "yes same"
    expect recorder().get("/sightings/1/versus/2").json_at("contradictory_features") == `["ring"]`
  })
}

test "a clash is the two themselves, or else the lowest by id, in the order asked" {
  with_winter(() => {
    set_flight(`{"max_speed_kmh":40}`)
    for n in 0..6 { add_accepted("2027-01-0{9 - n}T12:00:00Z", 52.0) }
    expect rule("same", [1, 2, 3]).status() == 201 and rule("same", [4, 5, 6]).status() == 201
    for (one, other) in [(3, 4), (2, 6), (2, 5)] {
      expect rule("different", [one, other]).status() == 201
    }

    expect versus(1, 4) == "no different [2,5]" and versus(4, 1) == "no different [4,3]"
    expect versus(2, 6) == "no different [2,6]"
  })
}
