// No request leaves a clash in a group, and a count names one that another program has left.
import keys
import server/scenarios
import ./helpers {
  add_accepted, change_directly, conflict, count, define, is_clash, put_flight, race, recorder,
  rule, ruling_ids, server_keys, set_flight, versus, with_daily_sightings, with_empty_season,
  with_four_sightings,
}

with scenarios, Keys, keys.KeyChecks = server_keys()

test "a ruling can't leave a clash inside a group" {
  with_four_sightings(() => {
    expect is_clash(rule("same", [1, 2]), 1, 2) and is_clash(rule("same", [4, 3]), 3, 4)
    expect rule("same", [1, 4]).status() == 201
    expect is_clash(rule("same", [2, 4]), 1, 2) and is_clash(rule("same", [1, 3]), 3, 4)
    expect is_clash(rule("different", [1, 3, 4]), 1, 4)
    expect ruling_ids().size == 1
  })
}

test "rulings can't contradict each other through a third sighting, in any order" {
  with_four_sightings(() => {
    _ = define("ring", "unreliable", ["none", "red"])
    made: List<(Text, List<Int>)> = [("same", [1, 4]), ("same", [2, 4]), ("different", [1, 2])]
    last = each(0..3)
    for at, (verdict, ids) in made {
      if at != last { expect rule(verdict, ids).status() == 201 }
    }

    expect is_clash(rule(made[last].0, made[last].1), 1, 2)
  })
}

test "a speed or a slack can't leave a clash inside a group" {
  with_four_sightings(() => {
    expect rule("same", [1, 3]).status() == 201
    set_flight(`{"max_speed_kmh":13.9}`)
    expect is_clash(put_flight(`{"max_speed_kmh":13.8,"slack_m":397}`), 1, 3)
    expect count().json_at("flight") == `{"max_speed_kmh":13.9,"slack_m":0}`
    set_flight(`{"max_speed_kmh":13.8,"slack_m":398}`)
    expect is_clash(put_flight(`{"max_speed_kmh":13.8,"slack_m":0}`), 1, 3)
  })
}

test "a feature's definition can't leave a clash inside a group" {
  with_four_sightings(() => {
    _ = define("ring", "unreliable", ["none", "red"])
    expect rule("same", [1, 4]).status() == 201 and rule("same", [2, 4]).status() == 201
    for kind in ["fixed", "one_way"] {
      expect is_clash(define("ring", kind, ["none", "red"]), 1, 2)
    }

    expect conflict(define("ring", "fixed", ["red"])) == "value_in_use"
    expect recorder().get("/seasons/1/features").text_at("items.1.kind") == "unreliable"
    expect define("ring", "one_way", ["red", "none"]).status() == 204
  })
}

test "of two changes that would leave a clash together, only one is saved, even at once" {
  with_four_sightings(() => {
    _ = define("ring", "unreliable", ["none", "red"])
    rival = each(0..4)
    statuses = race(i => match (i, rival) {
      (0, _) => rule("same", if rival == 3 { [1, 2] } else { [1, 3] })
      (_, 0) => rule("same", [1, 4])
      (_, 1) => rule("different", [1, 3])
      (_, 2) => put_flight(`{"max_speed_kmh":10}`)
      else => define("ring", "fixed", ["none", "red"])
    })

    expect statuses == [201, 409] or statuses == [409, if rival < 2 { 201 } else { 204 }]
    expect count().status() == 200
  })
}

// ## Clashes that another program leaves

// Runs a scene in which the speed has been lowered to 10 km/h in the database. Ruling 1 joins
// sightings 1 and 2, which need 28 km/h, and ruling 2 joins 3 and 4, which need 14.
fn with_two_clashes(scene: fn()) {
  with_empty_season(() => {
    add_accepted("2026-01-05T09:00:00Z", 52.0)
    add_accepted("2026-01-05T11:00:00Z", 52.5)
    add_accepted("2026-01-06T09:00:00Z", 52.0)
    add_accepted("2026-01-06T13:00:00Z", 52.5)
    expect rule("same", [1, 2]).status() == 201 and rule("same", [3, 4]).status() == 201
    change_directly("update season set max_speed_kmh = 10")
    scene()
  })
}

test "a count names the clash that a speed has left in a group, until either is put right" {
  with_daily_sightings([(0, 52.0)], () => {
    add_accepted("2026-01-05T11:00:00Z", 52.5)
    expect rule("same", [1, 2]).status() == 201
    change_directly("update season set max_speed_kmh = 10")

    for _ in 0..2 { expect is_clash(count(), 1, 2) }
    expect ruling_ids() == [1] and recorder().get("/seasons/1").json_at("max_speed_kmh") == "10.0"
    expect versus(1, 2) == "no same [1,2]"

    if each(true, false) {
      set_flight(`{"max_speed_kmh":40}`)
      expect count().int_at("birds") == 1
    } else {
      expect recorder().delete("/rulings/1").status() == 204 and count().int_at("birds") == 2
    }
  })
}

test "a sighting that's compared with itself shows the clash in its group" {
  with_two_clashes(() => {
    expect versus(1, 1) == "no [1,2]"
    expect recorder().get("/sightings/1/versus/1").int_at("metres") == 0
  })
}

test "a speed that puts one clash right is refused while it leaves another" {
  with_two_clashes(() => {
    refused = put_flight(`{"max_speed_kmh":20}`)
    expect is_clash(refused, 1, 2) and refused.contains(" would be ruled one bird, and yet clash.")
    expect recorder().get("/seasons/1").json_at("max_speed_kmh") == "10.0"

    expect recorder().delete("/rulings/1").status() == 204
    expect is_clash(count(), 3, 4) and count().contains(" are ruled one bird, and yet clash.")
    set_flight(`{"max_speed_kmh":20}`)
    expect count().int_at("birds") == 2 and count().json_at("is_minimum") == "true"
  })
}
