// Making, listing and removing rulings. What they do to a count or a comparison is tested with
// those.
import keys
import server/scenarios
import ./helpers {
  add_accepted, add_account, change_directly, conflict, escaped_bird, fill_season, noon, race,
  recorder, review, rule, ruling_body, ruling_ids, server_keys, set_flight, sighting_body, submit,
  winter, with_empty_season, with_four_sightings, with_winter,
}

with scenarios, Keys, keys.KeyChecks = server_keys()

test "a reviewer makes a ruling, which is listed until any reviewer removes it" {
  with_four_sightings(() => {
    (rae, sam) = (add_account("rae", :reviewer), add_account("sam", :reviewer))
    made = rae.post("/seasons/1/rulings", ruling_body("same", [4, 1], "Same notch in the bill"))
    expect made.status() == 201
    expect made.body
      == `{"id":1,"season_id":1,"reviewer_id":2,"verdict":"same",`
        + `"sightings":[1,4],"reason":"Same notch in the bill"}`
    expect sam.get("/seasons/1/rulings").json_at("items") == "[{made.body}]"

    expect sam.delete("/rulings/1").status() == 204 and ruling_ids().is_empty()
    expect sam.delete("/rulings/1").status() == 404
  })
}

test "a season's rulings are listed oldest first, in pages" {
  with_four_sightings(() => {
    for verdict in ["same", "different", "same"] {
      expect rule(verdict, if verdict == "same" { [1, 4] } else { [1, 3] }).status() == 201
    }

    next = recorder().get("/seasons/1/rulings?limit=2").text_at("next")
    expect ruling_ids("?limit=2") == [1, 2] and ruling_ids("?after={next}") == [3]
    expect recorder().get("/seasons/2/rulings").status() == 404
    _ = recorder().post("/seasons", winter)
    expect recorder().get("/seasons/2/rulings").int_at("items.size") == 0
  })
}

test "a birdwatcher can't make, see or remove a ruling" {
  with_four_sightings(() => {
    ann = add_account("ann", :watcher)
    _ = rule("same", [1, 4])
    expect ann.post("/seasons/1/rulings", ruling_body("same", [1, 4])).status() == 403
    expect ann.get("/seasons/1/rulings").status() == 403
    expect ann.delete("/rulings/1").status() == 403 and ann.delete("/rulings/2").status() == 403
  })
}

test "a ruling needs a verdict, a reason, a speed, and two of its season's accepted sightings" {
  with_four_sightings(() => {
    _ = recorder().post("/seasons", winter)
    for id in [5, 6] {
      _ = recorder().post("/seasons/2/sightings", sighting_body(noon, 52.0))
      expect review(recorder(), id).status() == 204
    }

    expect submit(recorder(), noon).int_at("id") == 7
    wrong: List<List<Int>> = [[], [1], [1, 1], [1, 4, 1], [1, 99], [1, -4], [1, 5], [7, 99]]
    for ids in wrong { expect rule("same", ids).status() == 400 }
    expect rule("maybe", [1, 4]).status() == 400
    for reason in ["", "   ", "\u{3000}", "a\u{0}", "🐦".repeat(1001)] {
      expect rule("same", [1, 4], reason).status() == 400
    }

    expect conflict(rule("different", [1, 7])) == "not_accepted"
    body = ruling_body("same", [5, 6])
    expect conflict(recorder().post("/seasons/2/rulings", body)) == "no_speed"
    expect recorder().post("/seasons/3/rulings", body).status() == 404
    expect ruling_ids().is_empty()
  })
}

test "a ruling is refused for a pending sighting, then for having no speed, and then for a clash" {
  with_winter(() => {
    add_accepted(noon, 52.0)
    _ = submit(recorder(), noon, 53.0)
    expect conflict(rule("same", [1, 2])) == "not_accepted"
    expect review(recorder(), 2).status() == 204
    expect conflict(rule("same", [1, 2])) == "no_speed"
    set_flight(`{"max_speed_kmh":40}`)
    expect conflict(rule("same", [1, 2])) == "ruling_conflict"
  })
}

test "a ruling lists at most 200, and two reviewers can't both make a season's thousandth" {
  with_empty_season(() => {
    fill_season(List.filled(201, 52.0))
    change_directly("""
      insert into ruling (season_id, reviewer_id, verdict, sightings, reason)
      select 1, 1, 'same', array[1, 2], 'Photographs' from generate_series(1, 998)
      """)

    expect rule("same", List.filled_by(201, i => i + 1)).status() == 400
    longest = ruling_body("same", List.filled_by(200, i => i + 1), "REASON")
      .replace("REASON", escaped_bird.repeat(1000))
    expect recorder().post("/seasons/1/rulings", longest).status() == 201

    statuses = race(_ => rule("same", [1, 2]))
    expect statuses.sorted() == [201, 409]
    expect conflict(rule("same", [1, 2])) == "too_many_rulings"
    expect recorder().delete("/rulings/1").status() == 204 and rule("same", [1, 2]).status() == 201
  })
}

test "a retry doesn't make a ruling twice" {
  with_four_sightings(() => {
    rae = add_account("rae", :reviewer).with_header("idempotency-key", "k")
    for _ in 0..2 {
      expect rae.post("/seasons/1/rulings", ruling_body("same", [1, 4])).int_at("id") == 1
    }

    expect ruling_ids() == [1]
  })
}

test "a sighting stays accepted while a ruling lists it" {
  with_four_sightings(() => {
    expect rule(each("same", "different"), [2, 4]).status() == 201
    for status in ["rejected", "pending"] {
      refused = review(recorder(), 4, status)
      expect conflict(refused) == "has_ruling" and refused.contains("Ruling 1 ")
      expect review(recorder(), 3, status).status() == 204
    }

    expect review(recorder(), 4).status() == 204
    expect recorder().delete("/rulings/1").status() == 204
    expect review(recorder(), 4, "rejected").status() == 204
    expect conflict(rule("same", [2, 4])) == "not_accepted"
  })
}

test "a sighting that's ruled on and rejected at once is only one of those" {
  with_four_sightings(() => {
    statuses =
      race(i => if i == 0 { rule("same", [2, 4]) } else { review(recorder(), 4, "rejected") })
    expect statuses == [201, 409] or statuses == [409, 204]
  })
}
