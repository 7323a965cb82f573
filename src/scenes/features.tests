// Defining a season's features, and which values stay in their lists.
import keys
import tasks
import server/scenarios { Reply }
import ./helpers {
  add_accepted, add_account, conflict, count, define, fill_season, is_in_use, is_unlisted, noon,
  race, race_for_replies, recorder, review, server_keys, set_flight, sighting_body, submit, versus,
  winter, with_empty_season, with_winter,
}

with scenarios, Keys, keys.KeyChecks = server_keys()

test "reviewers define features, and may define one again" {
  with_winter(() => {
    ann = add_account("ann", :watcher)
    expect ann.put("/seasons/1/features/sex", `{"kind":"fixed","values":["f"]}`).status() == 403
    expect define("Sex", "fixed", ["f"]).status() == 400
    expect define("sex", "fixed", []).status() == 400
    expect define("sex", "fixed", ["Male", "male "]).status() == 400
    expect define("ring", "unreliable", ["red"]).status() == 204

    listed = ann.get("/seasons/1/features")
    expect listed.int_at("items.size") == 2
    expect listed.json_at("items.1") == `{"name":"ring","kind":"unreliable","values":["red"]}`
    expect ann.get("/seasons/2/features").status() == 404
  })
}

test "a season has at most 30 features" {
  with_winter(() => {
    for n in 2..30 { expect define("p{n}", "fixed", ["missing"]).status() == 204 }
    expect define("p30", "fixed", ["missing"]).text_at("code") == "too_many_features"
    expect define("p29", "fixed", ["missing", "present"]).status() == 204
  })
}

test "values that look like SQL's or JSON's own syntax are kept exactly" {
  with_winter(() => {
    set_flight(`{"max_speed_kmh":40}`)
    values: List<Text> = ["NULL", "a,b", `"q"`, `{x}`, `b\s`, " pad ", "1"]
    expect define("tag", "fixed", values).status() == 204
    for value in values { add_accepted(noon, 52.0, [("tag", value)]) }
    expect count().int_at("birds") == values.size
    expect define("tag", "fixed", values.filter(value => value != "NULL")).status() == 409
  })
}

// ## Dropping a value from its list

fn list_ages(values: List<Text>) -> Reply { define("age", "one_way", values) }

fn report_age(age: Str) -> Reply {
  submit(recorder(), "2026-01-05T09:00:00Z", 52.0, [("age", age)])
}

// Runs a scene in which sighting 1 has the age "adlut", and has been rejected.
fn with_misspelling(scene: fn()) {
  with_empty_season(() => {
    expect list_ages(["first_winter", "adlut"]).status() == 204
    expect review(recorder(), report_age("adlut").int_at("id"), "rejected").status() == 204
    scene()
  })
}

test "a pending sighting's value can't be dropped, even as it's being reported" {
  with_winter(() => {
    ann = add_account("ann", :watcher)
    _ = submit(ann, noon, 52.0, [("ring", "red")])
    expect define("ring", "fixed", ["none", "blue"]).text_at("code") == "value_in_use"

    // The first rounds may not overlap, while the server is still opening connections.
    for round in 0..6 {
      name = "p{round}"
      _ = define(name, "fixed", ["missing", "present"])
      statuses = tasks.map_index(2, i => {
        if i == 0 {
          return submit(recorder(), noon, 52.0, [(name, "missing")]).status()
        }

        define(name, "fixed", ["present"]).status()
      })

      expect statuses == [201, 409] or statuses == [400, 204]
    }
  })
}

test "only pending and accepted sightings keep a value in its list" {
  with_misspelling(() => {
    for _ in 0..2 { _ = report_age("adlut") }
    for (id, status) in [(2, "pending"), (3, "accepted")] { _ = review(recorder(), id, status) }
    for id in [2, 3] {
      expect is_in_use(list_ages(["first_winter", "adult"]), id)
      expect review(recorder(), id, "rejected").status() == 204
    }

    expect list_ages(["first_winter", "adult"]).status() == 204
    expect recorder().get("/sightings/1").json_at("features") == `{"age":"adlut"}`
    expect report_age("adlut").status() == 400
  })
}

test "a sighting stays rejected, and can't be compared, until its value is listed again" {
  with_misspelling(() => {
    expect list_ages(["first_winter", "adult"]).status() == 204
    expect review(recorder(), report_age("adult").int_at("id")).status() == 204
    expect count().int_at("birds") == 1

    for status in ["accepted", "pending"] {
      expect is_unlisted(review(recorder(), 1, status), "age")
    }

    for (one, other) in [(1, 2), (2, 1), (1, 1)] {
      expect is_unlisted(recorder().get("/sightings/{one}/versus/{other}"), "age")
    }

    expect review(recorder(), 1, "rejected").status() == 204

    expect list_ages(["first_winter", "adlut", "adult"]).status() == 204
    expect versus(1, 2) == "no [1,2]"
    expect review(recorder(), 1).status() == 204 and count().int_at("birds") == 2
  })
}

test "of a review that needs a value and a list that drops it, only one is saved, even at once" {
  with_misspelling(() => {
    status = each("accepted", "pending")
    replies = race_for_replies(i => {
      if i == 0 { review(recorder(), 1, status) } else { list_ages(["first_winter", "adult"]) }
    })

    is_reviewed = replies[0].status() == 204
    expect if is_reviewed {
      is_in_use(replies[1], 1)
    } else {
      is_unlisted(replies[0], "age") and replies[1].status() == 204
    }

    expect recorder().get("/sightings/1").text_at("status")
      == if is_reviewed { status } else { "rejected" }
    expect recorder().get("/seasons/1/features").contains("adlut") == is_reviewed
  })
}

test "a review of a sighting that's just been withdrawn isn't refused for its value" {
  with_misspelling(() => {
    expect review(recorder(), 1, "pending").status() == 204
    statuses = race(i => {
      if i == 0 { return review(recorder(), 1) }
      _ = recorder().delete("/sightings/1")
      list_ages(["first_winter", "adult"])
    })

    expect statuses == [204, 409] or statuses == [404, 204]
  })
}

test "any other refusal comes before that of a value that isn't listed" {
  with_winter(() => {
    expect define("age", "unreliable", ["adlut"]).status() == 204
    expect define("wing", "fixed", ["torn"]).status() == 204
    _ = submit(recorder(), noon, 52.0, [("wing", "torn"), ("age", "adlut")])
    expect review(recorder(), 1, "rejected").status() == 204
    fill_season(List.filled(2000, 52.0))

    expect define("age", "unreliable", ["adult"]).status() == 204
    expect conflict(review(recorder(), 1)) == "season_full"
    expect is_unlisted(review(recorder(), 1, "pending"), "age")

    _ = recorder().post("/seasons", winter)
    elsewhere = recorder().post("/seasons/2/sightings", sighting_body(noon, 52.0)).int_at("id")
    expect recorder().get("/sightings/1/versus/{elsewhere}").status() == 400
    expect recorder().get("/sightings/1/versus/9999").status() == 404
    expect conflict(recorder().get("/sightings/1/versus/2")) == "no_speed"
    set_flight(`{"max_speed_kmh":40}`)
    expect is_unlisted(recorder().get("/sightings/1/versus/2"), "age")
  })
}
