// Reporting, withdrawing and reviewing sightings.
import keys
import tasks
import server/scenarios
import ./helpers {
  add_account, conflict, fill_season, noon, recorder, review, server_keys, sighting_body, submit,
  winter, with_empty_season, with_server, with_winter,
}

with scenarios, Keys, keys.KeyChecks = server_keys()

test "a birdwatcher sees and withdraws only their own sightings" {
  with_winter(() => {
    (ann, bo) = (add_account("ann", :watcher), add_account("bo", :watcher))
    sent = submit(ann, "2027-01-05T13:00:00+01:00", 52.9, [("age", "adult")], longitude: 1.25)
    expect sent.status() == 201 and sent.text_at("status") == "pending"

    shown = add_account("rae", :reviewer).get("/sightings/1")
    expect shown.text_at("seen_at") == "2027-01-05T12:00:00.000Z"
    expect shown.json_at("place") == `{"latitude":52.9,"longitude":1.25}`
    expect shown.json_at("features") == `{"age":"adult"}`

    expect bo.get("/seasons/1/sightings").int_at("items.size") == 0
    expect bo.get("/sightings/1").status() == 404 and bo.delete("/sightings/1").status() == 404
    expect ann.get("/seasons/1/sightings").int_at("items.size") == 1
    expect ann.delete("/sightings/1").status() == 204 and ann.get("/sightings/1").status() == 404
  })
}

test "a sighting is in its season, in the past, on Earth, and has only listed features" {
  with_winter(() => {
    ann = add_account("ann", :watcher)
    expect submit(ann, "2026-11-01T00:00:00Z").status() == 201
    expect submit(ann, "2026-10-31T23:59:59Z").status() == 400
    expect submit(ann, "2027-03-01T10:00:00Z").status() == 400
    expect submit(ann, "{Clock.now() + 5m}").status() == 201
    expect submit(ann, "{Clock.now() + 5m + 1s}").status() == 400
    expect submit(ann, noon, 90.1).status() == 400
    expect submit(ann, noon, 52.0, [("age", "ad.")]).text_at("field") == "features.age"
    expect submit(ann, noon, 52.0, [("sex", "adult")]).status() == 400
    expect ann.post("/seasons/2/sightings", sighting_body(noon, 52.0)).status() == 404

    _ = recorder().post("/seasons", winter.replace("2027-03-31", "2027-01-05"))
    for (at, status) in [("2027-01-05T23:59:59Z", 201), ("2027-01-06T00:00:00Z", 400)] {
      expect ann.post("/seasons/2/sightings", sighting_body(at, 52.0)).status() == status
    }
  })
}

test "a season's days are in UTC, whatever offset a report gives" {
  with_server(() => {
    season = `{"species":"Ross's Gull","starts_on":"2026-01-05","ends_on":"2026-01-05"}`
    expect recorder().post("/seasons", season).status() == 201
    expect submit(recorder(), "2026-01-06T00:30:00+01:00").status() == 201
    expect submit(recorder(), "2026-01-05T00:30:00+01:00").status() == 400
  })
}

// This runs many times, and loses a different reply each time.
test "a retry doesn't report a sighting twice, even if a reply is lost" {
  with_winter(() => {
    ann = add_account("ann", :watcher).with_header("idempotency-key", "k")
    _ = simulate(only: [:lost_reply], () => submit(ann, noon))
    expect submit(ann, noon).status() == 201
    expect ann.get("/seasons/1/sightings").int_at("items.size") == 1
  })
}

// ## Reviews

test "only a reviewer decides, and a reviewed sighting can't be withdrawn" {
  with_winter(() => {
    (ann, rae) = (add_account("ann", :watcher), add_account("rae", :reviewer))
    for _ in 0..2 { _ = submit(ann, noon) }
    expect review(ann, 1).status() == 403 and review(rae, 3).status() == 404
    for status in ["accepted", "rejected"] {
      expect review(rae, 1, status).status() == 204
      expect ann.delete("/sightings/1").text_at("code") == "already_reviewed"
      listed = rae.get("/seasons/1/sightings?status={status}")
      expect listed.int_at("items.size") == 1 and listed.int_at("items.0.id") == 1
    }
  })
}

test "a rejected sighting can be withdrawn once it's pending again" {
  with_empty_season(() => {
    (ann, rae) = (add_account("ann", :watcher), add_account("rae", :reviewer))
    id = submit(ann, "2026-01-05T09:00:00Z").int_at("id")
    expect review(rae, id, "rejected").status() == 204
    expect conflict(ann.delete("/sightings/{id}")) == "already_reviewed"
    expect review(rae, id, "pending").status() == 204
    expect ann.delete("/sightings/{id}").status() == 204
    expect rae.get("/sightings/{id}").status() == 404
  })
}

test "a reviewer can accept their own sighting" {
  with_empty_season(() => {
    rae = add_account("rae", :reviewer)
    id = submit(rae, "2026-01-05T09:00:00Z").int_at("id")
    expect review(rae, id).status() == 204
    expect rae.get("/sightings/{id}").text_at("status") == "accepted"
  })
}

test "a sighting that's accepted and withdrawn at once is only one of those" {
  with_winter(() => {
    ann = add_account("ann", :watcher)
    _ = submit(ann, noon)
    statuses = simulate(only: [], () => tasks.map_index(2, i => {
      if i == 0 { review(recorder(), 1).status() } else { ann.delete("/sightings/1").status() }
    }))

    outcome = (statuses[0], statuses[1], ann.get("/sightings/1").status())
    expect outcome == (204, 409, 200) or outcome == (404, 204, 404)
  })
}

test "two reviewers can't both take a season's last place" {
  with_winter(() => {
    fill_season([52.0, 52.0], "pending")
    fill_season(List.filled(1999, 52.0))
    statuses = tasks.map_index(2, i => review(recorder(), i + 1).status())
    expect statuses.sorted() == [204, 409]
    expect review(recorder(), 3).status() == 204  // It's accepted already.
    expect submit(recorder(), noon).text_at("code") == "too_many_reports"
  })
}
