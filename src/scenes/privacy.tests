// What a birdwatcher can't see or change.
import keys
import server/access_test
import server/scenarios { anonymous }
import server/test_db
import server/two_worlds
import ./helpers {
  add_account, noon, recorder, review, ruling_body, server_keys, set_flight, set_up_watcher, submit,
  with_winter,
}

with scenarios, Keys, keys.KeyChecks = server_keys()

// Ids come from one counter, so the id of a new sighting does show how many came before it.
test "a birdwatcher can't tell that someone else has a sighting, until they report one" {
  set_time_limit(5m)
  status = each("pending", "accepted")
  two_worlds.run(
    with_winter,
    worlds => {
      (ann, bo) = (add_account("ann", :watcher), add_account("bo", :watcher))
      set_flight(`{"max_speed_kmh":40}`)
      _ = submit(bo, noon)
      _ = worlds.secretly(owner: ann, outsiders: [bo, anonymous()], () => {
        sent = submit(ann, noon, 53.0, [("ring", "red")])
        expect review(recorder(), 2, status).status() == 204
        sent
      })

      worlds.also_get([
        "/seasons/1/sightings?limit=1",
        "/seasons/1/sightings?status={status}",
        "/sightings/1/versus/2",
      ])
    },
    except: ["POST /seasons/:season_id/sightings"],
  )
}

test "nothing that a birdwatcher sends shows where, when or what someone else saw" {
  set_time_limit(5m)
  two_worlds.run(with_winter, worlds => {
    (ann, bo) = (add_account("ann", :watcher), add_account("bo", :watcher))
    set_flight(`{"max_speed_kmh":40}`)
    _ = submit(bo, noon)
    _ = worlds.secretly_either(
      owner: ann,
      outsiders: [bo, anonymous()],
      () => submit(ann, noon, 52.0, [("ring", "red")]),
      () => submit(ann, "2027-01-06T08:00:00Z", 57.0, [("age", "adult")]),
    )

    // This repeats one of the two, which a check for duplicates would give away.
    _ = submit(bo, noon, 52.0, [("ring", "red")])
    worlds.also_get(["/seasons/1/sightings?limit=1", "/sightings/1/versus/2"])
  })
}

test "a birdwatcher can't tell that there's a ruling on their own sightings" {
  set_time_limit(5m)
  verdict = each("same", "different")
  two_worlds.run(with_winter, worlds => {
    (bo, rae) = (add_account("bo", :watcher), add_account("rae", :reviewer))
    set_flight(`{"max_speed_kmh":40}`)
    for _ in 0..2 { _ = review(rae, submit(bo, noon).int_at("id")) }
    _ = worlds.secretly(
      owner: rae,
      outsiders: [bo, anonymous()],
      () => rae.post("/seasons/1/rulings", ruling_body(verdict, [1, 2])),
    )

    _ = bo.delete("/sightings/1")
    _ = bo.delete("/rulings/1")
    worlds.also_get(["/seasons/1/rulings", "/sightings/1", "/sightings/1/versus/2"])
  })
}

// This finds each route by itself, and fails if one birdwatcher can see or change another's data.
test "each route keeps birdwatchers apart" {
  set_time_limit(5m)
  access_test.run(
    with_winter,
    set_up_watcher,
    [
      :shared("GET /seasons"),
      :shared("GET /seasons/:id"),
      :shared("GET /seasons/:season_id/features"),
      :shared_input("/seasons/:season_id/sightings", "season_id"),
    ],
    read_rows: test_db.rows,
  )
}
