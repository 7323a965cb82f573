// A server whose routes are careless with the rows that access.stet gives them.
import keys { FakeKeys }
import server/db { Db, Schema, Tx }
import server/scenarios { as_user }
import server/test_db
import server/verbs { Verbs }
import ./database

const token: Str = "the admin's token for tests"

with scenarios

with Keys, KeyChecks =
  FakeKeys.with_keys([("DATABASE_URL", "".bytes), ("ADMIN_TOKEN", token.bytes)])

fn add(reporter: Reporter, edit tx: Tx, season_id: Int, status: Str) {
  tx.execute("""
    insert into {sightings_to_submit(reporter, 1)}
      (season_id, seen_at, latitude, longitude, features, note, status)
    values ({season_id}, now(), 52, 1, jsonb_build_object(), '', {status})
    """)
}

fn set_as_submitted(reporter: Reporter, edit tx: Tx, id: Int, status: Str) {
  tx.must_change("update {sightings_to_submit(reporter, 1)} set status = {status} where id = {id}")
}

fn set_as_withdrawn(reporter: Reporter, edit tx: Tx, id: Int, status: Str) {
  tx.must_change("update {sightings_to_withdraw(reporter)} set status = {status} where id = {id}")
}

fn set_speed(_: SignedIn<Text>, edit tx: Tx) {
  tx.must_change("update {seasons_for_locking()} set max_speed_kmh = 900")
}

fn serve_carelessly() {
  admin_token = Keys.get("ADMIN_TOKEN") else panic("the test sets it")
  with Db = db.open_from_settings(db.all_read_committed()) {
    http.serve(
      "127.0.0.1",
      8090,
      http.Config {},
      request => sign_in(request, admin_token),
      http.json_errors,
      router => {
        router.change("POST /add/:season_id/:status", add)
        router.change("POST /submitted/:id/:status", set_as_submitted)
        router.change("POST /withdrawn/:id/:status", set_as_withdrawn)
        router.change("POST /speed", set_speed)
      },
    )
  }
}

fn careless_main() -> u8 {
  serve_carelessly() catch _ { return 1 }
  0
}

const rows: [Sql] = [
  """
    insert into season (species, starts_on, ends_on)
    values ('Gull', '2027-01-01', '2027-12-31'), ('Tern', '2027-01-01', '2027-12-31')
    """,
  """
    insert into sighting (season_id, watcher_id, seen_at, latitude, longitude, features, note, status)
    select 1, 1, now(), 52, 1, jsonb_build_object(), '', unnest(array['pending', 'accepted'])
    """,
]

test "a route that doesn't take a reviewer can't decide on a sighting or set a speed" {
  test_db.run(careless_main, database.Migrations.steps, inserts: rows, () => {
    caller = as_user("admin").with_header("authorization", "Bearer {token}")
    for (path, status) in [
      ("/add/1/pending", 204),
      ("/add/1/accepted", 403),
      ("/add/2/pending", 403),
      ("/submitted/1/accepted", 404),
      ("/submitted/2/pending", 404),
      ("/withdrawn/1/accepted", 403),
      ("/withdrawn/2/pending", 404),
      ("/speed", 403),
    ] {
      expect caller.post(path, "").status() == status
    }
  })
}
