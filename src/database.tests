// These send plain statements, as a route that forgot its checks or its lock would.
import error
import fake_net
import sql
import tasks
import server/db { Schema }
import server/test_db

with fake_net.Network = test_db.network(),
  Net = fake_net.FakeNet {},
  test_db.TestDb = test_db.new(Migrations.steps)

// Returns false if the database refused the change.
fn is_saved(statement: sql.Statement) -> Bool {
  test_db.connect(db.all_read_committed(), connection => {
    with db.Pool = db.new_pool(), db.Db = connection {
      db.transaction(tx => {
        expect tx.execute_and_count(statement) > 0
      }) catch error.Error { status: 500, .. } {
        return false
      }

      true
    }
  })
}

fn report(season_id: Int, features: Str) -> sql.Statement {
  """
    insert into sighting (season_id, watcher_id, seen_at, latitude, longitude, features, note)
    values ({season_id}, 1, now(), 52, 1, {features}::text::jsonb, '')
    """
}

// There are two seasons. Only the first has rings, and its sighting 1 has a red one.
fn set_up() {
  expect is_saved("""
    insert into season (species, starts_on, ends_on)
    values ('Gull', '2027-01-01', '2027-12-31'), ('Tern', '2027-01-01', '2027-12-31')
    """)
  expect is_saved("insert into feature values (1, 'ring', 'fixed', array['none', 'red', 'blue'])")
  expect is_saved(report(1, `{"ring":"red"}`))
}

test "a sighting can't be saved with a value that its season doesn't list" {
  set_up()
  for features in [`{"ring":"green"}`, `{"ring":null}`, `{"ring":"red","age":"adult"}`] {
    expect not is_saved(report(1, features))
  }

  expect not is_saved(report(2, `{"ring":"red"}`))
  expect is_saved(report(2, `{}`))
}

test "a feature can't lose a value that a pending or accepted sighting has" {
  set_up()
  expect is_saved("update sighting set status = {each("pending", "accepted")}")
  expect not is_saved("update feature set \"values\" = array['none', 'blue']")
  expect not is_saved("update feature set name = 'band'")
  expect not is_saved("update feature set season_id = 2")
  expect not is_saved("delete from feature")
  expect is_saved("update feature set \"values\" = array['red']")
}

test "a value can't be reported and dropped at once, even with no lock" {
  set_up()
  saved = simulate(only: [], () => tasks.map_index(2, i => {
    if i == 0 { return is_saved(report(1, `{"ring":"blue"}`)) }
    is_saved("update feature set \"values\" = array['red']")
  }))

  expect saved[0] != saved[1]
}

test "a rejected sighting's value can be dropped, and it stays rejected until that's listed again" {
  set_up()
  status = each("pending", "accepted")
  expect is_saved("update sighting set status = 'rejected'")
  expect is_saved("update feature set \"values\" = array['blue']")
  expect not is_saved("update sighting set status = {status}")
  expect is_saved("update sighting set status = 'rejected'")
  expect is_saved("update feature set \"values\" = array['blue', 'red']")
  expect is_saved("update sighting set status = {status}")
}

test "a sighting can't be accepted as its value is dropped, even with no lock" {
  set_up()
  expect is_saved("update sighting set status = 'rejected'")
  saved = simulate(only: [], () => tasks.map_index(2, i => {
    if i == 0 { return is_saved("update sighting set status = 'accepted'") }
    is_saved("update feature set \"values\" = array['blue']")
  }))

  expect saved[0] != saved[1]
}

test "only a sighting's status can change, and one that's been reviewed can't be deleted" {
  set_up()
  expect is_saved("insert into account (name, role) values ('ann', 'watcher')")
  expect is_saved(report(1, `{}`))
  expect is_saved("update sighting set status = {each("accepted", "rejected")} where id = 2")

  expect not is_saved("update sighting set id = 9 where id = 2")
  expect not is_saved("update sighting set season_id = 2 where id = 2")
  expect not is_saved("update sighting set watcher_id = 2 where id = 2")
  expect not is_saved(
    "update sighting set seen_at = seen_at + interval '1 microsecond' where id = 2"
  )
  expect not is_saved("update sighting set latitude = 52.00000000000001 where id = 2")
  expect not is_saved("update sighting set longitude = 2, status = 'pending' where id = 2")
  expect not is_saved(
    "update sighting set features = jsonb_build_object('ring', 'red') where id = 2"
  )
  expect not is_saved("update sighting set note = 'edited' where id = 2")
  expect not is_saved("delete from sighting where id = 2")
  expect is_saved("delete from sighting where id = 1")
}

fn rule(season_id: Int, ids: [Int]) -> sql.Statement {
  """
    insert into ruling (season_id, reviewer_id, verdict, sightings, reason)
    values ({season_id}, 1, 'same', {ids}::bigint[], 'Photographs')
    """
}

// Sightings 1 and 2 are accepted, and 3 is pending.
fn set_up_accepted() {
  set_up()
  for _ in 0..2 { expect is_saved(report(1, `{}`)) }
  expect is_saved("update sighting set status = 'accepted' where id <= 2")
}

test "a ruling lists only its season's accepted sightings, and can't be edited" {
  set_up_accepted()
  for other in [1, 3, 4] { expect not is_saved(rule(1, [1, other])) }
  expect not is_saved(rule(2, [1, 2]))
  expect is_saved(rule(1, [1, 2]))

  expect not is_saved("update ruling set verdict = 'different'")
  expect not is_saved("update sighting set status = {each("pending", "rejected")} where id = 2")
  expect is_saved("delete from ruling")
  expect is_saved("update sighting set status = 'rejected' where id = 2")
}

test "a sighting can't be ruled on and rejected at once, even with no lock" {
  set_up_accepted()
  saved = simulate(only: [], () => tasks.map_index(2, i => {
    if i == 0 { return is_saved(rule(1, [1, 2])) }
    is_saved("update sighting set status = 'rejected' where id = 2")
  }))

  expect saved[0] != saved[1]
}
