// These tests run the real server beside an empty database, on a simulated network and clock.
import json
import keys { FakeKeys }
import tasks
import server/db { Schema }
import server/scenarios {
  Reply, TestClient, anonymous, as_user, becomes_true, day, kill, start, wait,
}
import server/test_db

with scenarios

const admin_token: Str = "the admin's token for tests"

// The test database accepts any client, so its password is empty.
with Keys, KeyChecks =
  FakeKeys.with_keys([("DATABASE_URL", "".bytes), ("ADMIN_TOKEN", admin_token.bytes)])

fn with_server(scene: fn()) { test_db.run(main, database.Migrations.steps, scene) }

fn with_token(name: Str, token: Str) -> TestClient {
  as_user(name).with_header("authorization", "Bearer {token}")
}

fn recorder() -> TestClient { with_token("admin", admin_token) }

fn add_account(name: Str, role: Role) -> TestClient {
  id = recorder()
    .post("/accounts", json.object().put("name", name).put("role", role).finish())
    .int_at("id")
  with_token(name, recorder().post("/accounts/{id}/token", "").text_at("token"))
}

// The clock starts on 2027-03-01, so this season is still running.
const winter: Str = `{"species":"Ross's Gull","starts_on":"2026-11-01","ends_on":"2027-03-31"}`

test "only the recorder hands out tokens, and a new token ends the last one" {
  with_server(() => {
    (ann, rae) = (add_account("ann", :watcher), add_account("rae", :reviewer))
    expect anonymous().post("/accounts/2/token", "").status() == 401
    for caller in [ann, rae] {
      expect caller.post("/accounts/2/token", "").status() == 403
      expect caller.post("/accounts", `{"name":"eve","role":"recorder"}`).status() == 403
    }

    expect recorder().post("/accounts/2/token", "").status() == 201
    expect ann.post("/accounts/2/token", "").status() == 401
  })
}

test "the recorder opens a season, which can't end before it starts" {
  with_server(() => {
    opened = recorder().post("/seasons", winter)
    expect opened.status() == 201 and opened.text_at("species") == "Ross's Gull"
    expect recorder().post("/seasons", winter.replace("2027", "2025")).status() == 400
    expect recorder().post("/seasons", winter.replace("Ross's Gull", " ")).status() == 400
    expect add_account("rae", :reviewer).post("/seasons", winter).status() == 403
  })
}
