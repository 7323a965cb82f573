// These tests run the real server beside an empty database, on a simulated network and clock.
import json
import keys { FakeKeys }
import tasks
import server/db { Schema }
import server/scenarios {
  Reply, TestClient, anonymous, as_user, becomes_true, day, kill, start, wait,
}
import server/test_db

with scenarios

const admin_token: Str = "the admin's token for tests"

// The test database accepts any client, so its password is empty.
with Keys, KeyChecks =
  FakeKeys.with_keys([("DATABASE_URL", "".bytes), ("ADMIN_TOKEN", admin_token.bytes)])

fn with_server(scene: fn()) { test_db.run(main, database.Migrations.steps, scene) }

fn with_token(name: Str, token: Str) -> TestClient {
  as_user(name).with_header("authorization", "Bearer {token}")
}

fn recorder() -> TestClient { with_token("admin", admin_token) }

fn add_account(name: Str, role: Role) -> TestClient {
  id = recorder()
    .post("/accounts", json.object().put("name", name).put("role", role).finish())
    .int_at("id")
  with_token(name, recorder().post("/accounts/{id}/token", "").text_at("token"))
}

// The clock starts on 2027-03-01, so this season is still running.
const winter: Str = `{"species":"Ross's Gull","starts_on":"2026-11-01","ends_on":"2027-03-31"}`

test "only the recorder hands out tokens, and a new token ends the last one" {
  with_server(() => {
    (ann, rae) = (add_account("ann", :watcher), add_account("rae", :reviewer))
    expect anonymous().post("/accounts/2/token", "").status() == 401
    for caller in [ann, rae] {
      expect caller.post("/accounts/2/token", "").status() == 403
      expect caller.post("/accounts", `{"name":"eve","role":"recorder"}`).status() == 403
    }

    expect recorder().post("/accounts/2/token", "").status() == 201
    expect ann.post("/accounts/2/token", "").status() == 401
  })
}

test "the recorder opens a season, which can't end before it starts" {
  with_server(() => {
    opened = recorder().post("/seasons", winter)
    expect opened.status() == 201 and opened.text_at("species") == "Ross's Gull"
    expect recorder().post("/seasons", winter.replace("2027", "2025")).status() == 400
    expect recorder().post("/seasons", winter.replace("Ross's Gull", " ")).status() == 400
    expect add_account("rae", :reviewer).post("/seasons", winter).status() == 403
  })
}

// Opens season 1, in which birds have an age and a ring.
fn open_winter() {
  expect recorder().post("/seasons", winter).int_at("id") == 1
  expect define("age", "one_way", ["first-winter", "adult"]).status() == 204
  expect define("ring", "fixed", ["none", "red", "blue"]).status() == 204
}

fn define(name: Str, kind: Str, values: List<Text>) -> Reply {
  body = json.object().put("kind", kind).put("values", values).finish()
  recorder().put("/seasons/1/features/{name}", body)
}

test "reviewers set the speed, and birdwatchers can only read it" {
  with_server(() => {
    open_winter()
    (ann, rae) = (add_account("ann", :watcher), add_account("rae", :reviewer))
    expect not ann.get("/seasons/1").contains("max_speed_kmh")
    expect ann.put("/seasons/1/flight", `{"max_speed_kmh":900}`).status() == 403
    expect rae.put("/seasons/1/flight", `{"max_speed_kmh":42.5,"slack_m":300}`).status() == 204
    for speed in ["0", "-1", "1000.1", "0.01", "null"] {
      expect rae.put("/seasons/1/flight", "\{\"max_speed_kmh\":{speed}}").status() == 400
    }

    expect rae.put("/seasons/2/flight", `{"max_speed_kmh":40}`).status() == 404
    expect ann.get("/seasons").json_at("items.0.max_speed_kmh") == "42.5"
    expect ann.get("/seasons/1").int_at("slack_m") == 300
  })
}

test "reviewers define features, and may define one again" {
  with_server(() => {
    open_winter()
    ann = add_account("ann", :watcher)
    expect ann.put("/seasons/1/features/sex", `{"kind":"fixed","values":["f"]}`).status() == 403
    expect define("Sex", "fixed", ["f"]).status() == 400
    expect define("sex", "fixed", []).status() == 400
    expect define("sex", "fixed", ["Male", "male "]).status() == 400
    expect define("ring", "unreliable", ["red"]).status() == 204

    listed = ann.get("/seasons/1/features")
    expect listed.int_at("items.size") == 2
    expect listed.json_at("items.1") == `{"name":"ring","kind":"unreliable","values":["red"]}`
    expect ann.get("/seasons/2/features").status() == 404
  })
}

test "a season has at most 30 features" {
  with_server(() => {
    open_winter()
    for n in 2..30 { expect define("p{n}", "fixed", ["missing"]).status() == 204 }
    expect define("p30", "fixed", ["missing"]).text_at("code") == "too_many_features"
    expect define("p29", "fixed", ["missing", "present"]).status() == 204
  })
}
