// Accounts and their tokens.
import json
import keys
import tasks
import server/scenarios { anonymous, wait }
import ./helpers {
  add_account, noon, recorder, review, server_keys, submit, with_server, with_winter,
}

with scenarios, Keys, keys.KeyChecks = server_keys()

test "an account needs a role, and a name of 1 to 100 characters" {
  with_server(() => {
    for (size, role, status) in [
      (0, "watcher", 400),
      (101, "watcher", 400),
      (3, "admin", 400),
      (100, "watcher", 201),
    ] {
      body = json.object().put("name", "a".repeat(size)).put("role", role).finish()
      expect recorder().post("/accounts", body).status() == status
    }

    expect recorder().post("/accounts/99/token", "").status() == 404
  })
}

test "only the recorder hands out tokens, and a new token ends the last one" {
  with_server(() => {
    (ann, rae) = (add_account("ann", :watcher), add_account("rae", :reviewer))
    expect anonymous().post("/accounts/2/token", "").status() == 401
    for caller in [ann, rae] {
      expect caller.post("/accounts/2/token", "").status() == 403
      expect caller.post("/accounts", `{"name":"eve","role":"recorder"}`).status() == 403
    }

    expect recorder().post("/accounts/2/token", "").status() == 201
    expect ann.post("/accounts/2/token", "").status() == 401

    // ADMIN_TOKEN is a setting, so no request ends it.
    expect recorder().post("/accounts/1/token", "").status() == 201
    expect recorder().get("/seasons").status() == 200
  })
}

test "a write can't be held open until after its token has been replaced" {
  with_winter(() => {
    rae = add_account("rae", :reviewer).with_slow_body(20s)
    for _ in 0..2 { _ = submit(recorder(), noon) }
    expect review(rae, 1).status() == 204

    _ = tasks.map_index(2, i => {
      if i == 0 { return review(rae, 2).status() }
      wait(5s)
      recorder().post("/accounts/2/token", "").status()
    })

    expect recorder().get("/sightings/2").text_at("status") == "pending"
  })
}
