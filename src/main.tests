// These tests run the real server beside an empty database, on a simulated network and clock.
import json
import keys { FakeKeys }
import tasks
import server/db { Schema }
import server/scenarios {
  Reply, TestClient, anonymous, as_user, becomes_true, day, kill, start, wait,
}
import server/test_db

with scenarios

const admin_token: Str = "the admin's token for tests"

// The test database accepts any client, so its password is empty.
with Keys, KeyChecks =
  FakeKeys.with_keys([("DATABASE_URL", "".bytes), ("ADMIN_TOKEN", admin_token.bytes)])

fn with_server(scene: fn()) { test_db.run(main, database.Migrations.steps, scene) }

fn with_token(name: Str, token: Str) -> TestClient {
  as_user(name).with_header("authorization", "Bearer {token}")
}

fn head() -> TestClient { with_token("head", admin_token) }

fn add_student(name: Str) -> TestClient {
  body = json.object().text("name", name).text("role", "student").finish()
  id = head().post("/accounts", body).int_at("id")
  with_token(name, head().post("/accounts/{id}/token", "").text_at("token"))
}

test "only a head hands out tokens, and a new token ends the last one" {
  with_server(() => {
    ann = add_student("ann")
    expect ann.get("/parts").status() == 200 and anonymous().get("/parts").status() == 401
    expect ann.post("/accounts", `{"name":"ann","role":"head"}`).status() == 403
    expect ann.post("/accounts/2/token", "").status() == 403
    expect head().post("/accounts/2/token", "").status() == 201
    expect ann.get("/parts").status() == 401
  })
}

test "a new lab has no parts" {
  with_server(() => { expect head().get("/parts").int_at("parts.size") == 0 })
}
