// These tests run the real server beside an empty database, on a simulated network and clock.
import json
import keys { FakeKeys }
import tasks
import server/db { Schema }
import server/scenarios {
  Reply, TestClient, anonymous, as_user, becomes_true, day, kill, start, wait,
}
import server/test_db
import ./part { Part }
import ./samples { laser, loss, rubidium_parts }

with scenarios

const admin_token: Str = "the admin's token for tests"

// The test database accepts any client, so its password is empty.
with Keys, KeyChecks =
  FakeKeys.with_keys([("DATABASE_URL", "".bytes), ("ADMIN_TOKEN", admin_token.bytes)])

fn with_server(scene: fn()) { test_db.run(main, database.Migrations.steps, scene) }

fn with_token(name: Str, token: Str) -> TestClient {
  as_user(name).with_header("authorization", "Bearer {token}")
}

fn head() -> TestClient { with_token("head", admin_token) }

fn add_student(name: Str) -> TestClient {
  body = json.object().text("name", name).text("role", "student").finish()
  id = head().post("/accounts", body).int_at("id")
  with_token(name, head().post("/accounts/{id}/token", "").text_at("token"))
}

test "only a head hands out tokens, and a new token ends the last one" {
  with_server(() => {
    ann = add_student("ann")
    expect ann.get("/parts").status() == 200 and anonymous().get("/parts").status() == 401
    expect ann.post("/accounts", `{"name":"ann","role":"head"}`).status() == 403
    expect ann.post("/accounts/2/token", "").status() == 403
    expect head().post("/accounts/2/token", "").status() == 201
    expect ann.get("/parts").status() == 401
  })
}

fn record(client: TestClient, part: Part) -> Reply { client.post("/parts", json.encode(part)) }

fn record_rubidium_lab(client: TestClient) {
  for part in rubidium_parts() { expect record(client, part).status() == 201 }
}

fn refusal_in(reply: Reply) -> Text {
  "{reply.status()} {reply.text_at("code")} {reply.text_at("part")}"
}

test "recorded parts outlast a restart, and a refused one leaves no trace" {
  with_server(() => {
    ann = add_student("ann")
    expect ann.get("/parts").int_at("parts.size") == 0
    record_rubidium_lab(ann)
    expect refusal_in(record(ann, loss("x", "cube", 1))) == "409 output_taken x"
    expect refusal_in(record(ann, laser("cube", 0))) == "409 name_taken cube"
    greedy = `{"kind":"splitter","name":"x","from":"master","shares":[0.6,0.6]}`
    expect ann.post("/parts", greedy).status() == 400

    kill()
    start([])
    listed = ann.get("/parts")
    expect listed.int_at("revision") == 10 and listed.int_at("parts.size") == 10
    expect json.decode<List<Part>>(listed.json_at("parts")).all(part => rubidium_parts().has(part))
  })
}

test "when several students take one output at once, only one gets it" {
  with_server(() => {
    students = [add_student("ann"), add_student("bo"), add_student("cy")]
    _ = record(students[0], laser("master", 0))
    statuses = tasks.map_index(3, i => record(students[i], loss("fiber{i}", "master", 1)).status())
    expect statuses.sorted() == [201, 409, 409]
    expect head().get("/parts").int_at("revision") == 2
  })
}
