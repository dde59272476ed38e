// The steps that several of the scenes in this folder take.
import json { Json }
import sql
import server/db
import server/scenarios { Reply, TestClient, as_user }
import server/test_db
import ../access { Role }
import ../beam { Beam }
import ../edits { Edit }
import ../main { admin_token }
import ../part { Part }
import ../samples { new_laser }

// ## Callers

pub fn with_token(name: Str, token: Str) -> TestClient {
  as_user(name).with_header("authorization", "Bearer {token}")
}

pub fn head() -> TestClient { with_token("head", admin_token) }

pub fn add_student(name: Str) -> TestClient { add_account(name, :student) }

pub fn add_account(name: Str, role: Role) -> TestClient {
  with_token(name, token_of_new_account(name, role))
}

pub fn token_of_new_account(name: Str, role: Role) -> Text {
  body = json.object().text("name", name).text("role", role.name).finish()
  id = head().post("/accounts", body).int_at("id")
  head().post("/accounts/{id}/token", "").text_at("token")
}

// ## Requests

pub fn record(client: TestClient, part: Part) -> Reply { client.post("/parts", json.encode(part)) }

pub fn record_all(client: TestClient, parts: [Part]) {
  for part in parts { expect record(client, part).status() == 201 }
}

pub fn preview(client: TestClient, steps: List<Edit>) -> Reply {
  client.post("/previews", json.object().put("edits", steps).finish())
}

pub fn change_json(steps: List<Edit>) -> Text {
  json.object().put("reason", "a test").put("edits", steps).finish()
}

pub fn ask(client: TestClient, steps: List<Edit>) -> Reply {
  client.post("/changes", change_json(steps))
}

// What a head takes from reading a change, to approve it with.
pub data Seen is Json { revision: Int, receipt: Text }

pub fn seen_in(review: Reply) -> Seen {
  Seen { revision: review.int_at("revision"), receipt: review.text_at("receipt") }
}

pub fn look_at(id: Int) -> Seen { seen_in(head().get("/changes/{id}")) }
pub fn Seen.at(self, revision: Int) -> Seen { Seen { ..self, revision } }

pub fn approve(client: TestClient, id: Int, seen: Seen) -> Reply {
  client.post("/changes/{id}/approve", json.encode(seen))
}

pub fn review_and_approve(id: Int) -> Reply { approve(head(), id, look_at(id)) }

pub fn ask_and_approve(author: TestClient, steps: List<Edit>) {
  expect review_and_approve(ask(author, steps).int_at("id")).status() == 200
}

pub fn expect_refusal(id: Int, seen: Seen, code: Str) {
  rows = stored_rows()
  reply = approve(head(), id, seen)
  expect reply.status() == 409 and reply.text_at("code") == code
  expect stored_rows() == rows
}

// Each of these works for account 2, a head who has asked for change 1 in an empty lab, once
// `fill_in` has given it what they read of that change.
pub const every_write: List<(Text, Text, Text)> = [
  ("POST", "/parts", `{"kind":"laser","name":"late","power_mw":1,"reference_khz":0}`),
  ("POST", "/changes", change_json(new_laser())),
  ("POST", "/changes/1/withdraw", `{ }`),
  ("POST", "/changes/1/reject", `{ }`),
  ("POST", "/changes/1/approve", "SEEN"),
  ("POST", "/accounts", `{"name":"a friend","role":"head"}`),
  ("POST", "/accounts/2/token", `{ }`),
  ("POST", "/accounts/3/token", `{ }`),
  ("DELETE", "/accounts/3/token", `{ }`),
]

pub fn fill_in(body: Str) -> Text { body.replace("SEEN", json.encode(look_at(1))) }

// ## Replies

pub fn answer_in(reply: Reply) -> Text { "{reply.status()} {reply.body}" }

pub fn refusal_in(reply: Reply) -> Text {
  "{reply.status()} {reply.text_at("code")} {reply.text_at("part")}"
}

pub fn unknown_field_in(reply: Reply) -> Text {
  "{reply.status()} {reply.text_at("code")} {reply.text_at("field")}"
}

// The edits of one of a reply's proposals or plans, such as "plans.0".
pub fn edits_in(reply: Reply, offer: Str) -> List<Edit> {
  json.decode<List<Edit>>(reply.json_at("{offer}.edits"))
}

pub fn obstacle_to(id: Int) -> Text {
  review = head().get("/changes/{id}")
  expect not review.contains(`"effect"`)
  "{review.text_at("obstacle.code")} {review.text_at("obstacle.part")}"
}

pub fn khz_of(beam: Str) -> Int { head().get("/beams/{beam}").int_at("beam.frequency_khz") }

pub fn listed_parts() -> List<Part> {
  json.decode<List<Part>>(head().get("/parts").json_at("parts"))
}

pub fn listed_beams() -> List<Beam> {
  json.decode<List<Beam>>(head().get("/beams").json_at("beams"))
}

// ## The database

pub fn stored_rows() -> List<List<Text?>> {
  test_db.rows("""
    select account::text from account union all select part::text from part
    union all select lab::text from lab union all select lab_change::text from lab_change
    order by 1
    """)
}

// Writes to the scene's database behind the server's back. It takes a statement and not a closure,
// since a closure can't use a database that's opened here.
pub fn run_sql(statement: sql.Statement) {
  with db.Pool = db.new_pool(), db.Db = test_db.of_scene() {
    db.transaction(tx => tx.execute(statement))
  }
}
