// A request that's at fault is told so, and never gets a 500.
import server/access_test { Customer }
import server/request_search
import server/scenarios { anonymous, connect_to, fill_in_path, served_routes, write_bytes_until }
import ../main { admin_token, with_server }
import ../samples {
  adding, endpoint, laser, loss, new_laser, ranged_tie, removing, replacing, set_offset, set_shift,
  set_target, shared_shifter_parts, shifter, splitter, tied,
}
import ./helpers {
  add_student, answer_in, ask, ask_and_approve, change_json, every_write, fill_in, head, preview,
  record_all, stored_rows, token_of_new_account, unknown_field_in, with_token,
}

with main

// The search varies the set-up's requests, so these have every kind of part and of edit.
fn set_up_every_kind(name: Str) -> Customer {
  student = add_student(name)
  spare = [
    laser("{name}-spare", 0),
    tied("{name}-tied", "{name}-spare", 0),
    splitter("{name}-cube", "{name}-tied", [0.5, 0.5]),
    loss("{name}-fiber", "{name}-cube", 0.5),
    shifter("{name}-eom", "{name}-fiber", 0),
    endpoint("{name}-probe", "{name}-eom", 0),
  ]

  every_kind = spare.map(part => adding(part))
    + spare.map(part => replacing(part))
    + [
      replacing(ranged_tie("{name}-tied", "{name}-spare", 0, (-9, 9))),
      set_offset("{name}-tied", 1),
    ]
    + [set_shift("{name}-eom", 1), set_target("{name}-probe", 1), removing("{name}-probe")]
  expect preview(student, every_kind).status() == 200 and ask(student, every_kind).status() == 201
  ask_and_approve(student, [adding(laser("{name}-new", 0))])
  record_all(student, spare)

  // Unlike a new part, this can be asked for and approved again when the search replays it.
  ask_and_approve(student, [set_shift("{name}-eom", 1)])
  Customer { people: [student], staff: [head()] }
}

test "no sequence of requests gets a 500" (seed: request_search.Seed) {
  set_time_limit(5m)
  request_search.run(with_server, seed, set_up_every_kind, requests: 60)
}

// ## Bodies that are too large

const too_large: Str = `413 {"error":"the request is too large"}`

test "a student's change may fill 64 KiB, and one that's larger is told so" {
  with_server(() => {
    ann = add_student("ann")
    body = change_json(new_laser())
    expect ann.post("/changes", body.pad_end(65_536)).status() == 201
    expect answer_in(ann.post("/changes", body.pad_end(65_537))) == too_large
    expect ann.get("/changes").int_at("items.size") == 1
  })
}

type Framing = with_length | chunked

// A TestClient can't send chunks, so this writes the request itself. It returns the status and the
// body.
fn send_framed(token: Str, method: Str, path: Str, body: Str, framing: Framing) -> Text {
  rest = match framing {
    :with_length => "content-length: {body.size}\r\n\r\n{body}"
    :chunked => "transfer-encoding: chunked\r\n\r\n{body.size.hex(1)}\r\n{body}\r\n0\r\n\r\n"
  }

  request = "{method} {path} HTTP/1.1\r\nhost: 127.0.0.1\r\nconnection: close\r\n"
    + "authorization: Bearer {token}\r\n{rest}"
  connect_to("raw", scenarios.port)
  (headers, content) = write_bytes_until("raw", request, 10s, _ => false).body.cut_text("\r\n\r\n")
  "{headers.words().get(1) else "no status"} {content else "no body"}"
}

// This finds each route by itself, including any that's added later.
test "on every route, a body over 64 KiB gets 413 from whoever may call it, and saves nothing" {
  framing = each(Framing.all)
  with_server(() => {
    (eve, ann) = (token_of_new_account("eve", :head), token_of_new_account("ann", :student))
    for _ in 0..2 { _ = ask(with_token("ann", ann), new_laser()) }
    (rows, body) = (stored_rows(), "\{}".pad_end(65_537))

    expect served_routes().has(("POST", "/changes"))
    for (method, pattern) in served_routes() {
      path = fill_in_path(pattern, ["2"])[0]
      expect send_framed(admin_token, method, path, body, framing) == too_large
      expect send_framed(eve, method, path, body, framing) == too_large

      is_for_heads =
        path.starts_with("/accounts") or path.ends_with("/approve") or path.ends_with("/reject")
      expect send_framed(ann, method, path, body, framing)
        .starts_with(if is_for_heads { "403" } else { too_large })
      expect send_framed("a token that nobody has", method, path, body, framing)
        .starts_with(if path == "/healthz" { too_large } else { "401" })
    }

    expect stored_rows() == rows
  })
}

test "every write is refused at one byte over 64 KiB, and done at 64 KiB" {
  set_time_limit(5m)
  (method, path, blank) = every_write[each(0..every_write.size)]
  framing = each(Framing.all)
  with_server(() => {
    (eve, _) = (token_of_new_account("eve", :head), add_student("ann"))
    _ = ask(with_token("eve", eve), new_laser())
    (rows, body) = (stored_rows(), fill_in(blank))
    expect send_framed(eve, method, path, body.pad_end(65_537), framing) == too_large
    expect stored_rows() == rows
    expect send_framed(eve, method, path, body.pad_end(65_536), framing).starts_with("20")
    expect stored_rows() != rows
  })
}

// ## Queries

test "a misspelled query field, or an empty target, is refused" {
  with_server(() => {
    ann = add_student("ann")
    record_all(ann, shared_shifter_parts())
    misspelled = "/beams/cooling/proposals?target=85000"
    expect unknown_field_in(ann.get(misspelled)) == "400 unknown_name target"
    expect anonymous().get(misspelled).status() == 401
    expect unknown_field_in(ann.get("/beams?experimnt=bec")) == "400 unknown_name experimnt"
    expect unknown_field_in(ann.get("/changes?state=pending")) == "400 unknown_name state"

    empty = ann.get("/beams/cooling/proposals?{each("target_khz=", "target_khz")}")
    expect empty.status() == 400 and empty.text_at("field") == "target_khz"

    expect ann.get("/changes?status=pending&limit=1").status() == 200
    expect ann.get("/healthz?x=1").status() == 200
  })
}

// Each route that reads its query, with a good value for each field that it knows.
const queries: List<(Text, List<(Text, Text)>)> = [
  ("/beams", [("experiment", "bec")]),
  ("/beams/cooling/proposals", [("target_khz", "80100")]),
  ("/beams/cooling/plans", [("target_khz", "80100")]),
  ("/changes", [("status", "pending"), ("limit", "1"), ("after", "")]),
  ("/accounts", [("limit", "1"), ("after", "")]),
]

type FieldName = Text where 1 <= it.size <= 40

test "a query is answered just when its route knows every field in it" (drawn: FieldName) {
  set_time_limit(5m)
  with_server(() => {
    ann = add_student("ann")
    record_all(ann, shared_shifter_parts())
    names = queries.flat_map(((_, fields)) => fields.map(field => field.0))
    near_misses = names.flat_map(name => [name.upper_ascii(), "{name}[]", Text(name[1..])])
    for (path, fields) in queries {
      good = fields.map(((name, value)) => "{name}={value}").join("&")
      expect head().get(path).status() == 200 and head().get("{path}?{good}").status() == 200

      for name in (names + near_misses + [drawn]).filter(name => fields.all(it => it.0 != name)) {
        sent = name.percent_encode()
        for query in [sent, "{good}&{sent}=1", "{sent}=&{good}", "{fields[0].0}=?&{sent}=1"] {
          expect unknown_field_in(head().get("{path}?{query}")) == "400 unknown_name {name}"
        }
      }

      expect anonymous().get("{path}?x=1").status() == 401
      expect ann.get("{path}?x=1").status() == if path == "/accounts" { 403 } else { 400 }
    }
  })
}

// This finds each route by itself, so one that's added has to refuse them or be listed here.
test "only the routes that read no query ignore its fields" {
  with_server(() => {
    record_all(head(), shared_shifter_parts())
    _ = ask(head(), new_laser())
    ignoring = served_routes().filter(((method, pattern)) => {
      path = pattern.replace(":name", "cooling").replace(":id", "1")
      method == "GET" and head().get("{path}?x=1").status() == 200
    })

    expect ignoring.map(route => route.1).sorted()
      == ["/beams/:name", "/changes/:id", "/healthz", "/parts"]
  })
}

test "a query's fields may be escaped, and its filters left empty" {
  with_server(() => {
    record_all(head(), shared_shifter_parts())
    _ = ask(head(), new_laser())
    expect head()
        .get("/beams/cooling/proposals?target%5Fkhz=85000&")
        .int_at("proposals.0.shift_khz")
      == 85_000
    expect head().get("/beams?experiment=").int_at("beams.size") == 1
    expect head().get("/changes?status=").int_at("items.size") == 1
  })
}
