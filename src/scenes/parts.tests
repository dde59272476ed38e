// Recording parts, and reading the beams that they make.
import tasks
import server/scenarios { kill, move_clock, start }
import ../main { with_server }
import ../samples { endpoint, laser, loss, pickoff_parts, rangeless_tie_json, rubidium_parts }
import ./helpers { add_student, answer_in, head, listed_parts, record, record_all, refusal_in }

with main

test "recorded parts outlast a restart, and a refused one leaves no trace" {
  with_server(() => {
    ann = add_student("ann")
    expect ann.get("/parts").int_at("parts.size") == 0
    record_all(ann, rubidium_parts())
    expect refusal_in(record(ann, loss("x", "cube", 1))) == "409 output_taken x"
    expect refusal_in(record(ann, laser("cube", 0))) == "409 name_taken cube"
    greedy = `{"kind":"splitter","name":"x","from":"master","shares":[0.6,0.6]}`
    expect ann.post("/parts", greedy).status() == 400

    kill()
    start([])
    listed = ann.get("/parts")
    expect listed.int_at("revision") == 10 and listed.int_at("parts.size") == 10
    expect listed_parts().all(part => rubidium_parts().has(part))
  })
}

test "when several students take one output at once, only one gets it" {
  with_server(() => {
    students = [add_student("ann"), add_student("bo"), add_student("cy")]
    _ = record(students[0], laser("master", 0))
    statuses = tasks.map_index(3, i => record(students[i], loss("fiber{i}", "master", 1)).status())
    expect statuses.sorted() == [201, 409, 409]
    expect head().get("/parts").int_at("revision") == 2
  })
}

test "a part that's sent again with its key is recorded once, and the key is good for no other" {
  with_server(() => {
    record_all(head(), pickoff_parts())
    retrying = head().with_header("idempotency-key", "one-part")
    for _ in 0..2 {
      expect answer_in(record(retrying, laser("spare", 0))) == `201 {"revision":8}`
    }

    reused = record(retrying, laser("other", 0))
    expect reused.status() == 409 and reused.text_at("code") == "key_reused"
    expect head().get("/parts").int_at("revision") == 8
  })
}

test "a key belongs to one account, and lasts a day" {
  with_server(() => {
    (ann, bo) = (add_student("ann"), add_student("bo"))
    retrying = ann.with_header("idempotency-key", "one-part")
    expect record(retrying, laser("spare", 0)).status() == 201
    expect record(bo.with_header("idempotency-key", "one-part"), laser("other", 0)).status() == 201

    move_clock(23h)
    expect answer_in(record(retrying, laser("spare", 0))) == `201 {"revision":1}`
    move_clock(2h)
    expect refusal_in(record(retrying, laser("spare", 0))) == "409 name_taken spare"
  })
}

test "a name can't begin with a dot" {
  with_server(() => {
    record_all(head(), pickoff_parts())
    dotted = `{"kind":"laser","name":".spare","power_mw":100,"reference_khz":0}`
    refused = head().post("/parts", dotted)
    expect refused.status() == 400 and refused.text_at("field") == "name"
  })
}

test "a tie is refused with half a range, or with its offset outside it" {
  with_server(() => {
    _ = record(head(), laser("master", 0))
    with_range = rangeless_tie_json.trim_suffix("}") + `,"min_offset_khz":0`
    expect head().post("/parts", with_range + "}").status() == 400
    expect head().post("/parts", with_range + `,"max_offset_khz":4}`).status() == 400
    expect head().post("/parts", with_range + `,"max_offset_khz":5}`).status() == 201
    expect head().get("/parts").json_at("parts.1") == with_range + `,"max_offset_khz":5}`
  })
}

test "each beam has its frequency, its power and whether it's in tolerance" {
  with_server(() => {
    ann = add_student("ann")
    record_all(ann, rubidium_parts())
    _ = record(ann, laser("dipole-laser", 501, power_mw: 5_000))
    _ = record(ann, endpoint("dipole", "dipole-laser", 0))

    listed = ann.get("/beams")
    expect listed.int_at("beams.size") == 4
    expect listed.json_at("beams.0")
      == `{"name":"cooling","experiment":"bec","frequency_khz":384230240000,"power_mw":76.800000,`
        + `"target_khz":384230240000,"tolerance_khz":500,"protected":true,"in_tolerance":true}`
    expect listed.json_at("beams.1.in_tolerance") == "false"

    of_clock = ann.get("/beams?experiment=clock")
    expect of_clock.int_at("beams.size") == 1 and of_clock.text_at("beams.0.name") == "repump"
  })
}

test "a beam's ancestry goes back across a tie to the reference laser" {
  with_server(() => {
    record_all(head(), rubidium_parts())
    shown = head().get("/beams/repump")
    expect shown.int_at("beam.frequency_khz") == 384_236_914_683
    expect shown.int_at("ancestry.size") == 5
    for at, (name, added_khz) in [
      ("master", 384_230_000_000),
      ("common", 80_000),
      ("cube", 0),
      ("repump-laser", 6_834_683),
      ("repump", 0),
    ] {
      expect shown.text_at("ancestry.{at}.part.name") == name
      expect shown.int_at("ancestry.{at}.added_khz") == added_khz
    }

    expect head().get("/beams/cube").status() == 404 and head().get("/beams/x").status() == 404
  })
}
