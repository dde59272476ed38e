// A head approves the change that they read, once and whole.
import tasks
import server/scenarios { becomes_true, kill, start }
import ../main { with_server }
import ../samples {
  adding, cooling_khz, endpoint, laser, pickoff_parts, removing, replacing, rubidium_parts,
  set_shift, tied,
}
import ./helpers {
  Seen, add_student, answer_in, approve, ask, expect_refusal, head, khz_of, look_at, record,
  record_all, refusal_in, review_and_approve, seen_in,
}

with main

test "a head's approval does just what was shown, which is kept" {
  with_server(() => {
    ann = add_student("ann")
    record_all(ann, rubidium_parts())
    id = ask(ann, [
      set_shift("common", 80_100),
      removing("imaging"),
      adding(endpoint("probe", "fiber", 0, protected: false)),
    ]).int_at("id")
    shown = head().get("/changes/{id}")

    expect approve(ann, id, seen_in(shown)).status() == 403
    expect approve(head(), id, seen_in(shown)).int_at("revision") == 11
    expect approve(head(), id, seen_in(shown).at(11)).text_at("code") == "already_decided"
    expect ann.post("/changes/{id}/withdraw", "").text_at("code") == "already_decided"

    expect ann.get("/beams/imaging").status() == 404
    for (position, name) in [(0, "cooling"), (2, "repump"), (3, "probe")] {
      expect ann.get("/beams/{name}").json_at("beam")
        == shown.json_at("effect.changed_beams.{position}.after")
    }

    kept = ann.get("/changes/{id}")
    expect kept.text_at("change.status") == "approved" and kept.int_at("revision") == 10
    expect kept.json_at("effect") == shown.json_at("effect")
  })
}

test "a change that no longer fits the lab shows why, and can't be approved" {
  with_server(() => {
    record_all(head(), rubidium_parts())
    id = ask(head(), [removing("repump")]).int_at("id")
    _ = record(head(), tied("follower", "repump", 0))
    expect head().get("/changes/{id}").text_at("obstacle.part") == "follower"
    expect refusal_in(review_and_approve(id)) == "409 unknown_source follower"
  })
}

// ## Receipts

test "a head who mistypes the id approves nothing" {
  with_server(() => {
    record_all(head(), pickoff_parts())
    seen = look_at(ask(head(), [set_shift("aom", 80_250)]).int_at("id"))
    _ = ask(head(), [removing("mot")])

    expect_refusal(2, seen, "wrong_receipt")
    unsigned = head().post("/changes/2/approve", `{"revision":7}`)
    expect unsigned.status() == 400 and unsigned.text_at("field") == "receipt"
    expect head().get("/changes?status=pending").int_at("items.size") == 2
    expect head().get("/parts").int_at("revision") == 7

    expect answer_in(approve(head(), 1, seen)) == `200 {"revision":8}`
    expect_refusal(1, seen, "already_decided")
  })
}

test "a receipt is good for its own revision alone, even after a restart" {
  with_server(() => {
    record_all(head(), pickoff_parts())
    seen = look_at(ask(head(), [set_shift("aom", 80_250)]).int_at("id"))
    _ = record(add_student("ann"), laser("spare", 0))
    kill()
    start([])

    expect_refusal(1, seen.at(9), "stale_revision")
    expect_refusal(1, seen.at(8), "wrong_receipt")
    expect answer_in(approve(head(), 1, seen)) == `200 {"revision":9}`
  })
}

test "a wrong receipt is refused after a decision or a stale revision, and before the edits" {
  receipt: Text = each("", "1.7", "\u{0}")
  with_server(() => {
    record_all(head(), pickoff_parts())
    _ = ask(head(), [adding(laser("spare", 1))])
    _ = record(head(), laser("spare", 2))
    expect_refusal(1, look_at(1), "name_taken")
    expect_refusal(1, Seen { revision: 8, receipt }, "wrong_receipt")
    expect_refusal(1, Seen { revision: 9, receipt }, "stale_revision")

    _ = head().post("/changes/1/reject", "")
    expect_refusal(1, Seen { revision: 9, receipt }, "already_decided")
    expect not head().get("/changes/1").contains(`"receipt"`)
  })
}

// One of three changes, at one of three revisions.
type Third = Int where 0 <= it <= 2

data Sighting { change: Third, revision: Third }

test "what was read of one change at one revision approves that, and nothing else" (
  own: Sighting,
  are_alike: Bool,
) {
  set_time_limit(5m)
  with_server(() => {
    for n in 0..3 {
      _ = ask(head(), [adding(laser("new", if are_alike { 0 } else { n }))])
    }

    var read = Map<Sighting, Seen>()
    for revision in 0..3 {
      for change in 0..3 { read[Sighting { change, revision }] = look_at(change + 1) }
      _ = record(head(), laser("spare{revision}", 0))
    }

    seen = read.get(own) else panic("each was read")
    for other in read.keys().filter(other => other != own) {
      expect_refusal(other.change + 1, seen.at(other.revision), "wrong_receipt")
    }

    expect approve(head(), own.change + 1, seen).status() == 200
  })
}

// ## Races, repeats and crashes

test "a change is either withdrawn or approved, when both are tried at once" {
  with_server(() => {
    ann = add_student("ann")
    record_all(ann, rubidium_parts())
    id = ask(ann, [set_shift("common", 80_100)]).int_at("id")
    seen = look_at(id)
    statuses = tasks.map_index(2, i => {
      if i == 0 { return approve(head(), id, seen).status() }
      ann.post("/changes/{id}/withdraw", "").status()
    })

    expect (statuses, khz_of("cooling") - cooling_khz) is ([200, 409], 100) | ([409, 204], 0)
  })
}

test "a reader sees the lab before an approval or after it, with that lab's revision" {
  set_time_limit(5m)
  with_server(() => {
    _ = record(head(), laser("master", 0))
    _ = record(head(), endpoint("probe", "master", 0))
    id = ask(head(), [replacing(laser("master", 100))]).int_at("id")
    seen = look_at(id)
    replies = simulate(only: [], () => tasks.map_index(3, i => {
      if i == 0 { approve(head(), id, seen) } else { head().get("/beams/probe") }
    }))

    expect replies[0].status() == 200
    for shown in replies[1..] {
      expect (shown.int_at("revision"), shown.int_at("beam.frequency_khz")) is (2, 0) | (3, 100)
    }
  })
}

test "an approval that's repeated with its key is applied once" {
  with_server(() => {
    record_all(head(), rubidium_parts())
    id = ask(head(), [set_shift("common", 80_100)]).int_at("id")
    (retrying, seen) = (head().with_header("idempotency-key", "one-approval"), look_at(id))
    for _ in 0..2 { expect approve(retrying, id, seen).int_at("revision") == 11 }
    expect head().get("/parts").int_at("revision") == 11
  })
}

test "an approval is saved whole or not at all, whatever fails" {
  set_time_limit(5m)
  with_server(() => {
    _ = record(head(), laser("master", 0))
    _ = record(head(), endpoint("probe", "master", 0))
    id = ask(head(), [replacing(laser("master", 100))]).int_at("id")
    seen = look_at(id)
    _ = simulate(() => approve(head(), id, seen))

    expect becomes_true(1m, () => head().get("/beams").end is :status(200))
    status = head().get("/changes/{id}").text_at("change.status")
    expect (status[..], khz_of("probe"), head().get("/parts").int_at("revision")) is (
      "pending",
      0,
      2,
    ) | ("approved", 100, 3)
  })
}
