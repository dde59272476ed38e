// Approving a change though students have recorded parts since the head read it.
import tasks
import server/db
import server/scenarios { TestClient, kill, start }
import server/test_db
import ../lab_store
import ../main { with_server }
import ../part { Part }
import ../samples {
  adding, cooling_khz, cube_sharing, endpoint, laser, loss, mot_parts, pickoff_parts, removing,
  replacing, rubidium_parts, set_shift, set_target, shifter, tied,
}
import ./helpers {
  Seen, add_student, answer_in, approve, ask, ask_and_approve, expect_refusal, head, khz_of,
  listed_parts, look_at, record, record_all, refusal_in, review_and_approve, seen_in,
}

with main

// This is at revision 4, and the head has read change 1, which would move mot by 500.
fn set_up_mot_lab(student: TestClient) -> Seen {
  record_all(student, mot_parts())
  expect ask(student, [set_shift("mot-aom", 80_250)]).int_at("id") == 1
  look_at(1)
}

// ## Which revisions are stale

// The parts that the lab had at each of these revisions, in order, if it can look back that far.
fn parts_at(revisions: [Int]) -> List<List<Part>?> {
  with db.Pool = db.new_pool(), db.Db = test_db.of_scene() {
    db.transaction(tx => {
      locked = lab_store.lock(edit tx)
      revisions.map(revision => {
        lab_store.look_back(edit tx, locked, revision).map(lab => lab.nodes.map(node => node.part))
      })
    })
  }
}

test "the lab can be read as it was at each revision since the last approval, and at no other" {
  with_server(() => {
    seen = set_up_mot_lab(head())
    expect parts_at([-1, 0, 1]) == [none, some([]), some([laser("master", 0)])]
    expect approve(head(), 1, seen).status() == 200

    // The last of these moves the one before it to the front of the list.
    var listed: List<List<Part>?> = [listed_parts()]
    for part in [laser("spare", 0), tied("a-tie", "spare", 0)] {
      expect record(head(), part).status() == 201
      listed.push(listed_parts())
    }

    expect parts_at([5, 6, 7]) == listed
    expect parts_at([Int.min_value(), -1, 0, 1, 2, 3, 4, 8, Int.max_value()]).all(it => it is none)
  })
}

test "a revision from before another approval is stale, and one from after it isn't" {
  with_server(() => {
    ann = add_student("ann")
    before = set_up_mot_lab(ann)
    ask_and_approve(ann, [set_target("mot", 160_100)])
    after = look_at(1)
    expect after.revision == 5
    _ = record(ann, laser("spare", 0))

    expect_refusal(1, before, "stale_revision")
    expect answer_in(approve(head(), 1, after)) == `200 {"revision":7}`
  })
}

test "an approval that changed nothing, or only added a part, still makes a revision stale" {
  step = each(set_target("mot", 160_000), adding(laser("new", 0)), removing("spare"))
  with_server(() => {
    first = set_up_mot_lab(head())
    _ = record(head(), laser("spare", 0))
    second = look_at(1)
    ask_and_approve(head(), [step])
    _ = record(head(), laser("other", 0))
    for seen in [first, second] { expect_refusal(1, seen, "stale_revision") }
  })
}

test "a revision that the lab never had is stale, and a change that's dropped doesn't count" {
  verb = each("reject", "withdraw")
  with_server(() => {
    seen = set_up_mot_lab(add_student("ann"))
    _ = record(head(), laser("spare", 0))
    _ = ask(head(), [set_target("mot", 160_100)])
    expect head().post("/changes/2/{verb}", "").status() == 204

    for revision in [6, -1, Int.min_value(), Int.max_value()] {
      expect_refusal(1, seen.at(revision), "stale_revision")
    }

    expect answer_in(approve(head(), 1, seen)) == `200 {"revision":6}`
    expect_refusal(1, seen, "already_decided")
  })
}

// ## New parts that it leaves alone

test "an approval stands though a laser has been recorded since, and keeps that laser" {
  with_server(() => {
    ann = add_student("ann")
    seen = set_up_mot_lab(ann)
    _ = record(ann, laser("spare", 0))
    expect answer_in(approve(head(), 1, seen)) == `200 {"revision":6}`
    expect khz_of("mot") == 160_500 and listed_parts().has(laser("spare", 0))

    kept = head().get("/changes/1")
    expect kept.text_at("change.status") == "approved" and kept.int_at("revision") == 4
  })
}

test "an approval keeps the effect that the head read, without a beam that was recorded since" {
  with_server(() => {
    ann = add_student("ann")
    seen = set_up_mot_lab(ann)
    shown = head().get("/changes/1")
    _ = record(ann, shifter("image-aom", "cube", 80_000, output: 2))
    _ = record(ann, endpoint("image", "image-aom", 80_000, tolerance_khz: 200))
    expect answer_in(approve(head(), 1, seen)) == `200 {"revision":7}`
    expect (khz_of("mot"), khz_of("image")) == (160_500, 80_000)

    kept = head().get("/changes/1")
    expect kept.int_at("revision") == 4 and kept.json_at("effect") == shown.json_at("effect")
    expect kept.json_at("effect.unchanged_beams") == "[]"
  })
}

test "an approval stands over many students' parts, and a restart" {
  with_server(() => {
    students = [add_student("ann"), add_student("bo")]
    seen = set_up_mot_lab(students[0])
    _ = tasks.map_index(2, i => {
      for n in 0..25 {
        expect record(students[i], laser("spare-{i}-{n}", 0)).status() == 201
      }
    })

    kill()
    start([])
    expect answer_in(approve(head(), 1, seen)) == `200 {"revision":55}`
    expect listed_parts().size == 54
  })
}

test "the effect that's kept has its beams in the order that the head read" {
  with_server(() => {
    record_all(head(), rubidium_parts())
    _ = ask(head(), [set_shift("common", 80_100)])
    (seen, shown) = (look_at(1), head().get("/changes/1").json_at("effect"))
    _ = record(head(), tied("a-tie", "repump", 0))
    expect head().get("/changes/1").json_at("effect") != shown
    expect approve(head(), 1, seen).status() == 200
    expect head().get("/changes/1").json_at("effect") == shown
  })
}

// ## New parts that hold it up

test "an approval never takes the place of a part that was recorded since" {
  with_server(() => {
    ann = add_student("ann")
    _ = set_up_mot_lab(ann)
    seen = look_at(ask(ann, [adding(laser("spare", 1))]).int_at("id"))
    _ = record(ann, laser("spare", 2))
    expect refusal_in(approve(head(), 2, seen)) == "409 name_taken spare"
    expect head().get("/changes/2").text_at("change.status") == "pending"
    expect head().get("/parts").int_at("revision") == 5

    // At revision 4 this hadn't been asked for, so the head can't have read its effect.
    _ = ask(ann, [removing("spare")])
    expect_refusal(3, look_at(3).at(4), "wrong_receipt")

    // Nor did they at revision 6, when it had nothing to remove.
    expect review_and_approve(ask(ann, [removing("spare")]).int_at("id")).int_at("revision") == 6
    blocked = look_at(3)
    _ = record(ann, laser("spare", 3))
    expect_refusal(3, blocked, "stale_revision")
  })
}

test "an approval is refused if it would move a beam that was recorded since the head looked" {
  with_server(() => {
    ann = add_student("ann")
    record_all(ann, rubidium_parts())
    id = ask(ann, [set_shift("common", 80_100)]).int_at("id")
    seen = look_at(id)
    _ = record(ann, tied("lattice-laser", "common", 0))
    _ = record(
      ann,
      endpoint("lattice", "lattice-laser", 0, experiment: "hubbard", protected: false),
    )

    expect approve(head(), id, seen).text_at("code") == "stale_revision"
    expect khz_of("cooling") == cooling_khz
    expect head().get("/changes/{id}").json_at("effect.experiments") == `["bec","clock","hubbard"]`
    expect review_and_approve(id).status() == 200
  })
}

test "a new beam that the change would move has to be read, and one that it would harm stops it" {
  (tolerance_khz, protected, code) = each(
    (500, true, "stale_revision"),
    (499, false, "stale_revision"),
    (499, true, "harms_protected"),
  )

  with_server(() => {
    first = set_up_mot_lab(head())
    _ = record(head(), tied("follower", "mot-aom", 0))
    second = look_at(1)
    _ = record(head(), endpoint("probe", "follower", 160_000, 1, "bec", tolerance_khz, protected))
    for seen in [first, second] { expect_refusal(1, seen, code) }
    expect review_and_approve(1).status() == if code == "harms_protected" { 409 } else { 200 }
  })
}

test "an approval is stale if it would darken a tie that was recorded since" {
  has_tie = each(true, false)
  with_server(() => {
    record_all(head(), pickoff_parts())
    _ = ask(head(), [cube_sharing([0.5, 0.25, 0])])
    shown = head().get("/changes/1")
    _ = record(head(), loss("tap", "cube", 0.5, output: 3))
    if has_tie {
      _ = record(head(), tied("probe", "tap", 0))
      expect_refusal(1, seen_in(shown), "stale_revision")
      expect head().get("/changes/1").json_at("effect.dark_ties") == `["probe"]`
      expect answer_in(review_and_approve(1)) == `200 {"revision":10}`
    } else {
      expect answer_in(approve(head(), 1, seen_in(shown))) == `200 {"revision":9}`
    }

    expect shown.json_at("effect.dark_ties") == "[]"
  })
}

// ## Parts that are recorded at the same time

test "a protected beam that's recorded during an approval is never moved by it" {
  set_time_limit(5m)
  with_server(() => {
    ann = add_student("ann")
    _ = record(ann, laser("master", 0))
    id = ask(ann, [replacing(laser("master", 1_000))]).int_at("id")
    seen = look_at(id)
    replies = simulate(only: [], () => tasks.map_index(2, i => {
      if i == 0 { approve(head(), id, seen) } else { record(ann, endpoint("probe", "master", 0)) }
    }))

    // Either the beam came first and the approval is stale, or it came after the laser had moved.
    expect (replies[0].status(), replies[1].int_at("revision"), khz_of("probe")) is (409, 2, 0)
      | (200, 3, 1_000)
  })
}

test "when parts are recorded as two changes are approved, one is approved and no part is lost" {
  set_time_limit(5m)
  with_server(() => {
    students = [add_student("ann"), add_student("bo")]
    _ = set_up_mot_lab(students[0])
    _ = ask(students[1], [set_target("mot", 160_100)])
    seen = [look_at(1), look_at(2)]
    statuses = simulate(only: [], () => tasks.map_index(4, i => {
      if i < 2 { return record(students[i], laser("spare{i}", 0)).status() }
      approve(head(), i - 1, seen[i - 2]).status()
    }))

    expect (statuses, khz_of("mot")) is ([201, 201, 200, 409], 160_500)
      | ([201, 201, 409, 200], 160_000)
    expect listed_parts().size == 6 and head().get("/parts").int_at("revision") == 7
  })
}
