// These tests run the real server beside an empty database, on a simulated network and clock.
import tasks
import server/scenarios { TestClient, becomes_true, kill, start }
import server/test_db
import ./edits { Edit }
import ./model
import ./part { Part }
import ./samples {
  adding, aom_with, cooling_khz, cube_sharing, endpoint, laser, loss, mot_parts, pickoff_parts,
  pickoff_passing, ranged_tie, removing, replacing, rubidium_parts, set_offset, set_shift,
  set_target, shifter, tied,
}
import ./scenes/helpers {
  Seen, add_student, answer_in, approve, ask, ask_and_approve, expect_refusal, head, khz_of,
  listed_parts, look_at, obstacle_to, record, record_all, refusal_in, review_and_approve, seen_in,
}

with main

test "a head's approval does just what was shown, which is kept" {
  with_server(() => {
    ann = add_student("ann")
    record_all(ann, rubidium_parts())
    id = ask(ann, [
      set_shift("common", 80_100),
      removing("imaging"),
      adding(endpoint("probe", "fiber", 0, protected: false)),
    ]).int_at("id")
    shown = head().get("/changes/{id}")

    expect approve(ann, id, seen_in(shown)).status() == 403
    expect approve(head(), id, seen_in(shown)).int_at("revision") == 11
    expect approve(head(), id, seen_in(shown).at(11)).text_at("code") == "already_decided"
    expect ann.post("/changes/{id}/withdraw", "").text_at("code") == "already_decided"

    expect ann.get("/beams/imaging").status() == 404
    for (position, name) in [(0, "cooling"), (2, "repump"), (3, "probe")] {
      expect ann.get("/beams/{name}").json_at("beam")
        == shown.json_at("effect.changed_beams.{position}.after")
    }

    kept = ann.get("/changes/{id}")
    expect kept.text_at("change.status") == "approved" and kept.int_at("revision") == 10
    expect kept.json_at("effect") == shown.json_at("effect")
  })
}

test "an approval is refused if it would move a beam that was recorded since the head looked" {
  with_server(() => {
    ann = add_student("ann")
    record_all(ann, rubidium_parts())
    id = ask(ann, [set_shift("common", 80_100)]).int_at("id")
    seen = look_at(id)
    _ = record(ann, tied("lattice-laser", "common", 0))
    _ = record(
      ann,
      endpoint("lattice", "lattice-laser", 0, experiment: "hubbard", protected: false),
    )

    expect approve(head(), id, seen).text_at("code") == "stale_revision"
    expect khz_of("cooling") == cooling_khz
    expect head().get("/changes/{id}").json_at("effect.experiments") == `["bec","clock","hubbard"]`
    expect review_and_approve(id).status() == 200
  })
}

test "a change that no longer fits the lab shows why, and can't be approved" {
  with_server(() => {
    record_all(head(), rubidium_parts())
    id = ask(head(), [removing("repump")]).int_at("id")
    _ = record(head(), tied("follower", "repump", 0))
    expect head().get("/changes/{id}").text_at("obstacle.part") == "follower"
    expect refusal_in(review_and_approve(id)) == "409 unknown_source follower"
  })
}

test "a change is either withdrawn or approved, when both are tried at once" {
  with_server(() => {
    ann = add_student("ann")
    record_all(ann, rubidium_parts())
    id = ask(ann, [set_shift("common", 80_100)]).int_at("id")
    seen = look_at(id)
    statuses = tasks.map_index(2, i => {
      if i == 0 { return approve(head(), id, seen).status() }
      ann.post("/changes/{id}/withdraw", "").status()
    })

    expect (statuses, khz_of("cooling") - cooling_khz) is ([200, 409], 100) | ([409, 204], 0)
  })
}

test "a protected beam that's recorded during an approval is never moved by it" {
  set_time_limit(5m)
  with_server(() => {
    ann = add_student("ann")
    _ = record(ann, laser("master", 0))
    id = ask(ann, [replacing(laser("master", 1_000))]).int_at("id")
    seen = look_at(id)
    replies = simulate(only: [], () => tasks.map_index(2, i => {
      if i == 0 { approve(head(), id, seen) } else { record(ann, endpoint("probe", "master", 0)) }
    }))

    // Either the beam came first and the approval is stale, or it came after the laser had moved.
    expect (replies[0].status(), replies[1].int_at("revision"), khz_of("probe")) is (409, 2, 0)
      | (200, 3, 1_000)
  })
}

test "a reader sees the lab before an approval or after it, with that lab's revision" {
  set_time_limit(5m)
  with_server(() => {
    _ = record(head(), laser("master", 0))
    _ = record(head(), endpoint("probe", "master", 0))
    id = ask(head(), [replacing(laser("master", 100))]).int_at("id")
    seen = look_at(id)
    replies = simulate(only: [], () => tasks.map_index(3, i => {
      if i == 0 { approve(head(), id, seen) } else { head().get("/beams/probe") }
    }))

    expect replies[0].status() == 200
    for shown in replies[1..] {
      expect (shown.int_at("revision"), shown.int_at("beam.frequency_khz")) is (2, 0) | (3, 100)
    }
  })
}

test "an approval that's repeated with its key is applied once" {
  with_server(() => {
    record_all(head(), rubidium_parts())
    id = ask(head(), [set_shift("common", 80_100)]).int_at("id")
    (retrying, seen) = (head().with_header("idempotency-key", "one-approval"), look_at(id))
    for _ in 0..2 { expect approve(retrying, id, seen).int_at("revision") == 11 }
    expect head().get("/parts").int_at("revision") == 11
  })
}

test "an approval is saved whole or not at all, whatever fails" {
  set_time_limit(5m)
  with_server(() => {
    _ = record(head(), laser("master", 0))
    _ = record(head(), endpoint("probe", "master", 0))
    id = ask(head(), [replacing(laser("master", 100))]).int_at("id")
    seen = look_at(id)
    _ = simulate(() => approve(head(), id, seen))

    expect becomes_true(1m, () => head().get("/beams").end is :status(200))
    status = head().get("/changes/{id}").text_at("change.status")
    expect (status[..], khz_of("probe"), head().get("/parts").int_at("revision")) is (
      "pending",
      0,
      2,
    ) | ("approved", 100, 3)
  })
}

// ## Approving while students record parts

// This is at revision 4, and the head has read change 1, which would move mot by 500.
fn set_up_mot_lab(student: TestClient) -> Seen {
  record_all(student, mot_parts())
  expect ask(student, [set_shift("mot-aom", 80_250)]).int_at("id") == 1
  look_at(1)
}

// The parts that the lab had at each of these revisions, in order, if it can look back that far.
fn parts_at(revisions: [Int]) -> List<List<Part>?> {
  with db.Pool = db.new_pool(), db.Db = test_db.of_scene() {
    db.transaction(tx => {
      locked = lab_store.lock(edit tx)
      revisions.map(revision => {
        lab_store.look_back(edit tx, locked, revision).map(lab => lab.nodes.map(node => node.part))
      })
    })
  }
}

test "the lab can be read as it was at each revision since the last approval, and at no other" {
  with_server(() => {
    seen = set_up_mot_lab(head())
    expect parts_at([-1, 0, 1]) == [none, some([]), some([laser("master", 0)])]
    expect approve(head(), 1, seen).status() == 200

    // The last of these moves the one before it to the front of the list.
    var listed: List<List<Part>?> = [listed_parts()]
    for part in [laser("spare", 0), tied("a-tie", "spare", 0)] {
      expect record(head(), part).status() == 201
      listed.push(listed_parts())
    }

    expect parts_at([5, 6, 7]) == listed
    expect parts_at([Int.min_value(), -1, 0, 1, 2, 3, 4, 8, Int.max_value()]).all(it => it is none)
  })
}

test "an approval stands though a laser has been recorded since, and keeps that laser" {
  with_server(() => {
    ann = add_student("ann")
    seen = set_up_mot_lab(ann)
    _ = record(ann, laser("spare", 0))
    expect answer_in(approve(head(), 1, seen)) == `200 {"revision":6}`
    expect khz_of("mot") == 160_500 and listed_parts().has(laser("spare", 0))

    kept = head().get("/changes/1")
    expect kept.text_at("change.status") == "approved" and kept.int_at("revision") == 4
  })
}

test "an approval keeps the effect that the head read, without a beam that was recorded since" {
  with_server(() => {
    ann = add_student("ann")
    seen = set_up_mot_lab(ann)
    shown = head().get("/changes/1")
    _ = record(ann, shifter("image-aom", "cube", 80_000, output: 2))
    _ = record(ann, endpoint("image", "image-aom", 80_000, tolerance_khz: 200))
    expect answer_in(approve(head(), 1, seen)) == `200 {"revision":7}`
    expect (khz_of("mot"), khz_of("image")) == (160_500, 80_000)

    kept = head().get("/changes/1")
    expect kept.int_at("revision") == 4 and kept.json_at("effect") == shown.json_at("effect")
    expect kept.json_at("effect.unchanged_beams") == "[]"
  })
}

test "an approval stands over many students' parts, and a restart" {
  with_server(() => {
    students = [add_student("ann"), add_student("bo")]
    seen = set_up_mot_lab(students[0])
    _ = tasks.map_index(2, i => {
      for n in 0..25 {
        expect record(students[i], laser("spare-{i}-{n}", 0)).status() == 201
      }
    })

    kill()
    start([])
    expect answer_in(approve(head(), 1, seen)) == `200 {"revision":55}`
    expect listed_parts().size == 54
  })
}

test "a revision from before another approval is stale, and one from after it isn't" {
  with_server(() => {
    ann = add_student("ann")
    before = set_up_mot_lab(ann)
    ask_and_approve(ann, [set_target("mot", 160_100)])
    after = look_at(1)
    expect after.revision == 5
    _ = record(ann, laser("spare", 0))

    expect_refusal(1, before, "stale_revision")
    expect answer_in(approve(head(), 1, after)) == `200 {"revision":7}`
  })
}

test "an approval that changed nothing, or only added a part, still makes a revision stale" {
  step = each(set_target("mot", 160_000), adding(laser("new", 0)), removing("spare"))
  with_server(() => {
    first = set_up_mot_lab(head())
    _ = record(head(), laser("spare", 0))
    second = look_at(1)
    ask_and_approve(head(), [step])
    _ = record(head(), laser("other", 0))
    for seen in [first, second] { expect_refusal(1, seen, "stale_revision") }
  })
}

test "a revision that the lab never had is stale, and a change that's dropped doesn't count" {
  verb = each("reject", "withdraw")
  with_server(() => {
    seen = set_up_mot_lab(add_student("ann"))
    _ = record(head(), laser("spare", 0))
    _ = ask(head(), [set_target("mot", 160_100)])
    expect head().post("/changes/2/{verb}", "").status() == 204

    for revision in [6, -1, Int.min_value(), Int.max_value()] {
      expect_refusal(1, seen.at(revision), "stale_revision")
    }

    expect answer_in(approve(head(), 1, seen)) == `200 {"revision":6}`
    expect_refusal(1, seen, "already_decided")
  })
}

test "an approval never takes the place of a part that was recorded since" {
  with_server(() => {
    ann = add_student("ann")
    _ = set_up_mot_lab(ann)
    seen = look_at(ask(ann, [adding(laser("spare", 1))]).int_at("id"))
    _ = record(ann, laser("spare", 2))
    expect refusal_in(approve(head(), 2, seen)) == "409 name_taken spare"
    expect head().get("/changes/2").text_at("change.status") == "pending"
    expect head().get("/parts").int_at("revision") == 5

    // At revision 4 this hadn't been asked for, so the head can't have read its effect.
    _ = ask(ann, [removing("spare")])
    expect_refusal(3, look_at(3).at(4), "wrong_receipt")

    // Nor did they at revision 6, when it had nothing to remove.
    expect review_and_approve(ask(ann, [removing("spare")]).int_at("id")).int_at("revision") == 6
    blocked = look_at(3)
    _ = record(ann, laser("spare", 3))
    expect_refusal(3, blocked, "stale_revision")
  })
}

test "a new beam that the change would move has to be read, and one that it would harm stops it" {
  (tolerance_khz, protected, code) = each(
    (500, true, "stale_revision"),
    (499, false, "stale_revision"),
    (499, true, "harms_protected"),
  )

  with_server(() => {
    first = set_up_mot_lab(head())
    _ = record(head(), tied("follower", "mot-aom", 0))
    second = look_at(1)
    _ = record(head(), endpoint("probe", "follower", 160_000, 1, "bec", tolerance_khz, protected))
    for seen in [first, second] { expect_refusal(1, seen, code) }
    expect review_and_approve(1).status() == if code == "harms_protected" { 409 } else { 200 }
  })
}

test "the effect that's kept has its beams in the order that the head read" {
  with_server(() => {
    record_all(head(), rubidium_parts())
    _ = ask(head(), [set_shift("common", 80_100)])
    (seen, shown) = (look_at(1), head().get("/changes/1").json_at("effect"))
    _ = record(head(), tied("a-tie", "repump", 0))
    expect head().get("/changes/1").json_at("effect") != shown
    expect approve(head(), 1, seen).status() == 200
    expect head().get("/changes/1").json_at("effect") == shown
  })
}

test "when parts are recorded as two changes are approved, one is approved and no part is lost" {
  set_time_limit(5m)
  with_server(() => {
    students = [add_student("ann"), add_student("bo")]
    _ = set_up_mot_lab(students[0])
    _ = ask(students[1], [set_target("mot", 160_100)])
    seen = [look_at(1), look_at(2)]
    statuses = simulate(only: [], () => tasks.map_index(4, i => {
      if i < 2 { return record(students[i], laser("spare{i}", 0)).status() }
      approve(head(), i - 1, seen[i - 2]).status()
    }))

    expect (statuses, khz_of("mot")) is ([201, 201, 200, 409], 160_500)
      | ([201, 201, 409, 200], 160_000)
    expect listed_parts().size == 6 and head().get("/parts").int_at("revision") == 7
  })
}

// ## Receipts

test "a head who mistypes the id approves nothing" {
  with_server(() => {
    record_all(head(), pickoff_parts())
    seen = look_at(ask(head(), [set_shift("aom", 80_250)]).int_at("id"))
    _ = ask(head(), [removing("mot")])

    expect_refusal(2, seen, "wrong_receipt")
    unsigned = head().post("/changes/2/approve", `{"revision":7}`)
    expect unsigned.status() == 400 and unsigned.text_at("field") == "receipt"
    expect head().get("/changes?status=pending").int_at("items.size") == 2
    expect head().get("/parts").int_at("revision") == 7

    expect answer_in(approve(head(), 1, seen)) == `200 {"revision":8}`
    expect_refusal(1, seen, "already_decided")
  })
}

test "a receipt is good for its own revision alone, even after a restart" {
  with_server(() => {
    record_all(head(), pickoff_parts())
    seen = look_at(ask(head(), [set_shift("aom", 80_250)]).int_at("id"))
    _ = record(add_student("ann"), laser("spare", 0))
    kill()
    start([])

    expect_refusal(1, seen.at(9), "stale_revision")
    expect_refusal(1, seen.at(8), "wrong_receipt")
    expect answer_in(approve(head(), 1, seen)) == `200 {"revision":9}`
  })
}

test "a wrong receipt is refused after a decision or a stale revision, and before the edits" {
  receipt: Text = each("", "1.7", "\u{0}")
  with_server(() => {
    record_all(head(), pickoff_parts())
    _ = ask(head(), [adding(laser("spare", 1))])
    _ = record(head(), laser("spare", 2))
    expect_refusal(1, look_at(1), "name_taken")
    expect_refusal(1, Seen { revision: 8, receipt }, "wrong_receipt")
    expect_refusal(1, Seen { revision: 9, receipt }, "stale_revision")

    _ = head().post("/changes/1/reject", "")
    expect_refusal(1, Seen { revision: 9, receipt }, "already_decided")
    expect not head().get("/changes/1").contains(`"receipt"`)
  })
}

// One of three changes, at one of three revisions.
type Third = Int where 0 <= it <= 2

data Sighting { change: Third, revision: Third }

test "what was read of one change at one revision approves that, and nothing else" (
  own: Sighting,
  are_alike: Bool,
) {
  set_time_limit(5m)
  with_server(() => {
    for n in 0..3 {
      _ = ask(head(), [adding(laser("new", if are_alike { 0 } else { n }))])
    }

    var read = Map<Sighting, Seen>()
    for revision in 0..3 {
      for change in 0..3 { read[Sighting { change, revision }] = look_at(change + 1) }
      _ = record(head(), laser("spare{revision}", 0))
    }

    seen = read.get(own) else panic("each was read")
    for other in read.keys().filter(other => other != own) {
      expect_refusal(other.change + 1, seen.at(other.revision), "wrong_receipt")
    }

    expect approve(head(), own.change + 1, seen).status() == 200
  })
}

// ## Ties that lose their light

test "an approval is stale if it would darken a tie that was recorded since" {
  has_tie = each(true, false)
  with_server(() => {
    record_all(head(), pickoff_parts())
    _ = ask(head(), [cube_sharing([0.5, 0.25, 0])])
    shown = head().get("/changes/1")
    _ = record(head(), loss("tap", "cube", 0.5, output: 3))
    if has_tie {
      _ = record(head(), tied("probe", "tap", 0))
      expect_refusal(1, seen_in(shown), "stale_revision")
      expect head().get("/changes/1").json_at("effect.dark_ties") == `["probe"]`
      expect answer_in(review_and_approve(1)) == `200 {"revision":10}`
    } else {
      expect answer_in(approve(head(), 1, seen_in(shown))) == `200 {"revision":9}`
    }

    expect shown.json_at("effect.dark_ties") == "[]"
  })
}

// ## A replace whose part is altered while it waits

test "mending a shifter's efficiency doesn't undo a retune that was approved meanwhile" {
  with_server(() => {
    record_all(head(), pickoff_parts())
    _ = ask(add_student("ann"), [aom_with(0.7)])
    ask_and_approve(head(), [set_shift("aom", 80_250)])

    seen = look_at(1)
    expect_refusal(1, seen, "part_altered")
    expect refusal_in(approve(head(), 1, seen)) == "409 part_altered aom"
    expect seen.revision == 8 and obstacle_to(1) == "part_altered aom"
    expect khz_of("mot") == 160_500

    ask_and_approve(head(), [set_shift("aom", 80_000)])
    expect head().get("/changes/1").text_at("effect.changed_parts.0.name") == "aom"
    expect review_and_approve(1).status() == 200
    expect khz_of("mot") == 160_000
    expect head().get("/beams/mot").json_at("beam.power_mw") == "49.000000"
  })
}

test "a replace of a part that's gone keeps its own refusal, and other changes still stand" {
  with_server(() => {
    record_all(head(), pickoff_parts())
    for step in [
      set_shift("aom", 80_100),
      pickoff_passing(0.4),
      replacing(endpoint("mot", "aom", 160_000, tolerance_khz: 900)),
    ] {
      expect ask(head(), [step]).status() == 201
    }

    ask_and_approve(head(), [set_shift("aom", 80_250), removing("mot")])
    expect obstacle_to(3) == "no_such_part mot"
    expect_refusal(3, look_at(3), "no_such_part")
    for id in [1, 2] { expect review_and_approve(id).status() == 200 }
  })
}

test "of two replaces of one part that are asked for at once, only one is ever approved" {
  with_server(() => {
    record_all(head(), pickoff_parts())
    students = [add_student("ann"), add_student("bo")]
    _ = tasks.map_index(2, i => ask(students[i], [aom_with(if i == 0 { 0.7 } else { 0.6 })]))
    statuses = tasks.map_index(2, i => review_and_approve(i + 1).status())
    expect statuses.sorted() == [200, 409]
    loser = if statuses[0] == 409 { 1 } else { 2 }
    expect_refusal(loser, look_at(loser), "part_altered")
  })
}

// Every way to alter one part of each kind, none of which does harm, even with the others.
fn ways_to_alter() -> List<List<List<Edit>>> {
  [
    [
      [replacing(laser("master", 1, power_mw: 200))],
      [replacing(laser("master", 0, power_mw: 199))],
    ],
    [[cube_sharing([0.5, 0.25])], [cube_sharing([0.5, 0.25, 0.25])]],
    [[pickoff_passing(0.4)], [removing("pickoff"), adding(loss("pickoff", "cube", 1, output: 2))]],
    [[aom_with(0.7)], [set_shift("aom", 80_001)], [set_shift("aom", 80_002), aom_with(0.8)]],
    [
      [replacing(ranged_tie("rep", "pickoff", 6_568_000, (0, 7_000_000)))],
      [set_offset("rep", 6_568_001)],
    ],
    [[replacing(endpoint("mot", "aom", 160_000))], [set_target("mot", 160_001)]],
  ]
}

type Picks = List<u8> where 1 <= it.size <= 3

test "a replace is held up just when its part has been altered, whatever the part and the edit" (
  kind: u8,
  waiting: Picks,
  meanwhile: Picks,
) {
  set_time_limit(5m)

  // Two kinds of part are in play, so that the changes meet often, but not always.
  ways = [0, 1].flat_map(n => ways_to_alter()[(Int(kind) + n) % ways_to_alter().size])
  steps = waiting.flat_map(pick => ways[Int(pick) % ways.size])
  with_server(() => {
    record_all(head(), pickoff_parts())
    expect ask(head(), steps).status() == 201
    for pick in meanwhile { ask_and_approve(head(), ways[Int(pick) % ways.size]) }

    altered = model.altered(pickoff_parts(), listed_parts(), steps)
    if altered.is_empty() {
      expect review_and_approve(1).status() == 200
    } else {
      expect_refusal(1, look_at(1), "part_altered")
      expect altered.any(name => obstacle_to(1) == "part_altered {name}")
    }
  })
}
