// A replace is held up if its part is altered while it waits.
import tasks
import ../edits { Edit }
import ../main { with_server }
import ../model
import ../samples {
  adding, aom_with, cube_sharing, endpoint, laser, loss, pickoff_parts, pickoff_passing, ranged_tie,
  removing, replacing, set_offset, set_shift, set_target, shifter,
}
import ./helpers {
  add_student, answer_in, approve, ask, ask_and_approve, expect_refusal, head, khz_of, listed_parts,
  look_at, obstacle_to, record, record_all, refusal_in, review_and_approve, seen_in,
}

with main

test "mending a shifter's efficiency doesn't undo a retune that was approved meanwhile" {
  with_server(() => {
    record_all(head(), pickoff_parts())
    _ = ask(add_student("ann"), [aom_with(0.7)])
    ask_and_approve(head(), [set_shift("aom", 80_250)])

    seen = look_at(1)
    expect_refusal(1, seen, "part_altered")
    expect refusal_in(approve(head(), 1, seen)) == "409 part_altered aom"
    expect seen.revision == 8 and obstacle_to(1) == "part_altered aom"
    expect khz_of("mot") == 160_500

    ask_and_approve(head(), [set_shift("aom", 80_000)])
    expect head().get("/changes/1").text_at("effect.changed_parts.0.name") == "aom"
    expect review_and_approve(1).status() == 200
    expect khz_of("mot") == 160_000
    expect head().get("/beams/mot").json_at("beam.power_mw") == "49.000000"
  })
}

test "a replace of a part that's gone keeps its own refusal, and other changes still stand" {
  with_server(() => {
    record_all(head(), pickoff_parts())
    for step in [
      set_shift("aom", 80_100),
      pickoff_passing(0.4),
      replacing(endpoint("mot", "aom", 160_000, tolerance_khz: 900)),
    ] {
      expect ask(head(), [step]).status() == 201
    }

    ask_and_approve(head(), [set_shift("aom", 80_250), removing("mot")])
    expect obstacle_to(3) == "no_such_part mot"
    expect_refusal(3, look_at(3), "no_such_part")
    for id in [1, 2] { expect review_and_approve(id).status() == 200 }
  })
}

test "a replace is held up though its part is just what it asks for, and a remove with an add isn't" {
  with_server(() => {
    record_all(head(), pickoff_parts())
    mended = shifter("aom", "cube", 80_000, passes: 2, efficiency: 0.7)
    for _ in 0..2 { _ = ask(head(), [replacing(mended)]) }
    _ = ask(head(), [removing("aom"), adding(mended)])
    expect review_and_approve(1).status() == 200
    expect listed_parts().has(mended) and obstacle_to(2) == "part_altered aom"

    ask_and_approve(head(), [set_shift("aom", 80_250)])
    shown = head().get("/changes/3")
    expect shown.text_at("effect.changed_beams.0.name") == "mot"
    expect shown.int_at("effect.changed_beams.0.moved_khz") == -500
    expect answer_in(approve(head(), 3, seen_in(shown))) == `200 {"revision":10}`
  })
}

test "a part that's removed and recorded again as it was isn't altered, but has to be read again" {
  with_server(() => {
    record_all(head(), pickoff_parts())
    _ = ask(head(), [replacing(endpoint("mot", "aom", 160_000, tolerance_khz: 900))])
    ask_and_approve(head(), [removing("mot")])
    blocked = look_at(1)
    expect blocked.revision == 8 and obstacle_to(1) == "no_such_part mot"

    expect record(head(), model.named(pickoff_parts(), "mot")).status() == 201
    expect_refusal(1, blocked, "stale_revision")
    expect answer_in(review_and_approve(1)) == `200 {"revision":10}`
  })
}

test "of two replaces of one part that are asked for at once, only one is ever approved" {
  with_server(() => {
    record_all(head(), pickoff_parts())
    students = [add_student("ann"), add_student("bo")]
    _ = tasks.map_index(2, i => ask(students[i], [aom_with(if i == 0 { 0.7 } else { 0.6 })]))
    statuses = tasks.map_index(2, i => review_and_approve(i + 1).status())
    expect statuses.sorted() == [200, 409]
    loser = if statuses[0] == 409 { 1 } else { 2 }
    expect_refusal(loser, look_at(loser), "part_altered")
  })
}

// Every way to alter one part of each kind, none of which does harm, even with the others.
fn ways_to_alter() -> List<List<List<Edit>>> {
  [
    [
      [replacing(laser("master", 1, power_mw: 200))],
      [replacing(laser("master", 0, power_mw: 199))],
    ],
    [[cube_sharing([0.5, 0.25])], [cube_sharing([0.5, 0.25, 0.25])]],
    [[pickoff_passing(0.4)], [removing("pickoff"), adding(loss("pickoff", "cube", 1, output: 2))]],
    [[aom_with(0.7)], [set_shift("aom", 80_001)], [set_shift("aom", 80_002), aom_with(0.8)]],
    [
      [replacing(ranged_tie("rep", "pickoff", 6_568_000, (0, 7_000_000)))],
      [set_offset("rep", 6_568_001)],
    ],
    [[replacing(endpoint("mot", "aom", 160_000))], [set_target("mot", 160_001)]],
  ]
}

type Picks = List<u8> where 1 <= it.size <= 3

test "a replace is held up just when its part has been altered, whatever the part and the edit" (
  kind: u8,
  waiting: Picks,
  meanwhile: Picks,
) {
  set_time_limit(5m)

  // Two kinds of part are in play, so that the changes meet often, but not always.
  ways = [0, 1].flat_map(n => ways_to_alter()[(Int(kind) + n) % ways_to_alter().size])
  steps = waiting.flat_map(pick => ways[Int(pick) % ways.size])
  with_server(() => {
    record_all(head(), pickoff_parts())
    expect ask(head(), steps).status() == 201
    for pick in meanwhile { ask_and_approve(head(), ways[Int(pick) % ways.size]) }

    altered = model.altered(pickoff_parts(), listed_parts(), steps)
    if altered.is_empty() {
      expect review_and_approve(1).status() == 200
    } else {
      expect_refusal(1, look_at(1), "part_altered")
      expect altered.any(name => obstacle_to(1) == "part_altered {name}")
    }
  })
}
