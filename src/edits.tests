import ./beam
import ./samples {
  adding, cooler_parts, cooling_khz, laser, loss, ranged_tie, removing, replacing, rubidium_parts,
  set_offset, set_shift, set_target, shifter, tied,
}

fn edited(edits: [Edit]) -> Lab { apply(Lab.of(rubidium_parts()), edits) }

fn cooling_after(edits: [Edit]) -> beam.Beam {
  beam.all(edited(edits)).first_where(one => one.name == "cooling") else panic("it was removed")
}

test "a double pass moves its beam by twice the change of shift" {
  moved = cooling_after([set_shift("cooling-aom", 90_000)])
  expect moved.frequency_khz == cooling_khz + 20_000 and not moved.in_tolerance
}

test "a target can be moved" {
  expect cooling_after([set_target("cooling", 7)]).target_khz == 7
}

test "a part can be put into a beam's path" {
  dimmed = cooling_after([
    replacing(shifter("common", "isolator", 80_000, efficiency: 0.8)),
    adding(loss("isolator", "master", 0.5)),
  ])

  expect dimmed.power_mw == 38.4 and dimmed.frequency_khz == cooling_khz
}

test "a part can only be removed along with what depends on it" {
  (source, end) = (removing("repump-laser"), removing("repump"))
  expect edited([source]) fails Refusal { part: "repump", reason: :unknown_source }
  expect edited([source, end]).nodes.size == 8
}

test "an edit that doesn't fit the lab is refused" {
  expect edited([set_shift("common", each(69_999, 90_001))]) fails Refusal {
    part: "common",
    reason: :bad_shift,
  }

  expect edited([set_shift(each("cube", "x"), 0)]) fails Refusal { reason: :no_such_shifter, .. }
  expect edited([set_target(each("cube", "x"), 0)]) fails Refusal { reason: :no_such_beam, .. }
  expect edited([removing("x")]) fails Refusal { reason: :no_such_part, .. }
  expect edited([replacing(laser("x", 0))]) fails Refusal { reason: :no_such_part, .. }

  expect edited([adding(laser("cube", 0))]) fails Refusal { reason: :name_taken, .. }

  expect edited([replacing(tied("master", "repump", 0))]) fails Refusal { reason: :in_a_loop, .. }
}

test "an offset can be set anywhere in its tie's range, which stays as it is" {
  (lab, offset_khz) = (Lab.of(cooler_parts()), each(-200_000, -120_000))
  expect apply(lab, [set_offset("cooler", offset_khz)]).part_named("cooler")
    == ranged_tie("cooler", "master", offset_khz, (-200_000, -120_000))
  expect apply(lab, [set_offset("cooler", each(-200_001, -119_999))]) fails Refusal {
    part: "cooler",
    reason: :bad_offset,
  }
}

test "a tie with no range takes any offset, and no other part takes one" {
  offset_khz = each(-5_000_000_000_000, 0, 5_000_000_000_000)
  expect edited([set_offset("repump-laser", offset_khz)]).part_named("repump-laser")
    == tied("repump-laser", "cube", offset_khz, power_mw: 30)
  expect edited([set_offset(each("common", "master", "x"), 0)]) fails Refusal {
    reason: :no_such_tie,
    ..,
  }
}
