import ./part { Part }
import ./samples {
  cooler_parts, cooling_khz, endpoint, imaging_khz, laser, position, repump_khz, rubidium_parts,
  shifter, splitter,
}

fn judged(knob_name: Str, beam: Str, target_khz: Khz, parts: [Part] = rubidium_parts()) -> Verdict {
  lab = Lab.of(parts)
  judge(lab, position(lab, knob_name), Aim { beam: position(lab, beam), target_khz })
}

fn blocked_by(name: Str) -> Verdict { :blocked_by(position(Lab.of(rubidium_parts()), name)) }

test "a double pass needs half of the move, and a tie goes to the smaller one" {
  expect judged("cooling-aom", "cooling", cooling_khz + each(6_000, 6_001)) == :set_to(83_000)
  expect judged("cooling-aom", "cooling", cooling_khz - each(6_000, 6_001)) == :set_to(77_000)
}

test "a shifter stops at the end of its range, if that's within the beam's tolerance" {
  expect judged("imaging-aom", "imaging", imaging_khz + 10_500) == :set_to(-100_000)
  expect judged("imaging-aom", "imaging", imaging_khz + 10_501) == :out_of_range
}

test "a shared shifter goes only as far as the other protected beams allow" {
  expect judged("common", "repump", repump_khz + 2_500) == :set_to(80_500)
  expect judged("common", "repump", repump_khz + 2_501) == blocked_by("cooling")
}

test "a beam across a tie is spared, and one that isn't protected is ignored" {
  expect judged("common", "cooling", cooling_khz + 2_000) == :set_to(82_000)
  expect judged("common", "cooling", cooling_khz + 2_501) == blocked_by("repump")
}

test "a double pass can't make an odd move exactly" {
  parts = [
    laser("master", 0),
    shifter("aom", "master", 0, passes: 2),
    endpoint("clock", "aom", 0, tolerance_khz: 0),
  ]

  expect judged("aom", "clock", 7, parts) == :between_steps
  expect judged("aom", "clock", 8, parts) == :set_to(4)
}

test "a shared shifter that moves has to bring in a protected beam that's already out of tolerance" {
  parts = [
    laser("master", 0),
    shifter("aom", "master", 0),
    splitter("cube", "aom", [0.5, 0.5]),
    endpoint("mine", "cube", 0),
    endpoint("astray", "cube", 2_000, output: 2),
  ]

  expect judged("aom", "mine", 1_000, parts) == :set_to(1_500)
  expect judged("aom", "mine", each(-501, 501, 999), parts) == :blocked_by(4)
  expect judged("aom", "mine", each(-500, 0, 500), parts) == :set_to(0)
}

test "a tie with a range is judged as a shifter with one pass is" {
  parts = cooler_parts()
  expect judged("repumper", "repump", 6_540_001, parts) == :set_to(6_700_001)
  expect judged("repumper", "repump", 6_593_000, parts) == :set_to(6_750_000)
  expect judged("repumper", "repump", 6_593_001, parts) == :out_of_range
  expect judged("cooler", "repump", 6_543_200, parts) == :set_to(-159_800)
  expect judged("cooler", "repump", 6_543_201, parts)
    == :blocked_by(position(Lab.of(parts), "image"))
}
