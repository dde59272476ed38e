import ./part { Part }
import ./samples { cooler_parts, endpoint, position, ranged_tie, shifter, tied }

// Moves `cooler` for the sake of `image`, in a lab that has these parts too.
fn tuned(move_khz: Int, more: [Part]) -> (Lab, List<Turn>) {
  lab = Lab.of(cooler_parts()[..] + more)
  may_help = helpers(lab, position(lab, "image"))
  turns = turn(lab, position(lab, "cooler"), -160_000 + move_khz, may_help)
  (lab, turns)
}

fn turn_of(name: Str, move_khz: Int, more: [Part] = []) -> (Khz?, Int) {
  (lab, turns) = tuned(move_khz, more)
  Turn { setting, moved_khz } = turns[position(lab, name)]
  (setting, moved_khz)
}

fn harmed_by(move_khz: Int, more: [Part] = []) -> Text? {
  (lab, turns) = tuned(move_khz, more)
  Text(lab.nodes[try first_harmed(lab, turns, position(lab, "image"))].part.name())
}

test "the knobs off the beam's path take the move back, and those on it stay" {
  expect turn_of("mot-aom", 20_000) == (61_000, 0)
  expect turn_of("repumper", 20_000) == (6_680_000, 0)
  expect turn_of("image-aom", 20_000) == (none, 20_000)
  expect turn_of("cooler", 0) == (-160_000, 0) and turn_of("mot-aom", 0) == (none, 0)
}

test "a helper takes the smaller of two moves that are equally close, and may overshoot" {
  expect turn_of("mot-aom", 6_001) == (68_000, 1) and turn_of("mot-aom", -6_001) == (74_000, -1)
  expect turn_of("mot-aom", 1) == (none, 1)

  triple = [shifter("aom", "cube", 0, output: 3, passes: 3), endpoint("probe", "aom", -160_000)]
  expect turn_of("aom", 2, triple) == (-1, -1)
}

test "what one helper can't take back is left to the next, across a tie with no range" {
  chain = [
    shifter("first", "cube", 0, output: 3, reach_khz: 5_000),
    tied("follower", "first", 0),
    shifter("second", "follower", 0),
    endpoint("push", "second", -160_000),
  ]

  expect turn_of("first", 12_000, chain) == (-5_000, 7_000)
  expect turn_of("follower", 12_000, chain) == (none, 7_000)
  expect turn_of("second", 12_000, chain) == (-7_000, 0)

  // With no beam behind them, they stay.
  expect turn_of(each("first", "second"), 12_000, chain[..3]) == (none, 12_000)
}

test "a laser that's tied to the retuned beam itself makes up for the move" {
  locked = [ranged_tie("probe-laser", "image", 0, (-9, 9)), endpoint("probe", "probe-laser", 0)]
  expect turn_of("probe-laser", 7, locked) == (-7, 0)
}

test "a protected beam is harmed only if it moves and ends out of tolerance" {
  expect harmed_by(23_000) is none and harmed_by(23_001) == "mot"

  astray = [shifter("aom", "cube", 0, output: 3, passes: 2), endpoint("probe", "aom", 0)]
  expect harmed_by(2, astray) is none and harmed_by(3, astray) == "probe"
  expect harmed_by(3, [endpoint("probe", "cube", 0, output: 3, protected: false)]) is none
}
