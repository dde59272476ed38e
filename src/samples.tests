// Short ways to write parts and edits, and some small labs, for the other tests.
import ./edits { Edit, NewOffset, NewShift, NewTarget, Removal, WholePart }
import ./lab { Lab }
import ./part {
  Endpoint, Fraction, Khz, Laser, Loss, Milliwatts, Name, Output, Part, Passes, Shares, ShiftKhz,
  Shifter, Splitter, TiedLaser, ToleranceKhz,
}

// ## Parts

pub fn laser(name: Name, reference_khz: Khz, power_mw: Milliwatts = 100) -> Part {
  :laser(Laser { name, power_mw, reference_khz })
}

pub fn tied(name: Name, tied_to: Name, offset_khz: Khz, power_mw: Milliwatts = 100) -> Part {
  :tied_laser(TiedLaser { name, power_mw, tied_to, offset_khz })
}

pub fn ranged_tie(name: Name, tied_to: Name, offset_khz: Khz, range: (Khz, Khz)) -> Part {
  (min_offset_khz, max_offset_khz) = range
  :tied_laser(TiedLaser {
    name,
    power_mw: 100,
    tied_to,
    offset_khz,
    min_offset_khz,
    max_offset_khz,
  })
}

pub fn splitter(name: Name, from: Name, shares: Shares, output: Output = 1) -> Part {
  :splitter(Splitter { name, from, output, shares })
}

pub fn loss(name: Name, from: Name, transmission: Fraction, output: Output = 1) -> Part {
  :loss(Loss { name, from, output, transmission })
}

// Its range is `reach_khz` to either side of its shift.
pub fn shifter(
  name: Name,
  from: Name,
  shift_khz: ShiftKhz,
  output: Output = 1,
  passes: Passes = 1,
  efficiency: Fraction = 1,
  reach_khz: ShiftKhz = 10_000,
) -> Part {
  (min_khz, max_khz) = (shift_khz - reach_khz, shift_khz + reach_khz)
  :shifter(Shifter { name, from, output, shift_khz, min_khz, max_khz, passes, efficiency })
}

pub fn endpoint(
  name: Name,
  from: Name,
  target_khz: Khz,
  output: Output = 1,
  experiment: Name = "bec",
  tolerance_khz: ToleranceKhz = 500,
  protected: Bool = true,
) -> Part {
  :endpoint(Endpoint { name, from, output, experiment, target_khz, tolerance_khz, protected })
}

pub const rangeless_tie_json: Str =
  `{"kind":"tied_laser","name":"cooler","power_mw":100.000000,"tied_to":"master","offset_khz":5}`

// ## Edits

pub fn adding(part: Part) -> Edit { :add(WholePart { part }) }
pub fn replacing(part: Part) -> Edit { :replace(WholePart { part }) }
pub fn removing(name: Name) -> Edit { :remove(Removal { name }) }

pub fn set_shift(name: Name, shift_khz: ShiftKhz) -> Edit {
  :set_shift(NewShift { shifter: name, shift_khz })
}

pub fn set_offset(name: Name, offset_khz: Khz) -> Edit {
  :set_offset(NewOffset { laser: name, offset_khz })
}

pub fn set_target(beam: Name, target_khz: Khz) -> Edit {
  :set_target(NewTarget { beam, target_khz })
}

// A change that fits any lab.
pub fn new_laser() -> List<Edit> { [adding(laser("new", 0))] }

// ## Labs

pub fn position(lab: Lab, name: Str) -> Size {
  lab.find(name) else panic("the test named a part that's missing")
}

pub const master_khz = 384_230_000_000
pub const cooling_khz = master_khz + 240_000
pub const imaging_khz = master_khz - 30_000
pub const repump_khz = master_khz + 6_914_683

// master - common - cube -1- cooling-aom (twice) - cooling
//                    :   -2- imaging-aom - fiber - imaging
//                    : tie
//               repump-laser - repump
pub fn rubidium_parts() -> List<Part> {
  [
    laser("master", master_khz, power_mw: 200),
    shifter("common", "master", 80_000, efficiency: 0.8),
    splitter("cube", "common", [0.75, 0.2]),
    shifter("cooling-aom", "cube", 80_000, passes: 2, efficiency: 0.8),
    endpoint("cooling", "cooling-aom", cooling_khz),
    shifter("imaging-aom", "cube", -110_000, output: 2, efficiency: 0.5),
    loss("fiber", "imaging-aom", 0.6),
    endpoint("imaging", "fiber", imaging_khz, protected: false),
    tied("repump-laser", "cube", 6_834_683, power_mw: 30),
    endpoint("repump", "repump-laser", repump_khz, experiment: "clock", tolerance_khz: 2_000),
  ]
}

// Every beam is protected, and exactly on its target. The cube's third output is free.
//
// master ~ cooler - cube -1- mot-aom (twice) - mot
//             ~          -2- image-aom (twice) - image
//          repumper - repump
pub fn cooler_parts() -> List<Part> {
  [
    laser("master", 0),
    ranged_tie("cooler", "master", -160_000, (-200_000, -120_000)),
    splitter("cube", "cooler", [0.4, 0.3, 0.3]),
    :shifter(Shifter {
      name: "mot-aom",
      from: "cube",
      shift_khz: 71_000,
      min_khz: 60_000,
      max_khz: 80_000,
      passes: 2,
    }),
    endpoint("mot", "mot-aom", -18_000, tolerance_khz: 1_000),
    shifter("image-aom", "cube", 80_000, output: 2, passes: 2, reach_khz: 5_000),
    endpoint("image", "image-aom", 0, tolerance_khz: 200),
    ranged_tie("repumper", "cooler", 6_700_000, (6_650_000, 6_750_000)),
    endpoint("repump", "repumper", 6_540_000, tolerance_khz: 3_000),
  ]
}

// Both beams are protected, and exactly on their targets. The cube's third output is free.
//
// master - cube -1- aom (twice) - mot
//               -2- pickoff ~ rep - repump
pub fn pickoff_parts() -> List<Part> {
  [
    laser("master", 0, power_mw: 200),
    splitter("cube", "master", [0.5, 0.25, 0.25]),
    shifter("aom", "cube", 80_000, passes: 2, efficiency: 0.8),
    endpoint("mot", "aom", 160_000, tolerance_khz: 1_000),
    loss("pickoff", "cube", 0.5, output: 2),
    tied("rep", "pickoff", 6_568_000, power_mw: 80),
    endpoint("repump", "rep", 6_568_000, experiment: "tweezers", tolerance_khz: 3_000),
  ]
}

// These three replace one of that lab's parts.
pub fn pickoff_passing(transmission: Fraction) -> Edit {
  replacing(loss("pickoff", "cube", transmission, output: 2))
}

pub fn cube_sharing(shares: Shares) -> Edit { replacing(splitter("cube", "master", shares)) }

pub fn aom_with(efficiency: Fraction) -> Edit {
  replacing(shifter("aom", "cube", 80_000, passes: 2, efficiency: efficiency))
}

// The beam is protected, and exactly on its target. The cube's other two outputs are free.
//
// master - aom - cube -1- cooling
pub fn shared_shifter_parts() -> List<Part> {
  [
    laser("master", 0),
    shifter("aom", "master", 80_000),
    splitter("cube", "aom", [0.4, 0.4, 0.2]),
    endpoint("cooling", "cube", 80_000),
  ]
}

// A protected beam for that lab, which isn't tuned yet.
pub fn untuned_push() -> Part {
  endpoint("push", "cube", 85_000, output: 2, tolerance_khz: 100)
}

// The beam is protected, and exactly on its target. The cube's other two outputs are free.
//
// master - cube -1- mot-aom (twice) - mot
pub fn mot_parts() -> List<Part> {
  [
    laser("master", 0),
    splitter("cube", "master", [0.4, 0.3, 0.3]),
    shifter("mot-aom", "cube", 80_000, passes: 2),
    endpoint("mot", "mot-aom", 160_000, tolerance_khz: 1_000),
  ]
}
