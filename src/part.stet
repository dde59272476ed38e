// The parts on an optical table, as students record them. The types hold each part's own rules, so
// a part that breaks one is refused as it's read.
import json { Json }

// A name goes in a URL as it is.
pub type Name = Text
  where is_name(it),
    "must be 1 to 40 letters, digits, dots, hyphens or underscores, and can't begin with a dot"

const name_characters =
  ascii_set_where(c => c is 'a'..='z' | 'A'..='Z' | '0'..='9' | '.' | '-' | '_')

fn is_name(text: Str) -> Bool {
  1 <= text.size <= 40 and text[0] != '.' and text.bytes.all(c => name_characters.has(c))
}

// This reaches 60 nm. It's signed, so that a lab can count from an atomic line and not from zero.
pub type Khz = Int where -5_000_000_000_000 <= it <= 5_000_000_000_000
pub type ToleranceKhz = Int where 0 <= it <= 5_000_000_000_000

// What a shifter adds on one pass. It's negative for a shifter that lowers the frequency.
pub type ShiftKhz = Int where -1_000_000_000 <= it <= 1_000_000_000
pub type Passes = Int where 1 <= it <= 16

pub type Millionths = Decimal(6)
pub type Milliwatts = Millionths where 0 <= it <= 1_000_000
pub type Fraction = Millionths where 0 <= it <= 1

// Outputs are numbered from 1. Only a splitter has more than one.
pub type Output = Int where 1 <= it <= 16

pub type Shares = List<Fraction>
  where 2 <= it.size <= 16 and it.sum(share => share.units) <= 1_000_000,
    "must be 2 to 16 fractions that add up to 1 at most"

pub type Part =
  | laser(Laser)
  | tied_laser(TiedLaser)
  | splitter(Splitter)
  | loss(Loss)
  | shifter(Shifter)
  | endpoint(Endpoint)

pub Part is Json {
  tag = :member("kind")
  is_saved = true
}

// A part that's stored as JSON is the same when it's read.
pub proof fn json_reads_back(part: Part) { claim json.try_decode<Part>(json.encode(part)) == part }

pub data Laser { name: Name, power_mw: Milliwatts, reference_khz: Khz }

// A laser that's locked at an offset from the light that leaves another part. The tie draws no
// power from that part. One with no range takes any offset.
pub data TiedLaser {
  name: Name,
  power_mw: Milliwatts,
  tied_to: Name,
  offset_khz: Khz,
  min_offset_khz: Khz? = none,
  max_offset_khz: Khz? = none,
}
  where suits_range(offset_khz, min_offset_khz, max_offset_khz),
    "must have offset_khz between min_offset_khz and max_offset_khz, or give neither"

fn suits_range(offset_khz: Int, min_khz: Khz?, max_khz: Khz?) -> Bool {
  match (min_khz, max_khz) {
    (some(low), some(high)) => low <= offset_khz <= high
    (none, none) => true
    else => false
  }
}

// Output n gets the nth share of the light, and what the shares leave over is lost.
pub data Splitter { name: Name, from: Name, output: Output = 1, shares: Shares }

pub data Loss { name: Name, from: Name, output: Output = 1, transmission: Fraction }

// The shift, its range and the efficiency are those of one pass.
pub data Shifter {
  name: Name,
  from: Name,
  output: Output = 1,
  shift_khz: ShiftKhz,
  min_khz: ShiftKhz,
  max_khz: ShiftKhz,
  passes: Passes = 1,
  efficiency: Fraction = 1,
} where min_khz <= shift_khz <= max_khz, "must have shift_khz between min_khz and max_khz"

// Where a beam reaches the atoms.
pub data Endpoint {
  name: Name,
  from: Name,
  output: Output = 1,
  experiment: Name,
  target_khz: Khz,
  tolerance_khz: ToleranceKhz,
  protected: Bool,
}

pub fn Part.name(self) -> read Name {
  match self {
    :laser(laser) => laser.name
    :tied_laser(laser) => laser.name
    :splitter(splitter) => splitter.name
    :loss(loss) => loss.name
    :shifter(shifter) => shifter.name
    :endpoint(endpoint) => endpoint.name
  }
}

// The part that this one's frequency comes from. Only a reference laser has none.
pub fn Part.source(self) -> read Name? {
  claim (result is none) == (self is :laser(_))
  claim if self is :tied_laser(laser) { result == laser.tied_to }
  claim if feed_of(self) is some((from, _)) { result == from }

  match self {
    :laser(_) => none
    :tied_laser(laser) => laser.tied_to
    :splitter(splitter) => splitter.from
    :loss(loss) => loss.from
    :shifter(shifter) => shifter.from
    :endpoint(endpoint) => endpoint.from
  }
}

// The output of its source whose light this part takes. A laser makes its own light.
pub fn Part.output_taken(self) -> Output? {
  claim if feed_of(self) is some((_, output)) { result == output } else { result is none }

  match self {
    :laser(_) | :tied_laser(_) => none
    :splitter(splitter) => splitter.output
    :loss(loss) => loss.output
    :shifter(shifter) => shifter.output
    :endpoint(endpoint) => endpoint.output
  }
}

// The part and the output that a student gave. Keep this apart from the two functions that it
// checks.
spec fn feed_of(part: Part) -> (Name, Output)? {
  match part {
    :laser(_) | :tied_laser(_) => none
    :splitter(Splitter { from, output, .. }) | :loss(Loss { from, output, .. }) => (from, output)
    :shifter(Shifter { from, output, .. }) | :endpoint(Endpoint { from, output, .. }) =>
      (from, output)
  }
}

// What this part adds to its source's frequency. A reference laser adds its frequency to zero.
pub fn Part.added_khz(self) -> Int {
  match self {
    :laser(laser) => laser.reference_khz
    :tied_laser(laser) => laser.offset_khz
    :shifter(shifter) => shifter.shift_khz * shifter.passes
    :splitter(_) | :loss(_) | :endpoint(_) => 0
  }
}

// The power at each of this part's outputs, when it receives this much.
pub fn Part.outputs_mw(self, received: Milliwatts) -> List<Milliwatts> {
  claim are_outputs_of(self, received, result)
  claim makes_no_light(self, received, result)

  match self {
    :laser(laser) => [laser.power_mw]
    :tied_laser(laser) => [laser.power_mw]
    :splitter(splitter) => split(received, splitter.shares)
    :loss(loss) => [attenuate(received, loss.transmission)]
    :shifter(shifter) => [shifter.transmit(received)]
    :endpoint(_) => []
  }
}

// What the spec says that a part puts out. Keep this apart from `Part.outputs_mw`, which it checks.
pub spec fn are_outputs_of(part: Part, received: Milliwatts, outputs: [Milliwatts]) -> Bool {
  outputs.size == output_count(part)
    and every n, output in outputs { output.units == nanowatts_out(part, received.units, n) }
}

pub spec fn output_count(part: Part) -> Int {
  if part is :splitter(splitter) { return splitter.shares.size }
  if part is :endpoint(_) { 0 } else { 1 }
}

// Here outputs are counted from 0.
pub spec fn nanowatts_out(part: Part, received: Int, n: Int) -> Int {
  match part {
    :laser(laser) => laser.power_mw.units
    :tied_laser(laser) => laser.power_mw.units
    :splitter(splitter) => passed(received, splitter.shares.get(n) else 0, times: 1)
    :loss(loss) => passed(received, loss.transmission, times: 1)
    :shifter(shifter) => passed(received, shifter.efficiency, times: shifter.passes)
    :endpoint(_) => 0
  }
}

// Each pass is rounded down to the nanowatt.
spec fn passed(nanowatts: Int, fraction: Fraction, times: Int) -> Int {
  if times <= 0 { return nanowatts }
  (passed(nanowatts, fraction, times - 1) * fraction.units).floor_div(1_000_000)
}

// Only a laser puts out more power than it receives.
pub spec fn makes_no_light(part: Part, received: Milliwatts, outputs: [Milliwatts]) -> Bool {
  part is :laser(_) | :tied_laser(_) or outputs.sum(output => output.units) <= received.units
}

// Rounds down to the nanowatt, since rounding up would make light.
fn attenuate(power: Milliwatts, fraction: Fraction) -> Milliwatts {
  claim 0 <= power.units * fraction.units - result.units * 1_000_000 < 1_000_000
  claim result <= power
  claim result.units == passed(power.units, fraction, times: 1)

  Millionths.units(power.units * fraction.units / 1_000_000)
}

fn split(power: Milliwatts, shares: Shares) -> List<Milliwatts> {
  claim result.sum(output => output.units) <= power.units
  claim result.size == shares.size
  claim every n, output in result { output.units == passed(power.units, shares[n], times: 1) }

  var outputs = List<Milliwatts>()
  for at, share in shares {
    invariant outputs.sum(output => output.units) * 1_000_000
      <= power.units * shares[..at].sum(taken => taken.units)

    outputs.push(attenuate(power, share))
  }

  outputs
}

fn Shifter.transmit(self, received: Milliwatts) -> Milliwatts {
  claim result <= received
  claim result.units == passed(received.units, @efficiency, times: @passes)

  var power = received
  for pass in 0..@passes {
    invariant power.units == passed(received.units, @efficiency, times: pass)

    power = attenuate(power, @efficiency)
  }

  power
}

pub fn Shifter.reaches(self, shift_khz: Int) -> Bool { @min_khz <= shift_khz <= @max_khz }

pub fn TiedLaser.reaches(self, offset_khz: Int) -> Bool {
  suits_range(offset_khz, @min_offset_khz, @max_offset_khz)
}

pub fn Endpoint.tolerates(self, khz: Int) -> Bool {
  @target_khz - @tolerance_khz <= khz <= @target_khz + @tolerance_khz
}
