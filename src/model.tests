// A slow, plain version of the spec, which works on a list of parts by their names and calls none
// of the program's functions. With it comes a way to grow small labs in which things overlap.
import ./edits { Edit, NewOffset, NewShift }
import ./part { Endpoint, Fraction, Laser, Loss, Part, Shifter, Splitter, TiedLaser }

pub fn name_of(part: Part) -> Text {
  match part {
    :laser(Laser { name, .. }) | :tied_laser(TiedLaser { name, .. }) => name
    :splitter(Splitter { name, .. }) | :loss(Loss { name, .. }) => name
    :shifter(Shifter { name, .. }) | :endpoint(Endpoint { name, .. }) => name
  }
}

pub fn named(parts: [Part], name: Str) -> Part {
  parts.first_where(part => name_of(part) == name) else panic("a grown lab has every source")
}

pub fn khz(parts: [Part], name: Str) -> Int {
  match named(parts, name) {
    :laser(laser) => laser.reference_khz
    :tied_laser(laser) => khz(parts, laser.tied_to) + laser.offset_khz
    :splitter(Splitter { from, .. }) | :loss(Loss { from, .. }) => khz(parts, from)
    :endpoint(endpoint) => khz(parts, endpoint.from)
    :shifter(shifter) => {
      var total = khz(parts, shifter.from)
      for _ in 0..shifter.passes { total += shifter.shift_khz }
      total
    }
  }
}

// The nanowatts at one of a part's outputs, with no rounding.
pub fn nanowatts(parts: [Part], name: Str, output: Int) -> F64 {
  match named(parts, name) {
    :laser(Laser { power_mw, .. }) | :tied_laser(TiedLaser { power_mw, .. }) => F64(power_mw.units)
    :splitter(it) => nanowatts(parts, it.from, it.output) * float(it.shares[output - 1])
    :loss(it) => nanowatts(parts, it.from, it.output) * float(it.transmission)
    :shifter(it) => nanowatts(parts, it.from, it.output) * float(it.efficiency).pow(F64(it.passes))
    :endpoint(_) => panic("nothing leaves an endpoint")
  }
}

fn float(fraction: Fraction) -> F64 { F64(fraction.units) / 1e6 }

pub fn with_shift(parts: [Part], shifter: Shifter, shift_khz: Int) -> List<Part> {
  parts.map(part => {
    if name_of(part) == shifter.name { :shifter(Shifter { ..shifter, shift_khz }) } else { part }
  })
}

// ## Changing a lab

// Returns none if an edit can't be made, or the parts don't connect after the last.
pub fn edited(before: [Part], steps: [Edit]) -> List<Part>? {
  var parts = copy before
  for step in steps {
    match step {
      :add(new) => {
        if index_of(parts, name_of(new.part)) is not none { return none }
        parts.push(new.part)
      }
      :replace(new) => parts[try index_of(parts, name_of(new.part))] = new.part
      :remove(gone) => parts.remove(try index_of(parts, gone.name))
      :set_shift(new) => {
        :shifter(shifter) = parts[try index_of(parts, new.shifter)] else return none
        if new.shift_khz < shifter.min_khz or new.shift_khz > shifter.max_khz { return none }
        parts = with_shift(parts, shifter, new.shift_khz)
      }
      :set_target(new) => {
        at = try index_of(parts, new.beam)
        :endpoint(beam) = parts[at] else return none
        parts[at] = :endpoint(Endpoint { ..beam, target_khz: new.target_khz })
      }
      :set_offset(new) => {
        at = try index_of(parts, new.laser)
        :tied_laser(tie) = parts[at] else return none
        if tie.min_offset_khz is some(low) and new.offset_khz < low { return none }
        if tie.max_offset_khz is some(high) and new.offset_khz > high { return none }
        parts[at] = :tied_laser(TiedLaser { ..tie, offset_khz: new.offset_khz })
      }
    }
  }

  feeds = parts.filter_map(part => feed(part))
  is_shared = Set.of(feeds).size < feeds.size
  if is_shared or not parts.all(part => traces_to_a_reference(parts, part, parts.size)) {
    return none
  }

  parts
}

fn index_of(parts: [Part], name: Str) -> Size? { parts.find_where(part => name_of(part) == name) }

fn feed(part: Part) -> (Text, Int)? {
  match part {
    :laser(_) | :tied_laser(_) => none
    :splitter(it) => (Text(it.from), Int(it.output))
    :loss(it) => (Text(it.from), Int(it.output))
    :shifter(it) => (Text(it.from), Int(it.output))
    :endpoint(it) => (Text(it.from), Int(it.output))
  }
}

// Whether it gets there within this many steps, by outputs that exist. They may all be dark.
fn traces_to_a_reference(parts: [Part], part: Part, steps: Int) -> Bool {
  (from, output) = match part {
    :laser(_) => return true
    :tied_laser(laser) => (Text(laser.tied_to), 0)
    else => feed(part) else panic("the rest take light")
  }

  source = parts[index_of(parts, from) else return false]
  outputs = match source {
    :splitter(splitter) => splitter.shares.size
    :endpoint(_) => 0
    else => 1
  }

  steps > 0 and output <= outputs and traces_to_a_reference(parts, source, steps - 1)
}

// The parts that the edits replace, and that aren't now what they were when those were asked for.
pub fn altered(asked_on: [Part], now: [Part], steps: [Edit]) -> List<Text> {
  steps
    .filter_map(step => if step is :replace(new) { name_of(new.part) } else { none })
    .filter(name => {
      asked_on.filter(part => name_of(part) == name) != now.filter(part => name_of(part) == name)
    })
}

// Returns none if asking for the edits would be refused.
pub fn allowed(before: [Part], steps: [Edit]) -> List<Part>? {
  after = try edited(before, steps)
  if does_harm(before, after) { none } else { after }
}

pub fn does_harm(before: [Part], after: [Part]) -> Bool { not harmed(before, after).is_empty() }

pub fn harmed(before: [Part], after: [Part]) -> List<Endpoint> {
  dropped = endpoints(before).filter(was => endpoints(after).all(now => now.name != was.name))
  endpoints(after).filter(now => {
    if is_in_tolerance(after, now) { return false }
    was = endpoints(before).first_where(one => one.name == now.name)
      else return dropped.any(one => one.protected and is_in_tolerance(before, one))
    (was.protected or now.protected)
      and (is_in_tolerance(before, was) or khz(before, was.name) != khz(after, now.name))
  })
}

pub fn is_in_tolerance(parts: [Part], beam: Endpoint) -> Bool {
  (khz(parts, beam.name) - beam.target_khz).abs() <= beam.tolerance_khz
}

// The experiments with a beam whose path, in either lab, has a part that the other lacks.
pub fn experiments(before: [Part], after: [Part]) -> List<Text> {
  Set.of(behind_own_parts(before, after) + behind_own_parts(after, before)).keys().sorted()
}

fn behind_own_parts(parts: [Part], other: [Part]) -> List<Text> {
  endpoints(parts)
    .filter(beam => path(parts, beam.name).any(name => not other.has(named(parts, name))))
    .map(beam => Text(beam.experiment))
}

// The lasers that are tied in both labs, and whose ties have light only in the first.
pub fn dark_ties(before: [Part], after: [Part]) -> List<Text> {
  ties(before, lit: true).filter(name => ties(after, lit: false).has(name)).sorted()
}

fn ties(parts: [Part], lit: Bool) -> List<Text> {
  parts.filter_map(part => {
    :tied_laser(laser) = part else return none
    outputs = match named(parts, laser.tied_to) {
      :splitter(it) => List.filled_by(it.shares.size, i => (Text(it.name), i + 1))
      :endpoint(it) => [(Text(it.from), Int(it.output))]
      else => [(Text(laser.tied_to), 1)]
    }

    is_lit = outputs.any(((name, output)) => whole_nanowatts(parts, name, output) > 0)
    if is_lit == lit { Text(laser.name) } else { none }
  })
}

// Rounding down at each part and each pass can put out the last of the light.
fn whole_nanowatts(parts: [Part], name: Str, output: Int) -> Int {
  part = named(parts, name)
  fractions: List<Fraction> = match part {
    :laser(Laser { power_mw, .. }) | :tied_laser(TiedLaser { power_mw, .. }) =>
      return power_mw.units
    :splitter(it) => [it.shares[output - 1]]
    :loss(it) => [it.transmission]
    :shifter(it) => List.filled(it.passes, it.efficiency)
    :endpoint(_) => panic("nothing leaves an endpoint")
  }

  (from, taken) = feed(part) else panic("the rest take light")
  var left = whole_nanowatts(parts, from, taken)
  for fraction in fractions { left = left * fraction.units / 1_000_000 }
  left
}

// ## Knobs

// The names of the parts from this one back to its reference laser.
pub fn path(parts: [Part], name: Str) -> List<Text> {
  source = match named(parts, name) {
    :laser(_) => return [name]
    :tied_laser(laser) => Text(laser.tied_to)
    part => (feed(part) else panic("the rest take light")).0
  }

  [Text(name)] + path(parts, source)
}

// Every setting of a knob, the smallest moves first. Any other part has none.
pub fn settings(part: Part) -> List<Int> {
  (present, low, high) = match part {
    :shifter(it) => (Int(it.shift_khz), Int(it.min_khz), Int(it.max_khz))
    :tied_laser(TiedLaser {
      offset_khz,
      min_offset_khz: some(min_khz),
      max_offset_khz: some(max_khz),
      ..,
    }) => (Int(offset_khz), Int(min_khz), Int(max_khz))
    else => return []
  }

  List.filled_by(high - low + 1, i => low + i).sorted_by(setting => (setting - present).abs())
}

pub fn setting_edit(knob: Part, setting: Int) -> Edit {
  if knob is :shifter(it) {
    return :set_shift(NewShift { shifter: it.name, shift_khz: setting })
  }

  :set_offset(NewOffset { laser: name_of(knob), offset_khz: setting })
}

pub fn with_setting(parts: [Part], knob: Part, setting: Int) -> List<Part> {
  if knob is :shifter(shifter) { return with_shift(parts, shifter, setting) }
  :tied_laser(tie) = knob else panic("it isn't a knob")
  parts.map(part => {
    if part == knob { :tied_laser(TiedLaser { ..tie, offset_khz: setting }) } else { part }
  })
}

// ## Growing a lab

pub type Small = Int where -6 <= it <= 6
pub type Few = Int where 0 <= it <= 3

// Each uses `pick` to choose the part or the free output that it hangs from.
pub data Growth { pick: u8, kind: Kind, shift: Small, size: Few, fraction: Fraction }

pub type Kind =
  | laser
  | tie
  | ranged_tie
  | splitter
  | loss
  | shifter
  | other_shifter
  | beam
  | protected_beam

pub type Growths = List<Growth> where it.size <= 24

// Every output that's still free at the end gets a protected beam, which is in tolerance.
pub fn grow(growths: Growths) -> List<Part> {
  var parts: List<Part> = [:laser(Laser { name: "first", power_mw: 100, reference_khz: 1_000 })]
  var free: List<(Text, Int)> = [("first", 1)]
  for n, growth in growths {
    Growth { pick, kind, shift, size, fraction } = growth
    name = "p{n}"
    if kind == :laser {
      parts.push(:laser(Laser { name, power_mw: 7, reference_khz: shift }))
    } else if kind is :tie | :ranged_tie or free.is_empty() {
      tied_to = name_of(parts[Int(pick) % parts.size])
      tie = TiedLaser { name, power_mw: 30, tied_to, offset_khz: shift }
      (min_offset_khz, max_offset_khz) = (shift - Int(pick) % 7, shift + Int(pick) % 5)
      parts.push(
        :tied_laser(
          if kind == :ranged_tie {
            TiedLaser { ..tie, min_offset_khz, max_offset_khz }
          } else {
            tie
          }
        )
      )
    } else {
      (from, output) = free.remove(Int(pick) % free.size)
      parts.push(match kind {
        :splitter => :splitter(Splitter { name, from, output, shares: [fraction, 1 - fraction] })
        :loss => :loss(Loss { name, from, output, transmission: fraction })
        :shifter | :other_shifter => :shifter(Shifter {
          name,
          from,
          output,
          shift_khz: shift,
          min_khz: shift - Int(pick) % 5,
          max_khz: shift + Int(pick) % 7,
          passes: size + 1,
          efficiency: fraction,
        })
        else => :endpoint(Endpoint {
          name,
          from,
          output,
          experiment: "e{size}",
          target_khz: khz(parts, from) + shift / 2,
          tolerance_khz: size,
          protected: kind == :protected_beam,
        })
      })
    }

    if parts.last() is not some(:endpoint(_)) { free.push((name, 1)) }
    if parts.last() is some(:splitter(_)) { free.push((name, 2)) }
  }

  for n, (from, output) in free {
    parts.push(:endpoint(Endpoint {
      name: "end{n}",
      from,
      output,
      experiment: "last",
      target_khz: khz(parts, from),
      tolerance_khz: (n * 3 + 2) % 7,
      protected: true,
    }))
  }

  parts
}

pub fn endpoints(parts: [Part]) -> List<Endpoint> {
  parts.filter_map(part => if part is :endpoint(endpoint) { endpoint } else { none })
}
