import random
import ./beam
import ./model { Growths }
import ./samples {
  cooling_khz, endpoint, imaging_khz, laser, loss, position, repump_khz, rubidium_parts, splitter,
  tied,
}

fn Lab.light_at(self, name: Str) -> (Int, Milliwatts) {
  node = @nodes[position(self, name)]
  (node.khz, node.received_mw)
}

test "light is followed through passes, losses and ties, whatever order the parts come in" {
  parts = if each(true, false) { rubidium_parts() } else { rubidium_parts().reversed() }
  lab = Lab.of(parts)
  expect lab.light_at("cooling") == (cooling_khz, 76.8)
  expect lab.light_at("imaging") == (imaging_khz, 9.6)
  expect lab.light_at("repump") == (repump_khz, 30)
}

test "a splitter rounds down" {
  lab = Lab.of([laser("a", 0, power_mw: 0.000003), splitter("cube", "a", [0.5, 0.5])])
  expect lab.nodes[1].outputs_mw == [0.000001, 0.000001]
}

test "a part needs a name of its own and a free output" {
  var lab = Lab.of(rubidium_parts())
  expect lab.add(laser("cube", 0)) fails Refusal { part: "cube", reason: :name_taken }
  expect lab.add(loss("x", each("x", "nowhere"), 1)) fails Refusal { reason: :unknown_source, .. }
  expect lab.add(loss("x", "cube", 1, output: 2)) fails Refusal { reason: :output_taken, .. }
  expect lab.add(loss("x", "cube", 1, output: 3)) fails Refusal { reason: :no_such_output, .. }
  expect lab.add(loss("x", "cooling", 1)) fails Refusal { reason: :no_such_output, .. }
  expect lab.nodes.size == 10
}

test "a tie takes no light, so it needs no free output" {
  var lab = Lab.of(rubidium_parts())
  lab.add(tied("probe-laser", "cooling-aom", -5))
  lab.add(endpoint("probe", "probe-laser", 0))
  expect lab.light_at("probe") == (cooling_khz - 5, 100)
  expect lab.light_at("cooling") == (cooling_khz, 76.8)
}

test "a loop is refused, and a part that's in it is named" {
  expect Lab.of([tied("a", "a", 0)]) fails Refusal { part: "a", reason: :in_a_loop }
  expect Lab.of([tied("c", "a", 0), tied("a", "b", 1), loss("b", "a", 1)]) fails Refusal {
    part: "a",
    reason: :in_a_loop,
  }
}

test "a full lab holds the largest offsets exactly, and takes no more parts" {
  var parts: List<Part> = [laser("l0", 5_000_000_000_000)]
  for n in 1..max_parts { parts.push(tied("l{n}", "l{n - 1}", 5_000_000_000_000)) }
  var lab = Lab.of(parts.reversed())
  expect lab.light_at("l999").0 == 5_000_000_000_000_000
  expect lab.add(laser("more", 0)) fails Refusal { reason: :lab_full, .. }
}

test "every beam agrees with the model, and the beams have no more power than the lasers" (
  growths: Growths,
  seed: u64,
) {
  var parts = model.grow(growths), rng = random.new(seed)
  rng.shuffle(edit parts)
  lab = Lab.of(parts)
  expect lab.nodes.size == parts.size and lab.nodes.all(node => parts.has(node.part))

  for end in model.endpoints(parts) {
    shown = beam.named(lab, end.name) else panic("each endpoint has a beam")
    expect shown.frequency_khz == model.khz(parts, end.name)
    ancestry = beam.ancestry(lab, position(lab, end.name))
    expect ancestry.sum(ancestor => ancestor.added_khz) == shown.frequency_khz

    // Each of up to four passes through a part rounds off less than a nanowatt.
    rounded_off = model.nanowatts(parts, end.from, end.output) - F64(shown.power_mw.units)
    expect -0.001 < rounded_off < F64(4 * ancestry.size)
  }

  made = parts.sum(part => match part {
    :laser(it) => it.power_mw.units
    :tied_laser(it) => it.power_mw.units
    else => 0
  })

  expect beam.all(lab).sum(shown => shown.power_mw.units) <= made
}
