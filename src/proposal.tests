import ./model { Growths, Small }
import ./part { Part, Shifter }
import ./samples { position, set_shift, set_target }
import ./effect

// Tries every setting of a shifter, and returns the least miss of those that the spec allows.
fn least_miss(parts: [Part], shifter: Shifter, beam: Endpoint, target_khz: Int) -> Int? {
  var misses = List<Int>()
  for setting in shifter.min_khz..=shifter.max_khz {
    adjusted = model.with_shift(parts, shifter, setting)
    spares_others = model.endpoints(parts).all(other => {
      other.name == beam.name
        or not other.protected
        or not can_move(parts, shifter, other)
        or (model.khz(adjusted, other.name) - other.target_khz).abs() <= other.tolerance_khz
    })

    miss = (model.khz(adjusted, beam.name) - target_khz).abs()
    moves_nothing = setting == shifter.shift_khz
    if (spares_others or moves_nothing) and miss <= beam.tolerance_khz { misses.push(miss) }
  }

  misses.min()
}

fn can_move(parts: [Part], shifter: Shifter, beam: Endpoint) -> Bool {
  setting = shifter.shift_khz + 1
  nudged = model.with_shift(parts, Shifter { ..shifter, max_khz: shifter.max_khz + 1 }, setting)
  model.khz(nudged, beam.name) != model.khz(parts, beam.name)
}

fn advice_for(lab: Lab, beam: Endpoint, target_khz: Int) -> Advice<Proposal> {
  advise(lab, Aim { beam: position(lab, beam.name), target_khz })
}

test "the proposals are those that a search of every setting finds" (
  growths: Growths,
  move: Small,
) {
  parts = model.grow(growths)
  lab = Lab.of(parts.reversed())
  for beam in model.endpoints(parts) {
    target_khz = model.khz(parts, beam.name) + move
    advice = advice_for(lab, beam, target_khz)
    expect advice.offers.map(one => (one.also_moves.size, one.miss_khz.abs())).is_sorted()

    for part in parts {
      :shifter(shifter) = part else continue
      is_on_path = can_move(parts, shifter, beam)
      expected = if is_on_path { least_miss(parts, shifter, beam, target_khz) } else { none }
      proposed = advice.offers.first_where(one => one.shifter == shifter.name)
      expect proposed.map(one => one.miss_khz.abs()) == expected
      expect advice.ruled_out.any(one => one.knob == shifter.name)
        == (is_on_path and expected is none)
    }
  }
}

test "a proposal's edits do what it says, and harm no beam" (growths: Growths, move: Small) {
  parts = model.grow(growths)
  lab = Lab.of(parts)
  for beam in model.endpoints(parts) {
    for proposal in advice_for(lab, beam, model.khz(parts, beam.name) + move).offers {
      after = edits.apply(lab, proposal.edits)
      adjusted = after.nodes.map(node => node.part)
      expect model.khz(adjusted, beam.name) == proposal.frequency_khz

      for other in model.endpoints(adjusted) {
        khz = model.khz(adjusted, other.name)
        has_moved = khz != model.khz(parts, other.name)
        expect proposal.also_moves.has(other.name) == (has_moved and other.name != beam.name)
        if other.name == beam.name or (other.protected and has_moved) {
          expect (khz - other.target_khz).abs() <= other.tolerance_khz
        }
      }

      expect effect.between(lab, after).harmed_beams.is_empty()
    }
  }
}

// Of the settings that do the job and that a head could approve, the closest, and then the one that
// moves the least.
fn best_approvable(parts: [Part], shifter: Shifter, beam: Endpoint, target_khz: Int) -> Int? {
  var found = List<(Int, Int, Int)>()
  for setting in shifter.min_khz..=shifter.max_khz {
    steps = [set_shift(shifter.name, setting), set_target(beam.name, target_khz)]
    after = model.edited(parts, steps) else panic("the setting is in range")
    miss = (model.khz(after, beam.name) - target_khz).abs()
    if miss <= beam.tolerance_khz and not model.does_harm(parts, after) {
      found.push((miss, (setting - shifter.shift_khz).abs(), setting))
    }
  }

  (try found.min()).2
}

test "each shifter is proposed at the best setting that a head could approve, if there is one" (
  growths: Growths,
  move: Small,
) {
  parts = model.grow(growths)
  lab = Lab.of(parts)
  for beam in model.endpoints(parts) {
    target_khz = model.khz(parts, beam.name) + move
    proposals = advice_for(lab, beam, target_khz).offers
    for part in parts {
      if part is :shifter(shifter) and can_move(parts, shifter, beam) {
        expect proposals.first_where(one => one.shifter == shifter.name)?.shift_khz
          == best_approvable(parts, shifter, beam, target_khz)
      }
    }
  }
}
