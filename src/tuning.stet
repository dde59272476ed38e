// Turns one knob, the lead, and has the knobs behind it make up for the move.
import ./knob { Knob }
import ./lab { Lab, Node, goes_through }
import ./part { Khz }
import ./retune { knob_in }

// What becomes of one part. A tuning is a list of these, in the order of the lab's parts.
pub data Turn {
  setting: Khz?,   // The lead has one, and so does each other knob that changes.
  moved_khz: Int,  // How far the light that leaves the part, or reaches an endpoint, moves.
}

// How far the light that comes to a part has moved.
pub spec fn drift(turns: [Turn], node: Node) -> Int {
  if node.upstream is some(up) and up < turns.size { turns[up].moved_khz } else { 0 }
}

// Only knobs are set, each within its range, and the moves add up along every path.
pub spec fn is_tuning(lab: Lab, turns: [Turn]) -> Bool {
  turns.size == lab.nodes.size
    and every at, node in lab.nodes { adds_up(node, turns[at], drift(turns, node)) }
}

spec fn adds_up(node: Node, turn: Turn, drift_khz: Int) -> Bool {
  setting = turn.setting else return turn.moved_khz == drift_khz
  Knob.of(node.part) is some(knob)
    and knob.min_khz <= setting <= knob.max_khz
    and turn.moved_khz == drift_khz + knob.passes * (setting - knob.setting)
}

// A helper takes back all that it can, and only has a setting if it changes. No other part has one.
spec fn makes_up(node: Node, turn: Turn, drift_khz: Int, is_helper: Bool) -> Bool {
  if is_helper and Knob.of(node.part) is some(knob) {
    turn.setting != knob.setting and knob.is_closest(turn.setting else knob.setting, -drift_khz)
  } else {
    turn.setting is none
  }
}

// How far the part at `at` would move if only the lead were turned.
pub spec fn lone_move(lab: Lab, lead_at: Int, setting: Int, at: Int) -> Int {
  if goes_through(lab.nodes, at, lead_at) and knob_in(lab, lead_at) is some(knob) {
    knob.passes * (setting - knob.setting)
  } else {
    0
  }
}

// The tuning that turns only the lead.
pub spec fn lone_turns(lab: Lab, lead_at: Int, setting: Khz) -> [Turn] {
  range_list(0, lab.nodes.size).map(at => Turn {
    setting: if at == lead_at { setting } else { none },
    moved_khz: lone_move(lab, lead_at, setting, at),
  })
}

// It moves each part to `khz_if`, which a knob's settings are judged by.
pub proof fn lone_turns_add_up(lab: Lab, lead_at: Int, setting: Khz) {
  require knob_in(lab, lead_at) is some(knob) and knob.min_khz <= setting <= knob.max_khz
  claim is_tuning(lab, lone_turns(lab, lead_at, setting))
  claim every at, node in lab.nodes {
    retune.khz_if(lab.nodes, at, lead_at, setting)
      == node.khz + lone_move(lab, lead_at, setting, at)
  } by {
    retune.moves_together(lab, lead_at, at)
  }

  turns = lone_turns(lab, lead_at, setting)
  prove every at, node in lab.nodes { adds_up(node, turns[at], drift(turns, node)) } by {
    retune.only_looks_upstream(lab.nodes, node.upstream else 0, lead_at)
  }
}

pub spec fn has_no_helper(lab: Lab, may_help: [Bool], at: Int) -> Bool {
  every step, is_helper in may_help { not (is_helper and goes_through(lab.nodes, at, step)) }
}

spec fn feeds_a_beam(lab: Lab, at: Int, among: Int) -> Bool {
  any end, node in lab.nodes {
    end < among and node.part is :endpoint(_) and goes_through(lab.nodes, end, at)
  }
}

// Says of each part whether it may make up for a lead: it's off this beam's path, and has some beam
// behind it.
pub fn helpers(lab: Lab, beam_at: Size) -> List<Bool> {
  claim result.size == lab.nodes.size
  claim every at, is_helper in result {
    is_helper
      == (feeds_a_beam(lab, at, among: lab.nodes.size) and not goes_through(lab.nodes, beam_at, at))
  }

  var may_help = List.filled(lab.nodes.size, false)
  for at, node in lab.nodes {
    invariant every i, flag in may_help { flag == feeds_a_beam(lab, i, among: at) }

    if node.part is not :endpoint(_) { continue }
    path = lab.path_to(at)
    for done, step in path {
      invariant every i, flag in may_help {
        flag == (feeds_a_beam(lab, i, among: at) or path[..done].has(i))
      }

      may_help[step] = true
    }
  }

  own_path = lab.path_to(beam_at)
  for done, step in own_path {
    invariant every i, flag in may_help {
      flag == (feeds_a_beam(lab, i, among: lab.nodes.size) and not own_path[..done].has(i))
    }

    may_help[step] = false
  }

  prove every i in 0..lab.nodes.size { own_path.has(i) == goes_through(lab.nodes, beam_at, i) }

  may_help
}

// Each part comes after its source, so this works outward from the lead, and a helper is left with
// what those before it couldn't take back. One that isn't behind the lead has nothing to take back.
pub fn turn(lab: Lab, lead_at: Size, lead_setting: Khz, may_help: [Bool]) -> List<Turn> {
  proved require may_help.size == lab.nodes.size
  proved require knob_in(lab, lead_at) is some(knob)
    and knob.min_khz <= lead_setting <= knob.max_khz
  claim is_tuning(lab, result) and result[lead_at].setting == lead_setting
  claim every at, node in lab.nodes {
    at == lead_at or makes_up(node, result[at], drift(result, node), may_help[at])
  }

  // Making up never leaves anything farther from where it was than the lead alone would.
  claim every at, one in result {
    one.moved_khz.abs() <= lone_move(lab, lead_at, lead_setting, at).abs()
  }

  claim every at, one in result {
    if has_no_helper(lab, may_help, at) {
      one.moved_khz == lone_move(lab, lead_at, lead_setting, at)
    }
  }

  var turns = List<Turn>()
  for at, node in lab.nodes {
    invariant turns.size == at
    invariant every i, one in turns {
      if i == lead_at {
        one.setting == lead_setting
      } else {
        makes_up(lab.nodes[i], one, drift(turns, lab.nodes[i]), may_help[i])
      }
    }

    proof retune.only_looks_upstream(lab.nodes, node.upstream else 0, lead_at)
    prove if has_no_helper(lab, may_help, at) {
      not may_help[at] and if node.upstream is some(up) { has_no_helper(lab, may_help, up) }
    }

    drift_khz = if node.upstream is some(up) { turns[up].moved_khz } else { 0 }
    var next = Turn { setting: none, moved_khz: drift_khz }
    if (at == lead_at or may_help[at]) and Knob.of(node.part) is some(knob) {
      setting = if at == lead_at { lead_setting } else { knob.closest(-drift_khz) }
      if at == lead_at or setting != knob.setting {
        next = Turn { setting, moved_khz: drift_khz + knob.move_at(setting) }
      }
    }

    turns.push(next)
  }

  turns
}

pub fn lead_alone(lab: Lab, lead_at: Size, setting: Khz) -> List<Turn> {
  proved require knob_in(lab, lead_at) is some(knob) and knob.min_khz <= setting <= knob.max_khz
  claim is_tuning(lab, result) and result[lead_at].setting == setting
  claim every at, one in result { one.moved_khz == lone_move(lab, lead_at, setting, at) }

  turn(lab, lead_at, setting, List.filled(lab.nodes.size, false))
}

// It's a protected beam that would move, and end out of tolerance.
pub spec fn is_harmed(node: Node, turn: Turn) -> Bool {
  node.part is :endpoint(beam)
    and beam.protected
    and turn.moved_khz != 0
    and (node.khz + turn.moved_khz - beam.target_khz).abs() > beam.tolerance_khz
}

// The position of a beam that would be harmed. The one at `beam_at` is getting a new target.
pub fn first_harmed(lab: Lab, turns: [Turn], beam_at: Size) -> Size? {
  proved require turns.size == lab.nodes.size
  claim match result {
    some(at) => at < turns.size and at != beam_at and is_harmed(lab.nodes[at], turns[at])
    none => every at, node in lab.nodes { at == beam_at or not is_harmed(node, turns[at]) }
  }

  for at, node in lab.nodes {
    :endpoint(other) = node.part else continue
    moved_khz = turns[at].moved_khz
    if at != beam_at
        and other.protected
        and moved_khz != 0
        and not other.tolerates(node.khz + moved_khz) {
      return at
    }
  }

  none
}
