// Turns one knob, the lead, and has the knobs behind it make up for the move.
import ./knob { Knob }
import ./lab { Lab }
import ./part { Khz }

// What becomes of one part. A tuning is a list of these, in the order of the lab's parts.
pub data Turn {
  setting: Khz?,   // The lead has one, and so does each other knob that changes.
  moved_khz: Int,  // How far the light that leaves the part, or reaches an endpoint, moves.
}

// Says of each part whether it may make up for a lead: it's off this beam's path, and has some beam
// behind it.
pub fn helpers(lab: Lab, beam_at: Size) -> List<Bool> {
  var may_help = List.filled(lab.nodes.size, false)
  for at, node in lab.nodes {
    if node.part is not :endpoint(_) { continue }
    for step in lab.path_to(at) { may_help[step] = true }
  }

  for step in lab.path_to(beam_at) { may_help[step] = false }

  may_help
}

// Each part comes after its source, so this works outward from the lead, and a helper is left with
// what those before it couldn't take back. One that isn't behind the lead has nothing to take back.
pub fn turn(lab: Lab, lead_at: Size, lead_setting: Khz, may_help: [Bool]) -> List<Turn> {
  var turns = List<Turn>()
  for at, node in lab.nodes {
    drift_khz = if node.upstream is some(up) { turns[up].moved_khz } else { 0 }
    var next = Turn { setting: none, moved_khz: drift_khz }
    if (at == lead_at or may_help[at]) and Knob.of(node.part) is some(knob) {
      setting = if at == lead_at { lead_setting } else { knob.closest(-drift_khz) }
      if at == lead_at or setting != knob.setting {
        next = Turn { setting, moved_khz: drift_khz + knob.move_at(setting) }
      }
    }

    turns.push(next)
  }

  turns
}

pub fn lead_alone(lab: Lab, lead_at: Size, setting: Khz) -> List<Turn> {
  turn(lab, lead_at, setting, List.filled(lab.nodes.size, false))
}

// The position of a protected beam, other than this one, that would move and end out of tolerance.
pub fn first_harmed(lab: Lab, turns: [Turn], beam_at: Size) -> Size? {
  for at, node in lab.nodes {
    :endpoint(other) = node.part else continue
    moved_khz = turns[at].moved_khz
    if at != beam_at
        and other.protected
        and moved_khz != 0
        and not other.tolerates(node.khz + moved_khz) {
      return at
    }
  }

  none
}
