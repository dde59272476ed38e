// Tries each shifter on a beam's path, and words the answers for a student.
import json { Json }
import ./edits { Edit, NewShift, NewTarget }
import ./lab { Lab }
import ./part { Name, ShiftKhz }
import ./retune { Aim }

pub data Advice { proposals: List<Proposal>, ruled_out: List<RuledOut> }

pub data Proposal {
  shifter: Name,
  shift_khz: ShiftKhz,
  frequency_khz: Int,  // Where the beam would be.
  miss_khz: Int,       // How far that is above its target.
  also_moves: List<Name>,
  edits: List<Edit>,  // These can be previewed, or asked for as a change, as they are.
}

pub Proposal is Json

pub type Why = between_steps | out_of_range | harms_protected
pub data RuledOut { shifter: Name, why: Why, beam: Name? = none }
pub RuledOut is Json

// The first proposal moves the fewest other beams, and of those comes closest to the target.
pub fn advise(lab: Lab, aim: Aim) -> Advice {
  var proposals = List<Proposal>(), ruled_out = List<RuledOut>()
  for at in lab.path_to(aim.beam).reversed() {
    :shifter(shifter) = lab.nodes[at].part else continue
    match retune.judge(lab, at, aim) {
      :set_to(shift_khz) => proposals.push(describe(lab, at, aim, shift_khz))
      :between_steps => ruled_out.push(RuledOut { shifter: shifter.name, why: :between_steps })
      :out_of_range => ruled_out.push(RuledOut { shifter: shifter.name, why: :out_of_range })
      :blocked_by(other) => {
        beam = lab.nodes[other].part.name()
        ruled_out.push(RuledOut { shifter: shifter.name, why: :harms_protected, beam })
      }
    }
  }

  proposals.sort_by(proposal => (proposal.also_moves.size, proposal.miss_khz.abs()))
  Advice { proposals, ruled_out }
}

fn describe(lab: Lab, shifter_at: Size, aim: Aim, shift_khz: ShiftKhz) -> Proposal {
  :shifter(shifter) = lab.nodes[shifter_at].part else panic("only a shifter is proposed")
  :endpoint(endpoint) = lab.nodes[aim.beam].part else panic("only a beam is retuned")
  move_khz = (shift_khz - shifter.shift_khz) * shifter.passes
  frequency_khz = lab.nodes[aim.beam].khz + move_khz

  var edits: List<Edit> = [:set_shift(NewShift { shifter: shifter.name, shift_khz })]
  if aim.target_khz != endpoint.target_khz {
    edits.push(:set_target(NewTarget { beam: endpoint.name, target_khz: aim.target_khz }))
  }

  Proposal {
    shifter: shifter.name,
    shift_khz,
    frequency_khz,
    miss_khz: frequency_khz - aim.target_khz,
    also_moves: if move_khz == 0 { [] } else { other_beams_behind(lab, shifter_at, aim.beam) },
    edits,
  }
}

fn other_beams_behind(lab: Lab, shifter_at: Size, beam_at: Size) -> List<Name> {
  is_behind = lab.behind(shifter_at)
  var names = List<Name>()
  for at, node in lab.nodes {
    if at != beam_at and is_behind[at] and node.part is :endpoint(other) { names.push(other.name) }
  }

  names
}
