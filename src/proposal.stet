// Tries each shifter on a beam's path, and words the answers for a student.
part proofs/following_a_proposal

import json { Json }
import ./edits { Edit, NewShift, NewTarget }
import ./lab { Lab, goes_through }
import ./offer { Advice, Promise, RuledOut, delivers }
import ./part { Endpoint, Name, ShiftKhz }
import ./retune { Aim, is_allowed, keeps_others_in_tolerance, khz_if, miss }
import ./tuning

pub data Proposal {
  shifter: Name,
  shift_khz: ShiftKhz,
  frequency_khz: Int,  // Where the beam would be.
  miss_khz: Int,       // How far that is above its target.
  also_moves: List<Name>,
  edits: List<Edit>,  // These can be previewed, or asked for as a change, as they are.
}

pub Proposal is Json

// The proposal names the shifter at this position, and tells the truth about its setting.
spec fn describes(proposal: Proposal, lab: Lab, at: Int, aim: Aim) -> Bool {
  lab.nodes.get(at)?.part is some(:shifter(shifter))
    and lab.nodes.get(aim.beam)?.part is some(:endpoint(endpoint))
    and proposal.shifter == shifter.name
    and proposal.frequency_khz == khz_if(lab.nodes, aim.beam, at, proposal.shift_khz)
    and proposal.miss_khz == proposal.frequency_khz - aim.target_khz
    and are_just(
      proposal.edits,
      NewShift { shifter: shifter.name, shift_khz: proposal.shift_khz },
      endpoint,
      aim,
    )
    and (every other, node in lab.nodes {
      proposal.also_moves.has(node.part.name())
        == (other != aim.beam
          and node.part is :endpoint(_)
          and khz_if(lab.nodes, other, at, proposal.shift_khz) != node.khz)
    })
    and every name in proposal.also_moves {
      any node in lab.nodes { node.part.name() == name }
    }
}

// The edits set the one shifter, and the beam's target if that's new.
spec fn are_just(edits: [Edit], shift: NewShift, beam: Endpoint, aim: Aim) -> Bool {
  target = NewTarget { beam: beam.name, target_khz: aim.target_khz }
  edits.first() == Edit.set_shift(shift)
    and if aim.target_khz == beam.target_khz {
      edits.size == 1
    } else {
      edits.size == 2 and edits[1] == :set_target(target)
    }
}

spec fn is_sound(proposal: Proposal, lab: Lab, aim: Aim) -> Bool {
  any at in 0..lab.nodes.size { is_sound_for(proposal, lab, at, aim) }
}

spec fn is_sound_for(proposal: Proposal, lab: Lab, at: Int, aim: Aim) -> Bool {
  describes(proposal, lab, at, aim)
    and is_allowed(lab, at, aim, proposal.shift_khz)
    and keeps_others_in_tolerance(lab, at, aim, proposal.shift_khz)
    and is_closest(lab, at, aim, proposal.shift_khz)
}

spec fn is_closest(lab: Lab, at: Int, aim: Aim, setting: Int) -> Bool {
  every other: Int {
    if is_allowed(lab, at, aim, other) { miss(lab, at, aim, setting) <= miss(lab, at, aim, other) }
  }
}

spec fn has_a_setting(lab: Lab, at: Int, aim: Aim) -> Bool {
  lab.nodes.get(at)?.part is some(:shifter(_))
    and any setting: Int { is_allowed(lab, at, aim, setting) }
}

spec fn names(proposals: [Proposal], shifter: Str) -> Bool {
  any proposal in proposals { proposal.shifter == shifter }
}

spec fn rules_out(ruled_out: [RuledOut], shifter: Str) -> Bool {
  any one in ruled_out { one.knob == shifter }
}

// Unlike a plan's, the beam that's named is one that's in the way of the shifter alone.
spec fn is_true(one: RuledOut, lab: Lab, aim: Aim) -> Bool {
  any at, node in lab.nodes {
    node.part is :shifter(_)
      and one.explains(lab, at, aim)
      and if one.why == :harms_protected {
        any other, end in lab.nodes {
          one.beam == end.part.name() and retune.is_in_the_way(lab, at, aim, other)
        }
      }
  }
}

// The first proposal moves the fewest other beams, and of those comes closest to the target.
pub fn advise(lab: Lab, aim: Aim) -> Advice<Proposal> {
  claim every proposal in result.offers { is_sound(proposal, lab, aim) }

  // Every shifter on the beam's path that could do it is proposed.
  claim every at, node in lab.nodes {
    if goes_through(lab.nodes, aim.beam, at) and has_a_setting(lab, at, aim) {
      names(result.offers, node.part.name())
    }
  }

  claim every i in 1..result.offers.size {
    (result.offers[i - 1].also_moves.size, result.offers[i - 1].miss_khz.abs())
      <= (result.offers[i].also_moves.size, result.offers[i].miss_khz.abs())
  }

  // A shifter is only ruled out if it has no setting that would do.
  claim every one in result.ruled_out {
    any at, node in lab.nodes {
      node.part.name() == one.knob and not has_a_setting(lab, at, aim)
    }
  }

  // Every other shifter on the path is ruled out, for a true reason.
  claim every one in result.ruled_out { is_true(one, lab, aim) }
  claim every at, node in lab.nodes {
    if goes_through(lab.nodes, aim.beam, at) and node.part is :shifter(shifter) {
      names(result.offers, shifter.name) or rules_out(result.ruled_out, shifter.name)
    }
  }

  var proposals = List<Proposal>(), ruled_out = List<RuledOut>()
  path = lab.path_to(aim.beam).reversed()
  for done, at in path {
    invariant every tried in path[..done] {
      if has_a_setting(lab, tried, aim) { names(proposals, lab.nodes[tried].part.name()) }
    }

    invariant every tried in path[..done] {
      if lab.nodes[tried].part is :shifter(shifter) {
        names(proposals, shifter.name) or rules_out(ruled_out, shifter.name)
      }
    }

    :shifter(shifter) = lab.nodes[at].part else continue
    match retune.judge(lab, at, aim) {
      :set_to(shift_khz) => proposals.push(describe(lab, at, aim, shift_khz))
      :between_steps => ruled_out.push(RuledOut { knob: shifter.name, why: :between_steps })
      :out_of_range => ruled_out.push(RuledOut { knob: shifter.name, why: :out_of_range })
      :blocked_by(other) => {
        beam = lab.nodes[other].part.name()
        ruled_out.push(RuledOut { knob: shifter.name, why: :harms_protected, beam })
      }
    }
  }

  prove every at in 0..lab.nodes.size {
    if goes_through(lab.nodes, aim.beam, at) { path.has(at) }
  }

  prove every at, node in lab.nodes {
    if goes_through(lab.nodes, aim.beam, at) and node.part is :shifter(shifter) {
      names(proposals, shifter.name) or rules_out(ruled_out, shifter.name)
    }
  }

  proposals.sort_by(proposal => (proposal.also_moves.size, proposal.miss_khz.abs()))

  Advice { offers: proposals, ruled_out }
}

fn describe(lab: Lab, shifter_at: Size, aim: Aim, shift_khz: ShiftKhz) -> Proposal {
  proved require goes_through(lab.nodes, aim.beam, shifter_at)
  claim result.shift_khz == shift_khz and describes(result, lab, shifter_at, aim)

  :shifter(shifter) = lab.nodes[shifter_at].part else panic("only a shifter is proposed")
  proof retune.moves_together(lab, shifter_at, aim.beam)
  move_khz = (shift_khz - shifter.shift_khz) * shifter.passes
  frequency_khz = lab.nodes[aim.beam].khz + move_khz

  prove every at, node in lab.nodes {
    (khz_if(lab.nodes, at, shifter_at, shift_khz) != node.khz)
      == (move_khz != 0 and goes_through(lab.nodes, at, shifter_at))
  } by {
    retune.moves_together(lab, shifter_at, at)
  }

  var edits: List<Edit> = [:set_shift(NewShift { shifter: shifter.name, shift_khz })]
  offer.add_target(edit edits, lab, aim)

  var also_moves = List<Name>()
  if move_khz != 0 {
    is_behind = lab.behind(shifter_at)
    also_moves = offer.other_beams(lab, aim.beam, at => is_behind[at])
  }

  Proposal {
    shifter: shifter.name,
    shift_khz,
    frequency_khz,
    miss_khz: frequency_khz - aim.target_khz,
    also_moves,
    edits,
  }
}
