// What proposals and plans have in common. Each is an offer to retune one beam, which begins with
// one knob on its path.
part proofs/keeping_a_promise

import ./edits { Edit, NewTarget }
import ./harm
import ./knob { turned }
import ./lab { Lab, Node }
import ./part { Endpoint, Khz, Name, Part }
import ./retune { Aim }
import ./tuning { Turn }

// The best offer comes first. Each knob that was tried is in one list or the other.
pub data Advice<Offer> { offers: List<Offer>, ruled_out: List<RuledOut> }

pub type Why = between_steps | out_of_range | harms_protected

// Only `harms_protected` comes with a beam.
pub data RuledOut { knob: Name, why: Why, beam: Name? = none }

// An offer's edits end with the beam's target, if that's new.
pub fn add_target(edit steps: List<Edit>, lab: Lab, aim: Aim) {
  :endpoint(beam) = lab.nodes[aim.beam].part else panic("only a beam is retuned")
  if aim.target_khz != beam.target_khz {
    steps.push(:set_target(NewTarget { beam: beam.name, target_khz: aim.target_khz }))
  }
}

// An offer's `also_moves`. `moves` says whether the light at a position would move.
pub fn other_beams(lab: Lab, beam_at: Size, moves: pure fn(Size) -> Bool) -> List<Name> {
  claim every at, node in lab.nodes {
    result.has(node.part.name()) == (at != beam_at and node.part is :endpoint(_) and moves(at))
  }

  claim every name in result {
    any node in lab.nodes { node.part.name() == name }
  }

  var names = List<Name>()
  for at, node in lab.nodes {
    invariant every i, one in lab.nodes {
      names.has(one.part.name())
        == (i < at and i != beam_at and one.part is :endpoint(_) and moves(i))
    }

    if at != beam_at and moves(at) and node.part is :endpoint(other) { names.push(other.name) }
  }

  names
}
