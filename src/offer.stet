// What proposals and plans have in common. Each is an offer to retune one beam, which begins with
// one knob on its path.
part proofs/keeping_a_promise

import ./edits { Edit, NewTarget }
import ./harm
import ./knob { Knob, turned }
import ./lab { Lab, Node, goes_through }
import ./part { Endpoint, Khz, Name, Part }
import ./retune { Aim }
import ./tuning { Turn }

// The best offer comes first. Each knob that was tried is in one list or the other.
pub data Advice<Offer> { offers: List<Offer>, ruled_out: List<RuledOut> }

pub type Why = between_steps | out_of_range | harms_protected

// Only `harms_protected` comes with a beam.
pub data RuledOut { knob: Name, why: Why, beam: Name? = none }

pub spec fn is_knob_on_path(lab: Lab, at: Int, aim: Aim, name: Str) -> Bool {
  lab.nodes.get(at) is some(node)
    and node.part.name() == name
    and Knob.of(node.part) is not none
    and goes_through(lab.nodes, aim.beam, at)
}

// It names the knob at this position, which has no setting of its own that's allowed, and the
// reason that it gives is true. Its `beam` is only said here to be another protected one.
pub spec fn RuledOut.explains(self, lab: Lab, knob_at: Int, aim: Aim) -> Bool {
  comes_near = retune.can_come_near(lab, knob_at, aim)
  reaches = any setting: Int { retune.does_the_job(lab, knob_at, aim, setting) }
  is_knob_on_path(lab, knob_at, aim, @knob)
    and (every setting: Int { not retune.is_allowed(lab, knob_at, aim, setting) })
    and match @why {
      :between_steps => @beam is none and not comes_near
      :out_of_range => @beam is none and comes_near and not reaches
      :harms_protected => reaches and any at, node in lab.nodes {
        at != aim.beam and node.part is :endpoint(other) and other.protected and @beam == other.name
      }
    }
}

// An offer's edits end with the beam's target, if that's new.
pub fn add_target(edit steps: List<Edit>, lab: Lab, aim: Aim) {
  :endpoint(beam) = lab.nodes[aim.beam].part else panic("only a beam is retuned")
  if aim.target_khz != beam.target_khz {
    steps.push(:set_target(NewTarget { beam: beam.name, target_khz: aim.target_khz }))
  }
}

// An offer's `also_moves`. `moves` says whether the light at a position would move.
pub fn other_beams(lab: Lab, beam_at: Size, moves: pure fn(Size) -> Bool) -> List<Name> {
  claim every at, node in lab.nodes {
    result.has(node.part.name()) == (at != beam_at and node.part is :endpoint(_) and moves(at))
  }

  claim every name in result {
    any node in lab.nodes { node.part.name() == name }
  }

  var names = List<Name>()
  for at, node in lab.nodes {
    invariant every i, one in lab.nodes {
      names.has(one.part.name())
        == (i < at and i != beam_at and one.part is :endpoint(_) and moves(i))
    }

    if at != beam_at and moves(at) and node.part is :endpoint(other) { names.push(other.name) }
  }

  names
}
