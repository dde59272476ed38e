// Tries each knob on a beam's path as the lead of a retune, and words the answers for a student.
import json { Json }
import ./edits { Edit, NewOffset, NewShift, NewTarget }
import ./knob { Knob }
import ./lab { Lab, goes_through }
import ./part { Khz, Name, Part }
import ./proposal { Why }
import ./retune { Aim }
import ./tuning { Turn }

pub data Advice { plans: List<Plan>, ruled_out: List<RuledOut> }

pub data Plan {
  lead: Name,
  frequency_khz: Int,  // Where the beam would be.
  miss_khz: Int,       // How far that is above its target.
  also_moves: List<Name>,
  edits: List<Edit>,  // These can be previewed, or asked for as a change, as they are.
}

pub Plan is Json

pub data RuledOut { lead: Name, why: Why, beam: Name? = none }
pub RuledOut is Json

type Outcome = planned(Plan) | ruled_out(RuledOut)

// The first plan moves the fewest other beams. After that come the smallest miss, the fewest edits
// and the lead that's nearest the beam.
pub fn advise(lab: Lab, aim: Aim) -> Advice {
  may_help = tuning.helpers(lab, aim.beam)
  var plans = List<Plan>(), ruled_out = List<RuledOut>()
  for at in lab.path_to(aim.beam).reversed() {
    if Knob.of(lab.nodes[at].part) is none { continue }
    match take try_lead(lab, at, aim, may_help) {
      :planned(plan) => plans.push(plan)
      :ruled_out(one) => ruled_out.push(one)
    }
  }

  // The sort is stable, so plans that are otherwise equal stay in order of nearness.
  plans.sort_by(plan => (plan.also_moves.size, plan.miss_khz.abs(), plan.edits.size))

  Advice { plans, ruled_out }
}

fn try_lead(lab: Lab, lead_at: Size, aim: Aim, may_help: [Bool]) -> Outcome {
  proved require goes_through(lab.nodes, aim.beam, lead_at)
  proved require may_help.size == lab.nodes.size

  knob = Knob.of(lab.nodes[lead_at].part) else panic("only a knob leads")
  lead = lab.nodes[lead_at].part.name()
  alone = retune.judge(lab, lead_at, aim)
  if alone is :between_steps { return :ruled_out(RuledOut { lead, why: :between_steps }) }
  if alone is :out_of_range { return :ruled_out(RuledOut { lead, why: :out_of_range }) }

  closest = knob.closest(aim.target_khz - lab.nodes[aim.beam].khz)
  turns = tuning.turn(lab, lead_at, closest, may_help)
  harmed = tuning.first_harmed(lab, turns, aim.beam)
    else return :planned(describe(lab, lead_at, aim, turns))

  if alone is :set_to(setting) {
    return :planned(describe(lab, lead_at, aim, tuning.lead_alone(lab, lead_at, setting)))
  }

  :ruled_out(RuledOut { lead, why: :harms_protected, beam: lab.nodes[harmed].part.name() })
}

fn describe(lab: Lab, lead_at: Size, aim: Aim, turns: [Turn]) -> Plan {
  frequency_khz = lab.nodes[aim.beam].khz + turns[aim.beam].moved_khz
  Plan {
    lead: lab.nodes[lead_at].part.name(),
    frequency_khz,
    miss_khz: frequency_khz - aim.target_khz,
    also_moves: other_beams_moved(lab, turns, aim.beam),
    edits: edits_for(lab, lead_at, aim, turns),
  }
}

fn other_beams_moved(lab: Lab, turns: [Turn], beam_at: Size) -> List<Name> {
  var names = List<Name>()
  for at, node in lab.nodes {
    if at != beam_at and turns[at].moved_khz != 0 and node.part is :endpoint(other) {
      names.push(other.name)
    }
  }

  names
}

// The lead's setting comes first, then the other knobs' by name, and last the target if it's new.
fn edits_for(lab: Lab, lead_at: Size, aim: Aim, turns: [Turn]) -> List<Edit> {
  var turned = List<Size>()
  for at, turn in turns {
    if turn.setting is not none { turned.push(at) }
  }

  turned.sort_by(at => (at != lead_at, lab.nodes[at].part.name()[..]))
  var steps = turned.map(at => {
    setting_edit(lab.nodes[at].part, turns[at].setting else panic("it's turned"))
  })

  :endpoint(beam) = lab.nodes[aim.beam].part else panic("only a beam is retuned")
  if aim.target_khz != beam.target_khz {
    steps.push(:set_target(NewTarget { beam: beam.name, target_khz: aim.target_khz }))
  }

  steps
}

fn setting_edit(knob: Part, setting: Khz) -> Edit {
  if knob is :shifter(shifter) {
    :set_shift(NewShift { shifter: shifter.name, shift_khz: setting })
  } else {
    :set_offset(NewOffset { laser: knob.name(), offset_khz: setting })
  }
}
