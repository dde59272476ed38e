// Tries each knob on a beam's path as the lead of a retune, and words the answers for a student.
part proofs/following_a_plan

import json { Json }
import ./edits { Edit, NewOffset, NewShift }
import ./knob { Knob }
import ./lab { Lab, Node, goes_through }
import ./offer {
  Advice, Promise, RuledOut, carry_out, delivers, is_called_for, is_knob_on_path, mentions,
}
import ./part { Khz, Name, Part }
import ./retune { Aim, khz_if }
import ./tuning { Turn }

pub data Plan {
  lead: Name,
  frequency_khz: Int,  // Where the beam would be.
  miss_khz: Int,       // How far that is above its target.
  also_moves: List<Name>,
  edits: List<Edit>,  // These can be previewed, or asked for as a change, as they are.
}

pub Plan is Json

type Outcome = planned(Plan) | ruled_out(RuledOut)

spec fn is_sound(plan: Plan, lab: Lab, aim: Aim) -> Bool {
  any lead_at in 0..lab.nodes.size { is_sound_for(plan, lab, lead_at, aim) }
}

spec fn is_sound_for(plan: Plan, lab: Lab, lead_at: Int, aim: Aim) -> Bool {
  is_knob_on_path(lab, lead_at, aim, plan.lead)
    and plan.edits.first() is some(first)
    and first.subject() == plan.lead
    and keeps_its_promise(plan, lab, lead_at, aim)
}

spec fn is_true(one: RuledOut, lab: Lab, aim: Aim) -> Bool {
  any lead_at in 0..lab.nodes.size { one.explains(lab, lead_at, aim) }
}

spec fn answer_for(plans: [Plan], ruled_out: [RuledOut], lead: Str) -> Bool {
  (any plan in plans { plan.lead == lead }) or any one in ruled_out { one.knob == lead }
}

spec fn rank(plan: Plan) -> (Int, Int, Int) {
  (plan.also_moves.size, plan.miss_khz.abs(), plan.edits.size)
}

// The first plan moves the fewest other beams. After that come the smallest miss, the fewest edits
// and the lead that's nearest the beam.
pub fn advise(lab: Lab, aim: Aim) -> Advice<Plan> {
  claim every plan in result.offers { is_sound(plan, lab, aim) }
  claim every one in result.ruled_out { is_true(one, lab, aim) }
  claim every i in 1..result.offers.size { rank(result.offers[i - 1]) <= rank(result.offers[i]) }

  // No knob on the beam's path is left out.
  claim every at, node in lab.nodes {
    if is_knob_on_path(lab, at, aim, node.part.name()) {
      answer_for(result.offers, result.ruled_out, node.part.name())
    }
  }

  may_help = tuning.helpers(lab, aim.beam)
  var plans = List<Plan>(), ruled_out = List<RuledOut>()
  path = lab.path_to(aim.beam).reversed()
  for done, at in path {
    invariant every tried in path[..done] {
      if Knob.of(lab.nodes[tried].part) is not none {
        answer_for(plans, ruled_out, lab.nodes[tried].part.name())
      }
    }

    if Knob.of(lab.nodes[at].part) is none { continue }
    match take try_lead(lab, at, aim, may_help) {
      :planned(plan) => plans.push(plan)
      :ruled_out(one) => ruled_out.push(one)
    }
  }

  prove every at in 0..lab.nodes.size {
    if goes_through(lab.nodes, aim.beam, at) { path.has(at) }
  }

  prove every at, node in lab.nodes {
    if is_knob_on_path(lab, at, aim, node.part.name()) {
      answer_for(plans, ruled_out, node.part.name())
    }
  }

  // The sort is stable, so plans that are otherwise equal stay in order of nearness.
  plans.sort_by(plan => (plan.also_moves.size, plan.miss_khz.abs(), plan.edits.size))

  Advice { offers: plans, ruled_out }
}

fn try_lead(lab: Lab, lead_at: Size, aim: Aim, may_help: [Bool]) -> Outcome {
  proved require goes_through(lab.nodes, aim.beam, lead_at)
  proved require may_help.size == lab.nodes.size and tuning.has_no_helper(lab, may_help, aim.beam)
  claim if result is :planned(plan) { is_sound_for(plan, lab, lead_at, aim) }
  claim if result is :ruled_out(one) { one.explains(lab, lead_at, aim) }

  knob = Knob.of(lab.nodes[lead_at].part) else panic("only a knob leads")
  lead = lab.nodes[lead_at].part.name()
  alone = retune.judge(lab, lead_at, aim)
  if alone is :between_steps {
    return :ruled_out(RuledOut { knob: lead, why: :between_steps })
  }

  if alone is :out_of_range {
    return :ruled_out(RuledOut { knob: lead, why: :out_of_range })
  }

  closest = knob.closest(aim.target_khz - lab.nodes[aim.beam].khz)

  // The beam moves just as the lead does, so the closest setting does the job if any does.
  proof retune.moves_together(lab, lead_at, aim.beam)
  prove retune.does_the_job(lab, lead_at, aim, closest)
  turns = tuning.turn(lab, lead_at, closest, may_help)
  harmed = tuning.first_harmed(lab, turns, aim.beam)
    else return :planned(describe(lab, lead_at, aim, turns))

  if alone is :set_to(setting) {
    lone_turns = tuning.lead_alone(lab, lead_at, setting)
    prove every at, node in lab.nodes {
      at == aim.beam or not tuning.is_harmed(node, lone_turns[at])
    } by {
      retune.moves_together(lab, lead_at, at)
    }

    return :planned(describe(lab, lead_at, aim, lone_turns))
  }

  :ruled_out(RuledOut { knob: lead, why: :harms_protected, beam: lab.nodes[harmed].part.name() })
}

// The tuning does the job, harms no beam, and moves nothing farther than its lead would alone.
spec fn is_fit_to_offer(lab: Lab, lead_at: Int, aim: Aim, turns: [Turn]) -> Bool {
  offer.is_safe_retune(lab, aim, turns)
    and turns.get(lead_at)?.setting is some(setting)
    and every at, turn in turns {
      turn.moved_khz.abs() <= tuning.lone_move(lab, lead_at, setting, at).abs()
    }
}

spec fn describes(plan: Plan, lab: Lab, lead_at: Int, aim: Aim, turns: [Turn]) -> Bool {
  offer.states_tuning(plan.promise(), lab, aim, turns)
    and turns.get(lead_at)?.setting is some(setting)
    and setting == lead_setting(plan)
}

fn describe(lab: Lab, lead_at: Size, aim: Aim, turns: [Turn]) -> Plan {
  proved require is_fit_to_offer(lab, lead_at, aim, turns)
  proved require goes_through(lab.nodes, aim.beam, lead_at)
  claim is_sound_for(result, lab, lead_at, aim)

  frequency_khz = lab.nodes[aim.beam].khz + turns[aim.beam].moved_khz
  plan = Plan {
    lead: lab.nodes[lead_at].part.name(),
    frequency_khz,
    miss_khz: frequency_khz - aim.target_khz,
    also_moves: offer.other_beams(lab, aim.beam, at => turns[at].moved_khz != 0),
    edits: edits_for(lab, lead_at, aim, turns),
  }

  proof offer.tuning_keeps_promise(lab, aim, turns, plan.promise())
  prove every after: Lab {
    if edits.lead_to(lab, plan.edits, after) { leaves_nothing_farther(plan, lab, lead_at, after) }
  } by {
    making_up_never_hurts(lab, lead_at, aim, turns, plan, after)
  }

  plan
}

// The lead's setting comes first, then the other knobs' by name, and last the target if it's new.
fn edits_for(lab: Lab, lead_at: Size, aim: Aim, turns: [Turn]) -> List<Edit> {
  proved require tuning.is_tuning(lab, turns) and turns.get(lead_at)?.setting is not none
  claim carry_out(result, lab, aim, turns)
  claim result.first() is some(first)
    and is_called_for(first, lab.nodes[lead_at].part, lead_at, aim, turns[lead_at])

  var knobs = List<Size>()
  for at, turn in turns {
    invariant every i: Size { knobs.has(i) == (i < at and turns[i].setting is not none) }

    if turn.setting is not none { knobs.push(at) }
  }

  knobs.sort_by(at => (at != lead_at, lab.nodes[at].part.name()[..]))
  var steps = knobs.map(at => {
    setting_edit(lab.nodes[at].part, turns[at].setting else panic("it's turned"))
  })

  prove every i, at in knobs { steps[i].subject() == lab.nodes[at].part.name() }
  prove every at, node in lab.nodes {
    if turns[at].setting is not none { knobs.has(at) and mentions(steps, node.part.name()) }
  }

  offer.add_target(edit steps, lab, aim)
  steps
}

fn setting_edit(knob: Part, setting: Khz) -> Edit {
  if knob is :shifter(shifter) {
    :set_shift(NewShift { shifter: shifter.name, shift_khz: setting })
  } else {
    :set_offset(NewOffset { laser: knob.name(), offset_khz: setting })
  }
}
