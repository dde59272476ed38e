// Why an offer's edits, once applied, give the lab that it promised. It's shown for any tuning, and
// a proposal is a tuning that turns one knob.
part of offer

// What a proposal and a plan both state.
pub data Promise { frequency_khz: Int, miss_khz: Int, also_moves: List<Name>, edits: List<Edit> }

// The edits can be applied, and the lab that they lead to is the one that was promised.
pub spec fn is_kept(promise: Promise, lab: Lab, aim: Aim) -> Bool {
  edits.each_suits(lab, promise.edits)
    and edits.leave_wired_like(lab, promise.edits, lab)
    and every after: Lab {
      if edits.lead_to(lab, promise.edits, after) { delivers(promise, lab, aim, after) }
    }
}

// The beam is where it was said to be, and within tolerance of its new target. Just the beams that
// were named have moved with it, and no protected beam is harmed, so a head may approve it.
pub spec fn delivers(promise: Promise, lab: Lab, aim: Aim, after: Lab) -> Bool {
  harm.keeps_protected_beams(lab, after) and every at, was in lab.nodes {
    any now in after.nodes {
      now.part.name() == was.part.name() and is_as_promised(promise, aim, at, was, now)
    }
  }
}

spec fn is_as_promised(promise: Promise, aim: Aim, at: Int, was: Node, now: Node) -> Bool {
  :endpoint(first) = was.part else return true
  :endpoint(second) = now.part else return false
  if at == aim.beam {
    second == Endpoint { ..first, target_khz: aim.target_khz }
      and now.khz == promise.frequency_khz
      and now.khz - aim.target_khz == promise.miss_khz
      and promise.miss_khz.abs() <= first.tolerance_khz
  } else {
    second == first and (now.khz != was.khz) == promise.also_moves.has(first.name)
  }
}

// The tuning puts the beam within tolerance of its new target, and harms no other.
pub spec fn is_safe_retune(lab: Lab, aim: Aim, turns: [Turn]) -> Bool {
  tuning.is_tuning(lab, turns)
    and lab.nodes.get(aim.beam) is some(mine)
    and mine.part is :endpoint(beam)
    and (mine.khz + turns[aim.beam].moved_khz - aim.target_khz).abs() <= beam.tolerance_khz
    and every at, node in lab.nodes { at == aim.beam or not tuning.is_harmed(node, turns[at]) }
}

pub spec fn states_tuning(promise: Promise, lab: Lab, aim: Aim, turns: [Turn]) -> Bool {
  carry_out(promise.edits, lab, aim, turns)
    and aim.beam < turns.size
    and promise.frequency_khz == lab.nodes[aim.beam].khz + turns[aim.beam].moved_khz
    and promise.miss_khz == promise.frequency_khz - aim.target_khz
    and are_moved(promise.also_moves, lab, turns, aim.beam)
}

spec fn are_moved(names: [Name], lab: Lab, turns: [Turn], beam_at: Int) -> Bool {
  turns.size == lab.nodes.size and every at, node in lab.nodes {
    names.has(node.part.name())
      == (at != beam_at and node.part is :endpoint(_) and turns[at].moved_khz != 0)
  }
}

pub proof fn tuning_keeps_promise(lab: Lab, aim: Aim, turns: [Turn], promise: Promise) {
  require is_safe_retune(lab, aim, turns), states_tuning(promise, lab, aim, turns)
  claim is_kept(promise, lab, aim)

  edits_give_tuned_parts(lab, aim, turns, promise.edits)
  prove every after: Lab {
    if edits.lead_to(lab, promise.edits, after) { delivers(promise, lab, aim, after) }
  } by {
    edited_lab_delivers(lab, aim, turns, promise, after)
  }
}

proof fn edited_lab_delivers(lab: Lab, aim: Aim, turns: [Turn], promise: Promise, after: Lab) {
  require is_safe_retune(lab, aim, turns), states_tuning(promise, lab, aim, turns)
  require edits.lead_to(lab, promise.edits, after)
  claim delivers(promise, lab, aim, after)

  edits_give_tuned_parts(lab, aim, turns, promise.edits)
  prove has_tuned_parts(after, lab, aim, turns)
  prove every at, was in lab.nodes {
    every now in after.nodes {
      if now.part.name() == was.part.name() {
        is_as_promised(promise, aim, at, was, now) and harm.is_spared(was, now)
      }
    }
  } by {
    has_foretold_khz(after, lab, aim, turns, at)
  }
}

// The converse, for one knob: if a setting does the job, and a head could approve the lab that it
// leads to, then it's allowed. So its knob is never ruled out, and no proposal misses by more.
pub proof fn approvable_setting_is_allowed(
  lab: Lab,
  knob_at: Int,
  aim: Aim,
  setting: Khz,
  after: Lab,
) {
  require retune.does_the_job(lab, knob_at, aim, setting)
  require has_tuned_parts(after, lab, aim, tuning.lone_turns(lab, knob_at, setting))
  require harm.keeps_protected_beams(lab, after)
  claim retune.is_allowed(lab, knob_at, aim, setting)

  tuning.lone_turns_add_up(lab, knob_at, setting)
  if retune.knob_in(lab, knob_at) is some(knob) and setting != knob.setting {
    prove every at in 0..lab.nodes.size {
      at == aim.beam or retune.spares(lab, knob_at, setting, at)
    } by {
      has_foretold_khz(after, lab, aim, tuning.lone_turns(lab, knob_at, setting), at)
    }
  }
}

// ## From a tuning to its edits, and on to the edited lab

// The edit gives the part at `at` its setting, or its new target.
pub spec fn is_called_for(step: Edit, part: Part, at: Int, aim: Aim, turn: Turn) -> Bool {
  step.subject() == part.name() and match step {
    :set_shift(new) => part is :shifter(_) and turn.setting is some(it) and it == new.shift_khz
    :set_offset(new) => part is :tied_laser(_) and turn.setting == new.offset_khz
    :set_target(new) => part is :endpoint(_) and at == aim.beam and new.target_khz == aim.target_khz
    :add(_) | :replace(_) | :remove(_) => false
  }
}

spec fn are_called_for(steps: [Edit], lab: Lab, aim: Aim, turns: [Turn]) -> Bool {
  turns.size == lab.nodes.size and every step in steps {
    any at, node in lab.nodes { is_called_for(step, node.part, at, aim, turns[at]) }
  }
}

// Each edit is called for, and no part that has to change lacks one.
pub spec fn carry_out(steps: [Edit], lab: Lab, aim: Aim, turns: [Turn]) -> Bool {
  are_called_for(steps, lab, aim, turns) and every at, node in lab.nodes {
    mentions(steps, node.part.name()) or tuned(node.part, at, aim, turns[at]) == node.part
  }
}

// What a tuning, and the new target, make of the part at `at`.
pub spec fn tuned(part: Part, at: Int, aim: Aim, turn: Turn) -> Part {
  if turn.setting is some(setting) { return turned(part, setting) }
  if at == aim.beam and part is :endpoint(it) {
    :endpoint(Endpoint { ..it, target_khz: aim.target_khz })
  } else {
    part
  }
}

pub spec fn mentions(steps: [Edit], name: Name) -> Bool {
  any step in steps { step.subject() == name }
}

proof fn edits_fit(lab: Lab, aim: Aim, turns: [Turn], steps: [Edit]) {
  require tuning.is_tuning(lab, turns), are_called_for(steps, lab, aim, turns)
  claim edits.each_suits(lab, steps)
  claim every at, node in lab.nodes {
    edits.part_after(lab, steps, node.part.name())
      == if mentions(steps, node.part.name()) {
        tuned(node.part, at, aim, turns[at])
      } else {
        node.part
      }
  }

  claim every name: Name {
    if lab.part_named(name) is none { edits.part_after(lab, steps, name) is none }
  }

  decreases steps.size

  if steps.size > 0 { edits_fit(lab, aim, turns, steps[..steps.size - 1]) }
}

pub proof fn edits_give_tuned_parts(lab: Lab, aim: Aim, turns: [Turn], steps: [Edit]) {
  require tuning.is_tuning(lab, turns), carry_out(steps, lab, aim, turns)
  claim edits.each_suits(lab, steps) and edits.leave_wired_like(lab, steps, lab)
  claim every at, node in lab.nodes {
    edits.part_after(lab, steps, node.part.name()) == tuned(node.part, at, aim, turns[at])
  }

  edits_fit(lab, aim, turns, steps)
}

pub spec fn has_tuned_parts(after: Lab, lab: Lab, aim: Aim, turns: [Turn]) -> Bool {
  turns.size == lab.nodes.size and every at, was in lab.nodes {
    any now in after.nodes { now.part == tuned(was.part, at, aim, turns[at]) }
  }
}

// A tuning's moves are those that the edited lab really has.
pub proof fn has_foretold_khz(after: Lab, lab: Lab, aim: Aim, turns: [Turn], at: Int) {
  require 0 <= at < lab.nodes.size, tuning.is_tuning(lab, turns)
  require has_tuned_parts(after, lab, aim, turns)
  claim every now in after.nodes {
    if now.part.name() == lab.nodes[at].part.name() {
      now.part == tuned(lab.nodes[at].part, at, aim, turns[at])
        and now.khz == lab.nodes[at].khz + turns[at].moved_khz
    }
  }

  decreases at

  if lab.nodes[at].upstream is some(up) { has_foretold_khz(after, lab, aim, turns, up) }
}
