// Why a plan's edits, once applied, give the lab that it promised.
part of plan

// The edits can be applied, and the lab that they lead to is the one that was promised.
spec fn keeps_its_promise(plan: Plan, lab: Lab, lead_at: Int, aim: Aim) -> Bool {
  edits.each_suits(lab, plan.edits)
    and edits.leave_wired_like(lab, plan.edits, lab)
    and every after: Lab {
      if edits.lead_to(lab, plan.edits, after) { delivers(plan, lab, lead_at, aim, after) }
    }
}

// No protected beam is harmed, so a head may approve it, and each beam is where the plan said.
spec fn delivers(plan: Plan, lab: Lab, lead_at: Int, aim: Aim, after: Lab) -> Bool {
  harm.keeps_protected_beams(lab, after) and every at, was in lab.nodes {
    any now in after.nodes {
      now.part.name() == was.part.name()
        and is_as_promised(plan, aim, at, was, now)
        and is_no_farther(lab, lead_at, lead_setting(plan), at, now)
    }
  }
}

spec fn is_as_promised(plan: Plan, aim: Aim, at: Int, was: Node, now: Node) -> Bool {
  :endpoint(first) = was.part else return true
  :endpoint(second) = now.part else return false
  if at == aim.beam {
    second == Endpoint { ..first, target_khz: aim.target_khz }
      and now.khz == plan.frequency_khz
      and now.khz - aim.target_khz == plan.miss_khz
      and plan.miss_khz.abs() <= first.tolerance_khz
  } else {
    second == first and (now.khz != was.khz) == plan.also_moves.has(first.name)
  }
}

// The part at `at` is no farther from where it was than the lead alone would leave it.
spec fn is_no_farther(lab: Lab, lead_at: Int, setting: Int, at: Int, now: Node) -> Bool {
  was = lab.nodes.get(at) else return false
  (now.khz - was.khz).abs() <= (khz_if(lab.nodes, at, lead_at, setting) - was.khz).abs()
}

spec fn lead_setting(plan: Plan) -> Int {
  match plan.edits.first() {
    some(:set_shift(new)) => new.shift_khz
    some(:set_offset(new)) => new.offset_khz
    else => 0
  }
}

// This holds of every plan that `advise` returns.
pub proof fn edits_are_accepted(lab: Lab, aim: Aim, plan: Plan) {
  require is_sound(plan, lab, aim)
  claim not (edits.apply(lab, plan.edits) fails _)
  claim if edits.apply(lab, plan.edits) returns after {
    any lead_at in 0..lab.nodes.size { delivers(plan, lab, lead_at, aim, after) }
  }
}

// What a tuning, and the new target, make of the part at `at`.
spec fn tuned(part: Part, at: Int, aim: Aim, turn: Turn) -> Part {
  if turn.setting is some(setting) { return turned(part, setting) }
  if at == aim.beam and part is :endpoint(it) {
    :endpoint(Endpoint { ..it, target_khz: aim.target_khz })
  } else {
    part
  }
}

spec fn mentions(steps: [Edit], name: Name) -> Bool {
  any step in steps { step.subject() == name }
}

proof fn edits_fit(lab: Lab, aim: Aim, turns: [Turn], steps: [Edit]) {
  require tuning.is_tuning(lab, turns), are_called_for(steps, lab, aim, turns)
  claim edits.each_suits(lab, steps)
  claim every at, node in lab.nodes {
    edits.part_after(lab, steps, node.part.name())
      == if mentions(steps, node.part.name()) {
        tuned(node.part, at, aim, turns[at])
      } else {
        node.part
      }
  }

  claim every name: Name {
    if lab.part_named(name) is none { edits.part_after(lab, steps, name) is none }
  }

  decreases steps.size

  if steps.size > 0 { edits_fit(lab, aim, turns, steps[..steps.size - 1]) }
}

spec fn has_tuned_parts(after: Lab, lab: Lab, aim: Aim, turns: [Turn]) -> Bool {
  turns.size == lab.nodes.size and every at, was in lab.nodes {
    any now in after.nodes { now.part == tuned(was.part, at, aim, turns[at]) }
  }
}

// A tuning's moves are those that the edited lab really has.
proof fn has_foretold_khz(after: Lab, lab: Lab, aim: Aim, turns: [Turn], at: Int) {
  require 0 <= at < lab.nodes.size, tuning.is_tuning(lab, turns)
  require has_tuned_parts(after, lab, aim, turns)
  claim every now in after.nodes {
    if now.part.name() == lab.nodes[at].part.name() {
      now.part == tuned(lab.nodes[at].part, at, aim, turns[at])
        and now.khz == lab.nodes[at].khz + turns[at].moved_khz
    }
  }

  decreases at

  if lab.nodes[at].upstream is some(up) { has_foretold_khz(after, lab, aim, turns, up) }
}

proof fn edits_give_tuned_parts(lab: Lab, aim: Aim, turns: [Turn], steps: [Edit]) {
  require tuning.is_tuning(lab, turns), carry_out(steps, lab, aim, turns)
  claim edits.each_suits(lab, steps) and edits.leave_wired_like(lab, steps, lab)
  claim every at, node in lab.nodes {
    edits.part_after(lab, steps, node.part.name()) == tuned(node.part, at, aim, turns[at])
  }

  edits_fit(lab, aim, turns, steps)
}

proof fn edited_lab_delivers(
  lab: Lab,
  lead_at: Int,
  aim: Aim,
  turns: [Turn],
  plan: Plan,
  after: Lab,
) {
  require is_fit_to_offer(lab, lead_at, aim, turns), describes(plan, lab, lead_at, aim, turns)
  require edits.lead_to(lab, plan.edits, after)
  claim delivers(plan, lab, lead_at, aim, after)

  edits_give_tuned_parts(lab, aim, turns, plan.edits)
  prove has_tuned_parts(after, lab, aim, turns)
  prove every at, was in lab.nodes {
    every now in after.nodes {
      if now.part.name() == was.part.name() {
        is_as_promised(plan, aim, at, was, now)
          and harm.is_spared(was, now)
          and is_no_farther(lab, lead_at, lead_setting(plan), at, now)
      }
    }
  } by {
    has_foretold_khz(after, lab, aim, turns, at)
    retune.moves_together(lab, lead_at, at)
  }
}
