// What a plan promises beyond any offer: that making up for its lead leaves nothing farther off.
part of plan

spec fn Plan.promise(self) -> Promise {
  Promise {
    frequency_khz: @frequency_khz,
    miss_khz: @miss_khz,
    also_moves: @also_moves,
    edits: @edits,
  }
}

// This holds of every plan that `advise` returns.
pub proof fn edits_are_accepted(lab: Lab, aim: Aim, plan: Plan) {
  require is_sound(plan, lab, aim)
  claim not (edits.apply(lab, plan.edits) fails _)
  claim if edits.apply(lab, plan.edits) returns after {
    delivers(plan.promise(), lab, aim, after)
      and any lead_at in 0..lab.nodes.size { leaves_nothing_farther(plan, lab, lead_at, after) }
  }
}

spec fn keeps_its_promise(plan: Plan, lab: Lab, lead_at: Int, aim: Aim) -> Bool {
  offer.is_kept(plan.promise(), lab, aim) and every after: Lab {
    if edits.lead_to(lab, plan.edits, after) { leaves_nothing_farther(plan, lab, lead_at, after) }
  }
}

spec fn leaves_nothing_farther(plan: Plan, lab: Lab, lead_at: Int, after: Lab) -> Bool {
  every at, was in lab.nodes {
    any now in after.nodes {
      now.part.name() == was.part.name()
        and is_no_farther(lab, lead_at, lead_setting(plan), at, now)
    }
  }
}

// The part at `at` is no farther from where it was than the lead alone would leave it.
spec fn is_no_farther(lab: Lab, lead_at: Int, setting: Int, at: Int, now: Node) -> Bool {
  was = lab.nodes.get(at) else return false
  (now.khz - was.khz).abs() <= (khz_if(lab.nodes, at, lead_at, setting) - was.khz).abs()
}

spec fn lead_setting(plan: Plan) -> Int {
  match plan.edits.first() {
    some(:set_shift(new)) => new.shift_khz
    some(:set_offset(new)) => new.offset_khz
    else => 0
  }
}

proof fn making_up_never_hurts(
  lab: Lab,
  lead_at: Int,
  aim: Aim,
  turns: [Turn],
  plan: Plan,
  after: Lab,
) {
  require is_fit_to_offer(lab, lead_at, aim, turns), describes(plan, lab, lead_at, aim, turns)
  require edits.lead_to(lab, plan.edits, after)
  claim leaves_nothing_farther(plan, lab, lead_at, after)

  offer.edits_give_tuned_parts(lab, aim, turns, plan.edits)
  prove offer.has_tuned_parts(after, lab, aim, turns)
  prove every at, was in lab.nodes {
    every now in after.nodes {
      if now.part.name() == was.part.name() {
        is_no_farther(lab, lead_at, lead_setting(plan), at, now)
      }
    }
  } by {
    offer.has_foretold_khz(after, lab, aim, turns, at)
    retune.moves_together(lab, lead_at, at)
  }
}
