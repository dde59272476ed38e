// Why a proposal's edits, once applied, give the lab that it promised.
part of proposal

// This holds of every proposal that `advise` returns.
pub proof fn edits_keep_the_promise(lab: Lab, aim: Aim, proposal: Proposal) {
  require is_sound(proposal, lab, aim)
  claim not (edits.apply(lab, proposal.edits) fails _)
  claim if edits.apply(lab, proposal.edits) returns after { delivers(proposal, lab, aim, after) }

  prove every at in 0..lab.nodes.size {
    if is_sound_for(proposal, lab, at, aim) {
      edits.each_suits(lab, proposal.edits) and edits.leave_wired_like(lab, proposal.edits, lab)
    }
  } by {
    edits_fit(lab, at, aim, proposal)
  }

  prove every after: Lab {
    if edits.lead_to(lab, proposal.edits, after) { delivers(proposal, lab, aim, after) }
  } by {
    prove every at in 0..lab.nodes.size {
      if is_sound_for(proposal, lab, at, aim) { delivers(proposal, lab, aim, after) }
    } by {
      edited_lab_delivers(lab, at, aim, proposal, after)
    }
  }
}

// The converse: if a setting does the job, and a head could approve the lab that it leads to, then
// it's allowed. So its knob is never ruled out, and `advise` proposes no setting that misses by
// more.
pub proof fn approvable_setting_is_allowed(
  lab: Lab,
  knob_at: Int,
  aim: Aim,
  setting: Khz,
  after: Lab,
) {
  require does_the_job(lab, knob_at, aim, setting)
  require has_retuned_parts(after, lab, knob_at, aim, setting)
  require harm.keeps_protected_beams(lab, after)
  claim is_allowed(lab, knob_at, aim, setting)

  if retune.knob_in(lab, knob_at) is some(knob) and setting != knob.setting {
    prove every at in 0..lab.nodes.size {
      at == aim.beam or retune.spares(lab, knob_at, setting, at)
    } by {
      has_foretold_khz(after, lab, knob_at, aim, setting, at)
      retune.moves_together(lab, knob_at, at)
    }
  }
}

// The beam is where the proposal said, and within tolerance of its new target. Just the beams that
// it named have moved with it, and no protected beam is harmed, so a head may approve it.
spec fn delivers(proposal: Proposal, lab: Lab, aim: Aim, after: Lab) -> Bool {
  harm.keeps_protected_beams(lab, after) and every at, was in lab.nodes {
    any now in after.nodes {
      now.part.name() == was.part.name() and is_as_promised(proposal, aim, at, was, now)
    }
  }
}

spec fn is_as_promised(proposal: Proposal, aim: Aim, at: Int, was: Node, now: Node) -> Bool {
  :endpoint(first) = was.part else return true
  :endpoint(second) = now.part else return false
  if at == aim.beam {
    second == Endpoint { ..first, target_khz: aim.target_khz }
      and now.khz == proposal.frequency_khz
      and (now.khz - aim.target_khz).abs() <= first.tolerance_khz
  } else {
    second == first and (now.khz != was.khz) == proposal.also_moves.has(first.name)
  }
}

// What the proposal's edits make of the part at `at`.
spec fn retuned(part: Part, at: Int, knob_at: Int, aim: Aim, setting: Khz) -> Part {
  if at == knob_at and part is not :endpoint(_) { return turned(part, setting) }

  if at == aim.beam and part is :endpoint(it) {
    :endpoint(Endpoint { ..it, target_khz: aim.target_khz })
  } else {
    part
  }
}

proof fn edits_fit(lab: Lab, knob_at: Int, aim: Aim, proposal: Proposal) {
  require is_sound_for(proposal, lab, knob_at, aim)
  claim edits.each_suits(lab, proposal.edits)
  claim edits.leave_wired_like(lab, proposal.edits, lab)
  claim every at, node in lab.nodes {
    edits.part_after(lab, proposal.edits, node.part.name())
      == retuned(node.part, at, knob_at, aim, proposal.shift_khz)
  }

  steps = proposal.edits
  prove every name: Name {
    edits.part_after(lab, steps[..0], name) == lab.part_named(name)
  }

  prove every name: Name {
    edits.part_after(lab, steps[..1], name)
      == if name == proposal.shifter {
        steps[0].outcome(lab.part_named(name))
      } else {
        lab.part_named(name)
      }
  }
}

spec fn has_retuned_parts(after: Lab, lab: Lab, knob_at: Int, aim: Aim, setting: Khz) -> Bool {
  every at, was in lab.nodes {
    any now in after.nodes { now.part == retuned(was.part, at, knob_at, aim, setting) }
  }
}

// `khz_if`, which proposals are judged by, is the frequency that the edited lab really has.
proof fn has_foretold_khz(after: Lab, lab: Lab, knob_at: Int, aim: Aim, setting: Khz, at: Int) {
  require 0 <= at < lab.nodes.size, does_the_job(lab, knob_at, aim, setting)
  require has_retuned_parts(after, lab, knob_at, aim, setting)
  claim every now in after.nodes {
    if now.part.name() == lab.nodes[at].part.name() {
      now.part == retuned(lab.nodes[at].part, at, knob_at, aim, setting)
        and now.khz == khz_if(lab.nodes, at, knob_at, setting)
    }
  }

  decreases at

  if lab.nodes[at].upstream is some(up) { has_foretold_khz(after, lab, knob_at, aim, setting, up) }
}

proof fn edited_lab_delivers(lab: Lab, knob_at: Int, aim: Aim, proposal: Proposal, after: Lab) {
  require is_sound_for(proposal, lab, knob_at, aim), edits.lead_to(lab, proposal.edits, after)
  claim delivers(proposal, lab, aim, after)

  setting = proposal.shift_khz
  edits_fit(lab, knob_at, aim, proposal)
  prove every at, was in lab.nodes {
    every now in after.nodes {
      if now.part.name() == was.part.name() {
        is_as_promised(proposal, aim, at, was, now) and harm.is_spared(was, now)
      }
    }
  } by {
    has_foretold_khz(after, lab, knob_at, aim, setting, at)
    retune.moves_together(lab, knob_at, at)
  }
}
