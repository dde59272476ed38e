// Why a proposal keeps its promise: its edits carry out the tuning that turns only its shifter.
part of proposal

spec fn Proposal.promise(self) -> Promise {
  Promise {
    frequency_khz: @frequency_khz,
    miss_khz: @miss_khz,
    also_moves: @also_moves,
    edits: @edits,
  }
}

// This holds of every proposal that `advise` returns.
pub proof fn edits_keep_the_promise(lab: Lab, aim: Aim, proposal: Proposal) {
  require is_sound(proposal, lab, aim)
  claim not (edits.apply(lab, proposal.edits) fails _)
  claim if edits.apply(lab, proposal.edits) returns after {
    delivers(proposal.promise(), lab, aim, after)
  }

  prove every at in 0..lab.nodes.size {
    if is_sound_for(proposal, lab, at, aim) { offer.is_kept(proposal.promise(), lab, aim) }
  } by {
    states_lone_turns(lab, at, aim, proposal)
    offer.tuning_keeps_promise(
      lab,
      aim,
      tuning.lone_turns(lab, at, proposal.shift_khz),
      proposal.promise(),
    )
  }
}

proof fn states_lone_turns(lab: Lab, shifter_at: Int, aim: Aim, proposal: Proposal) {
  require is_sound_for(proposal, lab, shifter_at, aim)

  spec turns = tuning.lone_turns(lab, shifter_at, proposal.shift_khz)
  claim offer.is_safe_retune(lab, aim, turns)
  claim offer.states_tuning(proposal.promise(), lab, aim, turns)

  tuning.lone_turns_add_up(lab, shifter_at, proposal.shift_khz)
}
