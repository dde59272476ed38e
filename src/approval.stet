// Whether an approval stands, though parts may have been recorded since the head read its effect.
import ./edits { Edit }
import ./effect { Effect }
import ./lab { Lab }
import ./refusal { Refusal }

// The head has to read the effect again.
pub data Stale {}

// The lab that the change leads to now, and the effect that the head was shown.
pub data Outcome { after: Lab, shown: Effect }

// `seen` is the lab on which the head read the effect. Edits that would be refused if they were
// asked for now get that refusal, since reading the effect again wouldn't help.
pub fn judge(seen: Lab, now: Lab, steps: [Edit]) -> Outcome {
  after = edits.apply(now, steps)
  effect.require_harmless(now, after)
  if seen == now { return Outcome { after, shown: effect.between(now, after) } }

  // Edits that didn't fit the lab then were shown with no effect at all.
  promised = edits.apply(seen, steps) catch Refusal(_) { fail Stale {} }
  shown = effect.between(seen, promised)
  if not shown.has_beam_changes_of(now, after) { fail Stale {} }
  Outcome { after, shown }
}
