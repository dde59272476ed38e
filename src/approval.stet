// Whether an approval is of the change that the head read, and stands though parts may have been
// recorded since.
part proofs/standing

import ./beam
import ./edits { Edit, each_suits, lead_to, part_after }
import ./effect { Effect }
import ./lab { Lab, includes, more_parts_give_same_light }
import ./part { Name }
import ./refusal { Refusal }

// It comes with a pending change, and an approval gives it back. The time tells apart two changes
// that had one id, as they may after a backup is restored.
pub fn receipt(id: Int, asked_at: Moment, revision: Int) -> Text {
  "{id}.{revision}.{asked_at.micros()}"
}

// No two changes, and no two revisions of one, have the same receipt.
pub proof fn receipts_differ(a: (Int, Moment, Int), b: (Int, Moment, Int)) {
  claim if receipt(a.0, a.1, a.2) == receipt(b.0, b.1, b.2) { a == b }
}

// The head has to read the effect again.
pub data Stale {}

// The lab that the change leads to now, and the effect that the head was shown.
pub data Outcome { after: Lab, shown: Effect }

pub spec fn keeps_new_parts(seen: Lab, now: Lab, after: Lab) -> Bool {
  every name: Name {
    if seen.part_named(name) is none and now.part_named(name) is some(new) {
      after.part_named(name) == new
    }
  }
}

spec fn leaves_new_beams_alone(seen: Lab, now: Lab, after: Lab) -> Bool {
  every name: Name {
    if seen.part_named(name) is none and beam.named(now, name) is some(new) {
      beam.named(after, name) == new
    }
  }
}

spec fn leaves_new_ties_lit(seen: Lab, now: Lab, after: Lab) -> Bool {
  every name: Name {
    if seen.part_named(name) is none { not effect.darkens(now, after, name) }
  }
}

// `seen` is the lab on which the head read the effect. Edits that would be refused if they were
// asked for now get that refusal, since reading the effect again wouldn't help.
pub fn judge(seen: Lab, now: Lab, steps: [Edit]) -> Outcome {
  claim if succeeds {
    lead_to(now, steps, result.after)
      and edits.apply(seen, steps) returns promised
      and result.shown == effect.between(seen, promised)
  }

  // No beam changes but as the head was shown, and no part that was recorded since is lost.
  claim if succeeds { result.shown.tells_of_each_beam(now, result.after) }
  claim if succeeds { keeps_new_parts(seen, now, result.after) }

  // No tie loses its light unless the head was warned.
  claim if succeeds { result.shown.warns_of_each_dark_tie(now, result.after) }

  // It's refused as asking would be just when asking would be.
  claim (fails Refusal(_))
    != (edits.apply(now, steps) returns next and effect.keeps_protected_beams(now, next))

  // Parts that have nothing to do with the change never make the head look again.
  claim if includes(now, seen)
      and edits.apply(seen, steps) returns _
      and edits.apply(now, steps) returns next
      and leaves_new_beams_alone(seen, now, next)
      and leaves_new_ties_lit(seen, now, next) {
    never fails Stale(_)
  }

  after = edits.apply(now, steps)
  effect.require_harmless(now, after)
  if seen == now { return Outcome { after, shown: effect.between(now, after) } }

  // Edits that didn't fit the lab then were shown with no effect at all.
  promised = edits.apply(seen, steps) catch Refusal(_) { fail Stale {} }
  shown = effect.between(seen, promised)
  proof new_parts_are_left_alone(seen, now, steps, promised, after)
  prove if includes(now, seen) and leaves_new_beams_alone(seen, now, after) {
    shown.tells_of_each_beam(now, after)
  } by {
    same_beams_change(seen, now, steps, promised, after)
  }

  prove if includes(now, seen) and leaves_new_ties_lit(seen, now, after) {
    shown.warns_of_each_dark_tie(now, after)
  } by {
    same_ties_go_dark(seen, now, steps, promised, after)
  }

  if not shown.has_beam_changes_of(now, after) { fail Stale {} }
  if not shown.has_dark_ties_of(now, after) { fail Stale {} }
  Outcome { after, shown }
}
