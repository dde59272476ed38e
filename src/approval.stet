// Whether an approval is of the change that the head read, and stands though the lab may have
// changed since that was asked for or read.
part proofs/standing

import ./beam
import ./edits { Edit, each_suits, lead_to, part_after }
import ./effect { Effect, are_beam_changes }
import ./harm
import ./lab { Lab, includes, more_parts_give_same_light }
import ./part { Name, Part }
import ./refusal { Refusal }
import ./tie_light

// ## Receipts

// It comes with a pending change, and an approval gives it back. The time tells apart two changes
// that had one id, as they may after a backup is restored.
pub fn receipt(id: Int, asked_at: Moment, revision: Int) -> Text {
  "{id}.{revision}.{asked_at.micros()}"
}

// No two changes, and no two revisions of one, have the same receipt.
pub proof fn receipts_differ(a: (Int, Moment, Int), b: (Int, Moment, Int)) {
  claim if receipt(a.0, a.1, a.2) == receipt(b.0, b.1, b.2) { a == b }
}

// ## Parts that are altered while a change waits

// The parts that the edits replace, as the lab has them. A change keeps these when it's asked for.
pub fn originals_in(lab: Lab, steps: [Edit]) -> List<Part> {
  claim every part: Part {
    result.has(part)
      == (lab.part_named(part.name()) == part
        and any step in steps { step is :replace(_) and step.subject() == part.name() })
  }

  steps.filter_map(step => if step is :replace(new) {
    lab.part_named(new.part.name())
  } else {
    none
  })
}

pub spec fn are_unaltered(lab: Lab, originals: [Part]) -> Bool {
  every part in originals { lab.part_named(part.name()) == part }
}

// The lab that a pending change would lead to. Its Refusal is both the obstacle that the change
// shows and the 409 that its approval gets.
pub fn apply_pending(lab: Lab, steps: [Edit], originals: [Part]) -> Lab {
  after = edits.apply(lab, steps)
  require_unaltered(lab, originals)
  after
}

fn require_unaltered(lab: Lab, originals: [Part]) {
  claim succeeds == are_unaltered(lab, originals)
  claim if fails Refusal(why) {
    why.reason == :part_altered
      and any part in originals { part.name() == why.part and lab.part_named(why.part) != part }
  }

  if originals.first_where(part => lab.part_named(part.name()) != part) is some(altered) {
    fail Refusal { part: altered.name(), reason: :part_altered }
  }
}

// That check is enough: a replace only takes the place of what was there when it was asked for.
pub proof fn replace_undoes_nothing(asked_on: Lab, now: Lab, steps: [Edit], at: Size) {
  require each_suits(asked_on, steps), each_suits(now, steps)
  require at < steps.size, steps[at] is :replace(_)
  claim if are_unaltered(now, originals_in(asked_on, steps)) {
    now.part_named(steps[at].subject()) == asked_on.part_named(steps[at].subject())
  }

  name = steps[at].subject()
  if asked_on.part_named(name) is none and now.part_named(name) is not none {
    no_edit_names_a_new_part(asked_on, now, steps[..at], name)
  }
}

// ## Parts that are recorded after the head has looked

// The head has to read the effect again.
pub data Stale {}

// The lab that the change leads to now, and the effect that the head was shown.
pub data Outcome { after: Lab, shown: Effect }

pub spec fn keeps_new_parts(seen: Lab, now: Lab, after: Lab) -> Bool {
  every name: Name {
    if seen.part_named(name) is none and now.part_named(name) is some(new) {
      after.part_named(name) == new
    }
  }
}

spec fn leaves_new_beams_alone(seen: Lab, now: Lab, after: Lab) -> Bool {
  every name: Name {
    if seen.part_named(name) is none and beam.named(now, name) is some(new) {
      beam.named(after, name) == new
    }
  }
}

spec fn leaves_new_ties_lit(seen: Lab, now: Lab, after: Lab) -> Bool {
  every name: Name {
    if seen.part_named(name) is none { not tie_light.darkens(now, after, name) }
  }
}

// `seen` is the lab on which the head read the effect. Edits that would be refused if they were
// asked for now get that refusal, and so does an altered part, since reading the effect again
// wouldn't help.
pub fn judge(seen: Lab, now: Lab, steps: [Edit], originals: [Part]) -> Outcome {
  claim if succeeds {
    lead_to(now, steps, result.after)
      and edits.apply(seen, steps) returns promised
      and result.shown == effect.between(seen, promised)
  }

  // No beam changes but as the head was shown, and no part that was recorded since is lost.
  claim if succeeds {
    are_beam_changes(result.shown.changed_beams, now, result.after)
  }

  claim if succeeds { keeps_new_parts(seen, now, result.after) }

  // No tie loses its light unless the head was warned.
  claim if succeeds { warns_of_each_dark_tie(result.shown, now, result.after) }

  // It gets a Refusal just when asking would, or a part that it replaces has been altered.
  claim (fails Refusal(_))
    != (edits.apply(now, steps) returns next
      and are_unaltered(now, originals)
      and harm.keeps_protected_beams(now, next))

  // Parts that have nothing to do with the change never make the head look again.
  claim if includes(now, seen)
      and edits.apply(seen, steps) returns _
      and edits.apply(now, steps) returns next
      and leaves_new_beams_alone(seen, now, next)
      and leaves_new_ties_lit(seen, now, next) {
    never fails Stale(_)
  }

  after = apply_pending(now, steps, originals)
  harm.require_harmless(now, after)
  if seen == now { return Outcome { after, shown: effect.between(now, after) } }

  // Edits that didn't fit the lab then were shown with no effect at all.
  promised = edits.apply(seen, steps) catch Refusal(_) { fail Stale {} }
  shown = effect.between(seen, promised)
  proof what_was_shown_stands(seen, now, steps, promised, after, shown)
  if not has_same_beam_changes(shown, now, after) { fail Stale {} }
  if not covers_dark_ties(shown, now, after) { fail Stale {} }
  Outcome { after, shown }
}

// The effect has to have just the beams that would change. Their order doesn't count, since
// recording a part can change it.
fn has_same_beam_changes(shown: Effect, before: Lab, after: Lab) -> Bool {
  claim result == are_beam_changes(shown.changed_beams, before, after)

  changes = effect.beam_changes(before, after)
  changes.all(change => shown.changed_beams.has(change))
    and shown.changed_beams.all(change => changes.has(change))
}

pub spec fn warns_of_each_dark_tie(shown: Effect, before: Lab, after: Lab) -> Bool {
  every name: Name {
    if tie_light.darkens(before, after, name) { shown.dark_ties is some(ties) and ties.has(name) }
  }
}

// The effect has to name each tie that would go dark, and may name others too.
fn covers_dark_ties(shown: Effect, before: Lab, after: Lab) -> Bool {
  claim result == warns_of_each_dark_tie(shown, before, after)

  tie_light.dark_ties(before, after).all(name => shown.dark_ties is some(ties) and ties.has(name))
}
