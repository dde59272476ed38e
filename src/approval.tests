import ./beam
import ./model { Growths }
import ./refusal { Reason }
import ./samples {
  adding, cooling_khz, endpoint, laser, loss, removing, replacing, rubidium_parts, set_shift,
  set_target, shifter, tied,
}
import ./wishes { Wishes }

fn judge_after(recorded: [Part], steps: [Edit]) -> Outcome {
  judge(Lab.of(rubidium_parts()), Lab.of(rubidium_parts() + recorded), steps, [])
}

fn effect_before_recording(steps: [Edit]) -> Effect {
  lab = Lab.of(rubidium_parts())
  effect.between(lab, edits.apply(lab, steps))
}

// A beam that moves with `cooling`, and has a laser of its own.
fn follower(protected: Bool, tolerance_khz: Int = 500) -> List<Part> {
  [
    tied("follower", "cooling", 0),
    endpoint("probe", "follower", cooling_khz, tolerance_khz: tolerance_khz, protected: protected),
  ]
}

test "an approval stands over parts that it leaves alone, and keeps them" {
  recorded: List<Part> = each(
    [],
    [laser("spare", 0)],
    [tied("follower", "imaging", 0), endpoint("probe", "follower", 0)],
    [tied("follower", "cooling", 0), shifter("aom", "follower", 0)],
  )

  steps = [set_shift("cooling-aom", 80_100)]
  outcome = judge_after(recorded, steps)
  expect outcome.shown == effect_before_recording(steps)
  expect recorded.all(part => outcome.after.part_named(part.name()) == part)
}

test "an approval is stale if it would move a new beam, even within its tolerance" {
  recorded = follower(protected: each(true, false))
  expect judge_after(recorded, [set_shift("cooling-aom", 80_001)]) fails Stale {}
}

test "a new beam doesn't hold up a change that leaves it as it is, even from right behind it" {
  steps: List<Edit> = each(
    [set_target("cooling", cooling_khz + 1)],
    [set_shift("common", 80_002), set_shift("cooling-aom", 79_999)],
    [replacing(shifter("cooling-aom", "cube", 80_000, passes: 2, efficiency: 0.5))],
  )

  expect judge_after(follower(protected: true), steps).shown == effect_before_recording(steps)
}

test "an approval is stale if it would change a new beam's power" {
  seen = [laser("master", 0)]
  now = Lab.of(seen + [endpoint("probe", "master", 0)])
  expect judge(Lab.of(seen), now, [replacing(laser("master", 0, power_mw: 99))], []) fails Stale {}
}

test "an approval stands though a new part has changed the order of the beams" {
  steps = [set_shift("common", 80_100)]
  now = Lab.of([tied("follower", "repump", 0)] + rubidium_parts())
  outcome = judge(Lab.of(rubidium_parts()), now, steps, [])
  expect effect.between(now, outcome.after).changed_beams[0].name == "repump"
  expect outcome.shown == effect_before_recording(steps)
}

test "edits that would be refused if they were asked for now get that refusal" {
  expect judge_after([laser("spare", 0)], [adding(laser("spare", 1))]) fails Refusal {
    part: "spare",
    reason: :name_taken,
  }

  expect judge_after(follower(protected: false), [removing("cooling")]) fails Refusal {
    part: "follower",
    reason: :unknown_source,
  }

  expect judge_after(follower(protected: true, tolerance_khz: 1), [
    set_shift("common", 80_002),
  ]) fails Refusal { part: "probe", reason: :harms_protected }
}

test "an approval is stale if its edits only fit because of a new part" {
  step = each(removing("spare"), replacing(laser("spare", 1)), adding(loss("fiber2", "spare", 1)))
  expect judge_after([laser("spare", 0)], [step]) fails Stale {}
}

test "an altered part is refused after edits that don't fit, and before harm or a new beam" {
  (step, reason) = each(
    (set_shift("imaging-aom", 0), Reason.bad_shift),
    (set_shift("cooling-aom", 81_000), Reason.part_altered),
    (set_shift("cooling-aom", 80_001), Reason.part_altered),
  )

  steps = [replacing(loss("fiber", "imaging-aom", 0.5)), step]
  seen = Lab.of(rubidium_parts())
  now = Lab.of(rubidium_parts() + follower(protected: false))
  asked_on = edits.apply(seen, [replacing(loss("fiber", "imaging-aom", 0.7))])
  expect judge(seen, now, steps, originals_in(asked_on, steps)) fails Refusal { reason, .. }
}

test "a change may replace a part that it adds itself" {
  lab = Lab.of(rubidium_parts())
  steps = [adding(laser("spare", 0)), replacing(laser("spare", 1))]
  expect judge(lab, lab, steps, originals_in(lab, steps)).after.part_named("spare")
    == laser("spare", 1)
}

fn beam_in(parts: [Part], name: Str) -> beam.Beam? { beam.named(Lab.of(parts), name) }

test "an approval stands just when its edits fit then and now, and leave new beams and ties alone" (
  growths: Growths,
  cut: u8,
  wanted: Wishes,
) {
  // Each grown part comes after its source, so the last ones could have been recorded since.
  parts = model.grow(growths)
  seen = parts[..parts.size - Int(cut) % min(parts.size + 1, 6)]
  recorded = parts[seen.size..]
  steps = wanted.map(wish => wish.step(parts))
  (then, now) = (Lab.of(seen), Lab.of(parts.sorted_by(part => model.name_of(part))))

  allowed = model.allowed(parts, steps) else {
    expect judge(then, now, steps, []) fails Refusal { .. }
    return
  }

  is_news = model.endpoints(recorded)
      .any(new => beam_in(parts, new.name) != beam_in(allowed, new.name))
    or recorded.any(new => model.dark_ties(parts, allowed).has(model.name_of(new)))
  if is_news or model.edited(seen, steps) is none {
    expect judge(then, now, steps, []) fails Stale {}
    return
  }

  outcome = judge(then, now, steps, [])
  kept = outcome.after.nodes.map(node => node.part)
  expect kept.size == allowed.size and allowed.all(part => kept.has(part))
  expect recorded.all(part => kept.has(part))
  expect outcome.shown.changed_parts.all(change => {
    outcome.after.part_named(change.name) == change.after
  })
}
