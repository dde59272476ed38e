import ./edits { Edit }
import ./model { Growths, Small }
import ./part { Endpoint }
import ./samples {
  adding, cooling_khz, endpoint, imaging_khz, laser, loss, removing, replacing, repump_khz,
  rubidium_parts, set_shift, set_target, splitter, tied,
}

fn effect_of(steps: [Edit], already: [Edit] = []) -> Effect {
  lab = edits.apply(Lab.of(rubidium_parts()), already)
  between(lab, edits.apply(lab, steps))
}

test "a shifter moves every beam behind it, even across a tie" {
  effect = effect_of([set_shift("common", 80_100)])
  expect effect.changed_beams.map(change => (change.name, change.moved_khz))
    == [("cooling", 100), ("imaging", 100), ("repump", 100)]
  expect effect.experiments == ["bec", "clock"] and effect.harmed_beams.is_empty()
  expect effect.changed_parts.map(change => change.name) == ["common"]
}

test "a change of power is shown, and the other beams are listed as unchanged" {
  effect = effect_of([replacing(loss("fiber", "imaging-aom", 0.5))])
  expect effect.changed_beams is [BeamChange { name: "imaging", moved_khz: some(0), .. }]
  expect effect.changed_beams[0].gained_mw == -1.6
  expect effect.unchanged_beams == ["cooling", "repump"] and effect.experiments == ["bec"]
}

test "a beam that's removed or added is shown" {
  effect = effect_of([
    removing("repump"),
    adding(endpoint("probe", "repump-laser", 0, experiment: "lattice")),
  ])

  expect effect.changed_beams.map(change => (change.before?.name, change.after?.name))
    == [("repump", none), (none, "probe")]
  expect effect.experiments == ["clock", "lattice"] and effect.harmed_beams == ["probe"]
}

test "a protected beam may go to the edge of its tolerance, and no further" {
  expect effect_of([set_shift("common", each(79_500, 80_500))]).harmed_beams.is_empty()
  expect effect_of([set_shift("common", each(79_499, 80_501))]).harmed_beams == ["cooling"]
  expect effect_of([set_shift("common", 82_001)]).harmed_beams == ["cooling", "repump"]
  expect effect_of([set_shift("imaging-aom", -100_000)]).harmed_beams.is_empty()
}

test "a protected beam can't be spoiled by moving its target, or by dropping its protection" {
  expect effect_of([set_target("cooling", 0)]).harmed_beams == ["cooling"]
  unprotected = endpoint("repump", "repump-laser", repump_khz + 501, protected: false)
  expect effect_of([replacing(unprotected)]).harmed_beams == ["repump"]
}

test "a beam that's already out of tolerance may stay where it is, or come in" {
  already = [set_shift("cooling-aom", 81_000)]
  expect effect_of([set_shift("imaging-aom", -109_000)], already).harmed_beams.is_empty()
  expect effect_of([set_shift("cooling-aom", 80_250)], already).harmed_beams.is_empty()
  expect effect_of([set_shift("cooling-aom", 80_251)], already).harmed_beams == ["cooling"]
}

test "a beam can't gain protection and be spoiled in one change" {
  guarded = replacing(endpoint("imaging", "fiber", imaging_khz))
  expect effect_of([guarded, set_shift("imaging-aom", -109_500)]).harmed_beams.is_empty()
  expect effect_of([guarded, set_shift("imaging-aom", -109_499)]).harmed_beams == ["imaging"]
}

test "a beam can't be spoiled by removing it and adding it again, or by narrowing its tolerance" {
  again = adding(endpoint("cooling", "cooling-aom", 0, protected: false))
  expect effect_of([removing("cooling"), again]).harmed_beams == ["cooling"]

  narrowed = replacing(endpoint("cooling", "cooling-aom", cooling_khz, tolerance_khz: 99))
  expect effect_of([narrowed], [set_shift("common", 80_100)]).harmed_beams == ["cooling"]
}

test "a beam that's renamed as it's moved out of tolerance is harmed under its new name" {
  effect = effect_of([
    removing("cooling"),
    adding(endpoint("mot", "cooling-aom", cooling_khz)),
    set_shift("cooling-aom", 81_000),
  ])

  expect effect.changed_beams.map(change => (change.name, change.after?.in_tolerance))
    == [("cooling", none), ("mot", false)]
  expect effect.harmed_beams == ["mot"]
}

test "a beam that was out of tolerance, or wasn't protected, may be renamed and end out of it" {
  astray = [set_shift("cooling-aom", 81_000)]
  renaming: List<Edit> = [removing("cooling"), adding(endpoint("mot", "cooling-aom", cooling_khz))]
  expect effect_of(renaming, astray).harmed_beams.is_empty()
  expect effect_of([removing("imaging"), adding(endpoint("probe", "fiber", 0))]).harmed_beams
    .is_empty()
}

test "a tie has light from any output of a splitter, or from a beam that gets any" {
  already = [adding(tied("follower", "imaging", 0)), adding(tied("echo", "follower", 0))]
  expect effect_of([replacing(splitter("cube", "common", [0, 0.2]))], already).dark_ties == some([])
  expect effect_of([replacing(splitter("cube", "common", [0.75, 0]))], already).dark_ties
    == some(["follower"])
  expect effect_of([replacing(splitter("cube", "common", [0, 0]))], already).dark_ties
    == some(["follower", "repump-laser"])
}

test "a tie that's moved into the dark is named, and one that's new, gone or dark already isn't" {
  already = [adding(laser("off", 0, power_mw: 0)), adding(tied("idle", "off", 0))]
  moving = replacing(tied("repump-laser", "off", 0))
  expect effect_of([moving], already).dark_ties == some(["repump-laser"])

  step = each(
    adding(tied("new", "off", 0)),
    replacing(tied("master", "off", 0)),
    replacing(laser("repump-laser", 0)),
    replacing(tied("idle", "off", 1)),
  )

  expect effect_of([step], already).dark_ties == some([])
}

// What a change does with one beam. With `take_name_of_part`, it replaces a spare laser.
type Fate = keep | remove | rename | rename_behind_loss | take_name_of_part | copy_onto_tie
data Twist { fate: Fate, target_move: Small, protected: Bool }

fn Twist.steps_for(self, beam: Endpoint) -> List<Edit> {
  moved = Endpoint { ..beam, target_khz: beam.target_khz + @target_move, protected: @protected }
  renamed = Endpoint { ..moved, name: "new-{beam.name}" }
  removal = removing(beam.name)
  match @fate {
    :keep => [replacing(:endpoint(moved))]
    :remove => [removal]
    :rename => [removal, adding(:endpoint(renamed))]
    :rename_behind_loss => [
      replacing(loss(beam.name, beam.from, 1, output: beam.output)),
      adding(:endpoint(Endpoint { ..renamed, from: beam.name, output: 1 })),
    ]
    :take_name_of_part => [
      removal,
      replacing(:endpoint(Endpoint { ..moved, name: "spare-{beam.name}" })),
    ]
    :copy_onto_tie => [
      adding(samples.tied("tie-{beam.name}", beam.name, 0)),
      adding(:endpoint(Endpoint { ..renamed, from: "tie-{beam.name}", output: 1 })),
    ]
  }
}

test "the harmed beams are those of a plain model, however beams come, go and are renamed" (
  growths: Growths,
  twists: List<Twist>,
  laser_move: Small,
) {
  grown = model.grow(growths)
  parts = grown + model.endpoints(grown).map(one => laser("spare-{one.name}", 0))
  var steps: List<Edit> = [replacing(laser("first", 1_000 + laser_move))]
  for at, one in model.endpoints(parts) {
    if twists.get(at) is some(twist) { steps.append(twist.steps_for(one)) }
  }

  // These don't connect if a laser is tied to a beam whose name is gone.
  edited = model.edited(parts, steps) else return
  expected = model.harmed(parts, edited).map(one => one.name).sorted()
  lab = Lab.of(parts)
  after = edits.apply(lab, steps)
  expect between(lab, after).harmed_beams.sorted() == expected
  if expected.is_empty() {
    require_harmless(lab, after)
  } else {
    expect require_harmless(lab, after) fails Refusal { reason: :harms_protected, .. }
  }
}
