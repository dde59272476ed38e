import ./edits { Edit }
import ./effect { effect_of }
import ./model { Growths, Small }
import ./part { Endpoint }
import ./samples {
  adding, cooling_khz, endpoint, imaging_khz, laser, loss, removing, replacing, repump_khz,
  set_shift, set_target, tied,
}

test "a protected beam may go to the edge of its tolerance, and no further" {
  expect effect_of([set_shift("common", each(79_500, 80_500))]).harmed_beams.is_empty()
  expect effect_of([set_shift("common", each(79_499, 80_501))]).harmed_beams == ["cooling"]
  expect effect_of([set_shift("common", 82_001)]).harmed_beams == ["cooling", "repump"]
  expect effect_of([set_shift("imaging-aom", -100_000)]).harmed_beams.is_empty()
}

test "a protected beam can't be spoiled by moving its target, or by dropping its protection" {
  expect effect_of([set_target("cooling", 0)]).harmed_beams == ["cooling"]
  unprotected = endpoint("repump", "repump-laser", repump_khz + 501, protected: false)
  expect effect_of([replacing(unprotected)]).harmed_beams == ["repump"]
}

test "a beam that's already out of tolerance may stay where it is, or come in" {
  already = [set_shift("cooling-aom", 81_000)]
  expect effect_of([set_shift("imaging-aom", -109_000)], already).harmed_beams.is_empty()
  expect effect_of([set_shift("cooling-aom", 80_250)], already).harmed_beams.is_empty()
  expect effect_of([set_shift("cooling-aom", 80_251)], already).harmed_beams == ["cooling"]
}

test "a beam can't gain protection and be spoiled in one change" {
  guarded = replacing(endpoint("imaging", "fiber", imaging_khz))
  expect effect_of([guarded, set_shift("imaging-aom", -109_500)]).harmed_beams.is_empty()
  expect effect_of([guarded, set_shift("imaging-aom", -109_499)]).harmed_beams == ["imaging"]
}

test "a beam can't be spoiled by removing it and adding it again, or by narrowing its tolerance" {
  again = adding(endpoint("cooling", "cooling-aom", 0, protected: false))
  expect effect_of([removing("cooling"), again]).harmed_beams == ["cooling"]

  narrowed = replacing(endpoint("cooling", "cooling-aom", cooling_khz, tolerance_khz: 99))
  expect effect_of([narrowed], [set_shift("common", 80_100)]).harmed_beams == ["cooling"]
}

test "a beam that's renamed as it's moved out of tolerance is harmed under its new name" {
  shown = effect_of([
    removing("cooling"),
    adding(endpoint("mot", "cooling-aom", cooling_khz)),
    set_shift("cooling-aom", 81_000),
  ])

  expect shown.changed_beams.map(change => (change.name, change.after?.in_tolerance))
    == [("cooling", none), ("mot", false)]
  expect shown.harmed_beams == ["mot"]
}

test "a beam that was out of tolerance, or wasn't protected, may be renamed and end out of it" {
  astray = [set_shift("cooling-aom", 81_000)]
  renaming: List<Edit> = [removing("cooling"), adding(endpoint("mot", "cooling-aom", cooling_khz))]
  expect effect_of(renaming, astray).harmed_beams.is_empty()
  expect effect_of([removing("imaging"), adding(endpoint("probe", "fiber", 0))]).harmed_beams
    .is_empty()
}

// What a change does with one beam. With `take_name_of_part`, it replaces a spare laser.
type Fate = keep | remove | rename | rename_behind_loss | take_name_of_part | copy_onto_tie

data Twist { fate: Fate, target_move: Small, protected: Bool }

fn Twist.steps_for(self, beam: Endpoint) -> List<Edit> {
  moved = Endpoint { ..beam, target_khz: beam.target_khz + @target_move, protected: @protected }
  renamed = Endpoint { ..moved, name: "new-{beam.name}" }
  removal = removing(beam.name)
  match @fate {
    :keep => [replacing(:endpoint(moved))]
    :remove => [removal]
    :rename => [removal, adding(:endpoint(renamed))]
    :rename_behind_loss => [
      replacing(loss(beam.name, beam.from, 1, output: beam.output)),
      adding(:endpoint(Endpoint { ..renamed, from: beam.name, output: 1 })),
    ]
    :take_name_of_part => [
      removal,
      replacing(:endpoint(Endpoint { ..moved, name: "spare-{beam.name}" })),
    ]
    :copy_onto_tie => [
      adding(tied("tie-{beam.name}", beam.name, 0)),
      adding(:endpoint(Endpoint { ..renamed, from: "tie-{beam.name}", output: 1 })),
    ]
  }
}

test "the harmed beams are those of a plain model, however beams come, go and are renamed" (
  growths: Growths,
  twists: List<Twist>,
  laser_move: Small,
) {
  grown = model.grow(growths)
  parts = grown + model.endpoints(grown).map(one => laser("spare-{one.name}", 0))
  var steps: List<Edit> = [replacing(laser("first", 1_000 + laser_move))]
  for at, one in model.endpoints(parts) {
    if twists.get(at) is some(twist) { steps.append(twist.steps_for(one)) }
  }

  // These don't connect if a laser is tied to a beam whose name is gone.
  edited = model.edited(parts, steps) else return
  expected = model.harmed(parts, edited).map(one => one.name).sorted()
  lab = Lab.of(parts)
  after = edits.apply(lab, steps)
  expect effect.between(lab, after).harmed_beams.sorted() == expected
  if expected.is_empty() {
    require_harmless(lab, after)
  } else {
    expect require_harmless(lab, after) fails Refusal { reason: :harms_protected, .. }
  }
}
