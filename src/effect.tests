import ./edits { Edit }
import ./model { Growths }
import ./samples { adding, endpoint, loss, removing, replacing, rubidium_parts, set_shift }
import ./wishes { Wishes }

// The effect on the rubidium lab, once it has had the edits in `already`.
pub fn effect_of(steps: [Edit], already: [Edit] = []) -> Effect {
  lab = edits.apply(Lab.of(rubidium_parts()), already)
  between(lab, edits.apply(lab, steps))
}

test "a shifter moves every beam behind it, even across a tie" {
  effect = effect_of([set_shift("common", 80_100)])
  expect effect.changed_beams.map(change => (change.name, change.moved_khz))
    == [("cooling", 100), ("imaging", 100), ("repump", 100)]
  expect effect.experiments == ["bec", "clock"] and effect.harmed_beams.is_empty()
  expect effect.changed_parts.map(change => change.name) == ["common"]
}

test "a change of power is shown, and the other beams are listed as unchanged" {
  effect = effect_of([replacing(loss("fiber", "imaging-aom", 0.5))])
  expect effect.changed_beams is [BeamChange { name: "imaging", moved_khz: some(0), .. }]
  expect effect.changed_beams[0].gained_mw == -1.6
  expect effect.unchanged_beams == ["cooling", "repump"] and effect.experiments == ["bec"]
}

test "a beam that's removed or added is shown" {
  effect = effect_of([
    removing("repump"),
    adding(endpoint("probe", "repump-laser", 0, experiment: "lattice")),
  ])

  expect effect.changed_beams.map(change => (change.before?.name, change.after?.name))
    == [("repump", none), (none, "probe")]
  expect effect.experiments == ["clock", "lattice"] and effect.harmed_beams == ["probe"]
}

test "an effect names the experiments that a plain model finds behind a changed part" (
  growths: Growths,
  wanted: Wishes,
) {
  parts = model.grow(growths)
  steps = wanted.map(wish => wish.step(parts))
  edited = model.edited(parts, steps) else return
  shown = between(Lab.of(parts), Lab.of(edited))
  expect shown.experiments.map(name => Text(name)) == model.experiments(parts, edited)
}
