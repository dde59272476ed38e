import ./edits { Edit }
import ./samples {
  adding, endpoint, laser, loss, removing, replacing, rubidium_parts, set_shift, splitter, tied,
}

// The effect on the rubidium lab, once it has had the edits in `already`.
pub fn effect_of(steps: [Edit], already: [Edit] = []) -> Effect {
  lab = edits.apply(Lab.of(rubidium_parts()), already)
  between(lab, edits.apply(lab, steps))
}

test "a shifter moves every beam behind it, even across a tie" {
  effect = effect_of([set_shift("common", 80_100)])
  expect effect.changed_beams.map(change => (change.name, change.moved_khz))
    == [("cooling", 100), ("imaging", 100), ("repump", 100)]
  expect effect.experiments == ["bec", "clock"] and effect.harmed_beams.is_empty()
  expect effect.changed_parts.map(change => change.name) == ["common"]
}

test "a change of power is shown, and the other beams are listed as unchanged" {
  effect = effect_of([replacing(loss("fiber", "imaging-aom", 0.5))])
  expect effect.changed_beams is [BeamChange { name: "imaging", moved_khz: some(0), .. }]
  expect effect.changed_beams[0].gained_mw == -1.6
  expect effect.unchanged_beams == ["cooling", "repump"] and effect.experiments == ["bec"]
}

test "a beam that's removed or added is shown" {
  effect = effect_of([
    removing("repump"),
    adding(endpoint("probe", "repump-laser", 0, experiment: "lattice")),
  ])

  expect effect.changed_beams.map(change => (change.before?.name, change.after?.name))
    == [("repump", none), (none, "probe")]
  expect effect.experiments == ["clock", "lattice"] and effect.harmed_beams == ["probe"]
}

test "a tie has light from any output of a splitter, or from a beam that gets any" {
  already = [adding(tied("follower", "imaging", 0)), adding(tied("echo", "follower", 0))]
  expect effect_of([replacing(splitter("cube", "common", [0, 0.2]))], already).dark_ties == some([])
  expect effect_of([replacing(splitter("cube", "common", [0.75, 0]))], already).dark_ties
    == some(["follower"])
  expect effect_of([replacing(splitter("cube", "common", [0, 0]))], already).dark_ties
    == some(["follower", "repump-laser"])
}

test "a tie that's moved into the dark is named, and one that's new, gone or dark already isn't" {
  already = [adding(laser("off", 0, power_mw: 0)), adding(tied("idle", "off", 0))]
  moving = replacing(tied("repump-laser", "off", 0))
  expect effect_of([moving], already).dark_ties == some(["repump-laser"])

  step = each(
    adding(tied("new", "off", 0)),
    replacing(tied("master", "off", 0)),
    replacing(laser("repump-laser", 0)),
    replacing(tied("idle", "off", 1)),
  )

  expect effect_of([step], already).dark_ties == some([])
}
