import ./effect { effect_of }
import ./model { Growths }
import ./samples { adding, laser, replacing, splitter, tied }
import ./wishes { Wishes }

test "a tie has light from any output of a splitter, or from a beam that gets any" {
  already = [adding(tied("follower", "imaging", 0)), adding(tied("echo", "follower", 0))]
  expect effect_of([replacing(splitter("cube", "common", [0, 0.2]))], already).dark_ties == some([])
  expect effect_of([replacing(splitter("cube", "common", [0.75, 0]))], already).dark_ties
    == some(["follower"])
  expect effect_of([replacing(splitter("cube", "common", [0, 0]))], already).dark_ties
    == some(["follower", "repump-laser"])
}

test "a tie that's moved into the dark is named, and one that's new, gone or dark already isn't" {
  already = [adding(laser("off", 0, power_mw: 0)), adding(tied("idle", "off", 0))]
  moving = replacing(tied("repump-laser", "off", 0))
  expect effect_of([moving], already).dark_ties == some(["repump-laser"])

  step = each(
    adding(tied("new", "off", 0)),
    replacing(tied("master", "off", 0)),
    replacing(laser("repump-laser", 0)),
    replacing(tied("idle", "off", 1)),
  )

  expect effect_of([step], already).dark_ties == some([])
}

test "an effect warns of the ties that a plain model leaves dark" (
  growths: Growths,
  wanted: Wishes,
) {
  // Every part has a tie, and there's one more laser that a tie can be moved to.
  grown = [laser("unlit", 0, power_mw: 0)] + model.grow(growths)
  parts = grown + grown.map(part => tied("on-{model.name_of(part)}", model.name_of(part), 0))
  steps = wanted.map(wish => wish.step(parts))
  edited = model.edited(parts, steps) else return
  shown = effect.between(Lab.of(parts), Lab.of(edited))
  expect shown.dark_ties.map(ties => ties.map(name => Text(name))) == model.dark_ties(parts, edited)
}
