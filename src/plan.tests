import random
import ./effect
import ./model { Growth, Growths, Kind, Small }
import ./part { Endpoint }
import ./samples {
  cooler_parts, endpoint, laser, position, ranged_tie, set_target, shifter, splitter, tied,
}

fn advice_for(lab: Lab, beam: Str, target_khz: Int) -> Advice<Plan> {
  advise(lab, Aim { beam: position(lab, beam), target_khz })
}

fn in_words(step: Edit) -> Text {
  match step {
    :set_shift(new) => "{new.shifter} {new.shift_khz}"
    :set_offset(new) => "{new.laser} {new.offset_khz}"
    :set_target(new) => "target {new.target_khz}"
    else => panic("a plan has no other edit")
  }
}

// A line for each plan, and then one for each lead that's ruled out.
fn answers(beam: Str, target_khz: Int, parts: [Part] = cooler_parts()) -> List<Text> {
  advice = advice_for(Lab.of(parts), beam, target_khz)
  plans = advice.offers.map(plan => {
    steps = plan.edits.map(step => in_words(step)).join(", ")
    "{steps}; miss {plan.miss_khz}; moves [{plan.also_moves.sorted().join(" ")}]"
  })

  plans + advice.ruled_out.map(one => Text("{one.knob} {one.why} {one.beam else ""}".trim()))
}

test "a lock is moved when the beam's own shifter runs out of range" {
  expect answers("image", 20_000) == [
    "cooler -140000, mot-aom 61000, repumper 6680000, target 20000; miss 0; moves []",
    "image-aom out_of_range",
  ]
}

test "plans are in order of other beams moved, then miss, then edits, then nearness" {
  expect answers("image", 6_000) == [
    "image-aom 83000, target 6000; miss 0; moves []",
    "cooler -154000, mot-aom 68000, repumper 6694000, target 6000; miss 0; moves []",
  ]

  expect answers("image", 6_001) == [
    "image-aom 83000, target 6001; miss -1; moves []",
    "cooler -153999, mot-aom 68000, repumper 6693999, target 6001; miss 0; moves [mot]",
  ]

  expect answers("image", 0)
    == ["image-aom 80000; miss 0; moves []", "cooler -160000; miss 0; moves []"]

  // A smaller miss beats fewer edits, and a nearer lead.
  no_mot = cooler_parts().filter(part => part.name() != "mot")
  expect answers("image", 1, no_mot) == [
    "cooler -159999, repumper 6699999, target 1; miss 0; moves []",
    "image-aom 80000, target 1; miss -1; moves []",
  ]
}

test "a plan goes as far as the beam that its helpers can't hold still allows" {
  expect answers("image", 23_000) == [
    "cooler -137000, mot-aom 60000, repumper 6677000, target 23000; miss 0; moves [mot]",
    "image-aom out_of_range",
  ]

  expect answers("image", 23_001) == ["image-aom out_of_range", "cooler harms_protected mot"]
  expect answers("image", -40_201) == ["image-aom out_of_range", "cooler out_of_range"]
}

test "helpers in a row share the work, if there's a beam behind them" {
  var parts = cooler_parts()
  parts.push(shifter("push-1", "cube", 80_000, output: 3, reach_khz: 5_000))
  parts.push(shifter("push-2", "push-1", 80_000))
  expect answers("image", 20_000, parts) == answers("image", 20_000)

  parts.push(endpoint("push", "push-2", 0, tolerance_khz: 100, protected: false))
  expect answers("image", 12_000, parts)[0]
    == "cooler -148000, mot-aom 65000, push-1 75000, push-2 73000, repumper 6688000, "
      + "target 12000; miss 0; moves []"
  expect answers("image", 20_000, parts)[0]
    == "cooler -140000, mot-aom 61000, push-1 75000, push-2 70000, repumper 6680000, "
      + "target 20000; miss 0; moves [push]"
}

test "if making up would do harm, the lead goes alone or is ruled out" {
  parts = cooler_parts()[..] + [endpoint("probe", "cube", -160_000, output: 3)]
  expect answers("image", 20_000, parts)
    == ["image-aom out_of_range", "cooler harms_protected probe"]
  expect answers("repump", 6_542_000, parts) == [
    "repumper 6702000, target 6542000; miss 0; moves []",
    "cooler -159800, target 6542000; miss -1800; moves [image mot probe]",
  ]
}

test "a tie with no range neither leads nor helps" {
  parts = cooler_parts().map(part => {
    if part.name() == "repumper" { tied("repumper", "cooler", 6_700_000) } else { part }
  })

  expect answers("image", 3_000, parts)[1]
    == "cooler -157000, mot-aom 69500, target 3000; miss 0; moves [repump]"
  expect answers("repump", 6_545_000, parts)
    == ["cooler -155000, image-aom 77500, mot-aom 68500, target 6545000; miss 0; moves []"]
}

test "a lead that steps over the tolerance is ruled out, even past the end of its range" {
  parts = [
    laser("master", 0),
    shifter("aom", "master", 0, passes: 2),
    endpoint("clock", "aom", 0, tolerance_khz: 0),
  ]

  expect answers("clock", each(7, 1_000_001), parts) == ["aom between_steps"]
}

test "the helpers' edits are in order of character code, whatever the lead is called" {
  var parts: List<Part> = [laser("master", 0), ranged_tie("lead", "master", 0, (-9, 9))]
  for name in ["a", "_", "Z", "a-2", "a-10", "9"] {
    parts.push(ranged_tie(name, "lead", 0, (-9, 9)))
    parts.push(endpoint("{name}-beam", name, 0))
  }

  parts.push(endpoint("mine", "lead", 0))
  expect answers("mine", 1, parts)
    == ["lead 1, 9 -1, Z -1, _ -1, a -1, a-10 -1, a-2 -1, target 1; miss 0; moves []"]
}

test "ties can be turned from one end of the widest range to the other" {
  far = 5_000_000_000_000
  parts = [
    laser("master", 0),
    ranged_tie("lead", "master", -far, (-far, far)),
    splitter("cube", "lead", [0.5, 0.5]),
    endpoint("mine", "cube", -far),
    shifter("aom", "cube", 0, output: 2, passes: 16, reach_khz: 1_000_000_000),
    ranged_tie("follower", "aom", far, (-far, far)),
    endpoint("other", "follower", 0),
  ]

  expect answers("mine", far, parts)
    == ["lead {far}, aom -1000000000, follower -4984000000000, target {far}; miss 0; moves []"]
}

// ## Against a search of every setting

type Searched = made_up(Plan) | alone(Plan) | between_steps | out_of_range | harms(List<Text>)

// The knob's setting that brings the named part closest to a frequency.
fn closest_setting(parts: [Part], knob: Part, settings: [Int], name: Str, khz: Int) -> Int? {
  settings.min_by(setting => {
    (model.khz(model.with_setting(parts, knob, setting), name) - khz).abs()
  })
}

// Follows the three steps under "Plans" in README.md. A grown lab has each part after its source.
fn search(parts: [Part], lead: Part, beam: Endpoint, target_khz: Int) -> Searched {
  aimed = model.edited(parts, [set_target(beam.name, target_khz)]) else panic("it's a beam")
  settings = model.settings(lead)
  best = closest_setting(parts, lead, settings, beam.name, target_khz) else panic("it's a knob")
  var tuned = model.with_setting(aimed, lead, best)
  miss = (model.khz(tuned, beam.name) - target_khz).abs()
  if miss > beam.tolerance_khz {
    passes = if lead is :shifter(shifter) { Int(shifter.passes) } else { 1 }
    least = min(miss % passes, passes - miss % passes)
    return if least > beam.tolerance_khz { :between_steps } else { :out_of_range }
  }

  var helped = List<(Text, Edit)>()
  for part in parts {
    name = model.name_of(part)
    if model.path(parts, name).has(model.name_of(lead))
        and not model.path(parts, beam.name).has(name)
        and model.endpoints(parts).any(end => model.path(parts, end.name).has(name))
        and closest_setting(tuned, part, model.settings(part), name, model.khz(parts, name))
          is some(setting) {
      tuned = model.with_setting(tuned, part, setting)
      if not tuned.has(part) { helped.push((name, model.setting_edit(part, setting))) }
    }
  }

  harmed = model.harmed(parts, tuned)
  if harmed.is_empty() {
    others = helped.sorted_by(one => one.0).map(one => one.1)
    return :made_up(plan_of(parts, lead, best, others, beam, target_khz))
  }

  allowed = settings.filter(setting => {
    after = model.with_setting(aimed, lead, setting)
    (model.khz(after, beam.name) - target_khz).abs() <= beam.tolerance_khz
      and not model.does_harm(parts, after)
  })

  setting = closest_setting(parts, lead, allowed, beam.name, target_khz)
    else return :harms(harmed.map(one => Text(one.name)))
  :alone(plan_of(parts, lead, setting, [], beam, target_khz))
}

fn plan_of(
  parts: [Part],
  lead: Part,
  setting: Int,
  others: [Edit],
  beam: Endpoint,
  target_khz: Int,
) -> Plan {
  var steps: List<Edit> = [model.setting_edit(lead, setting)]
  steps.extend(others)
  if target_khz != beam.target_khz { steps.push(set_target(beam.name, target_khz)) }
  after = model.edited(parts, steps) else panic("each setting is in range")
  frequency_khz = model.khz(after, beam.name)
  Plan {
    lead: model.name_of(lead),
    frequency_khz,
    miss_khz: frequency_khz - target_khz,
    also_moves: model.endpoints(parts)
      .map(other => other.name)
      .filter(name => name != beam.name and model.khz(after, name) != model.khz(parts, name)),
    edits: steps,
  }
}

// Checks the advice for every beam, and returns what the search found for each lead.
fn check_advice(parts: [Part], move: Int) -> List<Searched> {
  lab = Lab.of(parts)
  model.endpoints(parts).flat_map(beam => {
    target_khz = model.khz(parts, beam.name) + move
    advice = advice_for(lab, beam.name, target_khz)
    leads = model.path(parts, beam.name)
      .map(name => model.named(parts, name))
      .filter(part => not model.settings(part).is_empty())
    expect advice.offers.size + advice.ruled_out.size == leads.size

    found = leads.map(lead => search(parts, lead, beam, target_khz))
    var plans = List<(Size, Plan)>()
    for nearness, one in found {
      refused = advice.ruled_out.first_where(it => it.knob == model.name_of(leads[nearness]))
      match one {
        :made_up(plan) | :alone(plan) => plans.push((nearness, plan))
        :between_steps => expect refused is some(RuledOut { why: :between_steps, beam: none, .. })
        :out_of_range => expect refused is some(RuledOut { why: :out_of_range, beam: none, .. })
        :harms(names) => expect refused
            is some(RuledOut { why: :harms_protected, beam: some(it), .. })
          and names.has(it)
      }
    }

    plans.sort_by(
      ((nearness, it)) => (it.also_moves.size, it.miss_khz.abs(), it.edits.size, nearness)
    )
    expect advice.offers == plans.map(one => one.1)
    for plan in advice.offers { check_promise(lab, parts, beam, plan) }
    found
  })
}

// A head can approve the plan, and making up leaves no beam farther off than the lead alone would.
fn check_promise(lab: Lab, parts: [Part], beam: Endpoint, plan: Plan) {
  expect effect.between(lab, edits.apply(lab, plan.edits)).harmed_beams.is_empty()
  expect plan.miss_khz.abs() <= beam.tolerance_khz

  after = model.edited(parts, plan.edits) else panic("an edit is out of range")
  alone = model.edited(parts, plan.edits[..1]) else panic("the lead is out of range")
  for other in model.endpoints(parts) {
    was = model.khz(parts, other.name)
    expect (model.khz(after, other.name) - was).abs() <= (model.khz(alone, other.name) - was).abs()
  }
}

test "the plans are those that a search of every setting finds" (growths: Growths, move: Small) {
  _ = check_advice(model.grow(growths), move)
}

// Generated labs are mostly small, and seldom have helpers in a row or a lead that goes alone.
test "so they are in crowded labs, where every kind of answer comes up" {
  set_time_limit(2m)
  var rng = random.new(1), found = List<Searched>()
  for _ in 0..150 {
    growths = List.filled_by(24, _ => Growth {
      pick: u8(rng.below(256)),
      kind: Kind.all[1 + rng.below(Kind.all.size - 1)],
      shift: rng.below(13) - 6,
      size: rng.below(4),
      fraction: 0.5,
    })

    found.append(check_advice(model.grow(growths), rng.below(13) - 6))
  }

  expect found.count(one => one is :made_up(plan) and plan.edits.size >= 5) >= 10
  expect found.count(one => one is :made_up(plan) and not plan.also_moves.is_empty()) >= 10
  expect found.count(one => one is :alone(_)) >= 10 and found.count(one => one is :harms(_)) >= 10
  expect found.has(:between_steps) and found.has(:out_of_range)
}
