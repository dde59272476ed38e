// What the head is shown of a change.
import json
import server/scenarios { Reply }
import ../effect { Effect }
import ../main { with_server }
import ../part { Name, Part, Shifter }
import ../samples {
  cube_sharing, endpoint, pickoff_parts, pickoff_passing, replacing, rubidium_parts, set_shift,
  shifter, splitter,
}
import ./helpers {
  add_student, approve, ask, edits_in, head, look_at, preview, record, record_all, refusal_in,
  seen_in,
}

with main

test "a preview shows the harm that an adjustment would do, and does none" {
  with_server(() => {
    ann = add_student("ann")
    record_all(ann, rubidium_parts())
    beams = ann.get("/beams").body

    shown = preview(ann, [set_shift("common", 81_000)])
    expect shown.json_at("effect.experiments") == `["bec","clock"]`
    expect shown.json_at("effect.harmed_beams") == `["cooling"]`
    expect shown.int_at("effect.changed_beams.2.moved_khz") == 1_000
    expect refusal_in(preview(ann, [set_shift("common", 0)])) == "409 out_of_range common"
    expect preview(ann, []).status() == 400
    expect ann.get("/beams").body == beams
  })
}

test "the head is warned of a tie that would lose its light, and may approve all the same" {
  with_server(() => {
    record_all(head(), pickoff_parts())
    expect preview(head(), [pickoff_passing(0.000001)]).json_at("effect.dark_ties") == "[]"
    expect preview(head(), [cube_sharing([0.5, 0, 0.25])]).json_at("effect.dark_ties") == `["rep"]`

    _ = ask(head(), [pickoff_passing(0)])
    shown = head().get("/changes/1")
    expect shown.json_at("effect.dark_ties") == `["rep"]`
    expect shown.json_at("effect.changed_beams") == "[]"
    expect shown.json_at("effect.harmed_beams") == "[]"
    expect approve(head(), 1, seen_in(shown)).status() == 200
    expect head().get("/changes/1").json_at("effect") == shown.json_at("effect")
    expect preview(head(), [set_shift("aom", 80_250)]).json_at("effect.dark_ties") == "[]"
  })
}

// ## The experiments that it names

fn experiments_in(reply: Reply) -> Text { reply.json_at("effect.experiments") }

fn lead_up_to(max_khz: Int) -> Part {
  :shifter(Shifter {
    name: "lead",
    from: "cube",
    output: 3,
    shift_khz: 80_000,
    min_khz: 70_000,
    max_khz,
  })
}

test "an effect names an experiment whose shifter is turned to hold its beam still" {
  with_server(() => {
    record_all(head(), pickoff_parts())
    record_all(head(), [
      lead_up_to(95_000),
      splitter("trio", "lead", [0.3, 0.3, 0.3]),
      endpoint("mine", "trio", 80_000, tolerance_khz: 100),
      shifter("their-aom", "trio", 80_000, output: 2),
      endpoint("theirs", "their-aom", 160_000, experiment: "ions", tolerance_khz: 100),
    ])

    plans = head().get("/beams/mine/plans?target_khz=90000")
    planned = preview(head(), edits_in(plans, "plans.0"))
    expect experiments_in(planned) == `["bec","ions"]`
    expect json.decode<List<Name>>(planned.json_at("effect.unchanged_beams")).has("theirs")
    expect experiments_in(preview(head(), [set_shift("aom", 80_250)])) == `["bec"]`

    // An experiment that's named for this alone never makes an approval stale.
    seen = look_at(ask(head(), [replacing(lead_up_to(96_000))]).int_at("id"))
    expect experiments_in(head().get("/changes/1")) == `["bec","ions"]`
    _ = record(head(), endpoint("tick", "trio", 80_000, output: 3, experiment: "clock"))
    expect experiments_in(head().get("/changes/1")) == `["bec","clock","ions"]`
    expect approve(head(), 1, seen).status() == 200
    expect experiments_in(head().get("/changes/1")) == `["bec","ions"]`
  })
}

test "an effect names an experiment whose laser is tied to a part that's changed" {
  with_server(() => {
    record_all(head(), pickoff_parts())
    expect experiments_in(preview(head(), [pickoff_passing(0)])) == `["tweezers"]`
    expect experiments_in(preview(head(), [cube_sharing([0.5, 0, 0.25])])) == `["bec","tweezers"]`
    expect experiments_in(preview(head(), [pickoff_passing(0.5)])) == "[]"
  })
}

test "an effect names both experiments when a beam goes from one to the other" {
  with_server(() => {
    record_all(head(), pickoff_parts())
    given_away = endpoint("mot", "aom", 160_000, experiment: "ions", tolerance_khz: 1_000)
    shown = json.decode<Effect>(preview(head(), [replacing(given_away)]).json_at("effect"))
    expect shown.experiments == ["bec", "ions"] and shown.unchanged_beams == ["repump"]
    expect shown.changed_beams.map(change => change.name) == ["mot"]
    expect shown.changed_beams[0].moved_khz == 0 and shown.changed_beams[0].gained_mw == 0
    expect shown.harmed_beams.is_empty() and shown.dark_ties == some([])
  })
}
