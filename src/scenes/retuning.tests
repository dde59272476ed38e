// Proposals and plans, as a student asks for them and follows them.
import server/scenarios { Reply, TestClient, anonymous }
import ../main { with_server }
import ../part { Name, Part }
import ../samples {
  cooler_parts, cooling_khz, endpoint, master_khz, pickoff_parts, replacing, rubidium_parts,
  shared_shifter_parts, shifter, splitter, tied, untuned_push,
}
import ./helpers {
  add_student, ask_and_approve, edits_in, head, khz_of, listed_parts, record, record_all,
  stored_rows, unknown_field_in,
}

with main

// ## Proposals

test "a student retunes a beam by a proposal, and the gentlest comes first" {
  with_server(() => {
    ann = add_student("ann")
    record_all(ann, rubidium_parts())
    advice = ann.get("/beams/cooling/proposals?target_khz={cooling_khz + 1_001}")
    expect advice.int_at("proposals.size") == 2 and advice.int_at("ruled_out.size") == 0
    expect advice.text_at("proposals.0.shifter") == "cooling-aom"
    expect advice.int_at("proposals.0.miss_khz") == -1
    expect advice.text_at("proposals.1.shifter") == "common"
    expect advice.json_at("proposals.1.also_moves") == `["imaging","repump"]`

    ask_and_approve(ann, edits_in(advice, "proposals.1"))
    expect khz_of("cooling") == cooling_khz + 1_001
    expect ann.get("/beams/cooling").int_at("beam.target_khz") == cooling_khz + 1_001

    // That took imaging out of tolerance, and its own shifter can bring it back.
    mending = ann.get("/beams/imaging/proposals")
    expect mending.json_at("proposals.0.edits")
      == `[{"op":"set_shift","shifter":"imaging-aom","shift_khz":-111001}]`
  })
}

test "when no shifter will do, each says why" {
  with_server(() => {
    record_all(head(), rubidium_parts())
    advice = head().get("/beams/cooling/proposals?target_khz={cooling_khz + 30_000}")
    expect advice.int_at("proposals.size") == 0
    expect advice.json_at("ruled_out")
      == `[{"shifter":"cooling-aom","why":"out_of_range"},{"shifter":"common","why":"out_of_range"}]`
    expect head().get("/beams/repump/proposals?target_khz=384236919683").json_at("ruled_out")
      == `[{"shifter":"common","why":"harms_protected","beam":"cooling"}]`

    _ = record(head(), tied("clock-laser", "master", 0))
    _ = record(head(), shifter("clock-aom", "clock-laser", 0, passes: 2))
    _ = record(head(), endpoint("clock", "clock-aom", master_khz + 7, tolerance_khz: 0))
    expect head().get("/beams/clock/proposals").json_at("ruled_out")
      == `[{"shifter":"clock-aom","why":"between_steps"}]`

    expect head().get("/beams/cube/proposals").status() == 404
    expect head().get("/beams/cooling/proposals?target_khz=1.5").status() == 400
  })
}

fn proposals_for_cooling(client: TestClient, target_khz: Int) -> Reply {
  client.get("/beams/cooling/proposals?target_khz={target_khz}")
}

// The first proposal's setting, its miss and the other beams that it moves.
fn first_proposal_in(reply: Reply) -> Text {
  ["shift_khz", "miss_khz", "also_moves"]
    .map(field => reply.json_at("proposals.0.{field}"))
    .join(" ")
}

test "a shifter may stay where it is, though it feeds a protected beam that's out of tolerance" {
  with_server(() => {
    ann = add_student("ann")
    record_all(ann, shared_shifter_parts())
    _ = record(ann, untuned_push())
    expect proposals_for_cooling(ann, 80_501).json_at("ruled_out")
      == `[{"shifter":"aom","why":"harms_protected","beam":"push"}]`
    expect first_proposal_in(proposals_for_cooling(ann, 85_000)) == `85000 0 ["push"]`

    advice = proposals_for_cooling(ann, 80_300)
    expect advice.json_at("ruled_out") == "[]" and first_proposal_in(advice) == "80000 -300 []"
    ask_and_approve(ann, edits_in(advice, "proposals.0"))
  })
}

test "the present setting is proposed unless another that's allowed comes closer" {
  with_server(() => {
    ann = add_student("ann")
    record_all(ann, shared_shifter_parts())
    _ = record(ann, endpoint("push", "cube", 80_400, output: 2, tolerance_khz: 100))
    expect first_proposal_in(proposals_for_cooling(ann, 80_150)) == "80000 -150 []"
    expect first_proposal_in(proposals_for_cooling(ann, 80_151)) == `80300 149 ["push"]`
  })
}

// ## Plans

test "a student retunes a beam by a plan when there's no proposal, and the others stay still" {
  with_server(() => {
    ann = add_student("ann")
    record_all(ann, cooler_parts())
    rows = stored_rows()
    proposed = ann.get("/beams/image/proposals?target_khz=20000")
    expect proposed.json_at("proposals") == "[]"
    expect proposed.json_at("ruled_out") == `[{"shifter":"image-aom","why":"out_of_range"}]`

    advice = ann.get("/beams/image/plans?target_khz=20000")
    expect advice.int_at("revision") == 9 and advice.json_at("beam") == proposed.json_at("beam")
    expect advice.json_at("ruled_out") == `[{"lead":"image-aom","why":"out_of_range"}]`
    expect advice.json_at("plans")
      == `[{"lead":"cooler","frequency_khz":20000,"miss_khz":0,"also_moves":[],"edits":[`
        + `{"op":"set_offset","laser":"cooler","offset_khz":-140000},`
        + `{"op":"set_shift","shifter":"mot-aom","shift_khz":61000},`
        + `{"op":"set_offset","laser":"repumper","offset_khz":6680000},`
        + `{"op":"set_target","beam":"image","target_khz":20000}]}]`
    expect stored_rows() == rows

    ask_and_approve(ann, edits_in(advice, "plans.0"))
    expect (khz_of("image"), khz_of("mot"), khz_of("repump")) == (20_000, -18_000, 6_540_000)

    // With no target, a plan keeps the one that the beam now has.
    expect ann.get("/beams/image/plans").json_at("plans.1.edits")
      == `[{"op":"set_offset","laser":"cooler","offset_khz":-140000}]`
  })
}

test "the reply names the beam that rules a lead out, and those that a lead moves by itself" {
  with_server(() => {
    record_all(head(), cooler_parts())
    _ = record(head(), endpoint("probe", "cube", -160_000, output: 3))
    expect head().get("/beams/image/plans?target_khz=20000").json_at("ruled_out.1")
      == `{"lead":"cooler","why":"harms_protected","beam":"probe"}`
    expect head().get("/beams/repump/plans?target_khz=6542000").json_at("plans.1.also_moves")
      == `["image","mot","probe"]`
  })
}

test "plans are refused as proposals are, and a beam with no knob has none" {
  with_server(() => {
    ann = add_student("ann")
    record_all(ann, cooler_parts())
    expect unknown_field_in(ann.get("/beams/image/plans?target=1")) == "400 unknown_name target"
    expect anonymous().get("/beams/image/plans").status() == 401
    for (name, query, status) in [
      ("image", "?target_khz=", 400),
      ("image", "?target_khz=1.5", 400),
      ("image", "?target_khz=5000000000001", 400),
      ("cube", "?target=1", 400),
      ("cube", "", 404),
      ("x", "", 404),
    ] {
      refused = ann.get("/beams/{name}/plans{query}")
      expect refused.status() == status
      expect refused.body == ann.get("/beams/{name}/proposals{query}").body
    }

    _ = record(ann, endpoint("direct", "master", 0))
    advice = ann.get("/beams/direct/plans?target_khz=1")
    expect advice.json_at("plans") == "[]" and advice.json_at("ruled_out") == "[]"
  })
}

// ## Both

fn trio_beam(name: Name, output: Int, protected: Bool) -> Part {
  endpoint(name, "trio", 80_000, output: output, tolerance_khz: 100, protected: protected)
}

test "proposals and plans name the other beams in the order of the parts" {
  with_server(() => {
    record_all(head(), pickoff_parts())
    record_all(head(), [
      shifter("lead", "cube", 80_000, output: 3),
      splitter("trio", "lead", [0.3, 0.3, 0.3]),
      trio_beam("mine", 1, protected: true),
      trio_beam("zeta", 2, protected: false),
      trio_beam("beta", 3, protected: false),
      tied("a-lock", "zeta", 0),
    ])

    names = listed_parts().map(part => part.name())
    expect names.filter(name => name == "zeta" or name == "beta") == ["zeta", "beta"]
    for offers in ["proposals", "plans"] {
      advice = head().get("/beams/mine/{offers}?target_khz=81000")
      expect advice.int_at("{offers}.size") == 1
      expect advice.json_at("{offers}.0.also_moves") == `["zeta","beta"]`
    }

    ask_and_approve(head(), [
      replacing(trio_beam("zeta", 2, protected: true)),
      replacing(trio_beam("beta", 3, protected: true)),
    ])

    expect head().get("/beams/mine/proposals?target_khz=81000").json_at("ruled_out")
      == `[{"shifter":"lead","why":"harms_protected","beam":"zeta"}]`
    expect head().get("/beams/mine/plans?target_khz=81000").json_at("ruled_out")
      == `[{"lead":"lead","why":"harms_protected","beam":"zeta"}]`
  })
}
