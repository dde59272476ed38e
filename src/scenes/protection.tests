// No change takes a protected beam out of tolerance, or a knob out of its range.
import tasks
import ../edits { Edit }
import ../main { with_server }
import ../model
import ../part { Shifter, TiedLaser }
import ../samples {
  adding, cooler_parts, cooling_khz, endpoint, loss, pickoff_parts, ranged_tie, removing, replacing,
  rubidium_parts, set_offset, set_shift, set_target, shared_shifter_parts, tied, untuned_push,
}
import ./helpers {
  add_student, answer_in, approve, ask, ask_and_approve, head, khz_of, look_at, preview, record_all,
  refusal_in, review_and_approve,
}

with main

test "two changes that are each harmless can't both be approved if together they'd do harm" {
  with_server(() => {
    ann = add_student("ann")
    record_all(ann, rubidium_parts())
    ids = [set_shift("common", 80_400), set_shift("cooling-aom", 80_200)].map(step => {
      ask(ann, [step]).int_at("id")
    })

    seen = ids.map(id => look_at(id))
    statuses = tasks.map_index(2, i => approve(head(), ids[i], seen[i]).status())
    expect statuses.sorted() == [200, 409]
    loser = if statuses[0] == 409 { ids[0] } else { ids[1] }
    expect head().get("/changes/{loser}").json_at("effect.harmed_beams") == `["cooling"]`
    expect refusal_in(review_and_approve(loser)) == "409 harms_protected cooling"
    expect khz_of("cooling") == cooling_khz + 400
  })
}

// ## Renames

test "a protected beam can't be taken out of tolerance by a change that renames it" {
  protected = each(true, false)
  renaming = each(
    [removing("cooling"), adding(endpoint("mot", "cube", 80_000, protected: protected))],
    [
      replacing(loss("cooling", "cube", 1)),
      adding(endpoint("mot", "cooling", 80_000, protected: protected)),
    ],
  )

  with_server(() => {
    ann = add_student("ann")
    record_all(ann, shared_shifter_parts())
    too_far = renaming[..] + [set_shift("aom", 80_501)]
    expect preview(ann, too_far).json_at("effect.harmed_beams") == `["mot"]`
    expect refusal_in(ask(ann, too_far)) == "409 harms_protected mot"

    to_the_edge = renaming[..] + [set_shift("aom", 80_500)]
    expect preview(ann, to_the_edge).json_at("effect.harmed_beams") == "[]"
    expect ask(ann, to_the_edge).status() == 201
  })
}

test "a change may add an untuned beam or remove a protected one, but not both" {
  with_server(() => {
    ann = add_student("ann")
    record_all(ann, shared_shifter_parts())
    expect ask(ann, [adding(untuned_push())]).status() == 201
    expect ask(ann, [removing("cooling"), set_shift("aom", 85_000)]).status() == 201
    expect refusal_in(ask(ann, [removing("cooling"), adding(untuned_push())]))
      == "409 harms_protected push"
  })
}

test "a pending rename can't be approved once it would put the beam out of tolerance" {
  with_server(() => {
    ann = add_student("ann")
    record_all(ann, shared_shifter_parts())
    id = ask(ann, [removing("cooling"), adding(endpoint("mot", "cube", 80_000))]).int_at("id")
    ask_and_approve(ann, [set_shift("aom", 81_000), set_target("cooling", 81_000)])

    expect ann.get("/changes/{id}").json_at("effect.harmed_beams") == `["mot"]`
    expect refusal_in(review_and_approve(id)) == "409 harms_protected mot"
    expect khz_of("cooling") == 81_000
  })
}

// ## Ranges

test "a preview may set any offset for a tie whose range was taken away" {
  with_server(() => {
    record_all(head(), cooler_parts())
    steps: List<Edit> = [set_offset("repumper", 0)]
    expect refusal_in(preview(head(), steps)) == "409 out_of_range repumper"

    ask_and_approve(head(), [replacing(tied("repumper", "cooler", 6_700_000))])
    shown = preview(head(), steps)
    expect shown.status() == 200 and shown.int_at("effect.changed_beams.0.moved_khz") == -6_700_000
  })
}

test "an offset is set within its tie's range, and as far as the protected beams allow" {
  with_server(() => {
    ann = add_student("ann")
    record_all(ann, cooler_parts())
    expect refusal_in(ask(ann, [set_offset("cooler", -159_799)])) == "409 harms_protected image"
    expect preview(ann, [set_offset("cooler", -120_000)]).status() == 200
    expect answer_in(preview(ann, [set_offset("cooler", -119_999)]))
      == `409 {"error":"That offset is outside this tie's range.","code":"out_of_range",`
        + `"part":"cooler"}`
    for name in ["mot-aom", "master"] {
      expect refusal_in(preview(ann, [set_offset(name, 0)])) == "409 no_such_tie {name}"
    }

    edit_json = `{"op":"set_offset","laser":"cooler","offset_khz":-159800}`
    asked = ann.post("/changes", `{"reason":"a test","edits":[` + edit_json + "]}")
    expect asked.status() == 201 and review_and_approve(asked.int_at("id")).status() == 200
    expect (khz_of("image"), khz_of("mot"), khz_of("repump")) == (200, -17_800, 6_540_200)
  })
}

test "a pending offset can't be approved once its tie's range leaves it out" {
  with_server(() => {
    record_all(head(), cooler_parts())
    id = ask(head(), [set_offset("cooler", -159_900)]).int_at("id")
    narrowing = replacing(ranged_tie("cooler", "master", -160_000, (-160_000, -159_901)))
    ask_and_approve(head(), [narrowing])

    expect head().get("/changes/{id}").text_at("obstacle.code") == "out_of_range"
    expect refusal_in(review_and_approve(id)) == "409 out_of_range cooler"
  })
}

test "a pending shift and a pending offset that are out of range have one code, and a sentence each" {
  with_server(() => {
    record_all(head(), pickoff_parts())
    _ = ask(head(), [set_shift("aom", 80_400)])
    _ = ask(head(), [set_offset("rep", 6_569_000)])
    :shifter(aom) = model.named(pickoff_parts(), "aom") else panic("it's a shifter")
    :tied_laser(rep) = model.named(pickoff_parts(), "rep") else panic("it's a tie")
    narrowed_rep = TiedLaser { ..rep, min_offset_khz: 6_567_000, max_offset_khz: 6_568_500 }
    ask_and_approve(head(), [
      replacing(:shifter(Shifter { ..aom, max_khz: 80_300 })),
      replacing(:tied_laser(narrowed_rep)),
    ])

    obstacles = [
      `{"error":"That shift is outside this shifter's range.","code":"out_of_range","part":"aom"}`,
      `{"error":"That offset is outside this tie's range.","code":"out_of_range","part":"rep"}`,
    ]

    for at, obstacle in obstacles {
      expect head().get("/changes/{at + 1}").json_at("obstacle") == obstacle
      expect answer_in(review_and_approve(at + 1)) == "409 {obstacle}"
    }
  })
}
