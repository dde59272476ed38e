// What earlier builds of this program have stored still works, and those builds are shut out.
import error
import json
import server/db { Schema }
import server/scenarios { becomes_true, kill, start }
import server/test_db
import ../database
import ../edits { Edit }
import ../effect { Effect }
import ../main { with_older_database, with_server }
import ../model
import ../samples {
  adding, aom_with, endpoint, laser, pickoff_parts, pickoff_passing, ranged_tie, rangeless_tie_json,
  removing, replacing, set_shift, shared_shifter_parts,
}
import ./helpers {
  answer_in, approve, ask, ask_and_approve, expect_refusal, head, khz_of, listed_parts, look_at,
  preview, record, record_all, refusal_in, review_and_approve, run_sql, with_token,
}

with main

// What the builds f6929d3 and 05124e3 run as they start.
type BeforeRanges {}
BeforeRanges is Schema { steps = database.Migrations.steps[..9] }

type BeforeReceipts {}
BeforeReceipts is Schema { steps = database.Migrations.steps[..10] }

fn start_this_build() {
  start([])
  expect becomes_true(1m, () => head().get("/parts").end is :status(200))
}

// ## What they stored

test "a token that an older build stored for the first head is ended at startup" {
  with_older_database(database.Migrations.steps[..8], () => {
    run_sql("update account set token_hash = sha256('a second token')")
    run_sql("""
      insert into account (name, role, token_hash) values ('ann', 'student', sha256('her token'))
      """)

    start_this_build()
    expect with_token("eve", "a second token").get("/parts").status() == 401
    expect with_token("ann", "her token").get("/parts").status() == 200
    expect head().get("/accounts").status() == 200
  })
}

test "a rename that an older build approved keeps the effect that it had" {
  with_server(() => {
    record_all(head(), shared_shifter_parts())
    steps: List<Edit> = [removing("cooling"), adding(endpoint("mot", "cube", 0))]
    now = json.decode<Effect>(preview(head(), steps).json_at("effect"))
    seen = Effect { ..now, harmed_beams: [] }
    expect now.harmed_beams == ["mot"]

    run_sql("""
      insert into lab_change
        (author_id, reason, edits, status, decided_by, decided_at, seen_revision, effect)
      values (1, 'older', {json.AsText(steps)}, 'approved', 1, now(), 4, {json.AsText(seen)})
      """)

    expect head().get("/changes/1").json_at("effect") == json.encode(seen)
  })
}

test "ties that an older build stored work as before, and get a range by an approved change" {
  moved = rangeless_tie_json.replace(":5}", ":6}")
  stored_edits = `[{"op":"replace","part":` + rangeless_tie_json + "}]"
  stored_effect = `{"experiments":[],"harmed_beams":[],"changed_beams":[],"unchanged_beams":[],`
    + `"changed_parts":[{"name":"cooler","before":`
    + rangeless_tie_json
    + `,"after":`
    + moved
    + "}]}"

  with_server(() => {
    _ = record(head(), laser("master", 0))
    run_sql("insert into part values ('cooler', {moved}::text::jsonb)")
    run_sql("""
      insert into lab_change
        (author_id, reason, edits, status, decided_by, decided_at, seen_revision, effect)
      values
        (1, 'older', {stored_edits.replace(rangeless_tie_json, moved)}::text::jsonb, 'approved', 1, now(),
          0, {stored_effect}::text::jsonb),
        (1, 'back', {stored_edits}::text::jsonb, 'pending', null, null, null, null)
      """)

    expect head().get("/parts").json_at("parts.1") == moved
    expect head().get("/changes/1").json_at("effect") == stored_effect
    expect head().get("/changes/2").json_at("edits") == stored_edits
    expect review_and_approve(2).status() == 200
    expect head().get("/parts").json_at("parts.1") == rangeless_tie_json

    ranged = ranged_tie("cooler", "master", 5, (0, 9))
    expect refusal_in(record(head(), ranged)) == "409 name_taken cooler"
    id = ask(head(), [replacing(ranged)]).int_at("id")
    expect head().get("/parts").json_at("parts.1") == rangeless_tie_json
    expect review_and_approve(id).status() == 200
    expect head().get("/parts").json_at("parts.1") == json.encode(ranged)
  })
}

test "a stored lab's last revision stands, and a write by an older build makes it stale" {
  older_build_writes = each(false, true)
  with_older_database(BeforeRanges.steps, () => {
    run_sql("""
      insert into part values
        ('master', '\{"kind":"laser","name":"master","power_mw":100,"reference_khz":0}')
      """)
    run_sql("""
      insert into lab_change (author_id, reason, edits)
      values (1, 'older', '[\{"op":"remove","name":"master"}]')
      """)
    run_sql("update lab set revision = 7")

    start_this_build()
    first = look_at(1)
    expect record(head(), laser("spare", 0)).int_at("revision") == 8
    second = look_at(1)
    expect_refusal(1, first.at(6), "stale_revision")
    if not older_build_writes {
      expect answer_in(approve(head(), 1, first)) == `200 {"revision":9}`
      expect listed_parts() == [laser("spare", 0)]
      return
    }

    run_sql("update lab set revision = 9")

    for seen in [first, second] { expect_refusal(1, seen, "stale_revision") }
    expect review_and_approve(1).status() == 200
  })
}

test "a replace that an older build left pending is approved as before" {
  with_server(() => {
    record_all(head(), pickoff_parts())
    steps: List<Edit> = [aom_with(0.7)]
    run_sql("""
      insert into lab_change (author_id, reason, edits) values (1, 'older', {json.AsText(steps)})
      """)

    ask_and_approve(head(), [set_shift("aom", 80_250)])
    expect head().get("/changes/1").int_at("effect.changed_beams.0.moved_khz") == -500
    expect review_and_approve(1).status() == 200 and khz_of("mot") == 160_000
  })
}

test "after an upgrade, an approved change has the effect that it had, and a pending one stands" {
  (mending, darkening): (List<Edit>, List<Edit>) = ([aom_with(0.7)], [pickoff_passing(0)])
  parts =
    model.edited(pickoff_parts(), [set_shift("aom", 80_250)] + darkening) else panic("they fit")
  kept =
    `{"experiments":[],"harmed_beams":[],"changed_beams":[],"unchanged_beams":["mot","repump"],`
      + `"changed_parts":[{"name":"pickoff","before":`
      + json.encode(model.named(pickoff_parts(), "pickoff"))
      + `,"after":`
      + json.encode(model.named(parts, "pickoff"))
      + "}]}"

  with_older_database(BeforeReceipts.steps, () => {
    for part in parts {
      run_sql("insert into part values ({part.name()}, {json.AsText(part)})")
    }

    run_sql("update lab set revision = 9")
    run_sql("""
      insert into lab_change
        (author_id, reason, edits, status, decided_by, decided_at, seen_revision, effect)
      values
        (1, 'mend', {json.AsText(mending)}, 'pending', null, null, null, null),
        (1, 'darken', {json.AsText(darkening)}, 'approved', 1, now(), 8, {kept}::text::jsonb)
      """)

    start_this_build()
    expect head().get("/changes/2").json_at("effect") == kept
    expect head().get("/changes/1").int_at("effect.changed_beams.0.moved_khz") == -500
    expect answer_in(review_and_approve(1)) == `200 {"revision":10}` and khz_of("mot") == 160_000
  })
}

// ## Shutting them out

fn starts<Build: Schema>() -> Bool {
  var opened = test_db.of_scene()
  opened.migrate<Build>() catch error.Error { status: 500, .. } { return false }
  true
}

test "once this build has started on a database, an older one won't" {
  with_older_database(BeforeReceipts.steps, () => {
    expect starts<BeforeRanges>() and starts<BeforeReceipts>()
    start_this_build()
    expect record(head(), laser("master", 0)).status() == 201
    kill()

    expect not starts<BeforeRanges>() and not starts<BeforeReceipts>()
    start_this_build()
    expect listed_parts() == [laser("master", 0)]
  })
}

// `stet accept` adds a numbered file here whenever a type that's stored has changed.
const saved_files = embed "../../saved/"

test "a migration shuts out each build from before the last change to what's stored" {
  newest = saved_files.filter_map(((path, _)) => path.cut('-').0.to_int()).max()
    else panic("the saved types have been accepted")
  with_server(() => {
    blocking = test_db.rows("select name from st_step where blocks_rollback")
    expect blocking.any(row => row == [some("needs_saved_types_{newest}")])
  })
}
