// Asking for a change, and dropping it.
import error
import tasks
import ../main { with_server }
import ../samples { new_laser, rubidium_parts, set_shift }
import ./helpers { add_student, ask, head, record_all, refusal_in, run_sql }

with main

test "asking for a change does nothing yet, and a harmful one is refused" {
  with_server(() => {
    ann = add_student("ann")
    record_all(ann, rubidium_parts())
    beams = ann.get("/beams").body
    expect refusal_in(ask(ann, [set_shift("common", 81_000)])) == "409 harms_protected cooling"
    expect refusal_in(ask(ann, [set_shift("common", 90_001)])) == "409 out_of_range common"

    id = ask(ann, [set_shift("common", 80_100)]).int_at("id")
    review = head().get("/changes/{id}")
    expect review.text_at("change.status") == "pending" and review.int_at("change.author_id") == 2
    expect review.json_at("effect.experiments") == `["bec","clock"]`
    expect head().get("/changes?status=pending").int_at("items.size") == 1
    expect ann.get("/beams").body == beams
  })
}

test "an author has at most 100 pending changes" {
  with_server(() => {
    (ann, steps) = (add_student("ann"), new_laser())
    for _ in 0..99 { expect ask(ann, steps).status() == 201 }
    expect tasks.map_index(2, _ => ask(ann, steps).status()).sorted() == [201, 409]
    expect ask(head(), steps).status() == 201
    _ = ann.post("/changes/1/withdraw", "")
    expect ask(ann, steps).status() == 201
  })
}

test "only its author withdraws a change, only a head rejects it, and either is final" {
  with_server(() => {
    (ann, bo) = (add_student("ann"), add_student("bo"))
    record_all(ann, rubidium_parts())
    first = ask(ann, [set_shift("common", 80_100)]).int_at("id")
    second = ask(ann, [set_shift("common", 80_200)]).int_at("id")

    expect bo.post("/changes/{first}/withdraw", "").status() == 404
    expect ann.post("/changes/{first}/reject", "").status() == 403
    expect ann.post("/changes/{first}/withdraw", "").status() == 204
    expect head().post("/changes/{second}/reject", "").status() == 204
    expect head().post("/changes/{first}/reject", "").text_at("code") == "already_decided"
    expect ann.post("/changes/{second}/withdraw", "").text_at("code") == "already_decided"

    expect bo.get("/changes?status=pending").int_at("items.size") == 0
    expect bo.get("/changes?status=rejected").int_at("items.0.decided_by") == 1
  })
}

test "the database itself refuses to reopen a decided change, or to approve with no effect" {
  with_server(() => {
    record_all(head(), rubidium_parts())
    for _ in 0..2 { _ = ask(head(), [set_shift("common", 80_100)]) }
    _ = head().post("/changes/1/reject", "")

    expect run_sql("""
      update lab_change set status = 'pending', decided_by = null, decided_at = null where id = 1
      """) fails error.Error { status: 500, .. }
    expect run_sql("""
      update lab_change set status = 'approved', decided_by = 1, decided_at = now() where id = 2
      """) fails error.Error { cause: :constraint("approval_keeps_its_effect"), .. }
  })
}
