// Asking for changes, listing them and dropping them.
import error
import json
import tasks
import server/scenarios { Reply }
import ../main { with_server }
import ../samples { new_laser, pickoff_parts, rubidium_parts, set_shift }
import ./helpers {
  add_student, answer_in, ask, head, record_all, refusal_in, review_and_approve, run_sql,
}

with main

test "asking for a change does nothing yet, and a harmful one is refused" {
  with_server(() => {
    ann = add_student("ann")
    record_all(ann, rubidium_parts())
    beams = ann.get("/beams").body
    expect refusal_in(ask(ann, [set_shift("common", 81_000)])) == "409 harms_protected cooling"
    expect refusal_in(ask(ann, [set_shift("common", 90_001)])) == "409 out_of_range common"

    id = ask(ann, [set_shift("common", 80_100)]).int_at("id")
    review = head().get("/changes/{id}")
    expect review.text_at("change.status") == "pending" and review.int_at("change.author_id") == 2
    expect review.json_at("effect.experiments") == `["bec","clock"]`
    expect head().get("/changes?status=pending").int_at("items.size") == 1
    expect ann.get("/beams").body == beams
  })
}

test "an author has at most 100 pending changes" {
  with_server(() => {
    (ann, steps) = (add_student("ann"), new_laser())
    for _ in 0..99 { expect ask(ann, steps).status() == 201 }
    expect tasks.map_index(2, _ => ask(ann, steps).status()).sorted() == [201, 409]
    expect ask(head(), steps).status() == 201
    _ = ann.post("/changes/1/withdraw", "")
    expect ask(ann, steps).status() == 201
  })
}

test "only its author withdraws a change, only a head rejects it, and either is final" {
  with_server(() => {
    (ann, bo) = (add_student("ann"), add_student("bo"))
    record_all(ann, rubidium_parts())
    first = ask(ann, [set_shift("common", 80_100)]).int_at("id")
    second = ask(ann, [set_shift("common", 80_200)]).int_at("id")

    expect bo.post("/changes/{first}/withdraw", "").status() == 404
    expect ann.post("/changes/{first}/reject", "").status() == 403
    expect ann.post("/changes/{first}/withdraw", "").status() == 204
    expect head().post("/changes/{second}/reject", "").status() == 204
    expect head().post("/changes/{first}/reject", "").text_at("code") == "already_decided"
    expect ann.post("/changes/{second}/withdraw", "").text_at("code") == "already_decided"

    expect bo.get("/changes?status=pending").int_at("items.size") == 0
    expect bo.get("/changes?status=rejected").int_at("items.0.decided_by") == 1
  })
}

fn fields_in(reply: Reply) -> List<Text> { json.decode<Map<Text, json.RawJson>>(reply.body).keys() }

test "changes are listed in pages, newest first, and outlast their author's token" {
  with_server(() => {
    ann = add_student("ann")
    record_all(ann, pickoff_parts())
    for shift_khz in [80_100, 80_200, 80_300] { _ = ask(ann, [set_shift("aom", shift_khz)]) }
    expect head().post("/changes/2/reject", "").status() == 204
    expect head().delete("/accounts/2/token").status() == 204

    first = head().get("/changes?limit=2")
    expect first.int_at("items.size") == 2
    expect (first.int_at("items.0.id"), first.int_at("items.1.id")) == (3, 2)
    last = head().get("/changes?limit=2&after={first.text_at("next")}")
    expect last.int_at("items.size") == 1 and last.int_at("items.0.id") == 1
    expect fields_in(last) == ["items"]

    expect fields_in(head().get("/changes/2")) == ["change", "edits"]
    expect answer_in(review_and_approve(3)) == `200 {"revision":8}`
  })
}

test "the database itself refuses to reopen a decided change, or to approve with no effect" {
  with_server(() => {
    record_all(head(), rubidium_parts())
    for _ in 0..2 { _ = ask(head(), [set_shift("common", 80_100)]) }
    _ = head().post("/changes/1/reject", "")

    expect run_sql("""
      update lab_change set status = 'pending', decided_by = null, decided_at = null where id = 1
      """) fails error.Error { status: 500, .. }
    expect run_sql("""
      update lab_change set status = 'approved', decided_by = 1, decided_at = now() where id = 2
      """) fails error.Error { cause: :constraint("approval_keeps_its_effect"), .. }
  })
}
