// Who may call each route, and what the others can learn. These find the routes by themselves.
import server/access_test { Customer }
import server/scenarios { anonymous }
import server/test_db
import server/two_worlds
import ../edits { Edit }
import ../main { with_server }
import ../samples { endpoint, laser, replacing, set_shift, set_target, shifter }
import ./helpers { add_student, ask, ask_and_approve, head, preview, record }

with main

fn set_up_student(name: Str) -> Customer {
  student = add_student(name)
  _ = record(student, laser("{name}-laser", 0))
  _ = record(student, shifter("{name}-aom", "{name}-laser", 0))
  _ = record(student, endpoint("{name}-beam", "{name}-aom", 0))
  _ = student.get("/beams/{name}-beam")
  _ = student.get("/beams/{name}-beam/proposals")
  _ = student.get("/beams/{name}-beam/plans")
  steps: List<Edit> = [set_shift("{name}-aom", 1)]
  _ = preview(student, steps)
  for _ in 0..3 { _ = ask(student, steps) }
  ask_and_approve(student, steps)

  // A student may record new parts, so only these are watched.
  recorded: List<Text> = ["{name}-laser", "{name}-aom", "{name}-beam"]
  Customer {
    people: [student],
    staff: [head()],
    staff_only: ["/accounts/*", "/changes/:id/approve", "/changes/:id/reject"],
    never_changes: [
      ([student], "select * from part where name = any({recorded}) order by name"),
      ([student], "select * from lab_change where status in ('approved', 'rejected') order by id"),
      ([student], "select id, name, role, token_hash::text from account order by id"),
    ],
    never_sees: [([student], "select encode(token_hash, 'hex') from account")],
  }
}

// This finds each route by itself, including any that's added later.
test "no route lets a stranger in, or a student do a head's work" {
  set_time_limit(5m)
  access_test.run(with_server, set_up_student, [:shared("/*")], read_rows: test_db.rows)
}

test "a student can't tell anything about the accounts, which only a head may list" {
  set_time_limit(5m)
  two_worlds.run(with_server, worlds => {
    ann = add_student("ann")
    _ = record(ann, laser("master", 0))
    _ = record(ann, endpoint("probe", "master", 0))
    _ = ask(ann, [set_target("probe", 1)])
    _ = worlds.secretly(
      owner: head(),
      outsiders: [ann, anonymous()],
      () => head().post("/accounts", `{"name":"Next year's head","role":"head"}`),
    )
  })
}

test "someone who has left can't tell what's recorded afterward" {
  set_time_limit(5m)
  two_worlds.run(with_server, worlds => {
    bo = add_student("bo")
    _ = record(bo, laser("master", 0))
    _ = ask(bo, [replacing(laser("master", 1))])
    _ = head().delete("/accounts/2/token")
    _ = worlds.secretly(
      owner: head(),
      outsiders: [bo, anonymous()],
      () => record(head(), endpoint("probe", "master", 0)),
    )
  })
}
