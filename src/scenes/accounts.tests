// Handing out tokens, and ending them.
import tasks
import server/db
import server/scenarios { anonymous, wait }
import server/test_db
import ../main { with_server }
import ../samples { new_laser }
import ./helpers { add_account, add_student, ask, every_write, fill_in, head, stored_rows }

with main

test "only a head hands out tokens, and a new token ends the last one" {
  with_server(() => {
    ann = add_student("ann")
    expect ann.get("/parts").status() == 200 and anonymous().get("/parts").status() == 401
    expect ann.post("/accounts", `{"name":"ann","role":"head"}`).status() == 403
    expect ann.post("/accounts/2/token", "").status() == 403
    expect head().post("/accounts/2/token", "").status() == 201
    expect ann.get("/parts").status() == 401
  })
}

test "a head lists the accounts, and shuts out a student who has left" {
  with_server(() => {
    ann = add_student("ann")
    expect head().get("/accounts").json_at("items.1") == `{"id":2,"name":"ann","role":"student"}`
    expect head().delete("/accounts/2/token").status() == 204
    expect ann.get("/parts").status() == 401
  })
}

test "a head can't take a second token for the first head's account" {
  with_server(() => {
    eve = add_account("eve", :head)
    expect eve.post("/accounts/1/token", "").status() == 409
    expect head().get("/accounts").status() == 200
  })
}

test "a head is told that a token was ended or replaced just when it no longer works" {
  with_server(() => {
    holders = [head(), add_account("eve", :head), add_student("ann")]
    (by, whose) = (each(0..2), each(0..3))
    reply = holders[by].call(each("DELETE", "POST"), "/accounts/{whose + 1}/token", "")
    is_done = reply.status() is 201 | 204
    for at, holder in holders {
      expect holder.get("/parts").status() == if is_done and at == whose { 401 } else { 200 }
    }

    expect is_done == (whose != 0)
  })
}

// ## Ending a token while it's in use

test "a head who is shut out can't get back in by a request that was on its way" {
  with_server(() => {
    eve = add_account("eve", :head)
    statuses = tasks.map_index(2, i => {
      if i == 0 {
        return eve.with_slow_body(500ms).post("/accounts/2/token", `{  }`).status()
      }

      wait(100ms)
      head().delete("/accounts/2/token").status()
    })

    expect statuses == [401, 204]
  })
}

test "when two heads shut each other out at once, one of them stays" {
  set_time_limit(5m)
  with_server(() => {
    heads = [add_account("eve", :head), add_account("fay", :head)]
    statuses = simulate(only: [], () => {
      tasks.map_index(2, i => heads[i].delete("/accounts/{3 - i}/token").status())
    })

    afterward = heads.map(one => one.get("/accounts").status())
    expect (statuses, afterward) is ([204, 401], [200, 401]) | ([401, 204], [401, 200])
  })
}

// Where a request can be kept waiting after its token has been looked up.
type Holdup = slow_body | busy_lab

fn keep_lab_busy(time: Duration) {
  with db.Pool = db.new_pool(), db.Db = test_db.of_scene() {
    db.transaction_no_retry(tx => {
      _ = tx.one<Int>("select revision from lab, lab_change for update")
      wait(time)
    })
  }
}

test "once a token has been ended or replaced, nothing more is saved by it" {
  set_time_limit(5m)
  (method, path, blank) = every_write[each(0..every_write.size)]
  (holdup, ending) = (each(Holdup.all), each("DELETE", "POST"))
  with_server(() => {
    (eve, _) = (add_account("eve", :head), add_student("ann"))
    _ = ask(eve, new_laser())
    body = fill_in(blank)
    sender = if holdup == :slow_body { eve.with_slow_body(500ms) } else { eve }
    (_, status, rows_when_ended) = tasks.all(
      () => if holdup == :busy_lab { keep_lab_busy(500ms) },
      () => {
        wait(100ms)
        sender.call(method, path, body).status()
      },
      () => {
        wait(200ms)
        expect head().call(ending, "/accounts/2/token", "").status() is 201 | 204
        stored_rows()
      },
    )

    expect stored_rows() == rows_when_ended

    // A write that had begun is saved first, and one that hadn't is refused.
    expect if holdup == :busy_lab { status is 200..=204 } else { status == 401 }
  })
}
