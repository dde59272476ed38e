// Anyone may ask for a change to the lab, and a lab head decides on it.
import error
import json { Json }
import sql { Row }
import server/db { Page, Tx }
import server/http { Created }
import server/owned
import server/row
import server/verbs { Verbs }
import ./access { Caller, Member, Writer, WritingHead }
import ./approval { Outcome, Stale }
import ./edits { Edit, Edits }
import ./effect { Effect }
import ./harm
import ./lab { Lab }
import ./lab_store
import ./part { Part }
import ./query
import ./refusal { Explanation, Refusal }

pub fn add_routes(edit router: http.Router<Caller>) {
  router.change("POST /changes", ask)
  router.read("GET /changes", list_changes)
  router.query("GET /changes/:id", show_change)
  router.change("POST /changes/:id/withdraw", withdraw)
  router.change("POST /changes/:id/reject", reject)

  // On the largest lab, an older revision takes about the 250 ms after which a request is stopped.
  router.with(http.Options { cpu: 2s }, group => group.change("POST /changes/:id/approve", approve))
}

const max_pending_per_author = 100

type Status = pending | approved | rejected | withdrawn
Status is Json
Status is Row
Status is http.Query

data Summary is Json, Row {
  id: Int,
  author_id: Int,
  reason: Text,
  status: Status,
  asked_at: Moment,
  decided_by: Int?,
  decided_at: Moment?,
}

fn Summary.receipt_at(self, revision: Int) -> Text { approval.receipt(@id, @asked_at, revision) }

// A list that's stored as JSON needs a type of its own.
type StoredEdits = distinct List<Edit>
StoredEdits is Json { is_saved = true }

type StoredParts = distinct List<Part>
StoredParts is Json { is_saved = true }

data Change is Row {
  summary: Summary,
  edits: json.AsText<StoredEdits>,
  originals: json.AsText<StoredParts>?,
  seen_revision: Int?,
  effect: json.AsText<Effect>?,
}

fn Change.steps(self) -> [Edit] {
  // The claims on showing and approving read a change's edits through this function.
  claim result == @edits.value.value

  @edits.value.value
}

// A change that an older build took has none, so no altered part holds it up.
fn Change.original_parts(self) -> [Part] {
  if @originals is some(stored) { stored.value.value } else { [] }
}

// ## Asking

type Reason = Text where 1 <= it.char_count() <= 1_000
data NewChange is Json { reason: Reason, edits: Edits }
data Asked is Json, Row { id: Int }

// A change that couldn't be approved as the lab now stands is refused at once.
fn ask(author: Writer, edit tx: Tx, new: NewChange) -> Created<Asked> {
  // The lock also makes an author's requests take turns at the quota.
  locked = lab_store.lock(edit tx)
  harm.require_harmless(locked.lab, edits.apply(locked.lab, new.edits)) catch Refusal(why) {
    fail why.error()
  }

  own = access.own_changes(author)
  pending = row.required(tx.one<Int>("select count(*) from {own} where status = 'pending'"))
  if pending >= max_pending_per_author {
    fail error.conflict("Withdraw one of your pending changes first.", code: "too_many_pending")
  }

  originals = json.AsText(StoredParts(approval.originals_in(locked.lab, new.edits)))
  Created(row.required(tx.execute_one<Asked>("""
    insert into {own} (author_id, reason, edits, originals)
    values ({author.account_id}, {new.reason}, {json.AsText(StoredEdits(new.edits))}, {originals})
    returning id
    """)))
}

// ## Looking

data Filter is http.Query { status: Status? = none }
type Paging = owned.Wanted<100>

fn list_changes(
  member: Member,
  _only: query.Only<Filter, Paging>,
  filter: Filter,
  paging: Paging,
) -> Page<Summary> {
  var rows = access.changes(member)
  if filter.status is some(status) { rows = rows.where("status = {status}") }
  db.page<Summary>(rows, "id desc", paging.page())
}

// A pending change has a `receipt`, and the effect that it would have on the lab at `revision` or
// the `obstacle` that it now meets. An approved one has the revision and the effect that the head
// saw.
data Review is Json {
  change: Summary,
  edits: List<Edit>,
  revision: Int? = none,
  receipt: Text? = none,
  effect: Effect? = none,
  obstacle: Explanation? = none,
}

fn show_change(member: Member, edit tx: Tx, id: Int) -> Review {
  // What's shown is the change that was asked for, with all of its edits.
  claim if succeeds {
    any find_change(_, _, asked) returned change {
      asked == id
        and result.change == change.summary
        and result.edits == change.steps()
        and if change.summary.status != :pending {
          result.revision == change.seen_revision and result.effect == change.effect?.value
        }
    }
  }

  // What's shown for a pending change is the effect of its edits on the lab at that revision.
  claim if succeeds and result.change.status == :pending {
    any lab_store.load(_) returned stored {
      result.revision == stored.revision
        and result.receipt == result.change.receipt_at(stored.revision)
        and any find_change(_, _, _) returned change {
          if edits.apply(stored.lab, result.edits) returns after
              and approval.are_unaltered(stored.lab, change.original_parts()) {
            result.effect == effect.between(stored.lab, after) and result.obstacle is none
          } else {
            result.effect is none and result.obstacle is not none
          }
        }
    }
  }

  change = find_change(edit tx, member, id)
  review = Review { change: change.summary, edits: change.steps() }
  if change.summary.status != :pending {
    return Review { ..review, revision: change.seen_revision, effect: change.effect?.value }
  }

  lab_store.Stored { revision, lab } = lab_store.load(edit tx)
  receipt = change.summary.receipt_at(revision)
  after = approval.apply_pending(lab, change.steps(), change.original_parts()) catch Refusal(why) {
    return Review { ..review, revision, receipt, obstacle: why.explain() }
  }

  Review { ..review, revision, receipt, effect: effect.between(lab, after) }
}

fn find_change(edit tx: Tx, member: Member, id: Int) -> Change {
  error.found(tx.find<Change>(access.changes(member), id))
}

// ## Deciding

type Changes = sql.Writable<access.Changes, sql.Everyone>

// Someone else's change gets 404.
fn withdraw(author: Writer, edit tx: Tx, id: Int) {
  close(edit tx, access.own_changes(author), id, :withdrawn, by: author.account_id)
}

fn reject(head: WritingHead, edit tx: Tx, id: Int) {
  close(edit tx, access.changes_to_decide(head), id, :rejected, by: head.account_id)
}

// What came with the effect which the head has seen.
data Approval is Json { revision: Int, receipt: Text }

data Approved is Json { revision: Int }

// A change's edits are fixed, so the lab at that revision gives the effect that the head read.
fn approve(head: WritingHead, edit tx: Tx, id: Int, given: Approval) -> Approved {
  // The head has read this very change at that revision. The lab that's stored is the one that its
  // edits lead to, and they undo no later change and lose no part that was recorded since.
  claim before lab_store.replace(_, _, current, after) {
    any lock_pending(_, _, asked) returned change {
      any lab_store.look_back(_, from, revision) returned some(earlier) {
        (asked, revision) == (id, given.revision)
          and from == current
          and given.receipt == change.summary.receipt_at(revision)
          and edits.lead_to(current.lab, change.steps(), after)
          and approval.are_unaltered(current.lab, change.original_parts())
          and approval.keeps_new_parts(earlier, current.lab, after)
      }
    }
  }

  // The change is marked as approved when it has been stored. It keeps the effect that its edits
  // had on the lab at the head's revision, and that lists just the beams which have now changed,
  // and each tie which has gone dark.
  claim if succeeds { mark_approved called }
  claim before mark_approved(_, _, marked, revision, kept) {
    marked == id
      and revision == given.revision
      and (any lab_store.replace(_, _, current, after) returned _ {
        effect.are_beam_changes(kept.changed_beams, current.lab, after)
          and approval.warns_of_each_dark_tie(kept, current.lab, after)
      })
      and any lab_store.look_back(_, _, _) returned some(earlier) {
        any lock_pending(_, _, _) returned change {
          edits.apply(earlier, change.steps()) returns promised
            and kept == effect.between(earlier, promised)
        }
      }
  }

  locked = lab_store.lock(edit tx)
  change = lock_pending(edit tx, access.changes_to_decide(head), id)
  seen = lab_store.look_back(edit tx, locked, given.revision) else fail stale_revision()
  if given.receipt != change.summary.receipt_at(given.revision) {
    fail error.conflict("That receipt is for another change or revision.", code: "wrong_receipt")
  }

  (steps, originals) = (change.steps(), change.original_parts())
  Outcome { after, shown } = approval.judge(seen, locked.lab, steps, originals) catch e {
    match e {
      Refusal(why) => fail why.error()
      Stale(_) => fail stale_revision()
    }
  }

  revision = lab_store.replace(edit tx, head, locked, after) catch Refusal(why) { fail why.error() }
  mark_approved(edit tx, head, id, given.revision, shown)
  Approved { revision }
}

fn stale_revision() -> error.Error {
  error.conflict("The lab has changed. Look at the effect again.", code: "stale_revision")
}

fn mark_approved(edit tx: Tx, head: WritingHead, id: Int, seen_revision: Int, seen: Effect) {
  tx.must_change("""
    update {access.changes_to_decide(head)}
    set status = 'approved', decided_by = {head.account_id}, decided_at = now(),
      seen_revision = {seen_revision}, effect = {json.AsText(seen)}
    where id = {id}
    """)
}

fn close(edit tx: Tx, changes: Changes, id: Int, status: Status, by: Int) {
  _ = lock_pending(edit tx, changes, id)
  tx.must_change("""
    update {changes} set status = {status}, decided_by = {by}, decided_at = now()
    where id = {id}
    """)
}

fn lock_pending(edit tx: Tx, changes: Changes, id: Int) -> Change {
  claim if succeeds { result.summary.status == :pending }

  change = error.found(tx.find_for_update<Change>(changes, id))
  if change.summary.status != :pending {
    fail error.conflict("This change has been {change.summary.status}.", code: "already_decided")
  }

  change
}
