// Who is calling, and which rows they may reach. A statement takes each table from one of these
// functions. Everyone in the lab may read all of its parts and changes.

import error
import json { Json }
import keys
import sql { Row }
import server/auth
import server/db { Tx }
import server/http { SignedIn, Staff }
import server/tables
import server/verbs

// ## Callers

// In order of rank, since the library knows a role by its number.
pub type Role = student | head
pub Role is Json
pub Role is Row

// There's no hash for a caller who sent ADMIN_TOKEN.
pub type Caller { account_id: Int, token_hash: [u8; 32]? }

// These two may only read.
pub type Member = SignedIn<Caller>
pub type Head = Staff<Caller>

// The first migration adds this account, which is a lab head's.
pub const admin_id = 1

data TokenOwner is Row { id: Int, role: Role }

// The first head's token is a setting. Every other is stored, as its hash.
pub fn sign_in(request: http.SignInRequest, admin_token: keys.Key) -> auth.SignIn<Caller> {
  proof = auth.verify_key("ADMIN_TOKEN", request.bearer(), admin_token) catch e {
    return auth.key_unavailable(e)
  }

  if proof is not none {
    admin = Caller { account_id: admin_id, token_hash: none }
    return auth.by_proof_lookup_with_id(proof, _ => :found(admin, Int(Role.head)), id_of)
  }

  auth.by_hash_with_id(request.bearer(), hash => find_owner(hash), id_of)
}

fn find_owner(token_hash: [u8; 32]) -> auth.LookupResult<Caller> {
  owner = Accounts.whole().find_by_token<TokenOwner>("token_hash", token_hash) else return :unknown
  :found(Caller { account_id: owner.id, token_hash }, Int(owner.role))
}

fn id_of(caller: Caller) -> Text { "{caller.account_id}" }

// ## Callers who write

// A member, or a head, whose token is good until this transaction ends.
pub check Writer { pub readonly account_id: Int }
pub check WritingHead { pub readonly account_id: Int, head: Head }

pub Writer is verbs.Caller<Caller> {
  checks = ["token held"]
  fn admit(take by: Member, _given: (), edit tx: Tx) -> Writer {
    hold_token(edit tx, by)
    Writer { account_id: by.id.account_id }
  }
}

pub WritingHead is verbs.Caller<Caller> {
  checks = ["token held"]
  fn admit(take by: Head, _given: (), edit tx: Tx) -> WritingHead {
    hold_token(edit tx, http.caller_of_staff(by))
    WritingHead { account_id: by.id.account_id, head: by }
  }
}

// `sign_in` ran before the transaction, so the token may have been ended since. If it hasn't, the
// lock makes whoever would end it wait for this write. It isn't a shared lock, since a stream of
// those could keep them waiting for good.
fn hold_token(edit tx: Tx, member: Member) {
  hash = member.id.token_hash else return

  // Ahead of a body over 64 KiB, the library also tries `admit` in a read-only transaction, which
  // can't take the lock. Nothing is saved there, and a write is admitted again in its own.
  if tx.one<Text>("select current_setting('transaction_read_only')") == "on" { return }

  own = Accounts.writable(member.owner())
  if tx.one<Int>("select id from {own} where token_hash = {hash} for update") is none {
    fail error.new(401, "This token has been ended or replaced.", code: "token_ended")
  }
}

// ## Tables

pub type Accounts {}

Accounts is tables.OfMember {
  name = "account"
  member_column = "id"
}

pub fn accounts(head: Head) -> sql.Rows<Accounts> { Accounts.whole().for_staff(head).read_only() }

pub fn accounts_to_manage(writing: WritingHead) -> sql.Writable<Accounts, sql.Everyone> {
  Accounts.whole().for_staff(writing.head)
}

pub type Parts {}

Parts is tables.Shared {
  name = "part"
  fixed = ["name"]
}

// This table's one row has the lab's revision, and is the lock that its writers take.
pub type LabRow {}
LabRow is tables.Shared { name = "lab" }

// package.stet lets only lab_store.stet call these two.
pub fn parts() -> sql.Writable<Parts, sql.Everyone> { Parts.rows() }
pub fn lab() -> sql.Writable<LabRow, sql.Everyone> { LabRow.rows() }

pub type Changes {}

Changes is tables.Shared {
  name = "lab_change"
  fixed = ["author_id", "reason", "edits", "originals", "asked_at"]
}

pub fn changes(_: Member) -> sql.Rows<Changes> { Changes.rows().read_only() }

pub fn own_changes(writer: Writer) -> sql.Writable<Changes, sql.Everyone> {
  Changes.rows().restrict_to("author_id = {writer.account_id}")
}

pub fn changes_to_decide(_: WritingHead) -> sql.Writable<Changes, sql.Everyone> { Changes.rows() }
