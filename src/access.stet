// Who is calling, and which rows they may reach. A statement takes each table from one of these
// functions. Everyone in the lab may read all of its parts and changes.

import json { Json }
import keys
import sql { Row }
import server/auth
import server/http { SignedIn, Staff }
import server/tables

// ## Callers

// In order of rank, since the library knows a role by its number.
pub type Role = student | head
pub Role is Json
pub Role is Row

pub type Member = SignedIn<Text>
pub type Head = Staff<Text>

// The first migration adds this account, which is a lab head's.
const admin_id: Str = "1"

data TokenOwner is Row { id: Int, role: Role }

// The first head's token is a setting. Every other is stored, as its hash.
pub fn sign_in(request: http.SignInRequest, admin_token: keys.Key) -> auth.SignIn<Text> {
  proof = auth.verify_key("ADMIN_TOKEN", request.bearer(), admin_token) catch e {
    return auth.key_unavailable(e)
  }

  if proof is not none {
    return auth.by_proof_lookup(proof, _ => :found(copy admin_id, Int(Role.head)))
  }

  auth.by_hash(request.bearer(), hash => {
    owner = Accounts.whole().find_by_token<TokenOwner>("token_hash", hash) else return :unknown
    :found("{owner.id}", Int(owner.role))
  })
}

pub fn account_id(caller_id: Str) -> Int {
  caller_id.to_int() else panic("sign_in names each caller by their account's id")
}

// ## Tables

pub type Accounts {}

Accounts is tables.OfMember {
  name = "account"
  member_column = "id"
}

pub fn accounts(head: Head) -> sql.Writable<Accounts, sql.Everyone> {
  Accounts.whole().for_staff(head)
}

pub type Parts {}

Parts is tables.Shared {
  name = "part"
  fixed = ["name"]
}

// This table's one row has the lab's revision, and is the lock that its writers take.
pub type LabRow {}
LabRow is tables.Shared { name = "lab" }

// package.stet lets only lab_store.stet call these two.
pub fn parts() -> sql.Writable<Parts, sql.Everyone> { Parts.rows() }
pub fn lab() -> sql.Writable<LabRow, sql.Everyone> { LabRow.rows() }

pub type Changes {}

Changes is tables.Shared {
  name = "lab_change"
  fixed = ["author_id", "reason", "edits", "asked_at"]
}

pub fn changes(_: Member) -> sql.Rows<Changes> { Changes.rows().read_only() }

pub fn own_changes(member: Member) -> sql.Writable<Changes, sql.Everyone> {
  Changes.rows().restrict_to("author_id = {account_id(member.id)}")
}

pub fn changes_to_decide(_: Head) -> sql.Writable<Changes, sql.Everyone> { Changes.rows() }
