// A lab head adds accounts, and hands out and ends their tokens.
import error
import json { Json }
import sql { Row }
import server/auth
import server/db { Page, Tx }
import server/http { Created }
import server/owned
import server/row
import server/verbs { Verbs }
import ./access { Caller, Head, Role, WritingHead }
import ./query

pub fn add_routes(edit router: http.Router<Caller>) {
  router.read("GET /accounts", list_accounts)
  router.change("POST /accounts", add_account)
  router.change("DELETE /accounts/:id/token", end_token)

  // A token is never stored, so a retry can't be sent the same one. It gets a new one.
  router.change("POST /accounts/:id/token", replace_token, key: :ignored)
}

type Name = Text where 1 <= it.char_count() <= 100

data Account is Json, Row { id: Int, name: Text, role: Role }

type Paging = owned.Wanted<100>

fn list_accounts(head: Head, _only: query.Only<Paging>, paging: Paging) -> Page<Account> {
  db.page<Account>(access.accounts(head), "id", paging.page())
}

data NewAccount is Json { name: Name, role: Role }
data Added is Json, Row { id: Int }

fn add_account(head: WritingHead, edit tx: Tx, new: NewAccount) -> Created<Added> {
  Created(row.required(tx.execute_one<Added>("""
    insert into {access.accounts_to_manage(head)} (name, role) values ({new.name}, {new.role})
    returning *
    """)))
}

// The account's last token stops working.
fn replace_token(head: WritingHead, edit tx: Tx, id: Int) -> http.Response {
  token = auth.new_token()
  set_token(head, edit tx, id, token.hash)
  http.json_with_token(201, "token", token)
}

// For someone who has left. Their account stays, since their changes name it.
fn end_token(head: WritingHead, edit tx: Tx, id: Int) { set_token(head, edit tx, id, none) }

// `must_change` fails with 404 if no row matches.
fn set_token(head: WritingHead, edit tx: Tx, id: Int, hash: [u8; 32]?) {
  if id == access.admin_id {
    fail error.conflict("Change the setting ADMIN_TOKEN instead.", code: "token_is_a_setting")
  }

  accounts = access.accounts_to_manage(head)
  tx.must_change("update {accounts} set token_hash = {hash} where id = {id}")
}
