// The whip adds accounts for the office, and hands out everyone's tokens.
import error
import json { Json }
import sql { Row }
import server/auth
import server/db { Page, Tx }
import server/http { Created }
import server/row
import server/verbs { Verbs }
import ./access { Bearer, Role, Whip }
import ./api { Added, Name, Paging }
import ./queries

pub fn add_routes(edit router: http.Router<Bearer>) {
  router.read("GET /accounts", list_accounts)
  router.change("POST /accounts", add_account)

  // A token is never stored, so a retry can't be sent the same one. It gets a new one.
  router.change("POST /accounts/:id/token", replace_token, key: :ignored)
  router.change("DELETE /accounts/:id/token", revoke_token)
}

pub const list = queries.list("GET /accounts")

data Account is Json, Row { id: Int, name: Text, role: Role }

fn list_accounts(whip: Whip, paging: Paging) -> Page<Account> {
  db.page<Account>(access.accounts(whip), "id", paging.page())
}

type OfficeRole = staff | whip
OfficeRole is Row

data NewAccount is Json { name: Name, role: OfficeRole }

fn add_account(whip: Whip, edit tx: Tx, new: NewAccount) -> Created<Added> {
  Created(row.required(tx.execute_one<Added>("""
    insert into {access.accounts(whip)} (name, role) values ({new.name}, {new.role}) returning id
    """)))
}

// The account's last token stops working.
fn replace_token(whip: Whip, edit tx: Tx, id: Int) -> http.Response {
  token = auth.new_token()
  set_token_hash(whip, edit tx, id, token.hash)
  http.json_with_token(201, "token", token)
}

fn revoke_token(whip: Whip, edit tx: Tx, id: Int) { set_token_hash(whip, edit tx, id, none) }

fn set_token_hash(whip: Whip, edit tx: Tx, id: Int, hash: [u8; 32]?) {
  if id == access.admin_id {
    fail error.conflict("The admin's token is the setting ADMIN_TOKEN.", code: "admin_token")
  }

  tx.must_change("update {access.accounts(whip)} set token_hash = {hash} where id = {id}")
}
