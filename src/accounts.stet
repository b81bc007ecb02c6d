// The admin adds accounts, and hands out their tokens.
import json { Json }
import sql { Row }
import server/auth
import server/db { Page, Tx }
import server/http
import server/row
import server/verbs { Verbs }
import ./access { Admin, Bearer, Role }
import ./fields { Name, Paging }
import ./turns

pub fn add_routes(edit router: http.Router<Bearer>) {
  router.read("GET /accounts", list_accounts)
  turns.change(edit router, "POST /accounts", add_account)
  turns.change(edit router, "DELETE /accounts/:id/token", revoke_token)

  // A token is never stored, so a retry can't be sent the same one. It gets a new one.
  turns.change(edit router, "POST /accounts/:id/token", replace_token, key: :ignored)
}

data Account is Json, Row { id: Int, name: Text, role: Role }

fn list_accounts(admin: Admin, paging: Paging) -> Page<Account> {
  db.page<Account>(access.accounts_for(admin), "id", paging.page())
}

data NewAccount is Json { name: Name, role: Role }

// The token is shown only in this reply, since only its hash is stored.
fn add_account(admin: Admin, edit tx: Tx, new: NewAccount) -> http.Response {
  token = auth.new_token()
  id = row.required(tx.execute_one<Int>("""
    insert into {access.accounts_for(admin)} (name, role, token_hash)
    values ({new.name}, {new.role}, {token.hash}) returning id
    """))
  http.json(201, json.object().put("id", id).finish()).with_token("token", token)
}

// The account's last token stops working.
fn replace_token(admin: Admin, edit tx: Tx, id: Int) -> http.Response {
  access.wait_for_confirmations(admin, edit tx, id)
  token = auth.new_token()
  tx.must_change(
    "update {access.accounts_for(admin)} set token_hash = {token.hash} where id = {id}"
  )
  http.json_with_token(201, "token", token)
}

fn revoke_token(admin: Admin, edit tx: Tx, id: Int) {
  access.wait_for_confirmations(admin, edit tx, id)
  tx.must_change("update {access.accounts_for(admin)} set token_hash = null where id = {id}")
}
