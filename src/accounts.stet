// The admin adds accounts, and hands out their tokens.
import error
import json { Json }
import server/auth
import server/db { Tx }
import server/http { Staff }
import server/row
import server/verbs { Verbs }
import ./access { Role }
import ./fields { Name }

pub fn add_routes(edit router: http.Router<Text>) { router.change("POST /accounts", add_account) }

data NewAccount is Json { name: Name, role: Role }

// The token is shown only in this reply, since only its hash is stored.
fn add_account(admin: Staff<Text>, edit tx: Tx, new: NewAccount) -> http.Response {
  if new.role == :admin {
    fail error.bad_request("role: must be manager, coordinator or observer")
  }

  token = auth.new_token()
  id = row.required(tx.execute_one<Int>("""
    insert into {access.accounts_for(admin)} (name, role, token_hash)
    values ({new.name}, {new.role}, {token.hash}) returning id
    """))
  http.json(201, json.object().put("id", id).finish()).with_token("token", token)
}
