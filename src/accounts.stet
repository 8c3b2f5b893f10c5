// An admin adds the estate's people, and hands out their tokens.
import json { Json }
import sql { Row }
import server/auth
import server/db { Page, Tx }
import server/http { Created }
import server/row
import server/verbs { Verbs }
import ./access { Admin, Bearer, Person, Role }
import ./lists { Lister, NoFilter }
import ./refusals
import ./requests
import ./words { Name }

pub fn add_routes(edit router: http.Router<Bearer>) {
  router.read("GET /accounts", list_accounts)
  router.change("POST /accounts", add_account)

  // A token is never stored, so a retry gets a new one.
  router.change("POST /accounts/:id/token", replace_token, key: :ignored)
}

data Account is Json, Row { id: Int, name: Text, role: Role }

fn list_accounts(lister: Lister<NoFilter>) -> Page<Account> {
  db.page<Account>(access.accounts(), "id", lister.wanted)
}

data NewAccount is Json { name: Name, role: Role }
data Added is Json, Row { id: Int }

fn add_account(admin: Admin, edit tx: Tx, new: NewAccount) -> Created<Added> {
  Created(row.required(tx.execute_one<Added>("""
    insert into {access.accounts_to_manage(admin)} (name, role) values ({new.name}, {new.role})
    returning id
    """)))
}

// The account's last token stops working, so this is also how to shut someone out.
fn replace_token(admin: Admin, edit tx: Tx, id: Int, body: http.Body) -> http.Response {
  requests.check_no_body(body)

  // A stored token for this account would still work after ADMIN_TOKEN was changed.
  if id == access.first_admin_id { fail refusals.token_is_a_setting() }

  token = auth.new_token()
  accounts = access.accounts_to_manage(admin)
  tx.must_change("update {accounts} set token_hash = {token.hash} where id = {id}")
  http.json_with_token(201, "token", token)
}
