// The admin adds accounts, and hands out their tokens.
import error
import json { Json }
import sql { Row }
import server/auth
import server/db { Page, Tx }
import server/http { Created }
import server/row_ids { Id }
import server/verbs { Verbs }
import ./access { Accounts, Admin, Bearer, Role }
import ./inputs { Code, Name, Paging }

pub fn add_routes(edit router: http.Router<Bearer>) {
  router.change("POST /accounts", add_account)
  router.read("GET /accounts", list_accounts)
  router.change("DELETE /accounts/:id/token", revoke_token)

  // A token is never stored, so a retry can't be sent the same one. It gets a new one.
  router.change("POST /accounts/:id/token", replace_token, key: :ignored)
}

type GivenRole = Role where it != :admin, "must be observer, clerk, supervisor or commissioner"

data NewAccount is Json { id: Code, name: Name, role: GivenRole }
data Account is Json, Row { id: Id<Accounts>, name: Text, role: Role }

fn add_account(admin: Admin, edit tx: Tx, new: NewAccount) -> Created<Account> {
  added = tx.execute_one<Account>("""
    insert into {access.accounts_for(admin)} (id, name, role)
    values ({new.id}, {new.name}, {new.role})
    on conflict (id) do nothing returning *
    """)

  Created(added else fail error.conflict("An account has that id already.", code: "id_taken"))
}

fn list_accounts(admin: Admin, paging: Paging) -> Page<Account> {
  db.page<Account>(access.accounts_for(admin), "id", paging.page())
}

// The account's last token stops working.
fn replace_token(admin: Admin, edit tx: Tx, id: Code) -> http.Response {
  token = auth.new_token()
  tx.must_change(
    "update {access.accounts_for(admin)} set token_hash = {token.hash} where id = {id}"
  )
  http.json_with_token(201, "token", token)
}

// The account stays, since the record of the count names it.
fn revoke_token(admin: Admin, edit tx: Tx, id: Code) {
  tx.must_change("update {access.accounts_for(admin)} set token_hash = null where id = {id}")
}
