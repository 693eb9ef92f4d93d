// Who is calling, and which tables they may change. A statement takes each table from one of these
// functions, so a handler can only write what its caller's role allows.

import json { Json }
import keys
import sql { Row }
import server/auth
import server/http
import server/row_ids
import server/tables

// ## Callers

// The library knows a role by its position. These aren't ranks: no role may do another's job.
pub type Role = observer | clerk | supervisor | commissioner | admin
pub Role is Json, Row

// The first migration adds this account.
const admin_id: Str = "admin"

data TokenOwner is Row { id: Text, role: Role }

// The admin's token is a setting. Every other is stored, as its hash.
pub fn sign_in(request: http.SignInRequest, admin_token: keys.Key) -> auth.SignIn<Text> {
  proof = auth.verify_key("ADMIN_TOKEN", request.bearer(), admin_token) catch e {
    return auth.key_unavailable(e)
  }

  if proof is not none {
    return auth.by_proof_lookup(proof, _ => :found(copy admin_id, Int(Role.admin)))
  }

  auth.by_hash(request.bearer(), hash => {
    owner = Accounts.whole().find_by_token<TokenOwner>("token_hash", hash) else return :unknown
    :found(owner.id, Int(owner.role))
  })
}

pub type Admin = http.Staff<Text>

// ## Tables

pub type Accounts {}

Accounts is tables.OfMember {
  name = "account"
  member_column = "id"
}

pub Accounts is row_ids.Table {
  fn column() -> row_ids.Column { Accounts.whole().ids_in("id") }
}

// The admin's own is left out, so that changing ADMIN_TOKEN shuts out whoever had the last one.
pub fn accounts_for(admin: Admin) -> sql.Writable<Accounts, sql.Everyone> {
  Accounts.whole().for_staff(admin).where("role <> 'admin'")
}
