// The admin adds accounts.
import error
import json { Json }
import sql { Row }
import server/db { Tx }
import server/http { Created }
import server/row_ids { Id }
import server/verbs { Verbs }
import ./access { Accounts, Admin, Role }
import ./names { Code, Name }

pub fn add_routes(edit router: http.Router<Text>) { router.change("POST /accounts", add_account) }

type GivenRole = Role where it != :admin, "must be observer, clerk, supervisor or commissioner"

data NewAccount is Json { id: Code, name: Name, role: GivenRole }
data Account is Json, Row { id: Id<Accounts>, name: Text, role: Role }

fn add_account(admin: Admin, edit tx: Tx, new: NewAccount) -> Created<Account> {
  added = tx.execute_one<Account>("""
    insert into {access.accounts_for(admin)} (id, name, role)
    values ({new.id}, {new.name}, {new.role})
    on conflict (id) do nothing returning *
    """)

  Created(added else fail error.conflict("An account has that id already.", code: "id_taken"))
}
