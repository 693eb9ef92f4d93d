part of database

// ## account
//
// An account keeps its role, and is never deleted.

const create_account = db.step(
  "create_account",
  """
    create table account (
      id text primary key,
      name text not null,
      role text not null,
      token_hash bytea unique);
    insert into account (id, name, role) values ('admin', 'Administrator', 'admin')
    """,
)

const account_keeps_its_role =
  db_rules.on_update("account_keeps_its_role", "account", "new.role = old.role")

const account_is_kept = db_rules.on_delete("account_is_kept", "account", "false")
