part of database

// ## rule_version
//
// A version of the rules is set in a commissioner's name, and is never changed or deleted. None is
// added while a declaration stands (`declared_result_is_closed`, in declarations.stet).

const create_rule_version = db.step(
  "create_rule_version",
  """
    create table rule_version (
      version bigint primary key,
      rules jsonb not null,
      set_by text not null references account,
      set_at timestamptz not null default now())
    """,
)

const set_by_a_commissioner = db_rules.on_insert(
  "set_by_a_commissioner",
  "rule_version",
  "(select role from account where id = new.set_by) = 'commissioner'",
)

const rule_version_is_final = db_rules.on_update("rule_version_is_final", "rule_version", "false")
const rule_version_is_kept = db_rules.on_delete("rule_version_is_kept", "rule_version", "false")
