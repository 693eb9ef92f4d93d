// The tables, and the rules that the database keeps whichever route writes to them.
import server/db
import server/idempotency_sql

pub type Migrations {}

// At startup the server runs any of these that it hasn't run before. To change a table, add a step
// at the end, and never edit one that has run.
pub Migrations is db.Schema {
  steps = [
    db.app_id("e2783edc457df71b"),
    idempotency_sql.create_table,
    db.step(
      "create_account",
      """
        create table account (
          id text primary key,
          name text not null,
          role text not null,
          token_hash bytea unique);
        insert into account (id, name, role) values ('admin', 'Administrator', 'admin')
        """,
    ),
    db.step(
      "create_register",
      """
        create table party (id text primary key, name text not null);
        create table district (
          id text primary key,
          name text not null,
          seats integer not null check (seats > 0));
        create table station (
          id text primary key,
          name text not null,
          district text not null references district);
        create index station_by_district on station (district, id)
        """,
    ),
  ]
}
