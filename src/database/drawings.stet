part of database

// ## drawing
//
// A drawing of lots is recorded in a commissioner's name, and is never changed or deleted. A tie
// has one at most.

const create_drawing = db.step(
  "create_drawing",
  """
    create table drawing (
      id bigserial primary key,
      district text references district,
      drawn jsonb not null,
      minutes text not null,
      recorded_by text not null references account,
      recorded_at timestamptz not null default now())
    """,
)

const recorded_by_a_commissioner = db_rules.on_insert(
  "recorded_by_a_commissioner",
  "drawing",
  "(select role from account where id = new.recorded_by) = 'commissioner'",
)

const drawing_is_final = db_rules.on_update("drawing_is_final", "drawing", "false")
const drawing_is_kept = db_rules.on_delete("drawing_is_kept", "drawing", "false")

// Two lists that contain each other have the same contenders, in whatever order.
const tie_is_drawn_once = db_rules.on_insert(
  "tie_is_drawn_once",
  "drawing",
  """
    not exists (
      select 1 from drawing other
      where other.id <> new.id and other.district is not distinct from new.district
        and other.drawn @> new.drawn and new.drawn @> other.drawn)
    """,
)
