part of database

// ## declaration
//
// A declared result. It has no `district` if it's the nation's, and stands until it has a
// `set_aside_by`.
// - It's made in a commissioner's name, starts as standing, and is never deleted.
// - Only a recount changes it, by setting it aside (recounts.stet).
// - A district has one standing at most, and so has the nation, which is declared only while every
//   district's stands.
// - While it stands, a write to `sheet`, `rule_version` or `register_change` that could change its
//   result is refused.

// The type `json` keeps a reply as it was written, where `jsonb` would reorder it.
const create_declaration = db.step(
  "create_declaration",
  """
    create table declaration (
      id bigint primary key,
      district text references district,
      minutes text not null,
      by text not null references account,
      at timestamptz not null default clock_timestamp(),
      set_aside_by bigint,
      result json not null,
      totals json,
      sheets bigint[]);
    create unique index one_standing_declaration on declaration (district)
      where set_aside_by is null
    """,
)

const declare_the_nation = db.step(
  "declare_the_nation",
  """
    alter table declaration add balancing json;
    create unique index one_national_declaration on declaration ((true))
      where district is null and set_aside_by is null
    """,
)

// `seats` has each party's, which the next declaration's changes are counted from.
const compare_declarations = db.step(
  "compare_declarations",
  """
    alter table declaration
      add seats json not null,
      add replaces bigint references declaration,
      add seat_changes json;
    create index declaration_by_district on declaration (district, id)
    """,
)

const declared_by_a_commissioner = db_rules.on_insert(
  "declared_by_a_commissioner",
  "declaration",
  "(select role from account where id = new.by) = 'commissioner'",
)

const declaration_starts_standing =
  db_rules.on_insert("declaration_starts_standing", "declaration", "new.set_aside_by is null")

const declaration_is_kept = db_rules.on_delete("declaration_is_kept", "declaration", "false")

// The recount's trigger makes the one update that this allows, so nothing else is rewritten.
const only_a_recount_sets_aside = db_rules.on_update(
  "only_a_recount_sets_aside",
  "declaration",
  """
    old.set_aside_by is null and exists (
      select 1 from recount where id = new.set_aside_by and new.id = any(set_aside))
    """,
)

const nation_follows_its_districts = db_rules.on_insert(
  "nation_follows_its_districts",
  "declaration",
  """
    new.district is not null
    or (select count(*) from district)
      = (select count(district) from declaration where set_aside_by is null)
    """,
)

// A declaration closes its own district, or every district if its result rests on them all.
// Nothing is declared before the count, so each change to the register has a record to check.
// These wait for the commit, so that a handler's own refusals come first.
const declared_result_is_closed = db.step(
  "declared_result_is_closed",
  """
    alter table declaration add closes_every_district boolean not null;
    create index declaration_closing_every_district on declaration (closes_every_district)
      where set_aside_by is null;
    create function declarations_closing(text) returns setof bigint language sql stable as $$
      select id from declaration where set_aside_by is null and closes_every_district
      union
      select id from declaration where set_aside_by is null and district = $1
    $$;
    create function refuse_if_declared() returns trigger language plpgsql as $$
    declare closed boolean;
    begin
      if tg_table_name = 'sheet' then
        closed = exists (
          select 1 from station, declarations_closing(district) where id = new.station);
      elsif tg_table_name = 'rule_version' then
        closed = exists (select 1 from declaration where set_aside_by is null);
      else
        closed = case new.kind
          when 'party' then exists (select 1 from declaration where set_aside_by is null)
          when 'district' then exists (select 1 from declarations_closing(new.subject))
          else exists (select 1 from declarations_closing(new.before ->> 'district'))
            or exists (
              select 1 from station, declarations_closing(district) where id = new.subject)
        end;
      end if;
      if closed then raise check_violation using constraint = tg_name; end if;
      return null;
    end $$;
    create constraint trigger declared_result_is_closed after insert or update on sheet
      initially deferred for each row when (new.status <> 'verified')
      execute function refuse_if_declared();
    create constraint trigger declared_result_is_closed after insert on rule_version
      initially deferred for each row execute function refuse_if_declared();
    create constraint trigger declared_result_is_closed after insert on register_change
      initially deferred for each row execute function refuse_if_declared()
    """,
)

// A recount reads the declarations. With this read in return, the later of the two to be saved
// has always seen the other, and is dated after it.
const declaration_meets_recounts = db.step(
  "declaration_meets_recounts",
  """
    create function read_recounts() returns trigger language plpgsql as $$
    begin
      perform count(*) from recount where new.closes_every_district or district = new.district;
      return null;
    end $$;
    create trigger declaration_meets_recounts after insert on declaration
      for each row execute function read_recounts()
    """,
)
