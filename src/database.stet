// The tables, and the rules that the database keeps whichever route writes to them.
part database/accounts, database/register, database/replaced, database/sheets

import server/db
import server/db_rules
import server/idempotency_sql

pub type Migrations {}

// At startup the server runs any of these that it hasn't run before. To change a table, add a step
// at the end, and never edit one that has run.
pub Migrations is db.Schema {
  steps = [
    db.app_id("e2783edc457df71b"),
    idempotency_sql.create_table,
    create_account,
    create_register,
    create_sheet,
    valid_votes_are_the_sum,
    review_sheets,
    sheet_only_moves_on,
    sheet_is_kept,
    votes_are_final,
    votes_are_kept,
    db.step(
      "create_rule_version",
      """
        create table rule_version (
          version bigint primary key,
          rules jsonb not null,
          set_by text not null references account,
          set_at timestamptz not null default now())
        """,
    ),
    db_rules.on_update("rule_version_is_final", "rule_version", "false"),
    db_rules.on_delete("rule_version_is_kept", "rule_version", "false"),
    db.step(
      "create_drawing",
      """
        create table drawing (
          id bigserial primary key,
          district text references district,
          drawn jsonb not null,
          minutes text not null,
          recorded_by text not null references account,
          recorded_at timestamptz not null default now())
        """,
    ),
    db_rules.on_update("drawing_is_final", "drawing", "false"),
    db_rules.on_delete("drawing_is_kept", "drawing", "false"),
    // Two lists that contain each other have the same contenders, in whatever order.
    db_rules.on_insert(
      "tie_is_drawn_once",
      "drawing",
      """
        not exists (
          select 1 from drawing other
          where other.id <> new.id and other.district is not distinct from new.district
            and other.drawn @> new.drawn and new.drawn @> other.drawn)
        """,
    ),
    counted_district_is_final,
    reported_station_is_final,
    sheet_starts_pending,
    sheet_keeps_its_history,
    account_keeps_its_role,
    account_is_kept,
    sheets_name_the_right_roles,
    db_rules.on_insert(
      "set_by_a_commissioner",
      "rule_version",
      "(select role from account where id = new.set_by) = 'commissioner'",
    ),
    db_rules.on_insert(
      "recorded_by_a_commissioner",
      "drawing",
      "(select role from account where id = new.recorded_by) = 'commissioner'",
    ),
    first_sheet_begins_the_count,
    count_begins_for_good,
    election_is_kept,
    create_register_change,
    register_change_is_final,
    register_change_is_kept,
    changed_by_a_commissioner,
    station_is_kept,
    create_annulment,
    annulled_station_has_no_sheet,
    annulled_station_gets_no_sheet,
    // The type `json` keeps a reply as it was written, where `jsonb` would reorder it.
    db.step(
      "create_declaration",
      """
        create table declaration (
          id bigint primary key,
          district text references district,
          minutes text not null,
          by text not null references account,
          at timestamptz not null default clock_timestamp(),
          set_aside_by bigint,
          result json not null,
          totals json,
          sheets bigint[]);
        create unique index one_standing_declaration on declaration (district)
          where set_aside_by is null
        """,
    ),
    db_rules.on_insert(
      "declared_by_a_commissioner",
      "declaration",
      "(select role from account where id = new.by) = 'commissioner'",
    ),
    db_rules.on_delete("declaration_is_kept", "declaration", "false"),
    db.step(
      "declare_the_nation",
      """
        alter table declaration add balancing json;
        create unique index one_national_declaration on declaration ((true))
          where district is null and set_aside_by is null
        """,
    ),
    db_rules.on_insert(
      "nation_follows_its_districts",
      "declaration",
      """
        new.district is not null
        or (select count(*) from district)
          = (select count(district) from declaration where set_aside_by is null)
        """,
    ),
    // A declaration closes its own district, or every district if its result rests on them all.
    // Nothing is declared before the count, so each change to the register has a record to check.
    // These wait for the commit, so that a handler's own refusals come first.
    db.step(
      "declared_result_is_closed",
      """
        alter table declaration add closes_every_district boolean not null;
        create index declaration_closing_every_district on declaration (closes_every_district)
          where set_aside_by is null;
        create function declarations_closing(text) returns setof bigint language sql stable as $$
          select id from declaration where set_aside_by is null and closes_every_district
          union
          select id from declaration where set_aside_by is null and district = $1
        $$;
        create function refuse_if_declared() returns trigger language plpgsql as $$
        declare closed boolean;
        begin
          if tg_table_name = 'sheet' then
            closed = exists (
              select 1 from station, declarations_closing(district) where id = new.station);
          elsif tg_table_name = 'rule_version' then
            closed = exists (select 1 from declaration where set_aside_by is null);
          else
            closed = case new.kind
              when 'party' then exists (select 1 from declaration where set_aside_by is null)
              when 'district' then exists (select 1 from declarations_closing(new.subject))
              else exists (select 1 from declarations_closing(new.before ->> 'district'))
                or exists (
                  select 1 from station, declarations_closing(district) where id = new.subject)
            end;
          end if;
          if closed then raise check_violation using constraint = tg_name; end if;
          return null;
        end $$;
        create constraint trigger declared_result_is_closed after insert or update on sheet
          initially deferred for each row when (new.status <> 'verified')
          execute function refuse_if_declared();
        create constraint trigger declared_result_is_closed after insert on rule_version
          initially deferred for each row execute function refuse_if_declared();
        create constraint trigger declared_result_is_closed after insert on register_change
          initially deferred for each row execute function refuse_if_declared()
        """,
    ),
    // A recount ends just the declarations that close its district.
    db.step(
      "create_recount",
      """
        create table recount (
          id bigint primary key,
          district text not null references district,
          reason text not null,
          stations text[] not null,
          by text not null references account,
          at timestamptz not null default clock_timestamp(),
          set_aside bigint[] not null default '\{}');
        alter table declaration add foreign key (set_aside_by) references recount initially deferred;
        create function set_declarations_aside() returns trigger language plpgsql as $$
        begin
          new.set_aside = array(select * from declarations_closing(new.district) order by 1);
          update declaration set set_aside_by = new.id where id = any(new.set_aside);
          return new;
        end $$;
        create trigger recount_reopens_its_district before insert on recount
          for each row execute function set_declarations_aside()
        """,
    ),
    db_rules.on_insert(
      "ordered_by_a_commissioner",
      "recount",
      "(select role from account where id = new.by) = 'commissioner'",
    ),
    db_rules.on_update("recount_is_final", "recount", "false"),
    db_rules.on_delete("recount_is_kept", "recount", "false"),
    db_rules.on_insert("declaration_starts_standing", "declaration", "new.set_aside_by is null"),
    // The recount's trigger makes the one update that this allows, so nothing else is rewritten.
    db_rules.on_update(
      "only_a_recount_sets_aside",
      "declaration",
      """
        old.set_aside_by is null and exists (
          select 1 from recount where id = new.set_aside_by and new.id = any(set_aside))
        """,
    ),
    // A station has a row here while it awaits its recount. A sheet has to come after that by both
    // id and time, since two times can be equal, and a recount can't see a sheet that races it.
    db.step(
      "create_awaited_recount",
      """
        create table awaited_recount (
          station text primary key references station,
          recount_id bigint not null references recount,
          last_sheet bigint not null);
        create function await_recount() returns trigger language plpgsql as $$
        begin
          insert into awaited_recount
          select named, new.id, (select max(id) from sheet where station = named)
          from unnest(new.stations) named
          on conflict (station) do update
            set recount_id = excluded.recount_id, last_sheet = excluded.last_sheet;
          return null;
        end $$;
        create trigger named_stations_await_it after insert on recount
          for each row execute function await_recount();
        create function end_wait_if_recounted() returns trigger language plpgsql as $$
        begin
          delete from awaited_recount
          where station = new.station and last_sheet < new.id
            and (select at from recount where id = recount_id) <= new.entered_at;
          return null;
        end $$;
        create trigger later_sheet_ends_the_wait after update on sheet
          for each row when (new.status = 'verified') execute function end_wait_if_recounted();
        create function end_wait() returns trigger language plpgsql as $$
        begin
          delete from awaited_recount where station = new.subject;
          return null;
        end $$;
        create trigger annulment_ends_the_wait after insert on register_change
          for each row when (new.action = 'annul') execute function end_wait()
        """,
    ),
    // `seats` has each party's, which the next declaration's changes are counted from.
    db.step(
      "compare_declarations",
      """
        alter table declaration
          add seats json not null,
          add replaces bigint references declaration,
          add seat_changes json;
        create index declaration_by_district on declaration (district, id)
        """,
    ),
    create_reinstatement,
    reinstatement_is_final,
    reinstatement_is_kept,
    reinstated_by_a_supervisor,
    annulled_station_gets_none_back,
    sheet_only_changes_status,
    sheet_keeps_who_and_when,
    drop_sheet_only_moves_on,
    drop_sheet_keeps_its_history,
    new_sheet_meets_reinstatements,
    counted_sheet_meets_corrections,
    // An annulled station keeps its row, which is suspended until its next restoration. The rows
    // that annulments had deleted come back in that state, and go by a sheet's time alone.
    db.step(
      "annulment_suspends_the_wait",
      """
        drop trigger annulment_ends_the_wait on register_change;
        drop function end_wait;
        alter table awaited_recount add is_suspended boolean not null default false;
        create function suspend_or_resume_wait() returns trigger language plpgsql as $$
        begin
          update awaited_recount set is_suspended = (new.action = 'annul') where station = new.subject;
          return null;
        end $$;
        create trigger annulment_suspends_the_wait after insert on register_change
          for each row when (new.action in ('annul', 'restore'))
          execute function suspend_or_resume_wait();
        create or replace function await_recount() returns trigger language plpgsql as $$
        begin
          insert into awaited_recount
          select named, new.id, (select max(id) from sheet where station = named)
          from unnest(new.stations) named
          on conflict (station) do update
            set recount_id = excluded.recount_id, last_sheet = excluded.last_sheet,
              is_suspended = false;
          return null;
        end $$;
        insert into awaited_recount (station, recount_id, last_sheet, is_suspended)
        select named, id, 0, true
        from (
          select distinct on (named) named, id, at from recount, unnest(stations) named
          order by named, id desc) latest
        where (
          select bool_or(verified_by is not null and entered_at >= latest.at) from sheet
          where station = named) is not true
        on conflict (station) do nothing
        """,
    ),
    // A recount reads the declarations. With this read in return, the later of the two to be saved
    // has always seen the other, and is dated after it.
    db.step(
      "declaration_meets_recounts",
      """
        create function read_recounts() returns trigger language plpgsql as $$
        begin
          perform count(*) from recount where new.closes_every_district or district = new.district;
          return null;
        end $$;
        create trigger declaration_meets_recounts after insert on declaration
          for each row execute function read_recounts()
        """,
    ),
    // Copies of the server take turns by updating this table's one row. See src/turns.stet.
    db.step(
      "create_turn",
      "create table turn (number bigint not null); insert into turn values (0)",
    ),
  ]
}
