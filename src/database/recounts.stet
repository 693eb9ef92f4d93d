part of database

// ## recount
//
// A recount is ordered in a commissioner's name, and is never changed or deleted. Saving it sets
// aside the declarations that close its district, and has the stations that it names await it.

const create_recount = db.step(
  "create_recount",
  """
    create table recount (
      id bigint primary key,
      district text not null references district,
      reason text not null,
      stations text[] not null,
      by text not null references account,
      at timestamptz not null default clock_timestamp(),
      set_aside bigint[] not null default '\{}');
    alter table declaration add foreign key (set_aside_by) references recount initially deferred;
    create function set_declarations_aside() returns trigger language plpgsql as $$
    begin
      new.set_aside = array(select * from declarations_closing(new.district) order by 1);
      update declaration set set_aside_by = new.id where id = any(new.set_aside);
      return new;
    end $$;
    create trigger recount_reopens_its_district before insert on recount
      for each row execute function set_declarations_aside()
    """,
)

const ordered_by_a_commissioner = db_rules.on_insert(
  "ordered_by_a_commissioner",
  "recount",
  "(select role from account where id = new.by) = 'commissioner'",
)

const recount_is_final = db_rules.on_update("recount_is_final", "recount", "false")
const recount_is_kept = db_rules.on_delete("recount_is_kept", "recount", "false")

// ## awaited_recount
//
// Only triggers write this table. A station awaits a recount if it has a row here that isn't
// suspended.
// - A recount gives each station that it names a row, in place of any earlier one, and not
//   suspended.
// - Annulling the station suspends its row, and restoring it resumes that.
// - Verifying a later sheet there deletes the row. The sheet has to come after the recount by both
//   id and time, since two times can be equal, and a recount can't see a sheet that races it.

// The next step replaced part of this one. It rewrote `await_recount`, and dropped `end_wait` with
// its trigger, `annulment_ends_the_wait`. The rest is in force.
const create_awaited_recount = db.step(
  "create_awaited_recount",
  """
    create table awaited_recount (
      station text primary key references station,
      recount_id bigint not null references recount,
      last_sheet bigint not null);
    create function await_recount() returns trigger language plpgsql as $$
    begin
      insert into awaited_recount
      select named, new.id, (select max(id) from sheet where station = named)
      from unnest(new.stations) named
      on conflict (station) do update
        set recount_id = excluded.recount_id, last_sheet = excluded.last_sheet;
      return null;
    end $$;
    create trigger named_stations_await_it after insert on recount
      for each row execute function await_recount();
    create function end_wait_if_recounted() returns trigger language plpgsql as $$
    begin
      delete from awaited_recount
      where station = new.station and last_sheet < new.id
        and (select at from recount where id = recount_id) <= new.entered_at;
      return null;
    end $$;
    create trigger later_sheet_ends_the_wait after update on sheet
      for each row when (new.status = 'verified') execute function end_wait_if_recounted();
    create function end_wait() returns trigger language plpgsql as $$
    begin
      delete from awaited_recount where station = new.subject;
      return null;
    end $$;
    create trigger annulment_ends_the_wait after insert on register_change
      for each row when (new.action = 'annul') execute function end_wait()
    """,
)

// This has today's `await_recount`. Its last statement ran once, to bring back the rows that
// `end_wait` had deleted. They came back suspended, and go by a sheet's time alone.
const annulment_suspends_the_wait = db.step(
  "annulment_suspends_the_wait",
  """
    drop trigger annulment_ends_the_wait on register_change;
    drop function end_wait;
    alter table awaited_recount add is_suspended boolean not null default false;
    create function suspend_or_resume_wait() returns trigger language plpgsql as $$
    begin
      update awaited_recount set is_suspended = (new.action = 'annul') where station = new.subject;
      return null;
    end $$;
    create trigger annulment_suspends_the_wait after insert on register_change
      for each row when (new.action in ('annul', 'restore'))
      execute function suspend_or_resume_wait();
    create or replace function await_recount() returns trigger language plpgsql as $$
    begin
      insert into awaited_recount
      select named, new.id, (select max(id) from sheet where station = named)
      from unnest(new.stations) named
      on conflict (station) do update
        set recount_id = excluded.recount_id, last_sheet = excluded.last_sheet,
          is_suspended = false;
      return null;
    end $$;
    insert into awaited_recount (station, recount_id, last_sheet, is_suspended)
    select named, id, 0, true
    from (
      select distinct on (named) named, id, at from recount, unnest(stations) named
      order by named, id desc) latest
    where (
      select bool_or(verified_by is not null and entered_at >= latest.at) from sheet
      where station = named) is not true
    on conflict (station) do nothing
    """,
)
