part of database

// ## party, district and station
//
// - A row isn't deleted while another refers to it.
// - A district that has a verified sheet isn't changed, and nor is a station that has any sheet.
// - Once the count has begun, each change adds a row to `register_change`, and is refused if that
//   is. So no station is deleted then, and nothing that a declaration closes is changed.

const create_register = db.step(
  "create_register",
  """
    create table party (id text primary key, name text not null);
    create table district (
      id text primary key,
      name text not null,
      seats integer not null check (seats > 0));
    create table station (
      id text primary key,
      name text not null,
      district text not null references district);
    create index station_by_district on station (district, id)
    """,
)

// This and the next are plain triggers, since a rule of db_rules that reads `sheet` makes counting
// over twice as slow. They cover deletes because a foreign key doesn't stop one statement from
// deleting a row and adding it back changed.
const counted_district_is_final = db.step(
  "counted_district_is_final",
  """
    create function keep_counted_district() returns trigger language plpgsql as $$
    begin
      if exists (
        select 1 from station join sheet on sheet.station = station.id
        where station.district = old.id and sheet.status = 'verified')
      then raise check_violation using constraint = tg_name; end if;
      return null;
    end $$;
    create trigger counted_district_is_final after update or delete on district
      for each row execute function keep_counted_district()
    """,
)

const reported_station_is_final = db.step(
  "reported_station_is_final",
  """
    create function keep_reported_station() returns trigger language plpgsql as $$
    begin
      if exists (select 1 from sheet where station = old.id)
      then raise check_violation using constraint = tg_name; end if;
      return null;
    end $$;
    create trigger reported_station_is_final after update or delete on station
      for each row execute function keep_reported_station()
    """,
)

// A correction reads its district's sheets. With this read in return, Postgres can't order it
// before a sheet that came to count while it was under way, so one of the two is run again.
const counted_sheet_meets_corrections = db.step(
  "counted_sheet_meets_corrections",
  """
    create function read_district() returns trigger language plpgsql as $$
    begin
      perform seats from district where id = (select district from station where id = new.station);
      return null;
    end $$;
    create trigger counted_sheet_meets_corrections after update on sheet
      for each row when (new.status = 'verified') execute function read_district()
    """,
)

// ## election
//
// Its one row says whether the count has begun. The first sheet begins it, for good.

// The first sheet updates this table's one row, and a change to the register locks it. So that
// change is either saved first, or sees that the count has begun. If it only looked for a
// sheet, even a serializable one could be saved unrecorded after the clerk had been answered.
const first_sheet_begins_the_count = db.step(
  "first_sheet_begins_the_count",
  """
    create table election (count_has_begun boolean not null);
    create unique index one_election on election ((true));
    create function begin_count() returns trigger language plpgsql as $$
    begin
      update election set count_has_begun = true where not count_has_begun;
      return null;
    end $$;
    create trigger first_sheet_begins_the_count after insert on sheet
      for each row execute function begin_count();
    insert into election select exists (select 1 from sheet)
    """,
)

const count_begins_for_good =
  db_rules.on_update("count_begins_for_good", "election", "new.count_has_begun")

const election_is_kept = db_rules.on_delete("election_is_kept", "election", "false")

// ## register_change
//
// The record of changes to the register. Triggers add most of its rows, and a commissioner adds the
// rulings that annul or restore a station.
// - A row is added only during the count, in a commissioner's name, and is never changed or
//   deleted.
// - None deletes a station, or changes what a declaration closes (`declared_result_is_closed`, in
//   declarations.stet).
// - A ruling has a reason, and a station with a pending or verified sheet isn't annulled.
//
// A ruling also suspends or resumes its station's wait for a recount (recounts.stet).

// The lock on the election also has records commit in the order of their ids and times, so an
// observer who pages through them misses none.
const create_register_change = db.step(
  "create_register_change",
  """
    create table register_change (
      id bigserial primary key,
      by text not null references account,
      at timestamptz not null default clock_timestamp(),
      kind text not null,
      subject text not null,
      action text not null,
      before jsonb,
      after jsonb);
    create function record_change() returns trigger language plpgsql as $$
    begin
      if (select count_has_begun from election for update) then
        insert into register_change (by, kind, subject, action, before, after)
        values (
          current_setting('tally.commissioner'), tg_table_name, coalesce(new.id, old.id),
          case tg_op when 'INSERT' then 'add' when 'UPDATE' then 'correct' else 'delete' end,
          to_jsonb(old), to_jsonb(new));
      end if;
      return null;
    end $$;
    create trigger party_is_on_record after insert or update or delete on party
      for each row execute function record_change();
    create trigger district_is_on_record after insert or update or delete on district
      for each row execute function record_change();
    create trigger station_is_on_record after insert or update or delete on station
      for each row execute function record_change()
    """,
)

// The trigger takes the election's lock before an annulment or a restoration gets its id.
const create_annulment = db.step(
  "create_annulment",
  """
    alter table register_change
      add reason text,
      add constraint ruling_has_a_reason
        check ((reason is not null) = (action in ('annul', 'restore')));
    create index register_change_by_subject on register_change (subject, id);
    create function require_count() returns trigger language plpgsql as $$
    begin
      if not (select count_has_begun from election for update)
      then raise check_violation using constraint = tg_name; end if;
      return null;
    end $$;
    create trigger recorded_during_the_count before insert on register_change
      for each statement execute function require_count()
    """,
)

const changed_by_a_commissioner = db_rules.on_insert(
  "changed_by_a_commissioner",
  "register_change",
  "(select role from account where id = new.by) = 'commissioner'",
)

const register_change_is_final =
  db_rules.on_update("register_change_is_final", "register_change", "false")

const register_change_is_kept =
  db_rules.on_delete("register_change_is_kept", "register_change", "false")

// During the count, what can't be recorded can't be done.
const station_is_kept = db_rules.on_insert(
  "station_is_kept",
  "register_change",
  "not (new.kind = 'station' and new.action = 'delete')",
)

const annulled_station_has_no_sheet = db.step(
  "annulled_station_has_no_sheet",
  """
    create function require_no_sheet() returns trigger language plpgsql as $$
    begin
      if (
        select bool_or(status in ('pending', 'verified')) from sheet
        where station = new.subject)
      then raise check_violation using constraint = tg_name; end if;
      return null;
    end $$;
    create trigger annulled_station_has_no_sheet after insert on register_change
      for each row when (new.action = 'annul') execute function require_no_sheet()
    """,
)
