part of database

// ## sheet
//
// A sheet starts as pending, and its status changes only in these ways:
//
//     pending     to verified or rejected
//     verified    to superseded or rejected
//     rejected    back to what it was, by a reinstatement
//     superseded  never again
//
// - Its station and numbers never change, nor who entered or verified it, and when. It's never
//   deleted.
// - It's entered in a clerk's name, and verified or rejected in a supervisor's.
// - A verified sheet adds up. A station has one verified sheet at most, and one pending.
// - An annulled station gets no sheet, and gets none back.
// - In a district that a declaration closes, none is entered, rejected, superseded or made pending
//   (`declared_result_is_closed`, in declarations.stet).
//
// The first sheet begins the count (register.stet), and verifying one can end its station's wait
// for a recount (recounts.stet).

const create_sheet = db.step(
  "create_sheet",
  """
    create table sheet (
      id bigserial primary key,
      station text not null references station,
      status text not null default 'pending',
      ballots_cast bigint not null check (ballots_cast >= 0),
      spoiled bigint not null check (spoiled >= 0),
      valid_votes bigint not null,
      entered_by text not null references account,
      entered_at timestamptz not null default now());
    create index sheet_by_station on sheet (station, id);
    create index sheet_by_status on sheet (status, id);
    create unique index one_pending_sheet on sheet (station) where status = 'pending';
    create table sheet_vote (
      sheet_id bigint not null references sheet,
      party text not null references party,
      votes integer not null check (votes >= 0),
      primary key (sheet_id, party))
    """,
)

const review_sheets = db.step(
  "review_sheets",
  """
    alter table sheet
      add verified_by text references account,
      add verified_at timestamptz,
      add rejected_by text references account,
      add rejected_at timestamptz,
      add rejection_reason text,
      add constraint verified_sheet_adds_up
        check (status <> 'verified' or valid_votes + spoiled = ballots_cast),
      add constraint verified_by_another
        check (status <> 'verified' or (verified_by is not null and verified_by <> entered_by));
    create unique index one_verified_sheet on sheet (station) where status = 'verified'
    """,
)

// The two constant columns let a foreign key name the role along with the account.
const sheets_name_the_right_roles = db.step(
  "sheets_name_the_right_roles",
  """
    alter table account add unique (id, role);
    alter table sheet
      add entered_as text not null default 'clerk' check (entered_as = 'clerk'),
      add reviewed_as text not null default 'supervisor' check (reviewed_as = 'supervisor'),
      add constraint entered_by_a_clerk
        foreign key (entered_by, entered_as) references account (id, role),
      add constraint verified_by_a_supervisor
        foreign key (verified_by, reviewed_as) references account (id, role),
      add constraint rejected_by_a_supervisor
        foreign key (rejected_by, reviewed_as) references account (id, role),
      add constraint rejected_by_someone check (status <> 'rejected' or rejected_by is not null)
    """,
)

const sheet_starts_pending = db_rules.on_insert(
  "sheet_starts_pending",
  "sheet",
  "new.status = 'pending' and new.verified_by is null and new.verified_at is null",
)

// `rejected_until_reinstated`, in `create_reinstatement`, narrows the last of these moves.
const sheet_only_changes_status = db_rules.on_update(
  "sheet_only_changes_status",
  "sheet",
  """
    (new.station, new.ballots_cast, new.spoiled, new.valid_votes, new.entered_by)
      = (old.station, old.ballots_cast, old.spoiled, old.valid_votes, old.entered_by)
    and (old.status = 'pending' and new.status in ('verified', 'rejected')
      or old.status = 'verified' and new.status in ('superseded', 'rejected')
      or old.status = 'rejected' and new.status in ('pending', 'verified'))
    """,
)

const sheet_keeps_who_and_when = db_rules.on_update(
  "sheet_keeps_who_and_when",
  "sheet",
  """
    (new.id, new.entered_at) = (old.id, old.entered_at)
    and case when old.status = 'pending' and new.status = 'verified'
      then new.verified_at is not null
      else (new.verified_by, new.verified_at)
        is not distinct from (old.verified_by, old.verified_at) end
    """,
)

const sheet_is_kept = db_rules.on_delete("sheet_is_kept", "sheet", "false")

const annulled_station_gets_no_sheet = db.step(
  "annulled_station_gets_no_sheet",
  """
    create function require_no_annulment() returns trigger language plpgsql as $$
    begin
      if 'annul' = (
        select action from register_change
        where subject = new.station and action in ('annul', 'restore') order by id desc limit 1)
      then raise check_violation using constraint = tg_name; end if;
      return null;
    end $$;
    create trigger annulled_station_gets_no_sheet after insert on sheet
      for each row execute function require_no_annulment()
    """,
)

// `declared_result_is_closed` needs no such second trigger. It refuses a sheet that would be
// pending again, and each station that a declaration closes is annulled, or has its one verified
// sheet already.
const annulled_station_gets_none_back = db.step(
  "annulled_station_gets_none_back",
  """
    create trigger annulled_station_gets_none_back after update on sheet
      for each row when (old.status = 'rejected') execute function require_no_annulment()
    """,
)

// ## sheet_vote
//
// A sheet's votes for one party. They add up to its `valid_votes`, and are never changed or
// deleted. `create_sheet` made the table.

const valid_votes_are_the_sum = db_rules.always(
  "valid_votes_are_the_sum",
  "sheet",
  "valid_votes = (select coalesce(sum(votes), 0) from sheet_vote where sheet_id = sheet.id)",
)

const votes_are_final = db_rules.on_update("votes_are_final", "sheet_vote", "false")
const votes_are_kept = db_rules.on_delete("votes_are_kept", "sheet_vote", "false")

// ## reinstatement
//
// A rejection that was taken back, in a supervisor's name. Only a rejected sheet can get one, and
// it's never changed or deleted.

// Saving a reinstatement moves the sheet's rejection into it, and brings the sheet back. That's
// the only update of a sheet that a trigger makes, so nothing else can change a rejected one.
const create_reinstatement = db.step(
  "create_reinstatement",
  """
    create table reinstatement (
      id bigserial primary key,
      sheet_id bigint not null references sheet,
      station text not null references station,
      rejected_by text not null references account,
      rejected_at timestamptz,
      rejection_reason text,
      reason text not null,
      by text not null references account,
      at timestamptz not null default clock_timestamp());
    create index reinstatement_by_sheet on reinstatement (sheet_id, id);
    create function keep_rejection() returns trigger language plpgsql as $$
    begin
      select station, rejected_by, rejected_at, rejection_reason
      into new.station, new.rejected_by, new.rejected_at, new.rejection_reason
      from sheet where id = new.sheet_id and status = 'rejected' for no key update;
      if not found then raise check_violation using constraint = tg_name; end if;
      return new;
    end $$;
    create trigger reinstatement_undoes_a_rejection before insert on reinstatement
      for each row execute function keep_rejection();
    create function reinstate_sheet() returns trigger language plpgsql as $$
    begin
      update sheet
      set status = case when verified_by is null then 'pending' else 'verified' end,
        rejected_by = null, rejected_at = null, rejection_reason = null
      where id = new.sheet_id;
      return null;
    end $$;
    create trigger reinstated_sheet_comes_back after insert on reinstatement
      for each row execute function reinstate_sheet();
    create function refuse() returns trigger language plpgsql as $$
    begin
      raise check_violation using constraint = tg_name;
    end $$;
    create trigger rejected_until_reinstated before update on sheet
      for each row when (old.status = 'rejected' and pg_trigger_depth() = 0)
      execute function refuse()
    """,
)

const reinstated_by_a_supervisor = db_rules.on_insert(
  "reinstated_by_a_supervisor",
  "reinstatement",
  "(select role from account where id = new.by) = 'supervisor'",
)

const reinstatement_is_final =
  db_rules.on_update("reinstatement_is_final", "reinstatement", "false")

const reinstatement_is_kept = db_rules.on_delete("reinstatement_is_kept", "reinstatement", "false")

// Postgres doesn't count the check of `one_pending_sheet` as a read. Without this one, it would
// let a reinstatement miss a sheet that was entered, and even verified, while it was under way.
const new_sheet_meets_reinstatements = db.step(
  "new_sheet_meets_reinstatements",
  """
    create index reinstatement_by_station on reinstatement (station);
    create function read_reinstatements() returns trigger language plpgsql as $$
    begin
      perform count(*) from reinstatement where station = new.station;
      return null;
    end $$;
    create trigger new_sheet_meets_reinstatements after insert on sheet
      for each row execute function read_reinstatements()
    """,
)
