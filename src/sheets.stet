// Tally sheets. A sheet's numbers never change, so a correction is a new sheet.
import error
import json { Json }
import sql { Row }
import server/db { Page, Tx }
import server/http { Created }
import server/row_ids { Id }
import server/verbs { Verbs }
import ./access { Bearer, Clerk, Reader, Sheets, Supervisor }
import ./inputs { Code, Paging, Remark }
import ./register

pub fn add_routes(edit router: http.Router<Bearer>) {
  router.change("POST /stations/:id/sheets", enter)
  router.read("GET /sheets", list_sheets)
  router.query("GET /sheets/:id", show_sheet)
  router.change("POST /sheets/:id/verify", verify)
  router.change("POST /sheets/:id/reject", reject)
  router.change("POST /sheets/:id/reinstate", reinstate)
}

// Only a verified sheet counts. It's superseded when a later one for its station is verified.
pub type Status = pending | verified | superseded | rejected
pub Status is Json, Row

pub data Sheet is Json, Row {
  id: Id<Sheets>,
  station: Text,
  status: Status,
  ballots_cast: Int,
  spoiled: Int,
  votes: json.AsText<Map<Text, Size>>,
  discrepancy: Int,  // The votes and spoiled papers, less the ballots cast.
  entered_by: Text,
  entered_at: Moment,
  verified_by: Text?,
  verified_at: Moment?,
  rejected_by: Text?,
  rejected_at: Moment?,
  rejection_reason: Text?,
  reinstatements: json.AsText<List<Reinstatement>>,  // Oldest first.
}

// A reinstatement is never deleted.
pub Sheet is row_ids.Searchable { skip reinstatements }

// A rejection as the sheet showed it, and then why, by whom and when it was taken back.
pub data Reinstatement is Json {
  rejected_by: Text,
  rejected_at: Moment?,
  rejection_reason: Text?,
  reason: Text,
  by: Text,
  at: Moment,
}

fn in_full(rows: sql.Rows<Sheets>) -> sql.Rows<Sheet> {
  """
    select sheet.*, valid_votes + spoiled - ballots_cast as discrepancy,
      (select coalesce(jsonb_object_agg(party, votes), '\{}') from {access.sheet_votes()}
        where sheet_id = sheet.id) as votes,
      (select coalesce(json_agg(reinstatement order by reinstatement.id), '[]')
        from {access.reinstatements()} where sheet_id = sheet.id) as reinstatements
    from {rows}
    """
}

fn find_sheet(edit tx: Tx, id: Int) -> Sheet {
  error.found(tx.find<Sheet>(in_full(access.sheets()), id))
}

pub fn counted_at(edit tx: Tx, stations: [Text]) -> List<Sheet> {
  tx.all<Sheet>("select * from {in_full(access.counted_sheets())} where station = any({stations})")
}

pub data SheetState is Row { id: Int, status: Status, was_ever_verified: Bool }

// Every sheet that was entered there, whatever has become of it.
pub fn at_station(edit tx: Tx, station: Str) -> List<SheetState> {
  tx.all<SheetState>("""
    select id, status, verified_by is not null as was_ever_verified
    from {access.sheets()} where station = {station}
    """)
}

fn show_sheet(_: Reader, edit tx: Tx, id: Int) -> Sheet { find_sheet(edit tx, id) }

data Filter is http.Query { station: Code? = none, status: Status? = none }

fn list_sheets(_: Reader, filter: Filter, paging: Paging) -> Page<Sheet> {
  var rows = in_full(access.sheets())
  if filter.station is some(station) { rows = rows.where("station = {station}") }
  if filter.status is some(status) { rows = rows.where("status = {status}") }
  db.page<Sheet>(rows, "id", paging.page())
}

// ## Entering

type Papers = Int where 0 <= it <= 10_000_000

// A party that's left out has no votes.
data NewSheet is Json { ballots_cast: Papers, spoiled: Papers, votes: Map<Text, Papers> }
data VoteRow is Row { sheet_id: Int, party: Text, votes: Int }

fn already_pending() -> error.Error {
  error.conflict("This station has a sheet waiting for review.", code: "already_pending")
}

// A sheet that doesn't add up is still saved, since a clerk types what the paper says.
fn enter(clerk: Clerk, edit tx: Tx, id: Code, new: NewSheet) -> Created<Sheet> {
  register.check_not_annulled(edit tx, id)
  parties = register.party_ids(edit tx)
  if new.votes.any((party, _) => not parties.has(party)) {
    fail error.bad_request("The votes name a party that isn't registered.", code: "unknown_party")
  }

  valid_votes = new.votes.values().sum(votes => Int(votes))
  sheet_id = tx.execute_one<Int>("""
    insert into {clerk.sheets()} (station, ballots_cast, spoiled, valid_votes, entered_by)
    values ({id}, {new.ballots_cast}, {new.spoiled}, {valid_votes}, {clerk.id})
    on conflict do nothing returning id
    """)
    else fail already_pending()

  votes = new.votes.map((party, votes) => VoteRow { sheet_id, party, votes })
  _ = tx.insert_all(clerk.sheet_votes(), votes)
  Created(find_sheet(edit tx, sheet_id))
}

// ## Reviewing

fn wrong_status(sheet: Sheet) -> error.Error {
  error.conflict("This sheet is already {sheet.status}.", code: "wrong_status")
}

fn verify(supervisor: Supervisor, edit tx: Tx, id: Int) -> Sheet {
  sheet = find_sheet(edit tx, id)
  if sheet.status is not :pending { fail wrong_status(sheet) }
  if sheet.discrepancy != 0 {
    papers = sheet.ballots_cast + sheet.discrepancy
    fail error.conflict(
      "The votes and spoiled papers come to {papers}, but {sheet.ballots_cast} ballots were cast.",
      code: "does_not_add_up",
    )
  }

  tx.execute("""
    update {supervisor.sheets()} set status = 'superseded'
    where station = {sheet.station} and status = 'verified'
    """)

  tx.must_change("""
    update {supervisor.sheets()}
    set status = 'verified', verified_by = {supervisor.id}, verified_at = now()
    where id = {id}
    """)

  find_sheet(edit tx, id)
}

data Grounds is Json { reason: Remark }

// Rejecting a verified sheet leaves its station uncounted. One that it superseded doesn't return.
fn reject(supervisor: Supervisor, edit tx: Tx, id: Int, grounds: Grounds) -> Sheet {
  sheet = find_sheet(edit tx, id)
  if sheet.status is :superseded | :rejected { fail wrong_status(sheet) }

  tx.must_change("""
    update {supervisor.sheets()}
    set status = 'rejected', rejected_by = {supervisor.id}, rejected_at = now(),
      rejection_reason = {grounds.reason}
    where id = {id}
    """)

  find_sheet(edit tx, id)
}

// As the database saves a reinstatement, it gives the sheet back the status that it had.
fn reinstate(supervisor: Supervisor, edit tx: Tx, id: Int, grounds: Grounds) -> Sheet {
  sheet = find_sheet(edit tx, id)
  if sheet.status is not :rejected {
    fail error.conflict("This sheet isn't rejected.", code: "not_rejected")
  }

  others = at_station(edit tx, sheet.station)
  if others.any(other => other.id > id and other.was_ever_verified) {
    fail error.conflict("A later sheet has been verified at this station.", code: "replaced")
  }

  was_pending = sheet.verified_by is none
  if was_pending and others.any(other => other.status is :pending) { fail already_pending() }

  register.check_not_annulled(edit tx, sheet.station)
  tx.execute("""
    insert into {supervisor.reinstatements()} (sheet_id, reason, by)
    values ({id}, {grounds.reason}, {supervisor.id})
    """)

  find_sheet(edit tx, id)
}
