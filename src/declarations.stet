// A commissioner declares a result, and the declaration keeps it just as observers were shown it.
// While it stands, the database refuses any write that could change that result.
import error
import format
import json { Json }
import sql { Row }
import server/db { Page, Tx }
import server/http { Created }
import server/row
import server/row_ids { Id }
import server/verbs { Verbs }
import ./access { Bearer, Commissioner, Declarations, Reader }
import ./count { Count, Status }
import ./inputs { Code, Paging, Remark }
import ./results
import ./queues

pub fn add_routes(edit router: http.Router<Bearer>) {
  queues.add_order(edit router, "POST /results/districts/:id/declarations", declare_district)
  queues.add_order(edit router, "POST /results/declarations", declare_nation)
  router.read("GET /declarations", list_declarations)
  router.query("GET /declarations/:id", show_declaration)
}

// Any route can meet that refusal as it commits, so main passes every failure through this.
pub fn explain_refusal(take failure: error.Error) -> error.Error {
  if failure.cause != :constraint("declared_result_is_closed") { return failure }
  error.conflict("That could change a declared result, so it needs a recount.", code: "declared")
}

// A reply is kept as it was written, so a later release's types can't change what was declared.
type Kept = json.AsText<Map<Text, json.RawJson>>

// A party that's left out has 0.
type SeatsByParty = Map<Text, Int>

data Summary is Json, Row {
  id: Id<Declarations>,
  district: Text?,  // It's none for the nation.
  minutes: Text,
  by: Text,
  at: Moment,
  replaces: Int?,
  seat_changes: json.AsText<SeatsByParty>?,
  set_aside_by: Int?,
}

// A district's has `totals` and `sheets`, and the nation's has `balancing`.
data Declaration is Json, Row {
  summary: format.Flat<Summary>,
  result: Kept,
  totals: Kept?,
  sheets: List<Int>?,
  balancing: Kept?,
}

// These are part of the declaration's own row.
Declaration is row_ids.Searchable {
  skip result
  skip totals
  skip balancing
}

fn list_declarations(_: Reader, paging: Paging) -> Page<Summary> {
  db.page<Summary>(access.declarations(), "id", paging.page())
}

fn show_declaration(_: Reader, edit tx: Tx, id: Int) -> Declaration {
  error.found(tx.find<Declaration>(access.declarations(), id))
}

// ## Declaring

data NewDeclaration is Json { minutes: Remark }

fn declare_district(
  commissioner: Commissioner,
  edit tx: Tx,
  id: Code,
  new: NewDeclaration,
) -> Created<Declaration> {
  now = count.load_for_district(edit tx, id)
  Created(declare(commissioner, edit tx, now, id, new))
}

fn declare_nation(
  commissioner: Commissioner,
  edit tx: Tx,
  new: NewDeclaration,
) -> Created<Declaration> {
  now = count.load(edit tx)
  Created(declare(commissioner, edit tx, now, none, new))
}

// Here and below, `district` is none for the nation.
fn declare(
  commissioner: Commissioner,
  edit tx: Tx,
  take now: Count,
  district: Text?,
  new: NewDeclaration,
) -> Declaration {
  check_ready(now, district)

  // The result that's kept has to equal the live one, which will show this declaration's id. So
  // it's taken from the count as that will be once this is saved.
  id = next_id(edit tx)
  now.declared[district] = id
  content = if district is some(code) {
    district_content(edit tx, now, code)
  } else {
    nation_content(now)
  }

  (replaces, changes) = compare_with_latest(edit tx, district, content.seats)
  row.required(tx.execute_one<Declaration>("""
    insert into {commissioner.declarations()}
      (id, district, minutes, by, closes_every_district, result, totals, balancing, sheets,
        seats, replaces, seat_changes)
    values (
      {id}, {district}, {new.minutes}, {commissioner.id}, {content.closes_every_district},
      {content.result}, {content.totals}, {content.balancing},
      case when {district is not none} then {content.sheets}::bigint[] end,
      {json.AsText(content.seats)}, {replaces}, {changes})
    returning *
    """))
}

fn check_ready(now: Count, district: Text?) {
  if now.declaration_of(district) is not none {
    fail error.conflict("This result has been declared already.", code: "already_declared")
  }

  status = if district is some(code) {
    now.district_status(now.find_district(code))
  } else {
    now.status()
  }

  if status is not :complete | :seats_unfilled {
    fail error.conflict("This result is still {status}.", code: "not_ready")
  }

  if district is none and now.districts.any(each => now.declaration_of(each.id) is none) {
    fail error.conflict("Every district has to be declared first.", code: "districts_undeclared")
  }
}

// Unlike a sequence's, these ids are committed in order, so an observer who pages through them
// misses none.
fn next_id(edit tx: Tx) -> Int {
  row.required(tx.one<Int>("select coalesce(max(id), 0) + 1 from {access.declarations()}"))
}

// ## What a declaration keeps

// Any reply, as the JSON that observers are sent.
type Encoded = json.AsText<json.RawJson>

fn encode<T: Json>(reply: T) -> Encoded { json.AsText(json.encode_raw(reply)) }

data Content {
  closes_every_district: Bool,
  seats: SeatsByParty,
  result: Encoded,
  totals: Encoded? = none,
  balancing: Encoded? = none,
  // A statement can't take an optional list, so it makes the nation's null.
  sheets: List<Int> = [],
}

fn district_content(edit tx: Tx, now: Count, id: Str) -> Content {
  at = now.find_district(id)
  decision = now.parliament.districts[at]
  Content {
    closes_every_district: now.in_force.guards_district_seats(),
    seats: Map.of(
      decision.contest.contenders,
      each => (copy each.party, decision.seats_won_by(each.party)),
    ),
    result: encode(results.of_district(now, at)),
    totals: encode(now.districts[at].totals),
    sheets: tx.all<Int>("select id from {access.counted_sheets_in(id)} order by id"),
  }
}

fn nation_content(now: Count) -> Content {
  Content {
    closes_every_district: true,
    seats: Map.of(now.parliament.parties, each => (copy each.party, each.seats)),
    result: encode(results.of_nation(now)),
    balancing: encode(results.of_balancing(now)),
  }
}

// ## Replacing an earlier declaration

data Replaced is Row { id: Int, seats: json.AsText<SeatsByParty> }

// The id of this result's latest declaration, if there's one, and the changes since then.
fn compare_with_latest(
  edit tx: Tx,
  district: Text?,
  seats: SeatsByParty,
) -> (Int?, json.AsText<SeatsByParty>?) {
  // `is not distinct from` would cover both, but it can't use the index.
  earlier = access.declarations()
    .where(if district is some(code) { "district = {code}" } else { "district is null" })

  latest = tx.one<Replaced>("select id, seats from {earlier} order by id desc limit 1")
    else return (none, none)

  (latest.id, json.AsText(seat_changes(latest.seats.value, seats)))
}

fn seat_changes(before: SeatsByParty, now: SeatsByParty) -> SeatsByParty {
  claim every party: Text {
    (before.get(party) else 0) + (result.get(party) else 0) == (now.get(party) else 0)
  }

  claim every _, change in result { change != 0 }

  var changes = copy now
  for party, seats in before { changes.get_or_insert(party, 0) -= seats }
  changes.retain((_, change) => change != 0)
  changes
}
