// A commissioner declares a result, and the declaration keeps it just as observers were shown it.
// While it stands, the database refuses any write that could change that result.
import error
import format
import json { Json }
import sql { Row }
import server/db { Page, Tx }
import server/http { Created }
import server/row
import server/row_ids { Id }
import server/verbs { Verbs }
import ./access { Bearer, Commissioner, Declarations, Reader }
import ./count { Count, Status }
import ./inputs { Code, Paging, Remark }
import ./results
import ./sheets
import ./queues

pub fn add_routes(edit router: http.Router<Bearer>) {
  queues.add_order(edit router, "POST /results/districts/:id/declarations", declare_district)
  queues.add_order(edit router, "POST /results/declarations", declare_nation)
  router.read("GET /declarations", list_declarations)
  router.query("GET /declarations/:id", show_declaration)
}

// Any route can meet that refusal as it commits, so main passes every failure through this.
pub fn explain_refusal(take failure: error.Error) -> error.Error {
  if failure.cause != :constraint("declared_result_is_closed") { return failure }
  error.conflict("That could change a declared result, so it needs a recount.", code: "declared")
}

// A reply is kept as it was written, so a later release's types can't change what was declared.
type Kept = json.AsText<Map<Text, json.RawJson>>

// By party. One that's left out has 0.
type Seats = Map<Text, Int>

data Summary is Json, Row {
  id: Id<Declarations>,
  district: Text?,  // It's none for the nation.
  minutes: Text,
  by: Text,
  at: Moment,
  replaces: Int?,
  seat_changes: json.AsText<Seats>?,
  set_aside_by: Int?,
}

// A district's has `totals` and `sheets`, and the nation's has `balancing`.
data Declaration is Json, Row {
  summary: format.Flat<Summary>,
  result: Kept,
  totals: Kept?,
  sheets: List<Int>?,
  balancing: Kept?,
}

// These are part of the declaration's own row.
Declaration is row_ids.Searchable {
  skip result
  skip totals
  skip balancing
}

fn list_declarations(_: Reader, paging: Paging) -> Page<Summary> {
  db.page<Summary>(access.declarations(), "id", paging.page())
}

fn show_declaration(_: Reader, edit tx: Tx, id: Int) -> Declaration {
  error.found(tx.find<Declaration>(access.declarations(), id))
}

// ## Declaring

data NewDeclaration is Json { minutes: Remark }

fn declare_district(
  commissioner: Commissioner,
  edit tx: Tx,
  id: Code,
  new: NewDeclaration,
) -> Created<Declaration> {
  var now = count.load_for_district(edit tx, id)
  at = now.find_district(id)
  check_ready(now.declaration_of(id), now.district_status(at))

  declaration_id = next_id(edit tx)
  now.declared[id] = declaration_id
  counted = sheets.counted_in(edit tx, id).map(sheet => sheet.id)
  decision = now.parliament.districts[at]
  seats = Map.of(
    decision.contest.contenders,
    each => (copy each.party, decision.seats_won_by(each.party)),
  )
  (replaces, changes) =
    compare_with_latest(edit tx, access.declarations().where("district = {id}"), seats)
  Created(row.required(tx.execute_one<Declaration>("""
    insert into {commissioner.declarations()}
      (id, district, closes_every_district, minutes, by, result, totals, sheets,
        seats, replaces, seat_changes)
    values (
      {declaration_id}, {id}, {now.in_force.guards_district_seats()},
      {new.minutes}, {commissioner.id}, {json.AsText(results.of_district(now, at))},
      {json.AsText(now.districts[at].totals)}, {counted}::bigint[],
      {json.AsText(seats)}, {replaces}, {changes})
    returning *
    """)))
}

fn declare_nation(
  commissioner: Commissioner,
  edit tx: Tx,
  new: NewDeclaration,
) -> Created<Declaration> {
  var now = count.load(edit tx)
  check_ready(now.declaration_of(none), now.status())
  if now.districts.any(district => now.declaration_of(district.id) is none) {
    fail error.conflict("Every district has to be declared first.", code: "districts_undeclared")
  }

  declaration_id = next_id(edit tx)
  now.declared[none] = declaration_id
  seats = Map.of(now.parliament.parties, each => (copy each.party, each.seats))
  (replaces, changes) =
    compare_with_latest(edit tx, access.declarations().where("district is null"), seats)
  Created(row.required(tx.execute_one<Declaration>("""
    insert into {commissioner.declarations()}
      (id, closes_every_district, minutes, by, result, balancing, seats, replaces, seat_changes)
    values (
      {declaration_id}, true, {new.minutes}, {commissioner.id},
      {json.AsText(results.of_nation(now))}, {json.AsText(results.of_balancing(now))},
      {json.AsText(seats)}, {replaces}, {changes})
    returning *
    """)))
}

fn check_ready(standing: Int?, status: Status) {
  if standing is not none {
    fail error.conflict("This result has been declared already.", code: "already_declared")
  }

  if status is not :complete | :seats_unfilled {
    fail error.conflict("This result is still {status}.", code: "not_ready")
  }
}

// The result that's kept has to show this id. Unlike a sequence's, these are committed in order, so
// an observer who pages through them misses none.
fn next_id(edit tx: Tx) -> Int {
  row.required(tx.one<Int>("select coalesce(max(id), 0) + 1 from {access.declarations()}"))
}

// ## Replacing an earlier declaration

data Replaced is Row { id: Int, seats: json.AsText<Seats> }

// The id of the latest of these declarations, if there's one, and the changes since then.
fn compare_with_latest(
  edit tx: Tx,
  earlier: sql.Rows<Declarations>,
  seats: Seats,
) -> (Int?, json.AsText<Seats>?) {
  latest = tx.one<Replaced>("select id, seats from {earlier} order by id desc limit 1")
    else return (none, none)

  (latest.id, json.AsText(seat_changes(latest.seats.value, seats)))
}

fn seat_changes(before: Seats, now: Seats) -> Seats {
  claim every party: Text {
    (before.get(party) else 0) + (result.get(party) else 0) == (now.get(party) else 0)
  }

  claim every _, change in result { change != 0 }

  var changes = copy now
  for party, seats in before { changes.get_or_insert(party, 0) -= seats }
  changes.retain((_, change) => change != 0)
  changes
}
