// A recount is the only way to reopen a declared result. As the database saves one, it sets the
// declarations aside, and has the named stations await it.
import error
import json { Json }
import sql { Row }
import server/db { Page, Tx }
import server/http { Created }
import server/row
import server/row_ids { Id }
import server/verbs { Verbs }
import ./access { Bearer, Commissioner, Reader, Recounts }
import ./inputs { Code, Paging, Remark }
import ./register
import ./queues

pub fn add_routes(edit router: http.Router<Bearer>) {
  // There's room to name over 20,000 stations, however long their ids are.
  router.with(http.Options { max_body: 1_000_000 }, group => {
    queues.add_order(edit group, "POST /districts/:id/recounts", order_recount)
  })

  router.read("GET /recounts", list_recounts)
}

type Named = List<Text> where are_different(it), "must name no station twice"

fn are_different(ids: [Text]) -> Bool { Set.of(ids).size == ids.size }

data NewRecount is Json { reason: Remark, stations: Named }

data Recount is Json, Row {
  id: Id<Recounts>,
  district: Text,
  reason: Text,
  stations: List<Text>,
  by: Text,
  at: Moment,
  set_aside: List<Int>,
}

// The ids are committed in order, as declarations' are.
fn order_recount(
  commissioner: Commissioner,
  edit tx: Tx,
  id: Code,
  new: NewRecount,
) -> Created<Recount> {
  _ = register.district(edit tx, id)
  counted = Set.of(tx.all<Text>("select station from {access.counted_sheets_in(id)}"))
  if new.stations.any(station => not counted.has(station)) {
    fail error.conflict(
      "Each station has to be in this district, and have a verified sheet.",
      code: "not_counted",
    )
  }

  Created(row.required(tx.execute_one<Recount>("""
    insert into {commissioner.recounts()} (id, district, reason, stations, by)
    values (
      (select coalesce(max(earlier.id), 0) + 1 from {access.recounts()} earlier),
      {id}, {new.reason}, {new.stations}::text[], {commissioner.id})
    returning *
    """)))
}

fn list_recounts(_: Reader, paging: Paging) -> Page<Recount> {
  db.page<Recount>(access.recounts(), "id", paging.page())
}
