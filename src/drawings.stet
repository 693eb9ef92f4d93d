// Commissioners record the drawings of lots that they hold.
import error
import json { Json }
import sql { Row }
import server/db { Page, Tx }
import server/http { Created }
import server/row
import server/row_ids { Id }
import server/verbs { Verbs }
import ./access { Bearer, Commissioner, Drawings, Reader }
import ./count
import ./inputs { Code, Paging, Remark }
import ./seats/contest { Contender }
import ./seats/lots { Decision }
import ./queues

pub fn add_routes(edit router: http.Router<Bearer>) {
  queues.add_order(edit router, "POST /results/districts/:id/drawings", record_for_district)
  queues.add_order(edit router, "POST /results/balancing/drawings", record_for_balancing)
  router.read("GET /drawings", list_drawings)
  router.query("GET /drawings/:id", show_drawing)
}

// `order` has the tied parties as they were drawn. `minutes` says how, and who saw it.
data NewDrawing is Json { order: List<Text>, minutes: Remark }

data RecordedDrawing is Json, Row {
  id: Id<Drawings>,
  district: Text?,  // It's none for the balancing seats.
  drawn: json.AsText<List<Contender>>,
  minutes: Text,
  recorded_by: Text,
  recorded_at: Moment,
}

// Those who were drawn are part of the drawing's own row.
RecordedDrawing is row_ids.Searchable { skip drawn }

fn record_for_district(
  commissioner: Commissioner,
  edit tx: Tx,
  id: Code,
  new: NewDrawing,
) -> Created<RecordedDrawing> {
  now = count.load(edit tx)
  Created(record(commissioner, edit tx, id, now.parliament.districts[now.find_district(id)], new))
}

fn record_for_balancing(
  commissioner: Commissioner,
  edit tx: Tx,
  new: NewDrawing,
) -> Created<RecordedDrawing> {
  now = count.load(edit tx)
  balancing = now.parliament.balancing
    else fail error.conflict("The districts' lots have to be drawn first.", code: "district_tied")

  Created(record(commissioner, edit tx, none, balancing, new))
}

// The decision was read in this transaction, which is serializable. So of two drawings for one tie,
// only one can commit.
fn record(
  commissioner: Commissioner,
  edit tx: Tx,
  district: Str?,
  decision: Decision,
  new: NewDrawing,
) -> RecordedDrawing {
  if not decision.waits_for_lots() {
    fail error.conflict("No tie is waiting for lots here.", code: "no_tie")
  }

  drawn = decision.tied_in_order(new.order) else fail error.conflict(
    "The order has to name each tied party once, and no other.",
    code: "wrong_parties",
  )

  row.required(tx.execute_one<RecordedDrawing>("""
    insert into {commissioner.drawings()} (district, drawn, minutes, recorded_by)
    values ({district}, {json.AsText(drawn)}, {new.minutes}, {commissioner.id}) returning *
    """))
}

fn list_drawings(_: Reader, paging: Paging) -> Page<RecordedDrawing> {
  db.page<RecordedDrawing>(access.drawings(), "id", paging.page())
}

fn show_drawing(_: Reader, edit tx: Tx, id: Int) -> RecordedDrawing {
  error.found(tx.find<RecordedDrawing>(access.drawings(), id))
}
