// During the count, a commissioner closes a station by annulling it, and can restore it. Each only
// adds to the register's record: a station is annulled just while the record says so.
import error
import json { Json }
import server/db { Tx }
import server/http
import server/verbs { Verbs }
import ./access { Bearer, Commissioner }
import ./changes { Action }
import ./inputs { Code, Remark }
import ./register
import ./sheets
import ./totals { CountedStation }

pub fn add_routes(edit router: http.Router<Bearer>) {
  router.change("POST /stations/:id/annul", annul)
  router.change("POST /stations/:id/restore", restore)
}

data Ruling is Json { reason: Remark }

fn annul(commissioner: Commissioner, edit tx: Tx, id: Code, ruling: Ruling) -> CountedStation {
  register.check_not_annulled(edit tx, id)
  if not register.has_count_begun(edit tx) {
    fail error.conflict(
      "The count hasn't begun, so delete this station instead.",
      code: "count_not_begun",
    )
  }

  if sheets.at_station(edit tx, id).any(sheet => sheet.status is :pending | :verified) {
    fail error.conflict("A supervisor has to reject its sheet first.", code: "has_sheet")
  }

  record(commissioner, edit tx, id, :annul, ruling)
  totals.of_station(edit tx, id)
}

fn restore(commissioner: Commissioner, edit tx: Tx, id: Code, ruling: Ruling) -> CountedStation {
  if not register.is_annulled(edit tx, id) {
    fail error.conflict("This station isn't annulled.", code: "not_annulled")
  }

  record(commissioner, edit tx, id, :restore, ruling)
  totals.of_station(edit tx, id)
}

fn record(commissioner: Commissioner, edit tx: Tx, station: Str, action: Action, ruling: Ruling) {
  tx.execute("""
    insert into {commissioner.rulings()} (by, kind, subject, action, reason)
    values ({commissioner.id}, 'station', {station}, {action}, {ruling.reason})
    """)
}
