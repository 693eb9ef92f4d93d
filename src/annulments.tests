import keys
import sql
import tasks
import server/scenarios
import ./helpers {
  Paper, admin, after, hire, hold_up, open_north, outcome, sheet_a, test_keys, with_server,
}

with scenarios
with Keys, keys.KeyChecks = test_keys()

const flooded: Str = `{"reason":"Flooded"}`

test "a commissioner annuls a station during the count, if no sheet is pending or verified there" {
  with_server(() => {
    center = open_north()
    expect outcome(center.annul("n2")) == "409 count_not_begun"

    _ = center.count(sheet_a)
    mistaken = center.enter(Paper("n2", green: 1))
    for station in ["n1", "n2"] { expect outcome(center.annul(station)) == "409 has_sheet" }

    _ = center.reject(mistaken)
    for other in [center.observer, center.clerk, center.supervisor, admin()] {
      expect other.post("/stations/n2/annul", flooded).status() == 403
      expect other.post("/stations/n2/restore", flooded).status() == 403
    }

    annulled = center.annul("n2", "Registered twice")
    expect annulled.status() == 200 and annulled.text_at("annulled.by") == "cora"
    expect annulled.text_at("annulled.reason") == "Registered twice"
    expect center.observer.get("/stations/n2").body == annulled.body
    expect center.observer.get("/districts/north/stations").json_at("items.1") == annulled.body
    expect not center.observer.get("/stations/n1").contains("annulled")

    expect outcome(center.send(Paper("n2"))) == "409 station_annulled"
    expect outcome(center.annul("n2")) == "409 station_annulled"
    expect outcome(center.commissioner.delete("/stations/n2")) == "409 count_begun"
    expect center.changes() == ["cora: annul station n2"]
  })
}

test "a station can be restored and annulled again, and the record has each reason" {
  with_server(() => {
    center = open_north()
    expect outcome(center.restore("n2")) == "409 not_annulled"

    _ = center.enter(sheet_a)
    annulled = center.annul("n2", "Registered twice")
    restored = center.restore("n2", "Box found")
    expect restored.status() == 200
      and restored.body == `{"id":"n2","name":"n2","district":"north"}`
    expect center.observer.get("/stations/n2").body == restored.body
    expect outcome(center.restore("n2")) == "409 not_annulled"

    expect center.changes() == ["cora: annul station n2", "cora: restore station n2"]
    changes = center.observer.get("/register/changes")
    expect changes.text_at("items.0.at") == annulled.text_at("annulled.at")
    expect changes.text_at("items.0.reason") == "Registered twice"
    expect changes.text_at("items.1.reason") == "Box found"

    _ = center.reject(center.count(Paper("n2", green: 450)))
    again = hire("carl", :commissioner).post("/stations/n2/annul", flooded)
    expect again.text_at("annulled.by") == "carl" and again.text_at("annulled.reason") == "Flooded"
  })
}

test "a sheet can't be reinstated while its station is annulled" {
  status = each("pending", "verified")
  with_server(() => {
    center = open_north()
    sheet = center.enter(sheet_a)
    if status == "verified" { _ = center.verify(sheet) }
    (rejected, _) = (center.reject(sheet), center.annul("n1"))
    expect outcome(center.reinstate(sheet)) == "409 station_annulled"

    _ = center.restore("n1")
    expect center.observer.get("/sheets/{sheet}").body == rejected.body
    expect center.reinstate(sheet).text_at("status") == status
  })
}

test "no result waits for a station while it's annulled" {
  with_server(() => {
    center = open_north()
    _ = (center.count(sheet_a), center.reject(center.enter(Paper("n2", green: 1))))
    _ = center.annul("n2")
    without = center.observer.get("/results")
    expect without.text_at("status") == "complete"
    expect without.json_at("districts.0.winners") == `["red","blue"]`

    _ = center.restore("n2")
    waiting = center.observer.get("/results")
    expect waiting.text_at("status") == "provisional"
    expect waiting.int_at("totals.stations_annulled") == 0

    _ = center.count(Paper("n2", green: 450))
    whole = center.observer.get("/results")
    expect whole.text_at("status") == "complete"
    expect whole.json_at("districts.0.winners") == `["red","green"]`
  })
}

test "a district whose stations are all annulled has reported, with no votes" {
  with_server(() => {
    center = open_north()
    _ = center.reject(center.enter(sheet_a))
    expect outcome(center.commissioner.delete("/stations/n2")) == "409 count_begun"
    for station in ["n1", "n2"] { expect center.annul(station).status() == 200 }

    for path in ["/results", "/results/districts/north"] {
      expect center.observer.get(path).text_at("status") == "seats_unfilled"
    }

    expect center.observer.get("/results").int_at("seats_awarded") == 0
    for path in ["/results", "/districts/north"] {
      shown = center.observer.get(path)
      expect shown.int_at("totals.stations") == 2 and shown.int_at("totals.stations_counted") == 0
      expect shown.int_at("totals.stations_annulled") == 2
    }
  })
}

test "annulling or restoring needs a station, and a reason like a rejection's" {
  with_server(() => {
    center = open_north()
    expect center.annul("nowhere").status() == 404 and center.restore("nowhere").status() == 404

    _ = center.enter(sheet_a)
    expect center.annul("nowhere").status() == 404 and center.restore("nowhere").status() == 404
    longest = "é".repeat(2000)
    for reason in ["", " ", "{longest}!"] {
      expect center.annul("n2", reason).status() == 400
      expect center.restore("n2", reason).status() == 400
    }

    expect center.annul("n2", longest).status() == 200
    expect center.restore("n2", longest).status() == 200
  })
}

test "a late retry of an annulment doesn't undo a restoration" {
  with_server(() => {
    center = open_north()
    _ = center.enter(sheet_a)
    retrying = center.commissioner.with_header("idempotency-key", "k")
    first = retrying.post("/stations/n2/annul", flooded)
    _ = center.restore("n2")
    expect retrying.post("/stations/n2/annul", flooded).body == first.body
    expect center.changes() == ["cora: annul station n2", "cora: restore station n2"]
  })
}

// Each lock lets both requests make their checks, and then holds up one's write or both.
test "of a sheet and an annulment that race, one is saved and the other is refused" {
  held: List<Sql> = ["sheet", "register_change", "sheet, register_change"]
  tables = held[each(0..held.size)]
  (clerk_waits, commissioner_waits) = each((100ms, 100ms), (100ms, 300ms), (300ms, 100ms))

  with_server(() => {
    center = open_north()
    _ = center.enter(sheet_a)
    (_, entered, annulled) = tasks.all(
      () => hold_up("lock table {tables} in share mode", 1s),
      () => after(clerk_waits, () => center.send(Paper("n2"))),
      () => after(commissioner_waits, () => center.annul("n2")),
    )

    saved = center.observer.get("/sheets?station=n2").int_at("items.size")
    is_annulled = center.observer.get("/stations/n2").contains("annulled")
    expect (outcome(entered), outcome(annulled), saved)
      == if is_annulled { ("409 station_annulled", "200", 0) } else { ("201", "409 has_sheet", 1) }
  })
}

test "of two commissioners who annul or restore a station at once, one is refused" {
  with_server(() => {
    center = open_north()
    _ = center.enter(sheet_a)
    commissioners = [center.commissioner, hire("carl", :commissioner)]
    for (action, refusal) in [("annul", "409 station_annulled"), ("restore", "409 not_annulled")] {
      outcomes = simulate(only: [], () => tasks.map_index(2, i => {
        outcome(commissioners[i].post("/stations/n2/{action}", flooded))
      }))

      expect outcomes.sorted() == ["200", refusal]
    }

    expect center.changes().size == 2
  })
}
