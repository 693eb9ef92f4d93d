import keys
import tasks
import server/scenarios
import ./helpers {
  Center, Paper, admin, after, after_upgrade, election_rows, hire, hold_up, north, open_center,
  open_north, outcome, sheet_a, test_keys, with_server,
}

with scenarios
with Keys, keys.KeyChecks = test_keys()

const balanced = Paper("n1", red: 60, blue: 38, spoiled: 2)
const one_short = Paper { ..balanced, spoiled: 1, discrepancy: -1 }
const one_over = Paper { ..balanced, spoiled: 3, discrepancy: 1 }

test "a clerk enters a sheet as it's written, even if it doesn't add up" {
  with_server(() => {
    center = open_center()
    id = center.enter(one_short)
    sheet = center.observer.get("/sheets/{id}")
    expect sheet.text_at("status") == "pending" and sheet.text_at("entered_by") == "kim"
    expect sheet.int_at("votes.red") == 60 and sheet.int_at("discrepancy") == -1
    expect center.observer.get("/sheets?station=n1&status=pending").int_at("items.size") == 1
    expect center.observer.get("/sheets?station=n2").int_at("items.size") == 0

    for other in [center.observer, center.supervisor, center.commissioner, admin()] {
      expect other.post("/stations/n2/sheets", balanced.body()).status() == 403
    }
  })
}

test "a sheet that can't be real is refused" {
  with_server(() => {
    center = open_center()
    expect center.clerk.post("/stations/nowhere/sheets", balanced.body()).status() == 404
    for sheet in [
      `{"ballots_cast":1,"spoiled":0,"votes":{"gold":1}}`,
      `{"ballots_cast":1,"spoiled":0,"votes":{"red":2,"blue":-1}}`,
      `{"ballots_cast":1,"spoiled":0,"votes":{"red":5,"red":1}}`,
      `{"ballots_cast":1,"spoiled":0,"votes":{"red":0.5,"blue":0.5}}`,
      `{"ballots_cast":1,"votes":{"red":1}}`,
      `{"ballots_cast":10000001,"spoiled":0,"votes":{}}`,
    ] {
      expect center.clerk.post("/stations/n1/sheets", sheet).status() == 400
    }

    expect center.observer.get("/sheets").int_at("items.size") == 0
  })
}

test "when two clerks enter a station's sheet at once, one is told that it's waiting" {
  with_server(() => {
    clerks = [open_center().clerk, hire("lee", :clerk)]
    statuses =
      tasks.map_index(2, i => clerks[i].post("/stations/n1/sheets", balanced.body()).status())
    expect statuses.sorted() == [201, 409]
  })
}

test "a retry gets the same sheet, even if a reply is lost" {
  with_server(() => {
    clerk = open_center().clerk.with_header("idempotency-key", "k")
    _ = simulate(only: [:lost_reply], () => clerk.post("/stations/n1/sheets", balanced.body()))
    expect clerk.post("/stations/n1/sheets", balanced.body()).status() == 201
    expect clerk.get("/sheets").int_at("items.size") == 1
  })
}

fn statuses(center: Center) -> List<Text> {
  sheets = center.observer.get("/sheets")
  List.filled_by(sheets.int_at("items.size"), at => sheets.text_at("items.{at}.status"))
}

test "only a supervisor reviews a sheet, and verifies it once" {
  with_server(() => {
    center = open_center()
    id = center.enter(balanced)
    for other in [center.observer, center.clerk, center.commissioner, admin()] {
      expect other.post("/sheets/{id}/verify", "").status() == 403
      expect other.post("/sheets/{id}/reject", `{"reason":"No"}`).status() == 403
    }

    expect center.verify(id).text_at("verified_by") == "sam"
    expect center.verify(id).text_at("code") == "wrong_status"
    expect center.verify(id + 1).status() == 404
  })
}

test "a sheet that doesn't add up can only be rejected" {
  with_server(() => {
    center = open_center()
    for sheet in [one_short, one_over] {
      id = center.enter(sheet)
      expect center.verify(id).text_at("code") == "does_not_add_up"
      expect center.reject(id).text_at("rejection_reason") == "Misread"
      expect center.verify(id).text_at("code") == "wrong_status"
    }
  })
}

test "a correction takes the last sheet's place once it's verified" {
  with_server(() => {
    center = open_center()
    first = center.enter(balanced)
    expect center.verify(first).status() == 200
    second = center.enter(balanced)
    expect statuses(center) == ["verified", "pending"]
    expect center.verify(second).status() == 200 and statuses(center) == ["superseded", "verified"]
    expect center.reject(second).status() == 200 and statuses(center) == ["superseded", "rejected"]
    expect center.verify(first).status() == 409 and center.reject(first).status() == 409
  })
}

test "a rejection holds, even if the sheet is being verified at the same time" {
  with_server(() => {
    center = open_center()
    id = center.enter(balanced)
    verifiers = [hire("sue", :supervisor), hire("sid", :supervisor)]
    replies = simulate(only: [], () => tasks.map_index(3, i => {
      (if i == 2 {
        center.reject(id)
      } else {
        verifiers[i].post("/sheets/{id}/verify", "")
      }).status()
    }))

    expect replies[..2].has(409) and replies[2] == 200 and statuses(center) == ["rejected"]
  })
}

// ## Reinstating

const at_n2 = Paper("n2", red: 400, blue: 100)
const correction = Paper("n1", red: 450, blue: 450)

fn red_and_blue(center: Center) -> (Int, Int) {
  totals = center.observer.get("/totals")
  (totals.int_at("votes.red"), totals.int_at("votes.blue"))
}

fn north_status(center: Center) -> Text { center.observer.get(north).text_at("status") }

test "a verified sheet that's reinstated counts again, and shows what happened" {
  with_server(() => {
    center = open_north()
    (a, b) = (center.count(sheet_a), center.count(at_n2))
    (verified, at_first) = (center.observer.get("/sheets/{a}"), center.observer.get(north))
    expect north_status(center) == "complete" and center.winners() == `["red","blue"]`

    rejected = after(1m, () => center.reject(a, "smudged"))
    expect north_status(center) == "provisional" and center.winners() == `["red","red"]`

    with_sue = Center { ..center, supervisor: hire("sue", :supervisor) }
    back = after(1m, () => with_sue.reinstate(a, "wrong id"))
    history = back.json_at("reinstatements")
    expect back.status() == 200 and back.body.replace(history, "[]") == verified.body
    expect back.is_time_near("reinstatements.0.at", 0s)
    entry = json.object()
      .put("rejected_by", "sam")
      .put("rejected_at", rejected.text_at("rejected_at"))
      .put("rejection_reason", "smudged")
      .put("reason", "wrong id")
      .put("by", "sue")
      .put("at", back.text_at("reinstatements.0.at"))

    expect history == "[{entry.finish()}]"
    expect center.observer.get(north).body == at_first.body and red_and_blue(center) == (900, 500)
    expect center.observer.get("/sheets/{a}").body == back.body
    for (path, field) in [
      ("/sheets", "items.0"),
      ("/stations/n1", "counted_sheet"),
      ("/districts/north/stations", "items.0.counted_sheet"),
    ] {
      expect center.observer.get(path).json_at(field) == back.body
    }

    expect center.observer.get("/sheets/{b}").json_at("reinstatements") == "[]"
    expect center.observer.get("/sheets?status=rejected").int_at("items.size") == 0
  })
}

test "a sheet keeps its history as it's rejected, reinstated again and superseded" {
  with_server(() => {
    center = open_north()
    (a, _) = (center.count(sheet_a), center.count(at_n2))
    (_, once) = (center.reject(a, "smudged"), center.reinstate(a))
    expect outcome(center.reinstate(a)) == "409 not_rejected"

    torn = center.reject(a, "torn")
    expect torn.text_at("rejection_reason") == "torn"
    expect torn.json_at("reinstatements") == once.json_at("reinstatements")

    twice = center.reinstate(a)
    expect twice.int_at("reinstatements.size") == 2
    expect twice.text_at("reinstatements.0.rejection_reason") == "smudged"
    expect twice.text_at("reinstatements.1.rejection_reason") == "torn"

    _ = center.count(correction)
    superseded = center.observer.get("/sheets/{a}")
    expect red_and_blue(center) == (850, 550) and superseded.text_at("status") == "superseded"
    expect superseded.json_at("reinstatements") == twice.json_at("reinstatements")
    expect outcome(center.reinstate(a)) == "409 not_rejected"
  })
}

test "a pending sheet that's reinstated awaits review again" {
  with_server(() => {
    center = open_north()
    (_, a) = (center.count(at_n2), center.enter(sheet_a))
    (_, back) = (center.reject(a), center.reinstate(a))
    expect back.text_at("status") == "pending" and not back.contains("verified_by")
    expect red_and_blue(center) == (400, 100)
    expect center.observer.get("/totals").int_at("sheets_pending") == 1
    expect outcome(center.reinstate(a)) == "409 not_rejected"
    expect center.verify(a).status() == 200 and north_status(center) == "complete"
  })
}

test "a sheet is replaced for good once a later one has been verified" {
  with_server(() => {
    center = open_north()
    (a, _) = (center.count(sheet_a), center.count(at_n2))
    (_, c) = (center.reject(a), center.count(correction))
    expect outcome(center.reinstate(a)) == "409 replaced"

    (_, rows) = (center.reject(c), election_rows())
    expect outcome(center.reinstate(a)) == "409 replaced" and election_rows() == rows
    expect center.observer.get("/sheets/{a}").json_at("reinstatements") == "[]"
    expect center.reinstate(c).status() == 200 and red_and_blue(center) == (850, 550)
  })
}

test "a pending sheet only keeps out one that would be pending too" {
  with_server(() => {
    center = open_north()
    (a, _) = (center.count(sheet_a), center.count(at_n2))
    (c, _) = (center.enter(correction), center.reject(a))
    expect center.reinstate(a).status() == 200
    expect statuses(center) == ["verified", "verified", "pending"]
    expect north_status(center) == "provisional" and red_and_blue(center) == (900, 500)

    (_, retyped) = (center.reject(c), center.enter(correction))
    expect outcome(center.reinstate(c)) == "409 already_pending"
    _ = center.reject(retyped)
    expect center.reinstate(c).text_at("status") == "pending"
    expect outcome(center.reinstate(retyped)) == "409 already_pending"

    // A sheet that was entered earlier doesn't replace it, whenever that's verified.
    expect center.verify(c).status() == 200
    expect center.reinstate(retyped).text_at("status") == "pending"
  })
}

test "reinstating needs a supervisor, a sheet, and a reason like a rejection's" {
  with_server(() => {
    center = open_north()
    a = center.count(sheet_a)
    _ = center.reject(a)
    for other in [center.observer, center.clerk, center.commissioner, admin()] {
      expect other.post("/sheets/{a}/reinstate", `{"reason":"Wrong id"}`).status() == 403
    }

    longest = "é".repeat(2000)
    for reason in ["", " ", "{longest}!"] { expect center.reinstate(a, reason).status() == 400 }
    expect center.supervisor.post("/sheets/{a}/reinstate", "\{}").status() == 400
    expect center.reinstate(999).status() == 404
    expect center.reinstate(a, longest).text_at("reinstatements.0.reason") == longest
  })
}

test "a late retry of a reinstatement doesn't undo another rejection" {
  with_server(() => {
    center = open_north()
    retrying = Center {
      ..center,
      supervisor: center.supervisor.with_header("idempotency-key", "k"),
    }

    a = center.count(sheet_a)
    (_, first, _) = (center.reject(a), retrying.reinstate(a), center.reject(a))
    expect retrying.reinstate(a).body == first.body and statuses(center) == ["rejected"]
  })
}

test "sheets that were rejected under the first release can be reinstated" {
  rejected: Sql = """
    insert into account (id, name, role) values ('ann', 'Ann', 'clerk'), ('bo', 'Bo', 'supervisor');
    insert into district values ('west', 'West', 1);
    insert into station values ('w1', 'School', 'west');
    insert into sheet (station, status, ballots_cast, spoiled, valid_votes, entered_by,
      verified_by, verified_at, rejected_by, rejected_at, rejection_reason)
    values ('w1', 'rejected', 9, 9, 0, 'ann', 'bo', now(), 'bo', '2027-01-02 03:04:05.678901Z', 'Torn'),
      ('w1', 'rejected', 8, 1, 0, 'ann', null, null, 'bo', now(), 'Short')
    """

  after_upgrade(:first, [rejected], () => {
    center = open_center()
    for id in [2, 1] {
      (before, back) = (center.observer.get("/sheets/{id}"), center.reinstate(id))
      for field in ["rejected_by", "rejected_at", "rejection_reason"] {
        expect back.text_at("reinstatements.0.{field}") == before.text_at(field)
      }
    }

    expect statuses(center) == ["verified", "pending"]
    expect center.observer.get("/totals").int_at("ballots_cast") == 9
  })
}

test "of two supervisors who reinstate a sheet at once, one is refused" {
  with_server(() => {
    center = open_north()
    a = center.reject(center.count(sheet_a)).int_at("id")
    teams = [center, Center { ..center, supervisor: hire("sue", :supervisor) }]
    outcomes = simulate(only: [], () => tasks.map_index(2, i => outcome(teams[i].reinstate(a))))
    expect outcomes.sorted() == ["200", "409 not_rejected"]
    expect center.observer.get("/sheets/{a}").int_at("reinstatements.size") == 1
  })
}

table Rival       | refusal: Str {
  enter           | "already_pending"
  count           | "replaced"
  reinstate_other | "already_pending"
  annul           | "station_annulled"
}

// Sue's request takes its snapshot, and then waits for her account until the rival's is answered.
test "a reinstatement that's overtaken is refused as if it had been sent later" {
  set_time_limit(120s)
  (rival, was_verified) = (each(Rival.all), each(false, true))
  with_server(() => {
    center = open_north()
    with_sue = Center { ..center, supervisor: hire("sue", :supervisor) }
    sheet = if was_verified { center.count(Paper("n1")) } else { center.enter(Paper("n1")) }
    (_, other) = (center.reject(sheet), center.reject(center.enter(Paper("n1"))).int_at("id"))
    center.reinstate_many_elsewhere()
    (_, overtaken, _) = tasks.all(
      () => hold_up("select 1 from account where id = 'sue' for update", 1s),
      () => after(100ms, () => with_sue.reinstate(sheet)),
      () => after(300ms, () => match rival {
        :enter => _ = center.enter(Paper("n1"))
        :count => _ = center.count(Paper("n1"))
        :reinstate_other => expect center.reinstate(other).status() == 200
        :annul => expect center.annul("n1").status() == 200
      }),
    )

    has_room = was_verified and rival.refusal == "already_pending"
    expect outcome(overtaken) == if has_room { "200" } else { "409 {rival.refusal}" }
  })
}
