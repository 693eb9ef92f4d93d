import keys
import tasks
import server/scenarios
import ./helpers { Center, admin, hire, open_center, test_keys, with_server }

with scenarios
with Keys, keys.KeyChecks = test_keys()

const balanced: Str = `{"ballots_cast":100,"spoiled":2,"votes":{"red":60,"blue":38}}`
const one_short: Str = `{"ballots_cast":100,"spoiled":1,"votes":{"red":60,"blue":38}}`

test "a clerk enters a sheet as it's written, even if it doesn't add up" {
  with_server(() => {
    center = open_center()
    id = center.clerk.post("/stations/n1/sheets", one_short).int_at("id")
    sheet = center.observer.get("/sheets/{id}")
    expect sheet.text_at("status") == "pending" and sheet.text_at("entered_by") == "kim"
    expect sheet.int_at("votes.red") == 60 and sheet.int_at("discrepancy") == -1
    expect center.observer.get("/sheets?station=n1&status=pending").int_at("items.size") == 1
    expect center.observer.get("/sheets?station=n2").int_at("items.size") == 0

    for other in [center.observer, center.supervisor, center.commissioner, admin()] {
      expect other.post("/stations/n2/sheets", balanced).status() == 403
    }
  })
}

test "a sheet that can't be real is refused" {
  with_server(() => {
    center = open_center()
    expect center.clerk.post("/stations/nowhere/sheets", balanced).status() == 404
    for sheet in [
      `{"ballots_cast":1,"spoiled":0,"votes":{"gold":1}}`,
      `{"ballots_cast":1,"spoiled":0,"votes":{"red":2,"blue":-1}}`,
      `{"ballots_cast":1,"spoiled":0,"votes":{"red":5,"red":1}}`,
      `{"ballots_cast":1,"spoiled":0,"votes":{"red":0.5,"blue":0.5}}`,
      `{"ballots_cast":1,"votes":{"red":1}}`,
      `{"ballots_cast":10000001,"spoiled":0,"votes":{}}`,
    ] {
      expect center.clerk.post("/stations/n1/sheets", sheet).status() == 400
    }

    expect center.observer.get("/sheets").int_at("items.size") == 0
  })
}

test "when two clerks enter a station's sheet at once, one is told that it's waiting" {
  with_server(() => {
    clerks = [open_center().clerk, hire("lee", :clerk)]
    statuses = tasks.map_index(2, i => clerks[i].post("/stations/n1/sheets", balanced).status())
    expect statuses.sorted() == [201, 409]
  })
}

test "a retry gets the same sheet, even if a reply is lost" {
  with_server(() => {
    clerk = open_center().clerk.with_header("idempotency-key", "k")
    _ = simulate(only: [:lost_reply], () => clerk.post("/stations/n1/sheets", balanced))
    expect clerk.post("/stations/n1/sheets", balanced).status() == 201
    expect clerk.get("/sheets").int_at("items.size") == 1
  })
}

fn enter_at_n1(center: Center, sheet: Str) -> Int {
  center.clerk.post("/stations/n1/sheets", sheet).int_at("id")
}

fn statuses(center: Center) -> List<Text> {
  sheets = center.observer.get("/sheets")
  List.filled_by(sheets.int_at("items.size"), at => sheets.text_at("items.{at}.status"))
}

test "only a supervisor reviews a sheet, and verifies it once" {
  with_server(() => {
    center = open_center()
    id = enter_at_n1(center, balanced)
    for other in [center.observer, center.clerk, center.commissioner, admin()] {
      expect other.post("/sheets/{id}/verify", "").status() == 403
      expect other.post("/sheets/{id}/reject", `{"reason":"No"}`).status() == 403
    }

    expect center.verify(id).text_at("verified_by") == "sam"
    expect center.verify(id).text_at("code") == "wrong_status"
    expect center.verify(id + 1).status() == 404
  })
}

test "a sheet that doesn't add up can only be rejected" {
  with_server(() => {
    center = open_center()
    for sheet in [one_short, `{"ballots_cast":100,"spoiled":3,"votes":{"red":60,"blue":38}}`] {
      id = enter_at_n1(center, sheet)
      expect center.verify(id).text_at("code") == "does_not_add_up"
      expect center.reject(id).text_at("rejection_reason") == "Misread"
      expect center.verify(id).text_at("code") == "wrong_status"
    }
  })
}

test "a correction takes the last sheet's place once it's verified" {
  with_server(() => {
    center = open_center()
    first = enter_at_n1(center, balanced)
    expect center.verify(first).status() == 200
    second = enter_at_n1(center, balanced)
    expect statuses(center) == ["verified", "pending"]
    expect center.verify(second).status() == 200 and statuses(center) == ["superseded", "verified"]
    expect center.reject(second).status() == 200 and statuses(center) == ["superseded", "rejected"]
    expect center.verify(first).status() == 409 and center.reject(first).status() == 409
  })
}

test "a rejection holds, even if the sheet is being verified at the same time" {
  with_server(() => {
    center = open_center()
    id = enter_at_n1(center, balanced)
    verifiers = [hire("sue", :supervisor), hire("sid", :supervisor)]
    replies = simulate(only: [], () => tasks.map_index(3, i => {
      (if i == 2 {
        center.reject(id)
      } else {
        verifiers[i].post("/sheets/{id}/verify", "")
      }).status()
    }))

    expect replies[..2].has(409) and replies[2] == 200 and statuses(center) == ["rejected"]
  })
}
