import keys
import tasks
import server/scenarios
import ./helpers { admin, hire, open_center, test_keys, with_server }

with scenarios
with Keys, keys.KeyChecks = test_keys()

const balanced: Str = `{"ballots_cast":100,"spoiled":2,"votes":{"red":60,"blue":38}}`
const one_short: Str = `{"ballots_cast":100,"spoiled":1,"votes":{"red":60,"blue":38}}`

test "a clerk enters a sheet as it's written, even if it doesn't add up" {
  with_server(() => {
    center = open_center()
    id = center.clerk.post("/stations/n1/sheets", one_short).int_at("id")
    sheet = center.observer.get("/sheets/{id}")
    expect sheet.text_at("status") == "pending" and sheet.text_at("entered_by") == "kim"
    expect sheet.int_at("votes.red") == 60 and sheet.int_at("discrepancy") == -1
    expect center.observer.get("/sheets?station=n1&status=pending").int_at("items.size") == 1
    expect center.observer.get("/sheets?station=n2").int_at("items.size") == 0

    for other in [center.observer, center.supervisor, center.commissioner, admin()] {
      expect other.post("/stations/n2/sheets", balanced).status() == 403
    }
  })
}

test "a sheet that can't be real is refused" {
  with_server(() => {
    center = open_center()
    expect center.clerk.post("/stations/nowhere/sheets", balanced).status() == 404
    for sheet in [
      `{"ballots_cast":1,"spoiled":0,"votes":{"gold":1}}`,
      `{"ballots_cast":1,"spoiled":0,"votes":{"red":2,"blue":-1}}`,
      `{"ballots_cast":1,"spoiled":0,"votes":{"red":5,"red":1}}`,
      `{"ballots_cast":1,"spoiled":0,"votes":{"red":0.5,"blue":0.5}}`,
      `{"ballots_cast":1,"votes":{"red":1}}`,
      `{"ballots_cast":10000001,"spoiled":0,"votes":{}}`,
    ] {
      expect center.clerk.post("/stations/n1/sheets", sheet).status() == 400
    }

    expect center.observer.get("/sheets").int_at("items.size") == 0
  })
}

test "when two clerks enter a station's sheet at once, one is told that it's waiting" {
  with_server(() => {
    clerks = [open_center().clerk, hire("lee", :clerk)]
    statuses = tasks.map_index(2, i => clerks[i].post("/stations/n1/sheets", balanced).status())
    expect statuses.sorted() == [201, 409]
  })
}

test "a retry gets the same sheet, even if a reply is lost" {
  with_server(() => {
    clerk = open_center().clerk.with_header("idempotency-key", "k")
    _ = simulate(only: [:lost_reply], () => clerk.post("/stations/n1/sheets", balanced))
    expect clerk.post("/stations/n1/sheets", balanced).status() == 201
    expect clerk.get("/sheets").int_at("items.size") == 1
  })
}
