import keys
import tasks
import server/scenarios { TestClient, anonymous }
import server/test_db
import ./helpers {
  Center, Paper, admin, after, hire, hold_up, north, open_center, open_north, outcome, sheet_a,
  test_keys, with_server,
}

with scenarios
with Keys, keys.KeyChecks = test_keys()

test "commissioners keep the register, and anyone who's signed in reads it" {
  with_server(() => {
    center = open_center()
    expect center.observer.get("/parties").int_at("items.size") == 3
    expect center.observer.get("/districts").int_at("items.0.seats") == 3
    expect anonymous().get("/parties").status() == 401
    for other in [center.observer, center.clerk, center.supervisor, admin()] {
      expect other.post("/parties", `{"id":"gold","name":"Gold"}`).status() == 403
    }
  })
}

test "a station is in one district, which has to exist" {
  with_server(() => {
    center = open_center()
    expect center.add_station("south", "n1").text_at("code") == "id_taken"
    expect center.add_station("west", "w1").status() == 404
  })
}

test "a district has a seat at least, and parliament has a limit" {
  with_server(() => {
    center = open_center()
    expect center.add_district("empty", 0).status() == 400
    expect center.add_district("huge", 1001).status() == 400
    for n in 0..4 {
      expect center.add_district("large-{n}", 1000).status() == 201
    }

    expect center.add_district("last", 996).text_at("code") == "over_quota"
    expect center.add_district("last", 995).status() == 201
  })
}

test "a correction can't take parliament past its limit" {
  with_server(() => {
    center = open_center()
    for n in 0..4 { _ = center.add_district("large-{n}", 1000) }

    too_many = center.commissioner.put("/districts/south", `{"name":"South","seats":998}`)
    expect too_many.text_at("code") == "over_quota"
    expect center.observer.get("/districts/south").int_at("seats") == 2
    expect center.commissioner.put("/districts/south", `{"name":"South","seats":997}`).status()
      == 200
  })
}

fn expect_to_remove(center: Center, path: Str) {
  expect center.commissioner.delete(path).status() == 204
  expect center.commissioner.delete(path).status() == 404
}

test "a mistake can be removed until something refers to it" {
  with_server(() => {
    center = open_center()
    expect center.commissioner.delete("/districts/south").status() == 409
    for path in ["/stations/s1", "/districts/south"] { expect_to_remove(center, path) }

    _ = (
      center.enter(Paper("n1", red: 1)),
      center.add_party("gold"),
      center.add_district("west", 1),
    )
    for path in ["/parties/red", "/stations/n1", "/districts/north"] {
      expect center.commissioner.delete(path).status() == 409
    }

    for path in ["/parties/gold", "/districts/west"] { expect_to_remove(center, path) }
  })
}

test "once the count has begun, no station can be deleted" {
  with_server(() => {
    center = open_north()
    _ = center.count(sheet_a)
    for station in ["n2", "n1"] {
      refused = center.commissioner.delete("/stations/{station}")
      expect refused.status() == 409 and refused.text_at("code") == "count_begun"
    }

    expect center.commissioner.delete("/stations/nowhere").status() == 404
    expect center.observer.get("/totals").int_at("stations") == 2
    expect center.observer.get("/results").text_at("status") == "provisional"
  })
}

test "a district's seats can be corrected until a sheet counts there" {
  with_server(() => {
    center = open_center()
    _ = center.count(Paper("n1", red: 1))
    correction = `{"name":"Corrected","seats":4}`
    expect center.commissioner.put("/districts/south", correction).int_at("seats") == 4
    expect center.commissioner.put("/districts/north", correction).text_at("code") == "count_begun"
    expect center.commissioner.put("/districts/west", correction).status() == 404
  })
}

test "a district can be corrected while its only sheet stands rejected" {
  with_server(() => {
    center = open_north(["n1"])
    a = center.count(sheet_a)
    _ = center.reject(a)
    expect center.correct_north(seats: 1).status() == 200 and center.reinstate(a).status() == 200
    expect center.observer.get(north).text_at("status") == "complete"
    expect center.winners() == `["red"]`
    expect outcome(center.correct_north(seats: 2)) == "409 count_begun"

    expect center.changes() == ["cora: correct district north"]
    record = center.observer.get("/register/changes")
    expect record.int_at("items.0.before.seats") == 2 and record.int_at("items.0.after.seats") == 1
  })
}

test "a correction that races a district's first verification is saved before it, or refused" {
  with_server(() => {
    center = open_center()
    sheet = center.enter(Paper("s1", red: 1))
    (seats_when_verified, corrected) = simulate(
      only: [],
      () => tasks.all(
        () => {
          expect center.verify(sheet).status() == 200
          center.observer.get("/districts/south").int_at("seats")
        },
        () => center.commissioner.put("/districts/south", `{"name":"South","seats":4}`),
      ),
    )

    seats = center.observer.get("/districts/south").int_at("seats")
    expect seats == seats_when_verified
    expect (outcome(corrected), seats) is ("200", 4) | ("409 count_begun", 2)
  })
}

// The correction takes its snapshot, and then waits for Cora's account, as it would if she were
// busy.
test "a correction is refused if a sheet is verified or reinstated while it waits" {
  is_reinstated = each(false, true)
  with_server(() => {
    center = open_north(["n1"])
    a = center.enter(sheet_a)
    if is_reinstated { _ = (center.verify(a), center.reject(a)) }
    (_, corrected, seen) = tasks.all(
      () => hold_up("select 1 from account where id = 'cora' for update", 1s),
      () => after(100ms, () => center.correct_north(seats: 1)),
      () => after(300ms, () => {
        _ = if is_reinstated { center.reinstate(a) } else { center.verify(a) }
        center.observer.get(north)
      }),
    )

    expect seen.text_at("status") == "complete"
    expect seen.text_at("allocation.awarded.1.party") == "blue"
    expect outcome(corrected) == "409 count_begun"
    expect center.observer.get(north).body == seen.body and center.changes().is_empty()
  })
}

// N3 is only added when it's first used.
type Site = n1 | n2 | n3
type Step = enter(Site) | count(Site) | verify_all | reject_all | reinstate_all

// Any of these requests may be refused.
fn Step.send(self, center: Center, edit entered: List<Int>) {
  match self {
    :enter(site) | :count(site) => {
      _ = center.add_station("north", site.name)
      reply = center.send(Paper { ..sheet_a, station: site.name })
      if reply.status() != 201 { return }
      entered.push(reply.int_at("id"))
      if self is :count(_) { _ = center.verify(reply.int_at("id")) }
    }
    :verify_all => for sheet in entered { _ = center.verify(sheet) }
    :reject_all => for sheet in entered { _ = center.reject(sheet) }
    :reinstate_all => for sheet in entered { _ = center.reinstate(sheet) }
  }
}

// The correction waits either before its own check, or after it.
test "whatever overtakes a correction, it's saved just if no sheet then counts in its district" (
  earlier: [Step; 2],
  overtaking: [Step; 3],
  has_checked: Bool,
) {
  set_time_limit(120s)
  lock: Sql = if has_checked {
    "select 1 from district for no key update"
  } else {
    "select 1 from account where id = 'carl' for update"
  }

  with_server(() => {
    center = open_north()
    with_carl = center.with_carl()
    var entered = List<Int>()
    for step in earlier { step.send(center, edit entered) }
    if center.observer.get("/totals").int_at("stations_counted") > 0 {
      Step.reject_all.send(center, edit entered)
    }

    center.reinstate_many_elsewhere()
    (_, corrected, seen) = tasks.all(
      () => hold_up(lock, 3s),
      () => after(100ms, () => with_carl.correct_north(seats: 1)),
      () => after(300ms, () => {
        var known = copy entered
        for step in overtaking { step.send(center, edit known) }
        center.observer.get("/districts/north")
      }),
    )

    expect seen.int_at("seats") == 2
    expect (outcome(corrected), center.observer.get("/districts/north").int_at("seats"))
      == if seen.int_at("totals.stations_counted") > 0 {
        ("409 count_begun", 2)
      } else {
        ("200", 1)
      }
  })
}

// ## The record

test "from the first sheet on, observers see who changed the register, and how" {
  with_server(() => {
    center = open_north()
    expect center.add_station("north", "n3").status() == 201
    expect center.commissioner.delete("/stations/n3").status() == 204
    sheet = center.enter(sheet_a)
    expect center.changes().is_empty()

    expect center.correct_north(seats: 1).status() == 200
    expect center.add_party("gold").status() == 201
    expect center.commissioner.delete("/parties/gold").status() == 204
    expect center.changes()
      == ["cora: correct district north", "cora: add party gold", "cora: delete party gold"]

    record = center.observer.get("/register/changes")
    expect record.json_at("items.0.before") == `{"id":"north","name":"north","seats":2}`
    expect record.json_at("items.0.after") == `{"id":"north","name":"North","seats":1}`
    expect record.json_at("items.1.after") == `{"id":"gold","name":"gold"}`
    expect record.json_at("items.2.before") == `{"id":"gold","name":"gold"}`

    expect center.verify(sheet).status() == 200
    expect center.correct_north(seats: 2).text_at("code") == "count_begun"
    expect center.observer.get("/register/changes").body == record.body
  })
}

// The fields of each party, district and station, as JSON, by its kind and its id.
type Entries = Map<(Text, Text), Text>

fn stored_entries() -> Entries {
  rows = test_db.rows("""
    select 'party', id, row_to_json(party)::text from party
    union all select 'district', id, row_to_json(district)::text from district
    union all select 'station', id, row_to_json(station)::text from station
    """)

  Map.of(rows, row => {
    [some(kind), some(id), some(fields)] = row else panic("none of these is ever null")
    ((kind, id), fields)
  })
}

// What the register has become, according to the record.
fn replay_record(center: Center, take entries: Entries) -> Entries {
  record = json.parse(center.observer.get("/register/changes").body)
  for change in record.at("items").items() {
    key = (change.at("kind").text(), change.at("subject").text())
    (before, now) = (change.get("before")?.json(), change.get("after")?.json())
    expect (change.at("action").text(), before, now) is ("add", none, some(_))
      | ("correct", some(_), some(_))
      | ("delete", some(_), none)
    expect entries.swap_remove(key) == before
    if now is some(fields) { entries[key] = fields }
  }

  entries
}

fn expect_stations_kept(center: Center, earlier: Entries) {
  for (kind, id), _ in earlier {
    if kind == "station" { expect center.observer.get("/stations/{id}").status() == 200 }
  }
}

table Write          | method: Str | path: Str                  | body: Str {
  add_party          | "POST"      | "/parties"                 | `{"id":"gold","name":"The \"Gold\" Party"}`
  add_green          | "POST"      | "/parties"                 | `{"id":"green","name":"Grön"}`
  delete_green       | "DELETE"    | "/parties/green"           | ""
  delete_red         | "DELETE"    | "/parties/red"             | ""
  add_district       | "POST"      | "/districts"               | `{"id":"east","name":"East","seats":1}`
  correct_north      | "PUT"       | "/districts/north"         | `{"name":"North","seats":1}`
  correct_west       | "PUT"       | "/districts/west"          | `{"name":"Far West","seats":4}`
  delete_west        | "DELETE"    | "/districts/west"          | ""
  add_station        | "POST"      | "/districts/west/stations" | `{"id":"w1","name":"School"}`
  delete_station     | "DELETE"    | "/stations/n2"             | ""
  delete_new_station | "DELETE"    | "/stations/w1"             | ""
  delete_north       | "DELETE"    | "/districts/north"         | ""
}

fn Write.send(self, commissioner: TestClient) -> Int {
  commissioner.call(@method, @path, @body).status()
}

test "after every step, the record leads from the register at the first sheet to today's" (
  writes: [Write; 8],
) {
  set_time_limit(120s)
  with_server(() => {
    center = open_north()
    _ = center.add_district("west", 1)
    commissioners = [("cora", center.commissioner), ("carl", hire("carl", :commissioner))]
    at_first = stored_entries()
    _ = center.reject(center.enter(sheet_a))

    var authors = List<Text>()
    for turn, write in writes {
      (name, commissioner) = commissioners[turn % 2]
      earlier = stored_entries()
      status = write.send(commissioner)
      expect status is 200 | 201 | 204 | 404 | 409
      if status < 300 { authors.push(name) }

      expect replay_record(center, at_first) == stored_entries()
      expect_stations_kept(center, earlier)
      expect center.changes().map(change => copy change.cut(':').0) == authors
    }
  })
}

// The lock holds up the commissioner's write once it has begun, and lets the clerk's go past it.
test "a change that's saved after the first sheet is recorded, even if it was sent before" {
  write = each(Write.all)
  with_server(() => {
    center = open_north()
    _ = center.add_district("west", 1)
    (_, status, at_first_sheet) = tasks.all(
      () => hold_up("lock table party, district, station in share mode", 1s),
      () => after(100ms, () => write.send(center.commissioner)),
      () => after(400ms, () => {
        _ = center.enter(sheet_a)
        stored_entries()
      }),
    )

    expect (status, center.changes().size) == match write {
      :correct_north | :correct_west => (200, 1)
      :add_party | :add_district | :add_station => (201, 1)
      :delete_green | :delete_west => (204, 1)
      :delete_new_station => (404, 0)
      :add_green | :delete_red | :delete_station | :delete_north => (409, 0)
    }

    expect replay_record(center, at_first_sheet) == stored_entries()
    expect_stations_kept(center, at_first_sheet)
  })
}

test "every role can page through the record, which has a retried change once" {
  with_server(() => {
    center = open_north()
    _ = center.enter(sheet_a)
    retrying = center.commissioner.with_header("idempotency-key", "k")
    for _ in 0..2 { expect Write.add_party.send(retrying) == 201 }
    scenarios.wait(1h)
    expect center.add_station("north", "n3").status() == 201

    expect anonymous().get("/register/changes").status() == 401
    for reader in [center.observer, center.clerk, center.supervisor, center.commissioner, admin()] {
      first = reader.get("/register/changes?limit=1")
      rest = reader.get("/register/changes?after={first.text_at("next")}")
      expect first.int_at("items.size") == 1 and first.text_at("items.0.subject") == "gold"
      expect rest.int_at("items.size") == 1 and rest.text_at("items.0.subject") == "n3"
      expect first.text_at("items.0.at").starts_with("2027-03-01T09:00")
      expect rest.text_at("items.0.at").starts_with("2027-03-01T10:00")
    }
  })
}
