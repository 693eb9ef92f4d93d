import keys
import sql
import tasks
import server/scenarios { anonymous }
import ./helpers {
  Center, Paper, admin, after, after_upgrade, balancing, hire, hold_up, nation, north, open_center,
  open_nation, open_north, open_with, outcome, rules_json, sheet_a, sheet_b, sheet_c, south,
  test_keys, with_server,
}

with scenarios
with Keys, keys.KeyChecks = test_keys()

const reopen: Str = `{"reason":"Disputed","stations":[]}`

test "a recount sets aside its district's declaration and the nation's, which keep all they said" {
  with_server(() => {
    center = open_nation()
    center.count_and_declare([north, south, nation])
    said = [1, 2, 3].map(id => center.observer.get("/declarations/{id}").body)
    recount = center.recount("north", ["n2", "n1"])
    expect recount.status() == 201 and recount.is_time_near("at", 0s)
    expect recount.body.replace(recount.json_at("at"), "0")
      == `{"id":1,"district":"north","reason":"Disputed","stations":["n2","n1"],`
        + `"by":"cora","at":0,"set_aside":[1,3]}`

    expect center.recount("north", []).json_at("set_aside") == "[]"
    for id in [1, 3] {
      kept = center.observer.get("/declarations/{id}")
      expect kept.int_at("set_aside_by") == 1
      expect kept.body.replace(`"set_aside_by":1,`, "") == said[id - 1]
    }

    expect center.observer.get("/declarations").int_at("items.0.set_aside_by") == 1
    expect center.observer.get("/declarations/2").body == said[1]
    expect center.observer.get(south).int_at("declaration_id") == 2
    expect outcome(center.send(sheet_c)) == "409 declared"
    expect outcome(center.add_party("gold")) == "409 declared"
    expect center.send(sheet_a).status() == 201
    expect center.add_district("west", 1).status() == 201

    expect center.recount("south", []).json_at("set_aside") == "[2]"
    expect center.add_party("gold").status() == 201
  })
}

test "if the threshold guards district seats, a recount anywhere sets every declaration aside" {
  with_server(() => {
    center = open_nation(2000, "all_seats")
    center.count_and_declare([south])
    expect center.recount("north", ["n2"]).json_at("set_aside") == "[1]"

    _ = center.count(Paper("n2", red: 101, blue: 100))
    again = center.declare(south)
    expect again.text_at("result.allocation.awarded.0.party") == "red"
    expect again.json_at("seat_changes") == `{"red":1,"green":-1}`

    _ = (center.declare(north), center.declare(nation))
    expect center.recount("north", []).json_at("set_aside") == "[2,3,4]"
  })
}

test "a recount with no stations just reopens its district" {
  with_server(() => {
    center = open_nation()
    _ = (center.count(sheet_a), center.annul("s1"), center.declare(south))
    expect center.recount("south", []).json_at("set_aside") == "[1]"

    reopened = center.observer.get(south)
    expect reopened.text_at("status") == "seats_unfilled"
      and not reopened.contains("declaration_id")
    expect center.restore("s1").status() == 200
  })
}

test "a commissioner orders a recount for a reason, of the district's counted stations" {
  with_server(() => {
    center = open_nation()
    _ = (center.count(sheet_a), center.send(sheet_b), center.count(sheet_c))
    for station in ["n2", "s1", "zz", "Not an id"] {
      expect outcome(center.recount("north", [station])) == "409 not_counted"
      expect outcome(center.recount("north", ["n1", station])) == "409 not_counted"
    }

    expect center.recount("north", ["n1", "zz", "n1"]).status() == 400
    expect center.commissioner.post("/districts/north/recounts", `{"reason":"Why"}`).status() == 400
    expect center.recount("west", []).status() == 404
    for other in [center.observer, center.clerk, center.supervisor, admin()] {
      expect other.post("/districts/north/recounts", reopen).status() == 403
    }

    longest = "é".repeat(2000)
    for reason in ["", " ", "{longest}!"] {
      expect center.recount("north", ["n1"], reason).status() == 400
    }

    expect center.recount("north", ["n1"], longest).status() == 201
    expect center.observer.get("/recounts").int_at("items.size") == 1
  })
}

test "a recount has room to name 20,000 stations" {
  with_server(() => {
    named = List.filled_by(20_000, n => n.zero_pad(40))
    expect outcome(open_nation().recount("north", named)) == "409 not_counted"
  })
}

test "every role can page through the recounts, which have a retried one once" {
  with_server(() => {
    center = open_center()
    retrying = center.commissioner.with_header("idempotency-key", "k")
    ordered = retrying.post("/districts/south/recounts", reopen)
    expect retrying.post("/districts/south/recounts", reopen).body == ordered.body
    _ = (center.add_district("west", 1), center.recount("west", []))
    expect center.commissioner.delete("/districts/west").status() == 409

    expect anonymous().get("/recounts").status() == 401
    for reader in [center.observer, center.clerk, center.supervisor, center.commissioner, admin()] {
      first = reader.get("/recounts?limit=1")
      rest = reader.get("/recounts?after={first.text_at("next")}")
      expect first.json_at("items") == "[{ordered.body}]"
      expect rest.int_at("items.size") == 1 and rest.text_at("items.0.district") == "west"
    }
  })
}

// A lock can hold up the first one's write, and the second then waits behind it. They overlap in
// src/database.tests.
test "a recount leaves no declaration of the nation standing, whichever of the two is sent first" {
  set_time_limit(120s)
  held: List<Sql> = ["declaration", "recount", "declaration, recount"]
  tables = held[each(0..held.size)]
  (is_declared_first, calls_a_copy) = (each(true, false), each(false, true))
  (cora_waits, carl_waits) = if is_declared_first { (100ms, 300ms) } else { (300ms, 100ms) }

  with_server(() => {
    center = open_nation()
    center.count_and_declare([north, south])
    with_carl = center.with_carl(calls_a_copy)
    (_, declared, recount) = tasks.all(
      () => hold_up("lock table {tables} in share mode", 1s),
      () => after(cora_waits, () => center.declare(nation)),
      () => after(carl_waits, () => with_carl.recount("north", [])),
    )

    expect (outcome(declared), recount.json_at("set_aside"))
      == if is_declared_first { ("201", "[1,3]") } else { ("409 districts_undeclared", "[1]") }
    expect not center.observer.get(balancing).contains("declaration_id")
  })
}

// The lock holds up the declaration once it has been dated.
test "a recount that's sent while a declaration is being saved sets it aside" {
  (applies_to, district) = each(("balancing_seats", "north"), ("all_seats", "south"))
  is_one_commissioner = each(true, false)
  with_server(() => {
    center = open_nation(0, applies_to)
    center.count_and_declare([])
    sender = if is_one_commissioner { center.commissioner } else { hire("carl", :commissioner) }
    (_, declared, recount) = tasks.all(
      () => hold_up("select 1 from district where id = {district} for update", 1s),
      () => after(100ms, () => center.declare("/results/districts/{district}")),
      () => after(300ms, () => sender.post("/districts/north/recounts", reopen)),
    )

    expect declared.status() == 201 and recount.json_at("set_aside") == "[1]"
    expect center.send(sheet_a).status() == 201
  })
}

// ## Stations that await a recount

fn recounting(center: Center) -> Int {
  center.observer.get("/totals").int_at("stations_recounting")
}

test "a named station goes on counting, but holds results up as a pending sheet would" {
  (applies_to, elsewhere) = each(("balancing_seats", "complete"), ("all_seats", "provisional"))
  with_server(() => {
    center = open_nation(0, applies_to)
    center.count_and_declare([north, south, nation])
    recount = center.recount("north", ["n1"])
    for path in [north, "/results/balancing", nation] {
      shown = center.observer.get(path)
      expect shown.text_at("status") == "provisional"
      expect not json.parse(shown.body).at("declaration_id").has_value()
    }

    expect center.observer.get(south).text_at("status") == elsewhere
    expect center.observer.get("/totals").int_at("stations_counted") == 3
      and recounting(center) == 1
    station = center.observer.get("/stations/n1")
    expect station.int_at("recount_id") == recount.int_at("id")
    expect center.observer.get("/districts/north/stations").json_at("items.0") == station.body
    expect outcome(center.declare(north)) == "409 not_ready"

    _ = center.count(sheet_a)
    expect not center.observer.get("/stations/n1").contains("recount_id")
    expect center.declare(north).status() == 201
  })
}

test "a station awaits its recount until a later sheet is verified, except while it's annulled" {
  with_server(() => {
    center = open_nation()
    (_, b) = (center.count(sheet_a), center.count(sheet_b))
    too_early = center.enter(sheet_a)
    expect center.recount("north", ["n1", "n2"]).json_at("set_aside") == "[]"
    expect center.verify(too_early).status() == 200 and recounting(center) == 2

    _ = center.reject(center.enter(sheet_a))
    expect recounting(center) == 2
    recounted = center.count(sheet_a)
    expect center.reject(b).status() == 200 and recounting(center) == 1
    expect not center.annul("n2").contains("recount_id") and recounting(center) == 0
    expect center.observer.get(north).text_at("status") == "complete"

    expect center.reject(recounted).status() == 200 and recounting(center) == 0
    expect center.restore("n2").status() == 200 and recounting(center) == 1
  })
}

test "a reinstated sheet is a recount only if it was entered after that was ordered" {
  with_server(() => {
    center = open_nation()
    (a, too_early) = (center.count(sheet_a), center.enter(Paper("n1", red: 1)))
    _ = center.recount("north", ["n1"])
    for sheet in [a, too_early] {
      expect center.reject(sheet).status() == 200 and center.reinstate(sheet).status() == 200
    }

    expect center.verify(too_early).status() == 200 and recounting(center) == 1
    recounted = center.enter(Paper("n1", red: 2))
    _ = (center.reject(recounted), center.reinstate(recounted))
    expect recounting(center) == 1
    expect center.verify(recounted).status() == 200 and recounting(center) == 0
  })
}

test "a station awaits the latest recount that named it" {
  with_server(() => {
    center = open_nation()
    _ = (center.count(sheet_a), center.recount("north", ["n1"]))
    between = center.enter(sheet_a)
    latest = center.recount("north", ["n1"])
    _ = (center.recount("north", []), center.verify(between))
    expect center.observer.get("/stations/n1").int_at("recount_id") == latest.int_at("id")
  })
}

// The lock holds up one of the two until the other has been answered.
test "a sheet that was on its way before a recount was saved isn't that recount" {
  held: List<(Sql, Duration)> = [("sheet", 100ms), ("recount", 700ms)]
  (locked, clerk_waits) = held[each(0..held.size)]
  with_server(() => {
    center = open_nation()
    _ = center.count(sheet_a)
    (_, entered, recount) = tasks.all(
      () => hold_up("lock table {locked} in share mode", 1s),
      () => after(clerk_waits, () => center.send(sheet_a)),
      () => after(400ms, () => center.recount("north", ["n1"])),
    )

    expect entered.text_at("entered_at") < recount.text_at("at")
    expect center.verify(entered.int_at("id")).status() == 200 and recounting(center) == 1
  })
}

// ## Annulling a station that awaits one

test "annulling a station only suspends its wait, so the disputed sheet can't be declared" {
  with_server(() => {
    center = open_north(["n1"])
    a = center.count(sheet_a)
    (_, recount, _) = (center.declare(north), center.recount("north", ["n1"]), center.reject(a))
    expect not center.annul("n1").contains("recount_id") and recounting(center) == 0
    expect center.observer.get(north).text_at("status") == "seats_unfilled"

    restored = center.restore("n1")
    expect center.reinstate(a).status() == 200
    expect center.seats() == ["red 1+0", "blue 1+0", "green 0+0"]
    expect center.observer.get(north).text_at("status") == "provisional"
    expect restored.int_at("recount_id") == recount.int_at("id") and recounting(center) == 1
    expect outcome(center.declare(north)) == "409 not_ready"

    c = center.count(Paper("n1", red: 750, blue: 150))
    expect center.seats() == ["red 2+0", "blue 0+0", "green 0+0"]
    again = center.declare(north)
    expect again.text_at("result.status") == "complete" and again.json_at("sheets") == "[{c}]"
    expect again.json_at("seat_changes") == `{"blue":-1,"red":1}`
  })
}

test "a station that was recounted awaits nothing once it's restored" {
  with_server(() => {
    center = open_north(["n1"])
    a = center.count(sheet_a)
    _ = center.recount("north", ["n1"])
    c = center.count(Paper("n1", red: 750, blue: 150))
    (_, _, restored) = (center.reject(c), center.annul("n1"), center.restore("n1"))
    expect restored.status() == 200 and not restored.contains("recount_id")
    expect recounting(center) == 0
    expect outcome(center.reinstate(a)) == "409 not_rejected"
    expect center.reinstate(c).status() == 200
    expect center.observer.get(north).text_at("status") == "complete"
  })
}

test "each time that it's restored, a station awaits the latest recount that named it" {
  with_server(() => {
    center = open_north(["n1"])
    a = center.count(sheet_a)
    _ = center.recount("north", ["n1"])
    (second, _) = (center.recount("north", ["n1"]).int_at("id"), center.reject(a))
    for _ in 0..2 {
      expect center.annul("n1").status() == 200
      expect center.restore("n1").int_at("recount_id") == second
    }

    (_, declared) = (center.annul("n1"), center.declare(north))
    expect declared.text_at("result.status") == "seats_unfilled"
    expect outcome(center.restore("n1")) == "409 declared"
    expect center.observer.get(north).body == declared.json_at("result")

    _ = center.recount("north", [])
    expect center.restore("n1").int_at("recount_id") == second
  })
}

// In the release that brought reinstatements, annulling a station still ended its wait.
test "of the waits that an earlier release's annulments ended, a restoration brings back its own" {
  is_named_again = each(false, true)
  enter_at: Sql = """
    insert into sheet (station, ballots_cast, spoiled, valid_votes, entered_by, entered_at)
    select id, 0, 0, 0, 'ann',
    """
  verify_all: Sql = """
    update sheet set status = 'verified', verified_by = 'bo', verified_at = now()
    where status = 'pending'
    """
  reject_all: Sql =
    "update sheet set status = 'rejected', rejected_by = 'bo' where status <> 'rejected'"
  rule: Sql = """
    insert into register_change (by, kind, subject, reason, action) select 'cy', 'station', id, '',
    """
  inserts: List<Sql> = [
    """
      insert into account (id, name, role)
      values ('ann', '', 'clerk'), ('bo', '', 'supervisor'), ('cy', '', 'commissioner');
      insert into district values ('west', 'West', 1);
      insert into station
      select unnest('\{annulled,restored,recounted,unverified,unnamed}'::text[]), '', 'west'
      """,
    "{enter_at} '2027-01-01' from station; {verify_all}",
    """
      insert into recount (id, district, reason, stations, by, at)
      values (1, 'west', '', '\{annulled,restored,recounted,unverified}', 'cy', '2027-01-02')
      """,
    reject_all,
    "{enter_at} '2027-01-03' from station where id in ('annulled', 'recounted'); {verify_all}",
    "{enter_at} '2027-01-03' from station where id = 'unverified'",
    """
      insert into recount (id, district, reason, stations, by, at)
      values (2, 'west', '', '\{annulled}', 'cy', '2027-01-04')
      """,
    reject_all,
    "{rule} 'annul' from station",
    "{rule} 'restore' from station where id = 'restored'",
  ]

  after_upgrade(:reinstatements, inserts, () => {
    center = open_center()
    expect recounting(center) == 0
    expect not center.observer.get("/districts/west/stations").contains("recount_id")
    for (station, awaited) in [
      ("annulled", some(2)),
      ("unverified", some(1)),
      ("recounted", none),
      ("unnamed", none),
    ] {
      restored = center.restore(station)
      expect restored.status() == 200
      expect json.parse(restored.body).at("recount_id").as_int() == awaited
    }

    expect recounting(center) == 2
    if is_named_again {
      _ = center.reinstate(center.observer.get("/sheets?station=restored").int_at("items.0.id"))
      expect recounting(center) == 2 and center.recount("west", ["restored"]).status() == 201
      expect center.observer.get("/stations/restored").int_at("recount_id") == 3
    } else {
      expect center.annul("restored").status() == 200
      expect center.restore("restored").int_at("recount_id") == 1
    }
  })
}

// ## Declaring again

test "a declaration says how the seats have changed since the one that it replaces" {
  with_server(() => {
    center = open_nation()
    center.count_and_declare([north, south, nation])
    _ = center.recount("north", ["n1"])
    _ = center.count(Paper("n1", red: 750, blue: 150))
    second = center.declare(north)
    expect second.int_at("replaces") == 1
      and second.json_at("seat_changes") == `{"blue":-1,"red":1}`
    expect center.observer.get("/declarations").int_at("items.3.seat_changes.red") == 1

    whole = center.declare(nation)
    expect whole.text_at("balancing.allocation.awarded.0.party") == "blue"
    expect whole.int_at("replaces") == 3 and whole.json_at("seat_changes") == "\{}"

    first = center.observer.get("/declarations/1")
    expect first.json_at("sheets") == "[1,2]" and first.int_at("set_aside_by") == 1
    expect first.text_at("result.allocation.awarded.1.party") == "blue"

    _ = (center.recount("north", []), center.count(Paper("n1", green: 2000)))
    third = center.declare(north)
    expect third.int_at("replaces") == second.int_at("id")
    expect third.json_at("seat_changes") == `{"green":2,"red":-2}`
    expect center.declare(nation).json_at("seat_changes") == `{"blue":-1,"green":3,"red":-2}`
  })
}

test "each result's declaration replaces its own, in whatever order they're declared again" {
  with_server(() => {
    center = open_with([("north", 2, ["n1"]), ("south", 1, ["s1"])])
    center.set_rules(rules_json(step: 2, balancing_seats: 0))
    _ = (center.count(sheet_a), center.annul("s1"))
    for (path, id, status) in [
      (north, 1, "complete"),
      (south, 2, "seats_unfilled"),
      (nation, 3, "seats_unfilled"),
    ] {
      declared = center.declare(path)
      expect declared.int_at("id") == id and declared.text_at("result.status") == status
      expect not declared.contains("replaces")
    }

    expect center.recount("north", []).json_at("set_aside") == "[1,3]"
    expect center.recount("south", []).json_at("set_aside") == "[2]"
    _ = (center.restore("s1"), center.count(Paper("s1", green: 300)))
    for (path, replaced, changes) in [
      (south, 2, `{"green":1}`),
      (north, 1, `{}`),
      (nation, 3, `{"green":1}`),
    ] {
      again = center.declare(path)
      expect again.int_at("replaces") == replaced and again.json_at("seat_changes") == changes
    }
  })
}

test "a drawing still holds if a recount finds the same numbers" {
  with_server(() => {
    center = open_nation()
    tied = Paper("s1", red: 100, green: 100)
    _ = center.count(tied)
    expect outcome(center.declare(south)) == "409 not_ready"

    drawing = center.draw(south, ["green", "red"])
    expect center.declare(south).status() == 201

    _ = center.recount("south", ["s1"])
    recounted = center.count(tied)
    again = center.declare(south)
    expect again.text_at("result.status") == "complete"
    expect again.text_at("result.allocation.awarded.0.party") == "green"
    expect again.int_at("result.allocation.tie.drawing_id") == drawing.int_at("id")
    expect again.json_at("sheets") == "[{recounted}]" and again.json_at("seat_changes") == "\{}"
  })
}
