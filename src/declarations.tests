import keys
import sql
import tasks
import server/scenarios { anonymous }
import ./helpers {
  Center, Paper, Place, admin, after, balancing, election_rows, hire, hold_up, nation, north,
  open_center, open_nation, outcome, read_out, rules_json, sheet_a, sheet_b, sheet_c, south,
  test_keys, with_server,
}

with scenarios
with Keys, keys.KeyChecks = test_keys()

test "a commissioner declares a district once it's counted, and only once" {
  with_server(() => {
    center = open_nation()
    _ = center.count(sheet_a)
    (b, a) = (center.count(sheet_b), center.count(sheet_a))
    for path in [south, nation] { expect outcome(center.declare(path)) == "409 not_ready" }
    for other in [center.observer, center.clerk, center.supervisor, admin()] {
      expect other.post("{north}/declarations", read_out).status() == 403
    }

    _ = center.count(sheet_c)
    declared = center.declare(north)
    expect declared.status() == 201 and declared.text_at("district") == "north"
    expect declared.text_at("by") == "cora" and declared.text_at("minutes") == "Read out"
    expect declared.is_time_near("at", 0s)
    expect declared.json_at("sheets") == "[{b},{a}]"
    expect declared.int_at("totals.votes.red") == 600
      and declared.int_at("totals.votes.blue") == 500
    expect declared.json_at("totals") == center.observer.get("/districts/north").json_at("totals")
    expect not declared.contains("replaces") and not declared.contains("seat_changes")

    expect declared.json_at("result") == center.observer.get(north).body
    expect declared.text_at("result.status") == "complete"
    expect declared.text_at("result.allocation.awarded.0.party") == "red"
    expect declared.text_at("result.allocation.awarded.1.party") == "blue"
    expect declared.int_at("result.declaration_id") == declared.int_at("id")

    parliament = center.observer.get("/results")
    expect parliament.int_at("districts.0.declaration_id") == declared.int_at("id")
    expect parliament.body.count("declaration_id") == 1
    expect outcome(center.declare(north)) == "409 already_declared"
  })
}

test "the nation is declared after every district" {
  with_server(() => {
    center = open_nation()
    center.count_and_declare([north])
    expect outcome(center.declare(nation)) == "409 districts_undeclared"

    expect center.declare(south).status() == 201
    declared = center.declare(nation)
    expect declared.status() == 201
    expect json.decode<Map<Text, json.RawJson>>(declared.body).keys()
      == ["id", "minutes", "by", "at", "result", "balancing"]
    expect declared.json_at("result") == center.observer.get(nation).body
    expect center.seats() == ["red 1+1", "blue 1+0", "green 1+0"]
    expect declared.json_at("balancing") == center.observer.get("/results/balancing").body
    expect declared.text_at("balancing.allocation.awarded.0.party") == "red"
    expect declared.json_at("balancing.allocation.awarded.0.figure") == `{"votes":700,"divisor":3}`
    for part in ["result", "balancing"] {
      expect declared.int_at("{part}.declaration_id") == declared.int_at("id")
    }

    expect outcome(center.declare(nation)) == "409 already_declared"
    listed = center.observer.get("/declarations")
    expect listed.int_at("items.size") == 3
    expect not listed.body.contains("result") and not listed.body.contains("balancing")
  })
}

test "a result can't be declared while it waits for lots, which are drawn as before" {
  with_server(() => {
    center = open_nation(0, "all_seats")
    _ = (
      center.count(Paper("n1", red: 50, blue: 50)),
      center.count(Paper("n2", red: 50, blue: 150)),
    )
    _ = center.count(Paper("s1", red: 100, green: 100))
    expect center.declare(north).status() == 201

    for (path, contest, first) in [(south, south, "green"), (nation, balancing, "blue")] {
      expect outcome(center.declare(path)) == "409 not_ready"
      expect center.draw(contest, [first, "red"]).status() == 201
      expect center.declare(path).status() == 201
    }
  })
}

test "a declaration needs rules, a district, and minutes like a drawing's" {
  with_server(() => {
    center = open_center()
    for path in [south, nation] { expect outcome(center.declare(path)) == "409 no_rules" }

    center.set_rules(rules_json())
    _ = center.count(sheet_c)
    expect center.declare("/results/districts/west").status() == 404
    longest = "é".repeat(2000)
    for minutes in ["", " ", "{longest}!"] { expect center.declare(south, minutes).status() == 400 }
    expect center.declare(south, longest).status() == 201
  })
}

test "every role can read the declarations, and a retried one is made once" {
  with_server(() => {
    center = open_nation()
    center.count_and_declare([])
    retrying = center.commissioner.with_header("idempotency-key", "k")
    declared = retrying.post("{south}/declarations", read_out)
    expect retrying.post("{south}/declarations", read_out).body == declared.body
    _ = center.declare(north)

    expect anonymous().get("/declarations").status() == 401
    expect center.observer.get("/declarations/99").status() == 404
    for reader in [center.observer, center.clerk, center.supervisor, center.commissioner, admin()] {
      expect reader.get("/declarations/{declared.int_at("id")}").body == declared.body
      first = reader.get("/declarations?limit=1")
      rest = reader.get("/declarations?after={first.text_at("next")}")
      expect first.int_at("items.size") == 1 and first.text_at("items.0.district") == "south"
      expect rest.int_at("items.size") == 1 and rest.text_at("items.0.district") == "north"
      expect ["result", "totals", "sheets"].all(field => not first.body.contains(field))
    }
  })
}

// The lock holds up one's write, and the other waits behind it. They overlap in src/database.tests.
test "a declaration that waits behind another is refused just if it's for the same district" {
  (other, second) = each((north, "409 already_declared"), (south, "201"))
  calls_a_copy = each(false, true)
  with_server(() => {
    center = open_nation()
    center.count_and_declare([])
    with_carl = center.with_carl(calls_a_copy)
    (_, by_cora, by_carl) = tasks.all(
      () => hold_up("lock table declaration in share mode", 1s),
      () => after(100ms, () => center.declare(north)),
      () => after(100ms, () => with_carl.declare(other)),
    )

    expect [outcome(by_cora), outcome(by_carl)].sorted() == ["201", second]
  })
}

// ## What's closed

test "a declared district is closed, and the others go on counting" {
  with_server(() => {
    center = open_nation()
    (a, _) = (center.count(sheet_a), center.count(sheet_b))
    declared = center.declare(north)
    rows = election_rows()
    for reply in [
      center.send(sheet_a),
      center.reject(a),
      center.add_station("north", "n3"),
      center.commissioner.put("/rules", center.observer.get("/rules").json_at("rules")),
      center.add_party("gold"),
      center.commissioner.delete("/parties/green"),
    ] {
      expect outcome(reply) == "409 declared"
    }

    expect election_rows() == rows
    expect center.commissioner.put("/districts/south", `{"name":"S","seats":3}`).status() == 200
    expect center.reject(center.count(sheet_c)).status() == 200
    _ = center.count(sheet_c)
    expect center.add_station("south", "s2").status() == 201
    expect center.annul("s2").status() == 200 and center.restore("s2").status() == 200
    expect center.add_district("west", 1).status() == 201
    expect center.commissioner.delete("/districts/west").status() == 204
    expect center.observer.get(north).body == declared.json_at("result")
  })
}

test "a write is refused as declared only if nothing else refuses it" {
  with_server(() => {
    center = open_nation()
    superseded = center.count(sheet_a)
    _ = (center.add_station("north", "n3"), center.annul("n3"))
    center.count_and_declare([north, south, nation])
    expect outcome(center.add_district("west", 1)) == "409 declared"

    for_gold = `{"ballots_cast":1,"spoiled":0,"votes":{"gold":1}}`
    for (reply, refusal) in [
      (center.clerk.post("/stations/n1/sheets", for_gold), "400"),
      (center.send(Paper("n3")), "409 station_annulled"),
      (center.reject(superseded), "409 wrong_status"),
      (center.add_station("north", "n1"), "409 id_taken"),
      (center.restore("n1"), "409 not_annulled"),
      (center.annul("n1"), "409 has_sheet"),
      (center.commissioner.delete("/stations/n3"), "409 count_begun"),
      (center.correct_north(seats: 3), "409 count_begun"),
      (center.add_district("south", 1), "409 id_taken"),
      (center.add_party("red"), "409 id_taken"),
      (center.commissioner.delete("/parties/gold"), "404"),
    ] {
      expect outcome(reply) == refusal
    }

    for path in ["/parties/red", "/districts/south"] {
      in_use = center.commissioner.delete(path)
      expect in_use.status() == 409 and not in_use.contains("declared")
    }
  })
}

test "if the threshold guards district seats, one declaration closes every district" {
  with_server(() => {
    center = open_nation(2000, "all_seats")
    center.count_and_declare([south])
    expect center.observer.get(south).text_at("allocation.awarded.0.party") == "green"
    for reply in [
      center.send(sheet_b),
      center.reject(1),
      center.add_station("north", "n3"),
      center.add_district("west", 1),
    ] {
      expect outcome(reply) == "409 declared"
    }
  })
}

test "a district whose stations are all annulled can be declared, and is then closed" {
  with_server(() => {
    center = open_nation()
    _ = (center.count(sheet_a), center.annul("s1"))
    declared = center.declare(south)
    expect declared.text_at("result.status") == "seats_unfilled"
    expect declared.json_at("sheets") == "[]"

    expect outcome(center.restore("s1")) == "409 declared"
    two_seats = `{"name":"South","seats":2}`
    expect outcome(center.commissioner.put("/districts/south", two_seats)) == "409 declared"
    expect center.changes() == ["cora: annul station s1"]
  })
}

test "no sheet is reinstated where a declaration stands, until there's a recount" {
  (applies_to, declared) = each(("balancing_seats", north), ("all_seats", south))
  with_server(() => {
    center = open_nation(0, applies_to)
    replaced = center.reject(center.count(Paper("n1", red: 1))).int_at("id")
    center.count_and_declare([])
    _ = center.add_station("north", "n3")
    annulled = center.reject(center.count(Paper("n3", red: 1))).int_at("id")
    correction = center.reject(center.enter(Paper("n1", red: 1))).int_at("id")
    expect center.annul("n3").status() == 200 and center.declare(declared).status() == 201

    rows = election_rows()
    expect outcome(center.reinstate(replaced)) == "409 replaced"
    expect outcome(center.reinstate(annulled)) == "409 station_annulled"
    expect outcome(center.reinstate(correction)) == "409 declared"
    expect election_rows() == rows

    _ = center.recount("north", [])
    expect center.reinstate(correction).status() == 200
  })
}

// Each could change north's result, and some leave it provisional.
table Write    | reopens: Bool {
  enter        | true
  reject       | true
  reinstate    | true
  add_station  | true
  restore      | true
  enter_south  | true
  add_district | true
  set_rules    | false
  add_party    | false
  delete_party | false
}

fn Write.send(self, center: Center) -> Text {
  outcome(match self {
    :enter => center.send(sheet_a)
    :reject => center.reject(1)
    :reinstate => center.reinstate(4)
    :add_station => center.add_station("north", "n4")
    :restore => center.restore("n3")
    :enter_south => center.send(sheet_c)
    :add_district => center.add_district("west", 1)
    :set_rules => center.commissioner.put("/rules", rules_json())
    :add_party => center.add_party("pink")
    :delete_party => center.commissioner.delete("/parties/gold")
  })
}

// Each lock lets both requests make their checks, and then holds up one's write or both.
test "a write that races a declaration is either refused, or seen by it" {
  set_time_limit(120s)
  write = each(Write.all)
  held: List<Sql> = [
    "declaration",
    "sheet, register_change, rule_version",
    "declaration, sheet, register_change, rule_version",
  ]
  tables = held[each(0..held.size)]

  with_server(() => {
    is_elsewhere = write is :enter_south | :add_district
    center = open_nation(0, if is_elsewhere { "all_seats" } else { "balancing_seats" })
    center.count_and_declare([])
    _ = (center.add_party("gold"), center.add_station("north", "n3"), center.annul("n3"))
    _ = center.reject(center.enter(Paper("n1")))
    with_carl = center.with_carl()
    (_, written, declared) = tasks.all(
      () => hold_up("lock table {tables} in share mode", 1s),
      () => after(100ms, () => write.send(center)),
      () => after(100ms, () => with_carl.declare(north)),
    )

    expect written is "200" | "201" | "204" | "409 declared"
    if write.reopens and written != "409 declared" {
      expect outcome(declared) == "409 not_ready"
    } else {
      expect declared.json_at("result") == center.observer.get(north).body
      expect declared.json_at("totals") == center.observer.get("/districts/north").json_at("totals")
    }
  })
}

// The lock stands in for a district so large that a try at declaring it takes three seconds.
test "busy clerks elsewhere don't make a declaration fail" {
  set_time_limit(120s)
  with_server(() => {
    center = open_nation()
    center.count_and_declare([])
    teams = List.filled_by(3, n => {
      _ = center.add_station("south", "busy-{n}")
      Center {
        ..center,
        clerk: hire("clerk-{n}", :clerk),
        supervisor: hire("sup-{n}", :supervisor),
      }
    })

    closing_time = Clock.now() + 10s
    (_, _, declared) = tasks.all(
      () => hold_up("lock table declaration in share mode", 3s),
      () => tasks.map_index(teams.size, n => {
        while Clock.now() < closing_time { _ = teams[n].count(Paper("busy-{n}", red: 1)) }
      }),
      () => after(100ms, () => center.declare(north)),
    )

    expect declared.status() == 201 and json.decode<Moment>(declared.json_at("at")) < closing_time
    expect declared.json_at("result") == center.observer.get(north).body
  })
}

// ## Whatever is sent

type Few = Int where 0 <= it <= 3

type Action =
  | write(Write)
  | count(Place, Few, Few)
  | close(Place)
  | restore(Place)
  | draw(Place)
  | guard_all_seats
  | declare(Place)
  | declare_all
  | recount(Place, Bool)

// Any of these requests may be refused.
fn Action.send(self, center: Center) {
  match self {
    :write(write) => _ = write.send(center)
    :count(place, red, green) => {
      _ = center.send(Paper(place.name, red: 200 * red, green: 200 * green))
      for sheet in ids(center, "/sheets?status=pending") { _ = center.verify(sheet) }
    }
    :close(place) => {
      for sheet in ids(center, "/sheets?station={place}") { _ = center.reject(sheet) }
      _ = center.annul(place.name)
    }
    :restore(place) => _ = center.restore(place.name)
    :draw(place) => for contest in ["districts/{place.district}", "balancing"] {
      _ = center.draw("/results/{contest}", ["green", "red"])
    }
    :guard_all_seats => _ = center.commissioner.put("/rules", rules_json(2000, "all_seats"))
    :declare(place) => _ = center.declare("/results/districts/{place.district}")
    :declare_all => for path in [south, north, nation] { _ = center.declare(path) }
    :recount(place, is_named) => {
      named: List<Text> = if is_named { [place.name] } else { [] }
      _ = center.recount(place.district, named)
    }
  }
}

fn fetch(center: Center, path: Str) -> json.Tree {
  var reply = json.decode<json.Tree>(center.observer.get(path).body)
  reply.sort()
  reply
}

fn ids(center: Center, path: Str) -> List<Int> {
  listed = fetch(center, path)
  listed.at("items").items().map(item => item.at("id").int())
}

fn expect_to_be_live(center: Center, declared: json.Tree) {
  district = declared.at("district").opt_text() else {
    expect declared.get("result") == fetch(center, nation)
    expect declared.get("balancing") == fetch(center, "/results/balancing")
    for entry in declared.at("result").at("districts").items() {
      expect entry.at("declaration_id").has_value()
    }

    return
  }

  expect declared.get("result") == fetch(center, "/results/districts/{district}")
  expect declared.get("totals") == fetch(center, "/districts/{district}").get("totals")
  stations = fetch(center, "/districts/{district}/stations")
  counted =
    stations.at("items").items().filter_map(each => each.at("counted_sheet").at("id").as_int())
  expect declared.at("sheets").decode<List<Int>>() == counted.sorted()
}

test "after every step, a declaration is as it was, and is live unless a recount has ended it" (
  applies_to_all: Bool,
  actions: [Action; 12],
) {
  set_time_limit(180s)
  with_server(() => {
    center = open_nation(2500, if applies_to_all { "all_seats" } else { "balancing_seats" })
    center.count_and_declare([])
    _ = (center.add_party("gold"), center.add_station("north", "n3"), center.annul("n3"))
    _ = center.reject(center.enter(Paper("n1")))
    expect center.declare(south).status() == 201
    var said = Map.of_pairs([(1, fetch(center, "/declarations/1"))])
    for action in actions {
      action.send(center)
      recounts = fetch(center, "/recounts")
      for id in Set.of(said.keys() + ids(center, "/declarations")) {
        var declared = fetch(center, "/declarations/{id}")
        ended_by = recounts.at("items")
          .items()
          .filter(recount => recount.at("set_aside").decode<List<Int>>().has(id))
          .map(recount => recount.at("id").int())

        expect ended_by.size <= 1 and declared.remove("set_aside_by")?.as_int() == ended_by.first()
        expect said.get_or_insert(id, declared) == declared
        if ended_by.is_empty() { expect_to_be_live(center, declared) }
      }
    }
  })
}
