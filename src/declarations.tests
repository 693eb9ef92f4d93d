import keys
import tasks
import server/scenarios { anonymous }
import ./helpers {
  admin, after, hire, hold_up, nation, north, open_center, open_nation, outcome, rules_json,
  sheet_a, sheet_b, sheet_c, south, test_keys, with_server,
}

with scenarios
with Keys, keys.KeyChecks = test_keys()

const read_out: Str = `{"minutes":"Read out"}`

test "a commissioner declares a district once it's counted, and only once" {
  with_server(() => {
    center = open_nation()
    _ = center.count_paper(sheet_a)
    (b, a) = (center.count_paper(sheet_b), center.count_paper(sheet_a))
    for path in [south, nation] { expect outcome(center.declare(path)) == "409 not_ready" }
    for other in [center.observer, center.clerk, center.supervisor, admin()] {
      expect other.post("{north}/declarations", read_out).status() == 403
    }

    _ = center.count_paper(sheet_c)
    declared = center.declare(north)
    expect declared.status() == 201 and declared.text_at("district") == "north"
    expect declared.text_at("by") == "cora" and declared.text_at("minutes") == "Read out"
    expect declared.is_time_near("at", 0s)
    expect declared.json_at("sheets") == "[{b},{a}]"
    expect declared.int_at("totals.votes.red") == 600
      and declared.int_at("totals.votes.blue") == 500
    expect declared.json_at("totals") == center.observer.get("/districts/north").json_at("totals")
    expect not declared.contains("replaces") and not declared.contains("seat_changes")

    expect declared.json_at("result") == center.observer.get(north).body
    expect declared.text_at("result.status") == "complete"
    expect declared.text_at("result.allocation.awarded.0.party") == "red"
    expect declared.text_at("result.allocation.awarded.1.party") == "blue"
    expect declared.int_at("result.declaration_id") == declared.int_at("id")

    parliament = center.observer.get("/results")
    expect parliament.int_at("districts.0.declaration_id") == declared.int_at("id")
    expect parliament.body.count("declaration_id") == 1
    expect outcome(center.declare(north)) == "409 already_declared"
  })
}

test "the nation is declared after every district" {
  with_server(() => {
    center = open_nation()
    center.count_and_declare([north])
    expect outcome(center.declare(nation)) == "409 districts_undeclared"

    expect center.declare(south).status() == 201
    declared = center.declare(nation)
    expect declared.status() == 201
    expect json.decode<Map<Text, json.RawJson>>(declared.body).keys()
      == ["id", "minutes", "by", "at", "result", "balancing"]
    expect declared.json_at("result") == center.observer.get(nation).body
    expect center.seats() == ["red 1+1", "blue 1+0", "green 1+0"]
    expect declared.json_at("balancing") == center.observer.get("/results/balancing").body
    expect declared.text_at("balancing.allocation.awarded.0.party") == "red"
    expect declared.json_at("balancing.allocation.awarded.0.figure") == `{"votes":700,"divisor":3}`
    for part in ["result", "balancing"] {
      expect declared.int_at("{part}.declaration_id") == declared.int_at("id")
    }

    expect outcome(center.declare(nation)) == "409 already_declared"
    listed = center.observer.get("/declarations")
    expect listed.int_at("items.size") == 3
    expect not listed.body.contains("result") and not listed.body.contains("balancing")
  })
}

test "a result can't be declared while it waits for lots, which are drawn as before" {
  with_server(() => {
    center = open_nation(0, "all_seats")
    _ = (center.count("n1", red: 50, blue: 50), center.count("n2", red: 50, blue: 150))
    _ = center.count("s1", red: 100, green: 100)
    expect center.declare(north).status() == 201

    for (path, contest, order) in [
      (south, south, "green"),
      (nation, "/results/balancing", "blue"),
    ] {
      expect outcome(center.declare(path)) == "409 not_ready"
      drawing = json.object().put("order", [order, "red"]).put("minutes", "From an urn").finish()
      expect center.commissioner.post("{contest}/drawings", drawing).status() == 201
      expect center.declare(path).status() == 201
    }
  })
}

test "a declaration needs rules, a district, and minutes like a drawing's" {
  with_server(() => {
    center = open_center()
    for path in [south, nation] { expect outcome(center.declare(path)) == "409 no_rules" }

    center.set_rules(rules_json())
    _ = center.count_paper(sheet_c)
    expect center.declare("/results/districts/west").status() == 404
    longest = "é".repeat(2000)
    for minutes in ["", " ", "{longest}!"] { expect center.declare(south, minutes).status() == 400 }
    expect center.declare(south, longest).status() == 201
  })
}

test "every role can read the declarations, and a retried one is made once" {
  with_server(() => {
    center = open_nation()
    center.count_and_declare([])
    retrying = center.commissioner.with_header("idempotency-key", "k")
    declared = retrying.post("{south}/declarations", read_out)
    expect retrying.post("{south}/declarations", read_out).body == declared.body
    _ = center.declare(north)

    expect anonymous().get("/declarations").status() == 401
    expect center.observer.get("/declarations/99").status() == 404
    for reader in [center.observer, center.clerk, center.supervisor, center.commissioner, admin()] {
      expect reader.get("/declarations/{declared.int_at("id")}").body == declared.body
      first = reader.get("/declarations?limit=1")
      rest = reader.get("/declarations?after={first.text_at("next")}")
      expect first.int_at("items.size") == 1 and first.text_at("items.0.district") == "south"
      expect rest.int_at("items.size") == 1 and rest.text_at("items.0.district") == "north"
      expect ["result", "totals", "sheets"].all(field => not first.body.contains(field))
    }
  })
}

test "of two commissioners who declare at once, one is refused just if it's the same district" {
  (other, second) = each((north, "409 already_declared"), (south, "201"))
  with_server(() => {
    center = open_nation()
    center.count_and_declare([])
    carl = hire("carl", :commissioner)
    (_, by_cora, by_carl) = tasks.all(
      () => hold_up("lock table declaration in share mode", 1s),
      () => after(100ms, () => center.declare(north)),
      () => after(100ms, () => carl.post("{other}/declarations", read_out)),
    )

    expect [outcome(by_cora), outcome(by_carl)].sorted() == ["201", second]
  })
}
