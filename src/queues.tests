import keys
import tasks
import server/scenarios { set_peer }
import ./helpers {
  Center, Paper, after, hire, hold_up, nation, north, open_center, open_nation, open_north,
  read_out, rules_json, south, test_keys, with_server,
}

with scenarios
with Keys, keys.KeyChecks = test_keys()

// ## Totals and results

test "four reads of the whole count run at once, and a fifth gives up after 20 seconds" {
  (each_takes, fifth) = each((19s, 200), (21s, 429))
  statuses = tasks.map_index(5, _ => {
    Queue.sums.run(() => { _ = tasks.sleep(each_takes) }) catch e { return Int(e.status) }
    200
  })

  expect statuses.sorted() == [200, 200, 200, 200, fifth]
}

// The lock stands in for a count so large that summing it takes five seconds.
test "a crowd that asks for totals or results doesn't hold up an official" {
  path = each("/totals", "/districts", "/districts/south", "/results", "/results/balancing")
  with_server(() => {
    center = open_center()
    center.set_rules(rules_json())
    _ = center.count(Paper("s1", red: 10, blue: 7, spoiled: 1))
    (_, crowd, added) = tasks.all(
      () => hold_up("lock table sheet_vote", 5s),
      () => after(100ms, () => tasks.map_index(40, _ => center.observer.get(path).status())),
      () => after(1s, () => {
        center.commissioner.with_timeout(1s).post("/parties", `{"id":"gold","name":"Gold"}`)
      }),
    )

    expect added.end is :status(201)
    expect crowd.all(status => status == 200)
  })
}

test "each of a crowd of observers is answered" {
  with_server(() => {
    center = open_center()
    center.set_rules(rules_json())
    _ = center.count(Paper("s1", red: 10, blue: 7))
    seen = tasks.map_index(20, _ => center.observer.get("/results").int_at("seats_awarded"))
    expect seen.all(seats => seats == 4)
  })
}

// ## Declarations, drawings and recounts

type Order = declare | draw | recount

fn Order.send(self, center: Center, district: Str) {
  path = "/results/districts/{district}"
  reply = match self {
    :declare => center.declare(path)
    :draw => center.draw(path, ["red", "blue"])
    :recount => center.recount(district, [])
  }

  expect reply.status() == 201
}

// The first route is added by `router.change`, and the queued ones have to refuse just as it does.
test "a queued route looks at the key before the role, unless it takes a large body" {
  (path, with_empty_key) = each(
    ("/parties", 400),
    ("{north}/drawings", 400),
    ("{north}/declarations", 400),
    ("/districts/north/recounts", 403),
  )

  with_server(() => {
    center = open_north(["n1"])
    expect center.commissioner.post(path, "\{").status() == 400
    expect center.observer.post(path, "\{").status() == 403

    // The test's client leaves out an empty header, but HTTP reads a space as empty too.
    refused = center.observer.with_header("idempotency-key", " ").post(path, "\{")
    expect refused.status() == with_empty_key
    expect refused.contains("odd_key") == (with_empty_key == 400)
  })
}

// A slow database stands in for a large count.
test "orders that are sent together take about as long as one by one, and hold nobody else up" {
  set_time_limit(120s)
  mixes: List<List<Order>> = [[:declare], [:draw], [:recount], [:declare, :draw, :recount]]
  (mix, commissioners) = (mixes[each(0..mixes.size)], each(1, 4))
  with_server(() => {
    center = open_nation()
    center.count_and_declare([])
    senders = List.filled_by(commissioners, n => Center {
      ..center,
      commissioner: hire("c{n}", :commissioner),
    })

    orders = List.filled_by(27, n => mix[n % mix.size])
    for n, order in orders {
      _ = (center.add_district("d{n}", 1), center.add_station("d{n}", "d{n}"))
      _ = center.count(Paper("d{n}", red: 5, blue: if order is :draw { 5 } else { 4 }))
    }

    set_peer("sql", :slow(10ms))
    began = Clock.now()
    for n in 24..27 { orders[n].send(senders[0], "d{n}") }
    three_took = Clock.now() - began
    _ = tasks.all(
      () => tasks.map_index(24, n => orders[n].send(senders[n % senders.size], "d{n}")),
      () => after(three_took, () => {
        asked = Clock.now()
        _ = (center.observer.get(nation).text_at("status"), center.enter(Paper("s1")))
        Order.declare.send(center, "north")
        expect Clock.now() - asked < three_took * 4
      }),
    )

    expect Clock.now() - began < three_took * 10
  })
}

test "an order that has waited 20 seconds gets 429, and its key can be sent again" {
  with_server(() => {
    center = open_nation()
    center.count_and_declare([])
    retrying = hire("carl", :commissioner).with_header("idempotency-key", "k")
    (_, first, second, intruder) = tasks.all(
      () => hold_up("lock table declaration in share mode", 21s),
      () => after(100ms, () => center.declare(north)),
      () => after(200ms, () => retrying.post("{south}/declarations", read_out)),
      () => after(200ms, () => center.observer.post("{south}/declarations", read_out)),
    )

    expect (first.status(), second.status(), intruder.status()) == (201, 429, 403)
    expect retrying.post("{south}/declarations", read_out).int_at("id") == 2
  })
}

test "an order whose body is slow to arrive holds up no other" {
  with_server(() => {
    center = open_nation()
    center.count_and_declare([])
    slow = Center { ..center, commissioner: center.commissioner.with_slow_body(5s) }
    (recount, _) =
      tasks.all(() => slow.recount("north", []), () => after(1s, () => center.declare(north)))
    expect recount.json_at("set_aside") == "[1]"
  })
}
