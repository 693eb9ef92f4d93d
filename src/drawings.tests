import keys
import tasks
import server/scenarios { kill, start }
import ./helpers {
  Center, Paper, admin, balancing, drawing_json, north, open_center, open_north, outcome,
  rules_json, south, test_keys, with_server,
}

with scenarios
with Keys, keys.KeyChecks = test_keys()

// Red has south's first seat, and ties with blue for the second.
fn with_south_tied() -> Center {
  center = open_center()
  center.set_rules(rules_json(balancing_seats: 1))
  _ = center.count(Paper("s1", red: 200, blue: 100, green: 10))
  center
}

test "a deciding tie holds up its seat, and balancing, until lots are recorded" {
  with_server(() => {
    center = with_south_tied()
    expect center.seats() == ["red 1+0", "blue 0+0", "green 0+0"]
    expect center.observer.get(south).json_at("allocation.tie")
      == `{"seats":1,"parties":["blue","red"]}`
    for path in ["/results", south, balancing] {
      expect center.observer.get(path).text_at("status") == "waiting_for_lots"
    }

    expect center.draw(south, ["red", "blue"]).status() == 201
    kill()
    start([])
    expect center.seats() == ["red 2+0", "blue 0+1", "green 0+0"]

    settled = center.observer.get(south)
    expect settled.text_at("allocation.awarded.1.reason") == "drawing_of_lots"
    recorded = center.observer.get("/drawings/{settled.int_at("allocation.tie.drawing_id")}")
    expect recorded.text_at("drawn.0.party") == "red" and recorded.text_at("recorded_by") == "cora"
  })
}

test "only a commissioner records lots, among just the tied parties, and only once" {
  with_server(() => {
    center = with_south_tied()
    for other in [center.observer, center.clerk, center.supervisor, admin()] {
      expect other.post("{south}/drawings", drawing_json(["red", "blue"])).status() == 403
    }

    wrong: List<List<Text>> = [
      [],
      ["red"],
      ["red", "red"],
      ["red", "green"],
      ["red", "blue", "green"],
    ]
    for order in wrong {
      expect center.draw(south, order).text_at("code") == "wrong_parties"
    }

    expect center.draw(north, ["red", "blue"]).text_at("code") == "no_tie"
    expect center.draw(balancing, ["red", "blue"]).text_at("code") == "district_tied"

    expect center.draw(south, ["blue", "red"]).status() == 201
    expect center.draw(south, ["red", "blue"]).text_at("code") == "no_tie"

    // Writing the same divisors another way doesn't earn a second drawing.
    center.set_rules(rules_json(first: [10], step: 10))
    expect center.draw(south, ["red", "blue"]).text_at("code") == "no_tie"
  })
}

test "a retried drawing is recorded once, and its key can't change the order" {
  with_server(() => {
    center = open_north(["n1"], seats: 1)
    _ = center.count(Paper("n1", red: 5, blue: 5))
    retrying = Center {
      ..center,
      commissioner: center.commissioner.with_header("idempotency-key", "k"),
    }

    (first, again) = (retrying.draw(north, ["blue", "red"]), retrying.draw(north, ["blue", "red"]))
    expect first.status() == 201 and again.status() == 201 and again.body == first.body
    expect outcome(retrying.draw(north, ["red", "blue"])) == "409 key_reused"
    expect outcome(center.draw(north, ["blue", "red"])) == "409 no_tie"

    expect center.observer.get("/drawings").int_at("items.size") == 1
    expect center.observer.get(north).text_at("status") == "complete"
    expect center.winners() == `["blue"]`
  })
}

test "a drawing holds only for its own district and votes" {
  with_server(() => {
    center = with_south_tied()
    id = center.draw(south, ["blue", "red"]).int_at("id")

    _ = (center.add_district("west", 2), center.add_station("west", "w1"))
    _ = center.count(Paper("w1", red: 200, blue: 100))
    expect center.observer.get("/results/districts/west").text_at("status") == "waiting_for_lots"

    _ = center.count(Paper("s1", red: 201, blue: 100))
    expect center.observer.get(south).text_at("allocation.last_seat.party") == "red"
    _ = center.count(Paper("s1", red: 202, blue: 101))
    expect center.observer.get(south).text_at("status") == "waiting_for_lots"
    _ = center.count(Paper("s1", red: 200, blue: 100))
    expect center.observer.get(south).int_at("allocation.tie.drawing_id") == id
  })
}

test "a drawing lapses while new rules change who is tied, and then applies again" {
  with_server(() => {
    center = open_center()
    center.set_rules(rules_json())
    _ = (
      center.count(Paper("s1", red: 200, blue: 100, green: 100)),
      center.count(Paper("n1", blue: 100)),
    )
    among_three = center.draw(south, ["blue", "green", "red"]).int_at("id")

    // Green has a fifth of the nation's vote.
    center.set_rules(rules_json(2001, "all_seats"))
    expect center.observer.get(south).json_at("allocation.tie")
      == `{"seats":1,"parties":["blue","red"]}`
    expect center.draw(south, ["red", "blue"]).status() == 201
    expect center.observer.get(south).text_at("allocation.last_seat.party") == "red"

    center.set_rules(rules_json())
    expect center.observer.get(south).int_at("allocation.tie.drawing_id") == among_three
    expect center.observer.get(south).text_at("allocation.last_seat.party") == "blue"
  })
}

test "a drawing still holds when new rules change only how many seats its tie is for" {
  with_server(() => {
    center = open_center()
    center.set_rules(rules_json(balancing_seats: 1))
    _ = center.count(Paper("s1", red: 300, blue: 100, green: 100))
    expect center.draw(balancing, ["green", "blue", "red"]).status() == 201

    center.set_rules(rules_json(balancing_seats: 2))
    expect center.seats() == ["red 2+0", "blue 0+1", "green 0+1"]
  })
}

test "a balancing seat can be tied too" {
  with_server(() => {
    center = open_center()
    center.set_rules(rules_json(balancing_seats: 1))
    _ = center.count(Paper("s1", red: 250, blue: 100, green: 100))
    expect center.observer.get("/results").text_at("status") == "waiting_for_lots"
    expect center.draw(balancing, ["green", "blue"]).status() == 201
    expect center.seats() == ["red 2+0", "green 0+1", "blue 0+0"]
  })
}

// With a step of 1, red takes both of south's seats, and blue and green tie for the balancing seat.
// With a step of 2, they tie for south's second seat, with the very same votes and seats.
test "a district's drawing doesn't settle the same tie in balancing, nor the other way round" {
  ((drawn, drawn_step), (other, other_step)) =
    each(((south, 2), (balancing, 1)), ((balancing, 1), (south, 2)))

  with_server(() => {
    center = open_center()
    _ = center.count(Paper("s1", red: 250, blue: 100, green: 100))
    center.set_rules(rules_json(step: drawn_step, balancing_seats: 1))
    first = center.draw(drawn, ["green", "blue"])
    expect center.observer.get(drawn).text_at("allocation.last_seat.party") == "green"

    center.set_rules(rules_json(step: other_step, balancing_seats: 1))
    expect center.observer.get(other).json_at("allocation.tie")
      == `{"seats":1,"parties":["blue","green"]}`

    second = center.draw(other, ["blue", "green"])
    expect second.json_at("drawn.0") == first.json_at("drawn.1")
    expect second.json_at("drawn.1") == first.json_at("drawn.0")
    expect center.observer.get(other).text_at("allocation.last_seat.party") == "blue"
  })
}

// One waits behind the other. Two that overlap are in src/database.tests.
test "of two drawings that are sent for one tie, whichever is saved first stands" {
  calls_a_copy = each(false, true)
  with_server(() => {
    center = with_south_tied()
    orders: List<List<Text>> = [["red", "blue"], ["blue", "red"]]
    senders = [center, center.with_carl(calls_a_copy)]
    outcomes =
      simulate(only: [], () => tasks.map_index(2, i => outcome(senders[i].draw(south, orders[i]))))

    expect outcomes.sorted() == ["201", "409 no_tie"]
    expect center.observer.get("/drawings").int_at("items.size") == 1

    winner = if outcomes[0] == "201" { "red" } else { "blue" }
    expect center.observer.get(south).text_at("allocation.last_seat.party") == winner
  })
}
