import keys
import server/scenarios
import ./helpers {
  Center, Paper, hire, open_center, open_north, rules_json, sheet_a, test_keys, with_server,
}

with scenarios
with Keys, keys.KeyChecks = test_keys()

// The status of the nation, north, south and balancing.
fn statuses(center: Center) -> List<Text> {
  ["", "/districts/north", "/districts/south", "/balancing"].map(
    path => center.observer.get("/results{path}").text_at("status")
  )
}

test "sheets become a parliament, with the comparison behind each seat" {
  with_server(() => {
    center = open_center()
    _ = center.count(Paper("n1", red: 300, blue: 100, green: 100, spoiled: 1))
    _ = center.count(Paper("n2", red: 200, blue: 210, green: 90, spoiled: 1))
    _ = center.count(Paper("s1", red: 560, blue: 230, green: 210, spoiled: 1))
    expect center.observer.get("/results").text_at("code") == "no_rules"

    center.set_rules(rules_json(500))
    expect center.seats() == ["red 4+0", "blue 1+1", "green 0+1"]
    expect statuses(center).all(status => status == "complete")

    nation = center.observer.get("/results")
    expect nation.int_at("seats") == 7 and nation.int_at("seats_awarded") == 7
    expect nation.json_at("districts.0.winners") == `["red","blue","red"]`

    north = center.observer.get("/results/districts/north")
    expect north.json_at("allocation.awarded.2.figure") == `{"votes":500,"divisor":2}`
    expect north.text_at("allocation.awarded.2.runner_up.party") == "green"
    expect north.text_at("allocation.awarded.2.runner_up.winner_product") == "500"
    expect north.text_at("allocation.awarded.2.runner_up.rival_product") == "380"
    expect north.text_at("allocation.last_seat.rivals.0.votes_to_overtake") == "61"
    expect center.observer.get("/results/districts/west").status() == 404

    balancing = center.observer.get("/results/balancing")
    expect balancing.json_at("allocation.awarded.1.figure") == `{"votes":540,"divisor":2}`

    // Green has exactly 20% of the valid votes. Spoiled papers don't count against it.
    center.set_rules(rules_json(2000))
    expect center.seats() == ["red 4+0", "blue 1+1", "green 0+1"]
    center.set_rules(rules_json(2001))
    expect center.seats() == ["red 4+1", "blue 1+1", "green 0+0"]
    expect center.observer.get("/results").int_at("rules_version") == 3
  })
}

test "a result is provisional until every station that could change it is counted" {
  with_server(() => {
    center = open_center()
    center.set_rules(rules_json())
    expect center.seats() == ["blue 0+0", "green 0+0", "red 0+0"]

    _ = center.count(Paper("n1", red: 31, blue: 0, green: 0))
    _ = center.count(Paper("s1", red: 10, blue: 7))
    _ = center.enter(Paper("n2", green: 500))
    expect statuses(center) == ["provisional", "provisional", "complete", "provisional"]
    expect center.seats().has("green 0+0")

    center.set_rules(rules_json(500, "all_seats"))
    expect statuses(center).all(status => status == "provisional")
  })
}

test "a result is provisional while a correction that could change it is pending" {
  with_server(() => {
    center = open_north(["n1"])
    _ = (center.add_district("south", 1), center.add_station("south", "s1"))
    _ = center.count(sheet_a)
    _ = center.count(Paper("s1", green: 100))
    expect statuses(center).all(status => status == "complete")

    correction = center.enter(Paper("n1", red: 900, blue: 100))
    expect statuses(center) == ["provisional", "provisional", "complete", "provisional"]
    nation = center.observer.get("/totals")
    expect nation.int_at("sheets_pending") == 1 and nation.int_at("stations_counted") == 2
    expect nation.int_at("votes.red") == 500

    center.set_rules(rules_json(0, "all_seats", step: 2, balancing_seats: 0))
    expect statuses(center).all(status => status == "provisional")

    _ = center.verify(correction)
    expect statuses(center).all(status => status == "complete")
    expect center.winners() == `["red","red"]`
  })
}

type Step = enter | enter_one_short | verify | reject | annul | restore

// It takes a station through every state that it can be in. After each step, the Bool says whether
// anything more is expected of it.
const journey: List<(Step, Bool)> = [
  (:annul, false),
  (:restore, true),
  (:enter_one_short, true),
  (:reject, true),
  (:annul, false),
  (:restore, true),
  (:enter, true),
  (:verify, false),
  (:enter_one_short, true),
  (:reject, false),
  (:enter, true),
  (:verify, false),
  (:reject, true),
  (:annul, false),
]

test "a result is complete just while nothing more is expected of a station that could change it" {
  applies_to = each("balancing_seats", "all_seats")
  with_server(() => {
    center = open_center()
    center.set_rules(rules_json(500, applies_to))
    _ = (center.count(Paper("n1", red: 5)), center.count(Paper("s1", red: 5)))

    var sheet = 0
    for (step, is_awaited) in journey {
      match step {
        :enter => sheet = center.enter(Paper("n2", red: 5))
        :enter_one_short => sheet = center.enter(Paper("n2", discrepancy: -1))
        :verify => expect center.verify(sheet).status() == 200
        :reject => expect center.reject(sheet).status() == 200
        :annul => expect center.annul("n2").status() == 200
        :restore => expect center.restore("n2").status() == 200
      }

      north = if is_awaited { "provisional" } else { "complete" }
      south = if applies_to == "all_seats" { north } else { "complete" }
      expect statuses(center) == [north, north, south, north]
    }
  })
}

test "a result is provisional while a district that could change it has no stations" {
  with_server(() => {
    center = open_center()
    center.set_rules(rules_json())
    for station in ["n1", "n2", "s1"] { _ = center.count(Paper(station, red: 5)) }
    expect center.add_district("west", 1).status() == 201
    expect statuses(center) == ["provisional", "complete", "complete", "provisional"]
    expect center.observer.get("/results/districts/west").text_at("status") == "provisional"

    center.set_rules(rules_json(500, "all_seats"))
    expect statuses(center).all(status => status == "provisional")
    expect center.commissioner.delete("/districts/west").status() == 204
    expect statuses(center).all(status => status == "complete")
  })
}

test "a nation with no districts is provisional" {
  with_server(() => {
    commissioner = hire("cora", :commissioner)
    expect commissioner.put("/rules", rules_json(balancing_seats: 0)).status() == 200
    for path in ["/results", "/results/balancing"] {
      expect commissioner.get(path).text_at("status") == "provisional"
    }
  })
}

test "a district with no valid votes leaves its seats unfilled" {
  with_server(() => {
    center = open_center()
    center.set_rules(rules_json())
    for (station, red) in [("n1", 5), ("n2", 5), ("s1", 0)] {
      _ = center.count(Paper(station, red, blue: 0, green: 0, spoiled: 1))
    }

    expect statuses(center) == ["seats_unfilled", "complete", "seats_unfilled", "complete"]
  })
}

test "equal figures that each get a seat are listed in the order of the parties' ids" {
  with_server(() => {
    center = open_center()
    center.set_rules(rules_json())
    _ = center.count(Paper("n1", red: 7, blue: 7, green: 7))
    expect center.winners() == `["blue","green","red"]`
  })
}

// The rivals for a contest's last seat, each with the votes that it lacked, as in "red 701".
fn margins(contest: scenarios.Reply) -> List<Text> {
  List.filled_by(contest.int_at("allocation.last_seat.rivals.size"), at => {
    rival = "allocation.last_seat.rivals.{at}"
    "{contest.text_at("{rival}.party")} {contest.text_at("{rival}.votes_to_overtake")}"
  })
}

test "a party with no votes is a rival for the last seat, unless the threshold bars it" {
  with_server(() => {
    center = open_north()
    _ = center.count(sheet_a)
    north = center.observer.get("/results/districts/north")
    expect north.json_at("allocation.last_seat")
      == `{"party":"blue","figure":{"votes":400,"divisor":1},"rivals":[`
        + `{"party":"green","figure":{"votes":0,"divisor":1},`
        + `"winner_product":"400","rival_product":"0","votes_to_overtake":"401"},`
        + `{"party":"red","figure":{"votes":500,"divisor":3},`
        + `"winner_product":"1200","rival_product":"500","votes_to_overtake":"701"}]}`
    expect north.text_at("allocation.awarded.1.runner_up.party") == "red"

    center.set_rules(rules_json(500, "all_seats", step: 2, balancing_seats: 0))
    expect margins(center.observer.get("/results/districts/north")) == ["red 701"]

    center.set_rules(rules_json(500, "balancing_seats", step: 2, balancing_seats: 1))
    expect margins(center.observer.get("/results/districts/north")) == ["green 401", "red 701"]
    expect margins(center.observer.get("/results/balancing")) == ["blue 101"]
  })
}

test "a party just under the threshold is no rival, though one more vote would give it a seat" {
  with_server(() => {
    center = open_north(["n1"], seats: 3)
    center.set_rules(rules_json(2000, "all_seats", step: 2, balancing_seats: 0))
    _ = center.count(Paper("n1", red: 450, blue: 350, green: 199))
    expect center.winners() == `["red","blue","red"]`
    expect margins(center.observer.get("/results/districts/north")) == ["blue 101"]

    _ = center.count(Paper("n1", red: 450, blue: 350, green: 200))
    expect center.winners() == `["red","blue","green"]`
  })
}

test "an unopposed seat has rivals but no runner-up, and equal margins go by id" {
  with_server(() => {
    center = open_north()
    _ = center.count(Paper("n1", red: 90))
    center.set_rules(rules_json(step: 2, balancing_seats: 1))

    north = center.observer.get("/results/districts/north")
    for seat in 0..2 {
      expect north.text_at("allocation.awarded.{seat}.party") == "red"
      expect north.text_at("allocation.awarded.{seat}.reason") == "unopposed"
    }

    expect not north.contains("runner_up")
    expect north.json_at("allocation.last_seat.figure") == `{"votes":90,"divisor":3}`
    expect margins(north) == ["blue 31", "green 31"]

    balancing = center.observer.get("/results/balancing")
    expect balancing.text_at("allocation.last_seat.party") == "red"
    expect balancing.json_at("allocation.last_seat.figure") == `{"votes":90,"divisor":5}`
    expect margins(balancing) == ["blue 19", "green 19"]
  })
}
