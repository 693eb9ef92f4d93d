import server/access_test { Customer }
import server/scenarios
import ./helpers { Center, Paper, admin, balancing, hire, rules_json, test_keys, with_server }

with scenarios
with Keys, keys.KeyChecks = test_keys()

fn with_parties(scene: fn()) {
  with_server(() => {
    registrar = hire("registrar", :commissioner)
    for id in ["red", "blue", "green"] {
      _ = registrar.post("/parties", json.object().put("id", id).put("name", id).finish())
    }

    scene()
  })
}

// A team of officials, who count a district of their own as far as a drawing of lots.
fn set_up_team(name: Str) -> Customer {
  center = Center {
    commissioner: hire("{name}-commissioner", :commissioner),
    supervisor: hire("{name}-supervisor", :supervisor),
    clerk: hire("{name}-clerk", :clerk),
    observer: hire("{name}-observer", :observer),
  }

  _ = center.add_district("{name}-spare", 1)
  _ = center.commissioner.put("/districts/{name}-spare", `{"name":"Spare","seats":2}`)
  _ = (center.add_party(name), center.add_district(name, 1), center.add_station(name, name))

  // Red is drawn first in each team's district. Blue catches up, and ties for the last balancing
  // seat.
  red_seats = center.observer.get("/totals").int_at("stations_counted") + 1
  center.set_rules(rules_json(balancing_seats: red_seats + 1))
  _ = center.count(Paper(name, red: 5, blue: 5))
  _ = center.draw("/results/districts/{name}", ["red", "blue"])
  _ = center.draw(balancing, ["red", "blue"])
  _ = center.enter(Paper(name, red: 6))

  _ = center.add_station(name, "{name}-annex")
  _ = (center.annul("{name}-annex"), center.restore("{name}-annex"))

  _ = center.add_station(name, "{name}-hall")
  doubted = center.enter(Paper("{name}-hall"))
  _ = (center.reject(doubted), center.reinstate(doubted), center.reject(doubted))

  Center { commissioner, supervisor, clerk, observer } = center
  Customer {
    people: [commissioner, supervisor, clerk, observer],
    staff: [admin()],
    staff_only: ["/accounts/*"],
    refused: [
      (observer, "POST PUT DELETE /*"),
      (clerk, "POST PUT DELETE /* except /stations/:id/sheets"),
      (supervisor, "POST PUT DELETE /* except /sheets/*"),
      (commissioner, "POST /sheets/*"),
      (commissioner, "POST /stations/:id/sheets"),
      (admin(), "POST PUT DELETE /* except /accounts/*"),
    ],
  }
}

// This finds each route by itself, including any that are added later.
test "no role can do another's job" {
  set_time_limit(5m)
  access_test.run(with_parties, set_up_team, [:shared("/*")])
}
