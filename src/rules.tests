import keys
import tasks
import server/scenarios
import ./helpers { Paper, admin, hire, open_center, rules_json, test_keys, with_server }

with scenarios
with Keys, keys.KeyChecks = test_keys()

test "commissioners set the rules, and observers see every version" {
  with_server(() => {
    center = open_center()
    for other in [center.observer, center.clerk, center.supervisor, admin()] {
      expect other.put("/rules", rules_json()).status() == 403
    }

    expect center.observer.get("/rules").status() == 404
    for threshold in [400, 500] { center.set_rules(rules_json(threshold)) }
    expect center.observer.get("/rules").json_at("rules") == rules_json(500)

    versions = center.observer.get("/rules/versions")
    expect versions.json_at("items.0.rules") == rules_json(400)
    expect versions.text_at("items.0.set_by") == "cora"
  })
}

test "rules that can't work are refused" {
  with_server(() => {
    commissioner = open_center().commissioner
    for rules in [rules_json(10_001), rules_json(balancing_seats: -1), rules_json(first: [3, 1])] {
      expect commissioner.put("/rules", rules).status() == 400
    }
  })
}

test "the rules can go right up to their limits, and no further" {
  with_server(() => {
    center = open_center()
    center.set_rules(rules_json(10_000, first: [1_000_000], step: 1_000_000, balancing_seats: 1000))
    _ = center.count(Paper("n1", red: 9_999_999, blue: 0, green: 0, spoiled: 1))
    expect center.seats() == ["red 3+1000", "blue 0+0", "green 0+0"]

    for rules in [
      rules_json(first: [1_000_001]),
      rules_json(step: 1_000_001),
      rules_json(balancing_seats: 1001),
    ] {
      expect center.commissioner.put("/rules", rules).status() == 400
    }
  })
}

test "rules that are set at the same time each get a version" {
  with_server(() => {
    commissioners = [open_center().commissioner, hire("carl", :commissioner)]
    replies = simulate(only: [], () => {
      tasks.map_index(2, i => commissioners[i].put("/rules", rules_json(i)))
    })

    expect replies.map(reply => reply.int_at("version")).sorted() == [1, 2]
  })
}
