// The database keeps its rules even against statements that no route sends.
import keys
import sql
import server/scenarios
import server/test_db
import ./helpers { open_center, rules_json, test_keys, with_server }

with scenarios
with Keys, keys.KeyChecks = test_keys()

fn breaks_rule(rule: Str, statement: Sql) -> Bool {
  with db.Pool = db.new_pool(), db.Db = test_db.of_scene() {
    db.transaction(tx => tx.execute(db.unchecked(statement))) catch e {
      if e.cause is :duplicate(name) | :constraint(name) { return name == rule }
      return "{e.reason}".ends_with(rule)
    }
  }

  false
}

test "a sheet can't be counted wrongly, or rewritten" {
  with_server(() => {
    center = open_center()
    balanced = `{"ballots_cast":3,"spoiled":0,"votes":{"red":2,"blue":1}}`
    expect center.verify(center.clerk.post("/stations/n1/sheets", balanced).int_at("id")).status()
      == 200
    for (station, sheet) in [
      ("n1", balanced),
      ("n2", balanced),
      ("s1", `{"ballots_cast":3,"spoiled":0,"votes":{}}`),
    ] {
      expect center.clerk.post("/stations/{station}/sheets", sheet).status() == 201
    }

    expect breaks_rule("one_verified_sheet", verify_by_hand("n1", "sam"))
    expect breaks_rule("verified_by_another", verify_by_hand("n2", "kim"))
    expect breaks_rule("verified_sheet_adds_up", verify_by_hand("s1", "sam"))
    expect breaks_rule("valid_votes_are_the_sum", "insert into sheet_vote values (1, 'green', 1)")
    expect breaks_rule("votes_are_final", "update sheet_vote set votes = 3 - votes")
    expect breaks_rule(
      "sheet_only_moves_on",
      "update sheet set spoiled = 3, status = 'rejected' where station = 's1'",
    )
    expect breaks_rule("sheet_is_kept", "delete from sheet where station = 's1'")
  })
}

fn verify_by_hand(station: Str, account: Str) -> Sql {
  """
    update sheet set status = 'verified', verified_by = {account}
    where station = {station} and status = 'pending'
    """
}

test "a version of the rules and a drawing are final" {
  with_server(() => {
    center = open_center()
    center.set_rules(rules_json())
    _ = center.count("s1", red: 2, blue: 1)
    drawing = `{"order":["red","blue"],"minutes":"From an urn"}`
    expect center.commissioner.post("/results/districts/south/drawings", drawing).status() == 201

    expect breaks_rule("rule_version_is_final", "update rule_version set set_by = 'sam'")
    expect breaks_rule("rule_version_is_kept", "delete from rule_version")
    expect breaks_rule("drawing_is_final", "update drawing set drawn = '[]'")
    expect breaks_rule("drawing_is_kept", "delete from drawing")
  })
}
