import keys { FakeKeys }
import server/scenarios { anonymous, run_command, set_peer }
import server/test_db
import ./helpers { Paper, open_center, open_north, test_keys, with_server }

with scenarios

fn keys_with(admin_token: Str?) -> FakeKeys {
  token = admin_token else return FakeKeys.with_keys([("DATABASE_URL", "".bytes)])
  FakeKeys.with_keys([("DATABASE_URL", "".bytes), ("ADMIN_TOKEN", token.bytes)])
}

test "the server won't start with an admin's token that's missing or short"
    with Keys, keys.KeyChecks = keys_with(each(none, some(""), some("fifteen letters"))) {
  test_db.run(main, database.Migrations.steps, autostart: false, () => {
    ended = run_command("")
    expect ended.exit_code == 2 and ended.stderr.contains("ADMIN_TOKEN")
  })
}

test "while the database is down, nobody is shown a result or told that their token is wrong"
    with Keys, keys.KeyChecks = test_keys() {
  with_server(() => {
    center = open_center()
    _ = center.count(Paper("s1", red: 10))
    set_peer("sql", :down)
    expect center.observer.get("/totals").status() == 503
    expect anonymous().get("/healthz").status() == 200

    set_peer("sql", :ok)
    expect center.observer.get("/totals").int_at("votes.red") == 10
  })
}

test "a commissioner's body may be 64 KiB, or 1 MB for a recount"
    with Keys, keys.KeyChecks = test_keys() {
  (path, body, most) = each(
    ("/parties", `{"id":"gold","name":"Gold"}`, 65_536),
    ("/districts/north/recounts", `{"reason":"Disputed","stations":[]}`, 1_000_000),
  )

  with_server(() => {
    commissioner = open_north(["n1"]).commissioner
    expect commissioner.post(path, body.pad_end(most + 1)).status() == 413
    expect commissioner.post(path, body.pad_end(most)).status() == 201
  })
}
