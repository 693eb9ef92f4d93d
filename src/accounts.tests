import keys
import tasks
import server/scenarios { anonymous, as_user, checkpoint }
import server/test_db
import server/two_worlds
import ./helpers {
  Paper, admin, after, drawing_json, election_rows, hire, hold_up, north, open_center, open_nation,
  read_out, rules_json, south, test_keys, with_server,
}

with scenarios
with Keys, keys.KeyChecks = test_keys()

test "the admin adds each account once, and no second admin" {
  with_server(() => {
    ann = `{"id":"ann","name":"Ann","role":"clerk"}`
    expect anonymous().post("/accounts", ann).status() == 401
    expect admin().post("/accounts", ann).body == ann
    expect admin().post("/accounts", ann).text_at("code") == "id_taken"
    expect admin().post("/accounts", `{"id":"bo","name":"Bo","role":"admin"}`).status() == 400
  })
}

test "only the admin manages accounts" {
  with_server(() => {
    ann = hire("ann", :commissioner)
    expect ann.get("/accounts").status() == 403
    expect ann.post("/accounts/ann/token", "").status() == 403
    expect admin().get("/accounts").json_at("items")
      == `[{"id":"ann","name":"ann","role":"commissioner"}]`
    expect admin().post("/accounts/admin/token", "").status() == 404
  })
}

test "a token ends when it's replaced or revoked" {
  with_server(() => {
    (ann, bo) = (hire("ann", :clerk), hire("bo", :clerk))
    expect admin().post("/accounts/ann/token", "").status() == 201
    expect admin().delete("/accounts/bo/token").status() == 204
    expect ann.get("/accounts").status() == 401 and bo.get("/accounts").status() == 401
  })
}

test "a commissioner whose token is revoked can't finish setting the rules" {
  with_server(() => {
    cora = hire("cora", :commissioner)
    (reply, revoked) = tasks.all(
      () => cora.with_slow_body(1s).put("/rules", rules_json()),
      () => after(300ms, () => admin().delete("/accounts/cora/token")),
    )

    expect revoked.status() == 204 and reply.status() == 401
    expect admin().get("/rules").status() == 404
  })
}

const named: Str = `{"id":"new","name":"New"}`

// Each route by which an official saves something: who sends it, the method, the path and the body.
fn every_write() -> List<(Role, Text, Text, Text)> {
  drawing = drawing_json(["green", "blue"])
  [
    (:clerk, "POST", "/stations/n2/sheets", Paper("n2").body()),
    (:supervisor, "POST", "/sheets/1/verify", "\{}"),
    (:supervisor, "POST", "/sheets/1/reject", `{"reason":"Misread"}`),
    (:supervisor, "POST", "/sheets/1/reinstate", `{"reason":"Wrong id"}`),
    (:commissioner, "POST", "/parties", named),
    (:commissioner, "DELETE", "/parties/gold", "\{}"),
    (:commissioner, "POST", "/districts", `{"id":"new","name":"New","seats":1}`),
    (:commissioner, "PUT", "/districts/west", `{"name":"West","seats":2}`),
    (:commissioner, "DELETE", "/districts/west", "\{}"),
    (:commissioner, "POST", "/districts/west/stations", named),
    (:commissioner, "DELETE", "/stations/n2", "\{}"),
    (:commissioner, "POST", "/stations/n2/annul", `{"reason":"Flooded"}`),
    (:commissioner, "POST", "/stations/n3/restore", `{"reason":"Box found"}`),
    (:commissioner, "PUT", "/rules", rules_json()),
    (:commissioner, "POST", "/results/districts/south/drawings", drawing),
    (:commissioner, "POST", "/results/balancing/drawings", drawing),
    (:commissioner, "POST", "/results/districts/south/declarations", read_out),
    (:commissioner, "POST", "/results/declarations", read_out),
    (:commissioner, "POST", "/districts/south/recounts", `{"reason":"Close","stations":["s1"]}`),
  ]
}

// Blue and green tie for south's second seat under Sainte-Laguë, and for balancing under D'Hondt.
fn prepare_for(path: Str) {
  if path == "/results/declarations" { return open_nation().count_and_declare([north, south]) }

  center = open_center()
  if path == "/stations/n2" { return }  // A station can only be deleted before the count.

  _ = (
    center.enter(Paper("n1", red: 1)),
    center.count(Paper("s1", red: 250, blue: 100, green: 100)),
  )
  _ = (center.add_party("gold"), center.add_district("west", 1))
  _ = (center.add_station("north", "n3"), center.annul("n3"))
  if path.ends_with("reinstate") { _ = center.reject(1) }
  step = if path.ends_with("south/drawings") { 2 } else { 1 }
  center.set_rules(rules_json(step: step, balancing_seats: 1))
}

const all_but_accounts: Sql =
  "party, district, station, register_change, sheet, rule_version, drawing, declaration, recount"

// A write that's under way may be saved first, or else refused. If the admin ends someone else's
// token, it's saved.
test "no write is saved once the admin has been told that its token has ended" {
  set_time_limit(120s)
  (role, method, path, body) = each(every_write())
  (ending, whose) = each(("DELETE", "ann"), ("POST", "ann"), ("DELETE", "otto"))
  is_body_slow = each(true, false)

  with_server(() => {
    prepare_for(path)
    ann = hire("ann", role).with_slow_body(if is_body_slow { 1s } else { 0s })
    at_first = election_rows()
    (_, reply, when_ended) = tasks.all(
      () => if not is_body_slow {
        hold_up("lock table {all_but_accounts} in exclusive mode", 1s)
      },
      () => after(100ms, () => ann.call(method, path, body)),
      () => after(400ms, () => {
        expect admin().call(ending, "/accounts/{whose}/token", "").status() is 201 | 204
        election_rows()
      }),
    )

    if whose == "otto" {
      expect reply.status() is 200 | 201 | 204 and election_rows() != at_first
    } else {
      expect election_rows() == when_ended
      expect (reply.status(), when_ended == at_first) is (401, true) | (200 | 201 | 204, false)
    }
  })
}

test "a token's later writes can't get ahead of its revocation" {
  with_server(() => {
    center = open_center()
    (_, first, revoked, second) = tasks.all(
      () => hold_up("lock table party in exclusive mode", 1s),
      () => after(100ms, () => center.add_party("gold")),
      () => after(200ms, () => admin().delete("/accounts/cora/token")),
      () => after(300ms, () => center.add_station("south", "s2")),
    )

    expect (first.status(), revoked.status(), second.status()) == (201, 204, 401)
  })
}

test "a token is neither saved nor logged" {
  with_server(() => {
    _ = hire("ann", :clerk)
    since = checkpoint()
    token = admin().post("/accounts/ann/token", "").text_at("token")
    ann = as_user("ann").with_header("authorization", "Bearer {token}")
    expect ann.get("/parties").status() == 200 and ann.get("/accounts").status() == 403

    expect not since.was_logged(token)
    saved = test_db.rows(
      "select account::text || encode(token_hash, 'escape') from account where id = 'ann'"
    )
    expect saved[0][0] is some(row) and not row.contains(token)
  })
}

// The admin can read all that any other role can, and the accounts too.
test "once a token is handed out, nothing that the admin is sent depends on it" {
  set_time_limit(120s)
  two_worlds.run(with_server, worlds => {
    center = open_center()
    center.set_rules(rules_json())
    _ = center.count(Paper("n1", red: 1))
    _ = worlds.secretly(
      owner: center.supervisor,
      outsiders: [admin()],
      () => admin().post("/accounts/sam/token", ""),
    )
  })
}
