import keys
import tasks
import server/scenarios { anonymous, as_user, checkpoint }
import server/test_db
import server/two_worlds
import ./helpers { admin, hire, open_center, rules_json, test_keys, with_server }

with scenarios
with Keys, keys.KeyChecks = test_keys()

test "the admin adds each account once, and no second admin" {
  with_server(() => {
    ann = `{"id":"ann","name":"Ann","role":"clerk"}`
    expect anonymous().post("/accounts", ann).status() == 401
    expect admin().post("/accounts", ann).body == ann
    expect admin().post("/accounts", ann).text_at("code") == "id_taken"
    expect admin().post("/accounts", `{"id":"bo","name":"Bo","role":"admin"}`).status() == 400
  })
}

test "only the admin manages accounts" {
  with_server(() => {
    ann = hire("ann", :commissioner)
    expect ann.get("/accounts").status() == 403
    expect ann.post("/accounts/ann/token", "").status() == 403
    expect admin().get("/accounts").json_at("items")
      == `[{"id":"ann","name":"ann","role":"commissioner"}]`
    expect admin().post("/accounts/admin/token", "").status() == 404
  })
}

test "a token ends when it's replaced or revoked" {
  with_server(() => {
    (ann, bo) = (hire("ann", :clerk), hire("bo", :clerk))
    expect admin().post("/accounts/ann/token", "").status() == 201
    expect admin().delete("/accounts/bo/token").status() == 204
    expect ann.get("/accounts").status() == 401 and bo.get("/accounts").status() == 401
  })
}

test "a commissioner whose token is revoked can't finish setting the rules" {
  with_server(() => {
    cora = hire("cora", :commissioner)
    (reply, _) = tasks.all(
      () => cora.with_slow_body(1s).put("/rules", rules_json()),
      () => {
        _ = tasks.sleep(300ms)
        expect admin().delete("/accounts/cora/token").status() == 204
      },
    )

    expect reply.status() == 401
    expect admin().get("/rules").status() == 404
  })
}

test "a token is neither saved nor logged" {
  with_server(() => {
    _ = hire("ann", :clerk)
    since = checkpoint()
    token = admin().post("/accounts/ann/token", "").text_at("token")
    ann = as_user("ann").with_header("authorization", "Bearer {token}")
    expect ann.get("/parties").status() == 200 and ann.get("/accounts").status() == 403

    expect not since.was_logged(token)
    saved = test_db.rows(
      "select account::text || encode(token_hash, 'escape') from account where id = 'ann'"
    )
    expect saved[0][0] is some(row) and not row.contains(token)
  })
}

// The admin can read all that any other role can, and the accounts too.
test "once a token is handed out, nothing that the admin is sent depends on it" {
  set_time_limit(120s)
  two_worlds.run(with_server, worlds => {
    center = open_center()
    center.set_rules(rules_json())
    _ = center.count("n1", red: 1)
    _ = worlds.secretly(
      owner: center.supervisor,
      outsiders: [admin()],
      () => admin().post("/accounts/sam/token", ""),
    )
  })
}
