import keys
import server/scenarios { anonymous }
import ./helpers { admin, hire, test_keys, with_server }

with scenarios
with Keys, keys.KeyChecks = test_keys()

test "the admin adds each account once, and no second admin" {
  with_server(() => {
    ann = `{"id":"ann","name":"Ann","role":"clerk"}`
    expect anonymous().post("/accounts", ann).status() == 401
    expect admin().post("/accounts", ann).body == ann
    expect admin().post("/accounts", ann).text_at("code") == "id_taken"
    expect admin().post("/accounts", `{"id":"bo","name":"Bo","role":"admin"}`).status() == 400
  })
}

test "only the admin manages accounts" {
  with_server(() => {
    ann = hire("ann", :commissioner)
    expect ann.get("/accounts").status() == 403
    expect ann.post("/accounts/ann/token", "").status() == 403
    expect admin().get("/accounts").json_at("items")
      == `[{"id":"ann","name":"ann","role":"commissioner"}]`
    expect admin().post("/accounts/admin/token", "").status() == 404
  })
}

test "a token ends when it's replaced or revoked" {
  with_server(() => {
    (ann, bo) = (hire("ann", :clerk), hire("bo", :clerk))
    expect admin().post("/accounts/ann/token", "").status() == 201
    expect admin().delete("/accounts/bo/token").status() == 204
    expect ann.get("/accounts").status() == 401 and bo.get("/accounts").status() == 401
  })
}
