import keys
import server/scenarios { anonymous }
import ./helpers { admin, test_keys, with_server }

with scenarios
with Keys, keys.KeyChecks = test_keys()

test "the admin adds each account once, and no second admin" {
  with_server(() => {
    ann = `{"id":"ann","name":"Ann","role":"clerk"}`
    expect anonymous().post("/accounts", ann).status() == 401
    expect admin().post("/accounts", ann).body == ann
    expect admin().post("/accounts", ann).text_at("code") == "id_taken"
    expect admin().post("/accounts", `{"id":"bo","name":"Bo","role":"admin"}`).status() == 400
  })
}
