import keys
import server/scenarios { anonymous }
import ./estate { admin, test_keys, with_server }

with scenarios
with Keys, keys.KeyChecks = test_keys()

test "the admin adds an account, and a stranger can't" {
  with_server(() => {
    body = `{"name":"Ravi","role":"recorder"}`
    expect anonymous().post("/accounts", body).status() == 401
    expect admin().post("/accounts", body).int_at("id") == 2
    expect admin().post("/accounts", `{"name":" ","role":"recorder"}`).status() == 400
    expect admin().post("/accounts", `{"name":"Ravi","role":"owner"}`).status() == 400
  })
}
