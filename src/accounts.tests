import keys
import server/scenarios { anonymous }
import ./scenes { admin, test_keys, with_server }

with scenarios, Keys, keys.KeyChecks = test_keys()

test "the admin adds accounts, but not another admin" {
  with_server(() => {
    body = `{"name":"Polar Freight","role":"custodian"}`
    expect anonymous().post("/accounts", body).status() == 401
    expect admin().post("/accounts", body).body
      == `{"id":2,"name":"Polar Freight","role":"custodian"}`
    expect admin().post("/accounts", `{"name":"Eve","role":"admin"}`).status() == 403
    expect admin().post("/accounts", `{"name":"","role":"staff"}`).status() == 400
  })
}
