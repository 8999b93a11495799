import keys
import server/scenarios { anonymous }
import ./scenes { admin, enroll, test_keys, with_server, with_token }

with scenarios, Keys, keys.KeyChecks = test_keys()

test "the admin adds accounts, but not another admin" {
  with_server(() => {
    body = `{"name":"Polar Freight","role":"custodian"}`
    expect anonymous().post("/accounts", body).status() == 401
    expect admin().post("/accounts", body).body
      == `{"id":2,"name":"Polar Freight","role":"custodian"}`
    expect admin().post("/accounts", `{"name":"Eve","role":"admin"}`).status() == 403
    expect admin().post("/accounts", `{"name":"","role":"staff"}`).status() == 400
  })
}

test "only the admin hands out tokens, and a token ends when it's replaced or revoked" {
  with_server(() => {
    quinn = enroll("Quinn", "quality")
    path = "/accounts/{quinn.id}/token"
    expect quinn.client.get("/accounts").int_at("items.size") == 2
    expect quinn.client.post(path, "").status() == 403

    renewed = with_token("Quinn", admin().post(path, "").text_at("token"))
    expect quinn.client.get("/accounts").status() == 401
    expect renewed.get("/accounts").status() == 200

    expect admin().delete(path).status() == 204
    expect renewed.get("/accounts").status() == 401
  })
}

test "the admin's own account can't be given a stored token" {
  with_server(() => { expect admin().post("/accounts/1/token", "").status() == 404 })
}
