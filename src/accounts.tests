import keys
import tasks
import server/scenarios { anonymous, wait }
import ./requests
import ./scenes { admin, enroll, test_keys, with_company, with_server, with_token }

with scenarios, Keys, keys.KeyChecks = test_keys()

test "the admin adds accounts, but not another admin" {
  with_server(() => {
    body = `{"name":"Polar Freight","role":"custodian"}`
    expect anonymous().post("/accounts", body).status() == 401
    expect admin().post("/accounts", body).body
      == `{"id":2,"name":"Polar Freight","role":"custodian"}`
    expect admin().post("/accounts", `{"name":"Eve","role":"admin"}`).status() == 403
    expect admin().post("/accounts", `{"name":"","role":"staff"}`).status() == 400
  })
}

test "only the admin hands out tokens, and a token ends when it's replaced or revoked" {
  with_server(() => {
    quinn = enroll("Quinn", "quality")
    path = "/accounts/{quinn.id}/token"
    expect quinn.client.get("/accounts").int_at("items.size") == 2
    expect quinn.client.post(path, "").status() == 403

    renewed = with_token("Quinn", admin().post(path, "").text_at("token"))
    expect quinn.client.get("/accounts").status() == 401
    expect renewed.get("/accounts").status() == 200

    expect admin().delete(path).status() == 204
    expect renewed.get("/accounts").status() == 401
  })
}

test "the admin's own account can't be given a stored token" {
  with_server(() => { expect admin().post("/accounts/1/token", "").status() == 404 })
}

test "a release that's still being sent when its token is revoked is refused" {
  with_company(company => {
    id = company.delivered([])
    (leaver, revision) = (enroll("Lee", "quality"), company.revision(id))
    (released, revoked) = tasks.all(
      () => requests.decide(leaver.client.with_slow_body(2s), id, "released", revision).status(),
      () => {
        wait(1s)
        admin().delete("/accounts/{leaver.id}/token").status()
      },
    )
    expect (revoked, released) == (204, 401)
    expect company.shipment(id).json_at("standing.decision") == "null"
  })
}
