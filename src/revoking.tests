// Once the admin is told that a token has ended, nothing more is saved with it, however long ago
// its request began.
import json
import keys
import tasks
import server/scenarios { wait }
import server/test_db
import ./requests { at, chilled, product_body, shipment_body }
import ./scenes { admin, enroll, test_keys, with_company, with_server }

with scenarios, Keys, keys.KeyChecks = test_keys()

// Every route that saves with a stored token, and a body that works for the id 1.
fn writes(custodian_id: Int) -> List<(Text, Text, Text)> {
  [
    ("POST", "/products", product_body("Vaccine", chilled())),
    ("PUT", "/products/:id/limits", chilled(budget_minutes: 2)),
    ("POST", "/shipments", shipment_body("S-2", 1, custodian_id, at(0))),
    (
      "POST",
      "/shipments/:id/handovers",
      json.object().int("custodian_id", custodian_id).text("at", at(10)).finish(),
    ),
    ("POST", "/shipments/:id/delivery", json.object().text("at", at(10)).finish()),
    ("POST", "/shipments/:id/adopt-limits", "\{}"),
    ("POST", "/shipments/:id/decisions", `{"outcome":"released","revision":0}`),
    ("POST", "/shipments/:id/corrections", `{"kind":"undo_delivery","revision":1,"reason":"x"}`),
    ("POST", "/legs/:id/readings", "\{\"readings\":[\{\"at\":\"{at(5)}\",\"celsius\":5}]}"),
  ]
}

fn everything_saved() -> List<List<Text?>> {
  test_db.rows("""
    select product::text from product union all select shipment::text from shipment
    union all select leg::text from leg union all select reading::text from reading
    union all select decision::text from decision
    union all select correction::text from correction order by 1
    """)
}

type Ending = revoked | replaced

// Sends one of those writes, and ends its token meanwhile.
fn race_with_ending(index: Int, ending: Ending, body_takes: Duration) {
  with_company(company => {
    _ = company.ship()
    _ = company.quinn.put("/products/1/limits", chilled(budget_minutes: 1))
    (method, pattern, body) = writes(company.warehouse.id)[index]
    if pattern.ends_with("/corrections") { _ = company.deliver(1, 10) }
    leaver = if pattern.starts_with("/legs/") { company.carrier } else { enroll("Lee", "quality") }
    client = leaver.client.with_slow_body(body_takes)

    at_first = everything_saved()
    (status, at_the_ending) = simulate(
      only: [],
      () => tasks.all(
        () => client.call(method, pattern.replace(":id", "1"), body).status(),
        () => {
          wait(body_takes / 2)
          token = "/accounts/{leaver.id}/token"
          match ending {
            :revoked => expect admin().delete(token).status() == 204
            :replaced => expect admin().post(token, "").status() == 201
          }

          everything_saved()
        },
      ),
    )

    expect everything_saved() == at_the_ending
    expect if at_the_ending == at_first { status == 401 } else { status is 200 | 201 }
    if body_takes > 0s { expect status == 401 }
  })
}

test "no write is saved if its token ends while its body is being sent" {
  set_time_limit(5m)
  race_with_ending(each(0..writes(0).size), each(Ending.all), body_takes: 2s)
}

test "a write that races its token's ending is saved before that's answered, or not at all" {
  set_time_limit(5m)
  race_with_ending(each(0..writes(0).size), :revoked, body_takes: 0s)
}

test "those tests have every write but the admin's own" {
  with_server(() => {
    served = scenarios.served_routes().filter(
      ((method, pattern)) => method != "GET" and pattern is not "/accounts" | "/accounts/:id/token"
    )
    expect Set.of(served) == Set.of(writes(0).map(((method, pattern, _)) => (method, pattern)))
  })
}
