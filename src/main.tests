// Checks that cover the whole server.
import keys
import sql
import server/access_test { Customer }
import server/db { Schema }
import server/scenarios { kill, start }
import server/test_db
import ./companies
import ./database
import ./replies { minutes }
import ./requests { all_safe, chilled, product_body, shipment_body }
import ./scenes { admin, enroll, test_keys, with_company }

with scenarios, Keys, keys.KeyChecks = test_keys()

test "an upload that's retried through any fault is counted once, and marks the decision" {
  set_time_limit(5m)
  with_company(company => {
    id = company.delivered(all_safe)
    company.release(id)
    (leg, revision) = (company.leg(id), company.revision(id))

    _ = simulate(() => company.carrier.upload(leg, [(20, 12), (50, 12)]))
    expect company.carrier.upload(leg, [(20, 12), (50, 12)]).status() == 200
    expect minutes(company.shipment(id)) == [30, 30, 0]
    expect company.needs_review(id) and company.revision(id) == revision + 1
  })
}

test "a decision that's retried under its key is recorded once, and outlasts a restart" {
  with_company(company => {
    id = company.delivered([])
    (quinn, revision) = (company.quinn.with_header("idempotency-key", "k"), company.revision(id))
    _ = simulate(only: [:lost_reply], () => requests.decide(quinn, id, "rejected", revision))
    kill()
    start([])
    expect requests.decide(quinn, id, "rejected", revision).status() == 201
    expect company.sam.get("/shipments/{id}/decisions").int_at("items.size") == 1
  })
}

test "a time has to be real, and between 1970 and now" {
  with_company(company => {
    (product, carrier) = (company.product_id, company.carrier.id)
    for time in [
      "9999-12-31T23:59:59Z", "0000-01-01T00:00:00Z", "0000-01-01T00:00:00+23:00",
      "2027-02-30T00:00:00Z",
    ] {
      expect company.sam.post("/shipments", shipment_body("S", product, carrier, time))
          .text_at("field")
        == "started_at"
    }

    id = company.sam.post(
      "/shipments",
      shipment_body("S", product, carrier, "1970-01-01T00:00:00Z"),
    ).int_at("id")
    expect company.deliver(id, 0).int_at("totals.unknown_seconds") == 1_801_440_000
  })
}

fn set_up_custodian(name: Str) -> Customer {
  quinn = enroll("quality for {name}", "quality").client
  sam = enroll("staff for {name}", "staff").client
  carrier = enroll(name, "custodian")
  product_id = quinn.post("/products", product_body(name, chilled())).int_at("id")
  company = companies.Company { quinn, sam, carrier, warehouse: carrier, product_id }
  id = company.ship(name)
  leg = company.leg(id)
  _ = carrier.upload(leg, [(0, 5), (10, 9)])
  _ = company.hand_over(id, carrier, 20)
  _ = company.deliver(id, 30)
  _ = company.correct(id, requests.undo_delivery())
  _ = company.correct(id, requests.void(leg, [(0, 5), (10, 9)]))
  company.reject(id)
  for path in ["/legs", "/legs/{leg}/readings"] {
    _ = carrier.client.get("{path}?after={carrier.client.get("{path}?limit=1").text_at("next")}")
  }

  spare = enroll("spare for {name}", "quality")
  Customer {
    people: [carrier.client],
    staff: [admin(), quinn, sam],
    staff_only: ["/accounts/*", "/products/*", "/shipments/*", "/corrections/*", "/reports/*"],
    never_changes: [
      // Only quality staff set limits, decide and correct.
      ([admin(), sam, carrier.client], "select * from product order by id"),
      ([admin(), sam, carrier.client], "select * from decision order by id"),
      ([admin(), sam, carrier.client], "select * from correction order by id"),
      ([admin(), sam, carrier.client], "select * from voiding order by leg_id, at, celsius"),
      (
        [admin(), sam, carrier.client],
        "select decision, min_celsius, max_celsius, max_gap_seconds, budget_seconds from shipment where id = {id}",
      ),
      // Only custodians add readings, only staff record custody, and only the admin has the
      // accounts.
      ([admin(), quinn, sam], "select * from reading order by leg_id, at, celsius"),
      ([carrier.client], "select id, custodian_id, started_at, ended_at from leg order by id"),
      ([quinn, sam, carrier.client], "select account::text from account order by id"),
    ],
    leavers: [(spare.client, admin().new_request("DELETE", "/accounts/{spare.id}/token", ""))],
  }
}

// The access test learns what an id is from where it was shown, so a leg's mustn't be an account's.
fn with_distinct_leg_ids(scene: fn()) {
  restart: Sql = "alter sequence leg_id_seq restart 1000"
  test_db.run(main, database.Migrations.steps, inserts: [restart], scene)
}

// This finds each route by itself, including any that are added later, and fails if one custodian
// can see or change another's data, or use a route that's for staff, or if any role can
// change what isn't theirs to.
test "each route keeps custodians apart, and each role to its own job" {
  set_time_limit(5m)
  access_test.run(with_distinct_leg_ids, set_up_custodian, read_rows: test_db.rows)
}
