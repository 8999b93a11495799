// What the routes that return `items` make of their query.
import keys
import server/scenarios { Reply, anonymous }
import ./scenes { test_keys, with_company }

with scenarios, Keys, keys.KeyChecks = test_keys()

fn refused_field(reply: Reply) -> Text {
  expect reply.status() == 400
  reply.text_at("field")
}

test "a carrier whose filter is blank or misspelt isn't shown all of their legs" {
  with_company(company => {
    _ = (company.ship("S-1"), company.ship("S-2"))
    carrier = company.carrier.client
    for (query, count) in [("reference=S-1", 1), ("reference=S-3", 0), ("after=", 2)] {
      expect carrier.get("/legs?{query}").int_at("items.size") == count
    }

    for (query, field) in [
      ("reference=", "reference"),
      ("reference", "reference"),
      ("shipment_id=", "shipment_id"),
      ("ref=S-1", "ref"),
      ("reference=S-1&shipment_id=", "shipment_id"),
    ] {
      expect refused_field(carrier.get("/legs?{query}")) == field
    }
  })
}

test "staff are told which name a list doesn't take, once they're let in" {
  with_company(company => {
    _ = company.ship()
    for (path, field) in [
      ("/shipments?needs-review=true", "needs-review"),
      ("/shipments?needs_review=", "needs_review"),
      ("/shipments?verdict=", "verdict"),
      ("/shipments?reference=S-1", "reference"),
      ("/reports/budget-use?product_id=", "product_id"),
      ("/products?name=x", "name"),
      ("/accounts?role=quality", "role"),
      ("/legs/1/readings?voided=true", "voided"),
    ] {
      expect refused_field(company.sam.get(path)) == field
    }

    expect anonymous().get("/shipments?x=1").status() == 401
    expect company.carrier.client.get("/shipments?x=1").status() == 403
    expect company.sam.get("/shipments/1?x=1").status() == 200
    expect anonymous().get("/healthz?x=1").status() == 200
  })
}
