// What the routes that return `items` make of their query.
import keys
import server/scenarios { anonymous }
import ./replies { refused_field }
import ./requests
import ./scenes { test_keys, with_company }

with scenarios, Keys, keys.KeyChecks = test_keys()

test "a carrier whose filter is blank or misspelt isn't shown all of their legs" {
  with_company(company => {
    _ = (company.ship("S-1"), company.ship("S-2"))
    carrier = company.carrier.client
    for (query, count) in [("reference=S-1", 1), ("reference=S-3", 0), ("after=", 2)] {
      expect carrier.get("/legs?{query}").int_at("items.size") == count
    }

    for (query, field) in [
      ("reference=", "reference"),
      ("reference", "reference"),
      ("shipment_id=", "shipment_id"),
      ("ref=S-1", "ref"),
      ("reference=S-1&shipment_id=", "shipment_id"),
    ] {
      expect refused_field(carrier.get("/legs?{query}")) == field
    }
  })
}

test "staff are told which name a list doesn't take, once they're let in" {
  with_company(company => {
    _ = company.ship()
    for (path, field) in [
      ("/shipments?needs-review=true", "needs-review"),
      ("/shipments?needs_review=", "needs_review"),
      ("/shipments?verdict=", "verdict"),
      ("/shipments?reference=S-1", "reference"),
      ("/reports/budget-use?product_id=", "product_id"),
      ("/products?name=x", "name"),
      ("/accounts?role=quality", "role"),
      ("/legs/1/readings?voided=true", "voided"),
    ] {
      expect refused_field(company.sam.get(path)) == field
    }

    expect anonymous().get("/shipments?x=1").status() == 401
    expect company.carrier.client.get("/shipments?x=1").status() == 403
    expect company.sam.get("/shipments/1?x=1").status() == 200
    expect anonymous().get("/healthz?x=1").status() == 200
  })
}

test "a list under an id that doesn't exist gets 404, but a bad query gets 400 first" {
  with_company(company => {
    for path in [
      "/shipments/99/decisions", "/shipments/99/corrections", "/corrections/99/readings",
      "/legs/99/readings",
    ] {
      expect company.sam.get(path).status() == 404
      expect refused_field(company.sam.get("{path}?x=1")) == "x"
    }
  })
}

test "a filter can't be sent twice" {
  with_company(company => {
    expect refused_field(company.sam.get("/legs?shipment_id=1&shipment_id=2")) == "shipment_id"
  })
}

// This finds each route by itself, including any that are added later.
test "no list answers as if a filter weren't there, and other routes ignore their query" {
  // Wherever one of these is a filter, nothing in the scene matches it.
  filters = [
    ("product_id", "99"),
    ("shipment_id", "99"),
    ("reference", "S-2"),
    ("verdict", "over_budget"),
    ("needs_review", "true"),
    ("has_old_limits", "true"),
    ("id", "99"),
    ("Limit", "1"),
  ]
  with_company(company => {
    id = company.delivered([(0, 5)])
    _ = company.correct(id, requests.void(1, [(0, 5)]))
    company.reject(id)

    for (method, pattern) in scenarios.served_routes() {
      if method != "GET" { continue }
      path = pattern.replace(":id", "1")
      whole = company.sam.get(path)
      is_list = whole.body.starts_with(`{"items":`)
      expect whole.status() == 200 and (not is_list or whole.int_at("items.size") > 0)
      expect company.sam.get("{path}?after=&limit=100").body == whole.body

      for (name, value) in filters {
        for query in [name, "{name}=", "limit=9&{name}=&after=", "{name}={value}"] {
          reply = company.sam.get("{path}?{query}")
          if not is_list {
            expect reply.body == whole.body
          } else if query == "{name}={value}" and reply.status() == 200 {
            expect reply.int_at("items.size") == 0
          } else {
            expect refused_field(reply) == name
          }
        }
      }
    }
  })
}
