import keys
import server/scenarios
import ./replies { refused_field }
import ./requests { chilled, product_body }
import ./scenes { admin, enroll, test_keys, with_server }

with scenarios, Keys, keys.KeyChecks = test_keys()

test "only quality staff set a product's limits" {
  with_server(() => {
    quinn = enroll("Quinn", "quality").client
    body = product_body("Insulin", chilled())
    path = "/products/{quinn.post("/products", body).int_at("id")}"
    expect quinn.post("/products", body).text_at("code") == "name_taken"

    for other in [admin(), enroll("Sam", "staff").client, enroll("Polar", "custodian").client] {
      expect other.post("/products", product_body("Other", chilled())).status() == 403
      expect other.put("{path}/limits", chilled(999)).status() == 403
    }

    expect quinn.get(path).int_at("limits.budget_seconds") == 3600
    expect quinn.put("{path}/limits", chilled(30)).status() == 200
    expect quinn.get("/products").int_at("items.0.limits.budget_seconds") == 1800
    expect quinn.put("/products/99/limits", chilled()).status() == 404
  })
}

test "limits that make no sense are refused" {
  with_server(() => {
    quinn = enroll("Quinn", "quality").client
    for (good, bad) in [
      (`"min_celsius":2`, `"min_celsius":8.01`),
      (`"min_celsius":2`, `"min_celsius":-274`),
      (`"max_celsius":8`, `"max_celsius":8.001`),
      (`"max_gap_seconds":900`, `"max_gap_seconds":0`),
      (`"budget_seconds":3600`, `"budget_seconds":-1`),
    ] {
      expect quinn.post("/products", product_body("Insulin", chilled().replace(good, bad))).status()
        == 400
    }
  })
}

test "a longest gap or a budget can be ten years, but not a second more" {
  with_server(() => {
    quinn = enroll("Quinn", "quality").client
    for (field, usual) in [("max_gap_seconds", "900"), ("budget_seconds", "3600")] {
      too_long = product_body(field, chilled().replace(usual, "316224001"))
      expect refused_field(quinn.post("/products", too_long)) == "limits.{field}"

      longest = product_body(field, chilled().replace(usual, "316224000"))
      expect quinn.post("/products", longest).int_at("limits.{field}") == 316_224_000
    }
  })
}
