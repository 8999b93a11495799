import keys
import server/scenarios
import ./companies { Company }
import ./requests { at, chilled, product_body, shipment_body }
import ./scenes { test_keys, with_company }

with scenarios, Keys, keys.KeyChecks = test_keys()

test "a new shipment is incomplete, and only staff see it" {
  with_company(company => {
    id = company.ship()
    expect company.shipment(id).text_at("assessment.verdict") == "incomplete"
    expect company.shipment(id).text_at("assessed_until") == "2027-02-01T00:00:00Z"
    expect company.sam.get("/shipments?verdict=incomplete").int_at("items.size") == 1
    expect company.sam.get("/shipments?verdict=within_budget").int_at("items.size") == 0
    expect company.sam.get("/shipments?product_id=99").int_at("items.size") == 0
    expect company.carrier.client.get("/shipments/{id}").status() == 403
  })
}

test "two filters list just the shipments that match both" {
  with_company(company => {
    company.set_budget(10)
    other_id = company.quinn.post("/products", product_body("Vaccine", chilled(10))).int_at("id")
    (hot, _) = (company.ship("A-1"), company.ship("A-2"))
    hot_of_other = Company { ..copy company, product_id: other_id }.ship("B-1")
    for id in [hot, hot_of_other] {
      _ = company.carrier.upload(company.leg(id), [(0, 12), (15, 12)])
      expect company.verdict_and_minutes(id) == ("over_budget", [0, 15, 0])
    }

    listed = company.sam.get("/shipments?product_id={company.product_id}&verdict=over_budget")
    expect listed.int_at("items.size") == 1 and listed.int_at("items.0.id") == hot
  })
}

test "a shipment needs a new reference, a product, a custodian and a start in the past" {
  with_company(company => {
    _ = company.ship("S-1")
    (product, carrier) = (company.product_id, company.carrier.id)
    expect company.sam.post("/shipments", shipment_body("S-1", product, carrier, at(0))).status()
      == 409
    for (field, body) in [
      ("product_id", shipment_body("S-2", 99, carrier, at(0))),
      ("custodian_id", shipment_body("S-2", product, 1, at(0))),
      ("started_at", shipment_body("S-2", product, carrier, "2027-03-02T00:00:00Z")),
    ] {
      expect company.sam.post("/shipments", body).text_at("field") == field
    }

    expect company.sam.get("/shipments").int_at("items.size") == 1
  })
}

test "a shipment keeps its limits until quality staff adopt the new ones" {
  with_company(company => {
    id = company.delivered([(0, 5), (15, 9), (30, 5), (45, 5), (60, 5)])
    company.release(id)
    expect company.sam.get("/shipments?has_old_limits=true").int_at("items.size") == 0

    _ = company.quinn.put("/products/{company.product_id}/limits", chilled(budget_minutes: 29))
    expect company.shipment(company.ship("S-2")).int_at("assessment.limits.budget_seconds")
      == 29 * 60
    outdated = company.sam.get("/shipments?has_old_limits=true")
    expect outdated.int_at("items.size") == 1 and outdated.int_at("items.0.id") == id
    expect outdated.text_at("items.0.assessment.verdict") == "within_budget"
      and not company.needs_review(id)

    expect company.sam.post("/shipments/{id}/adopt-limits", "").status() == 403
    adopted = company.quinn.post("/shipments/{id}/adopt-limits", "")
    expect adopted.text_at("assessment.verdict") == "over_budget" and company.needs_review(id)
    expect adopted.json_at("has_old_limits") == "false"
  })
}

test "the timeline lists each excursion once, even across a handover, and each gap" {
  with_company(company => {
    id = company.ship()
    _ = company.carrier.upload(company.leg(id), [(0, 5), (10, 5), (20, 9)])
    second = company.hand_over(id, company.warehouse, 25).int_at("id")
    _ = company.warehouse.upload(second, [(30, 9), (40, 5), (60, 5), (80, 5), (85, 0)])

    shown = company.sam.get("/shipments/{id}/timeline")
    expect shown.json_at("excursions.0")
      == `{"started_at":"2027-02-01T00:10:00Z","ended_at":"2027-02-01T00:40:00Z","seconds":1800,`
        + `"lowest_celsius":9.00,"highest_celsius":9.00}`
    expect shown.int_at("excursions.size") == 2 and shown.int_at("excursions.1.seconds") == 300
    expect shown.int_at("gaps.size") == 1 and shown.int_at("gaps.0.seconds") == 2400
    expect company.sam.get("/shipments/99/timeline").status() == 404
  })
}
