// Loggers run on after a handover or a delivery, and their readings may be sent before it's
// recorded.
import keys
import server/scenarios
import ./scenes { Company, at, minutes, test_keys, with_company }

with scenarios, Keys, keys.KeyChecks = test_keys()

// The warehouse took over at minute 10.
const from_carrier: List<(Int, F64)> = [(0, 5), (10, 5), (20, 5), (30, 5)]
const from_warehouse: List<(Int, F64)> = [(15, 30), (25, 30), (35, 5)]

fn Company.finish_in_hot_warehouse(self, id: Int) {
  expect @warehouse.upload(@leg(id, 1), from_warehouse).status() == 200
  expect @deliver(id, 40).status() == 200

  shipment = @shipment(id)
  expect shipment.text_at("assessment.verdict") == "over_budget"
    and minutes(shipment) == [15, 25, 0]
  expect shipment.int_at("assessment.out_of_range_readings") == 2
  expect shipment.int_at("assessment.set_aside_out_of_range") == 0

  legs = @sam.get("/legs?shipment_id={id}")
  expect minutes(legs, "items.0.totals") == [10, 0, 0]
    and minutes(legs, "items.1.totals") == [5, 25, 0]
  expect @sam.get("/shipments/{id}/timeline").json_at("excursions")
    == "[\{\"started_at\":\"{at(10)}\",\"ended_at\":\"{at(35)}\",\"seconds\":1500}]"

  listed = @carrier.client.get("/legs/{@leg(id)}/readings")
  expect List.filled_by(listed.int_at("items.size"), i => listed.json_at("items.{i}.set_aside"))
    == ["false", "false", "true", "true"]
}

test "a hot warehouse is over budget if the carrier uploads before the handover is recorded" {
  with_company(company => {
    company.set_budget(10)
    id = company.ship()
    expect company.carrier.upload(company.leg(id), from_carrier).status() == 200
    expect company.hand_over(id, company.warehouse, 10).status() == 201
    company.finish_in_hot_warehouse(id)
  })
}

test "a hot warehouse is over budget if the handover is recorded before the carrier uploads" {
  with_company(company => {
    company.set_budget(10)
    id = company.ship()
    expect company.hand_over(id, company.warehouse, 10).status() == 201
    for reply in [
      `{"added":4,"repeated":0,"set_aside":2}`,
      `{"added":0,"repeated":4,"set_aside":0}`,
    ] {
      expect company.carrier.upload(company.leg(id), from_carrier).body == reply
    }

    company.finish_in_hot_warehouse(id)
  })
}
