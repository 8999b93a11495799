// Loggers run on after a handover or a delivery, and their readings may be sent before it's
// recorded.
import keys
import server/scenarios
import ./companies { Company }
import ./replies { listed_flags, minutes }
import ./requests
import ./scenes { admin, test_keys, with_company }

with scenarios, Keys, keys.KeyChecks = test_keys()

// The warehouse took over at minute 10.
const from_carrier: List<(Int, F64)> = [(0, 5), (10, 5), (20, 5), (30, 5)]
const from_warehouse: List<(Int, F64)> = [(15, 30), (25, 30), (35, 5)]

fn Company.finish_in_hot_warehouse(self, id: Int) {
  expect @warehouse.upload(@leg(id, 1), from_warehouse).status() == 200
  expect @deliver(id, 40).status() == 200

  shipment = @shipment(id)
  expect shipment.text_at("assessment.verdict") == "over_budget"
    and minutes(shipment) == [15, 25, 0]
  expect @out_of_range(id) == (2, 0)

  legs = @sam.get("/legs?shipment_id={id}")
  expect minutes(legs, "items.0.totals") == [10, 0, 0]
    and minutes(legs, "items.1.totals") == [5, 25, 0]
  expect @sam.get("/shipments/{id}/timeline").json_at("excursions")
    == `[{"started_at":"2027-02-01T00:10:00Z","ended_at":"2027-02-01T00:35:00Z","seconds":1500,`
      + `"lowest_celsius":30.00,"highest_celsius":30.00}]`

  listed = @carrier.client.get("/legs/{@leg(id)}/readings")
  expect listed_flags(listed, "set_aside") == [false, false, true, true]
}

test "a hot warehouse is over budget if the carrier uploads before the handover is recorded" {
  with_company(company => {
    company.set_budget(10)
    id = company.ship()
    expect company.carrier.upload(company.leg(id), from_carrier).status() == 200
    expect company.hand_over(id, company.warehouse, 10).status() == 201
    company.finish_in_hot_warehouse(id)
  })
}

test "a hot warehouse is over budget if the handover is recorded before the carrier uploads" {
  with_company(company => {
    company.set_budget(10)
    id = company.ship()
    expect company.hand_over(id, company.warehouse, 10).status() == 201
    for reply in [
      `{"added":4,"repeated":0,"set_aside":2}`,
      `{"added":0,"repeated":4,"set_aside":0}`,
    ] {
      expect company.carrier.upload(company.leg(id), from_carrier).body == reply
    }

    company.finish_in_hot_warehouse(id)
  })
}

test "only quality staff can date a delivery back past an excursion" {
  with_company(company => {
    company.set_budget(10)
    id = company.ship()
    _ = company.carrier.upload(company.leg(id), [(0, 5), (10, 5), (20, 5), (30, 22), (40, 22)])
    company.reject(id)
    (before, legs) = (company.shipment(id), company.sam.get("/legs").body)
    expect before.text_at("assessment.verdict") == "over_budget" and minutes(before) == [20, 20, 0]

    for other in [company.sam, admin()] {
      expect requests.deliver(other, id, 20).status() == 403
      expect company.shipment(id).body == before.body and company.sam.get("/legs").body == legs
    }

    expect requests.deliver(company.quinn, id, 20).status() == 200
    expect company.shipment(id).text_at("assessment.verdict") == "within_budget"
    expect minutes(company.shipment(id)) == [20, 0, 0] and company.out_of_range(id) == (0, 2)
    expect company.needs_review(id)
  })
}

test "a handover that only shortens an excursion is for quality staff" {
  with_company(company => {
    company.set_budget(10)
    id = company.ship()
    _ = company.carrier.upload(company.leg(id), [(0, 5), (8, 12), (15, 5)])
    expect minutes(company.shipment(id)) == [0, 15, 0]
    expect company.hand_over(id, company.warehouse, 10).status() == 403
    expect requests.hand_over(company.quinn, id, company.warehouse, 10).status() == 201

    shipment = company.shipment(id)
    expect shipment.text_at("assessment.verdict") == "incomplete" and minutes(shipment) == [0, 8, 2]
    expect shipment.text_at("assessed_until") == "2027-02-01T00:10:00Z"
      and company.out_of_range(id) == (1, 0)
  })
}

test "a delivery that only sets aside a hot reading in a gap is for quality staff" {
  with_company(company => {
    id = company.ship()
    _ = company.carrier.upload(company.leg(id), [(0, 5), (30, 22)])
    expect minutes(company.shipment(id)) == [0, 0, 30]
    expect company.deliver(id, 10).status() == 403
  })
}

test "a reading that's set aside marks a release only if it's out of range" {
  with_company(company => {
    company.set_budget(10)
    id = company.ship()
    leg = company.leg(id)
    _ = company.carrier.upload(leg, [(0, 5), (10, 5), (20, 5)])
    _ = company.deliver(id, 20)
    revision = company.revision(id)
    company.release(id)
    released = company.shipment(id).body

    expect company.carrier.upload(leg, [(25, 5)]).int_at("set_aside") == 1
    for bad_minute in [-40_000_000, 99_999] {
      expect company.carrier.upload(leg, [(bad_minute, 22), (30, 22)]).status() == 400
    }

    expect company.sam.get("/legs/{leg}/readings").int_at("items.size") == 4
    expect company.shipment(id).body == released

    expect company.carrier.upload(leg, [(30, 22)]).int_at("set_aside") == 1
    expect company.shipment(id).text_at("assessment.verdict") == "within_budget"
    expect minutes(company.shipment(id)) == [20, 0, 0] and company.out_of_range(id) == (0, 1)
    expect company.revision(id) == revision + 1 and company.needs_review(id)
  })
}

test "a reading that was set aside is no repeat on the next leg, even with the same custodian" {
  with_company(company => {
    company.set_budget(10)
    (id, carrier) = (company.ship(), company.carrier)
    (first, second) = (company.leg(id), company.hand_over(id, carrier, 10).int_at("id"))
    _ = company.deliver(id, 20)
    expect carrier.upload(first, [(0, 5), (10, 5), (15, 12)]).body
      == `{"added":3,"repeated":0,"set_aside":1}`
    expect company.verdict_and_minutes(id) == ("within_budget", [20, 0, 0])

    expect carrier.upload(second, [(15, 12)]).body == `{"added":1,"repeated":0,"set_aside":0}`
    expect company.verdict_and_minutes(id) == ("within_budget", [10, 10, 0])
    expect company.out_of_range(id) == (1, 1)

    revision = company.revision(id)
    empty = carrier.upload(second, [])
    expect empty.status() == 200 and empty.body == `{"added":0,"repeated":0,"set_aside":0}`
    expect company.revision(id) == revision
  })
}

test "a reading at the leg's end counts, and one a second later is set aside" {
  with_company(company => {
    id = company.delivered([])
    reply = company.carrier.client.post(
      "/legs/{company.leg(id)}/readings",
      """
        \{"readings":[
          \{"at":"2027-02-01T01:00:00.900Z","celsius":9},
          \{"at":"2027-02-01T01:00:01Z","celsius":9},
          \{"at":"2027-02-01T01:00:01Z","celsius":9}]}
        """,
    )
    expect reply.body == `{"added":2,"repeated":1,"set_aside":1}`
    expect company.out_of_range(id) == (1, 1)
  })
}

test "a reading at the leg's start counts, and one a second earlier is set aside" {
  with_company(company => {
    id = company.delivered([])
    path = "/legs/{company.leg(id)}/readings"
    reply = company.carrier.client.post(path, """
      \{"readings":[
        \{"at":"2027-01-31T23:59:59.900Z","celsius":9},
        \{"at":"2027-02-01T00:00:00Z","celsius":9}]}
      """)
    expect reply.body == `{"added":2,"repeated":0,"set_aside":1}`
    expect company.out_of_range(id) == (1, 1)

    expect company.flags(company.leg(id), "set_aside") == [true, false]
  })
}
