import keys
import tasks
import server/scenarios
import ./replies { minutes }
import ./requests
import ./scenes { test_keys, with_company }

with scenarios, Keys, keys.KeyChecks = test_keys()

test "the total carries on across a handover, and can pass a budget that neither leg does" {
  with_company(company => {
    id = company.ship()
    _ = company.carrier.upload(company.leg(id), [(0, 5), (15, 9), (30, 9)])
    second = company.hand_over(id, company.warehouse, 35).int_at("id")
    expect minutes(company.shipment(id)) == [0, 30, 5]

    _ = company.warehouse.upload(second, [(45, 9), (60, 9), (70, 5), (80, 5)])
    expect minutes(company.deliver(id, 85), "totals") == [15, 35, 0]
    expect minutes(company.carrier.client.get("/legs"), "items.0.totals") == [0, 35, 0]
    expect minutes(company.shipment(id)) == [15, 70, 0]
    expect company.shipment(id).text_at("assessment.verdict") == "over_budget"
  })
}

test "a shipment is only within budget once a silent custodian's readings arrive" {
  with_company(company => {
    id = company.ship()
    _ = company.warehouse.upload(company.hand_over(id, company.warehouse, 30).int_at("id"), [
      (30, 5),
      (45, 5),
    ])
    _ = company.deliver(id, 45)
    expect minutes(company.shipment(id)) == [15, 0, 30]
    expect company.shipment(id).text_at("assessment.verdict") == "incomplete"

    // The carrier can fill its own time, but not the warehouse's.
    expect company.carrier.upload(company.leg(id), [(31, 5)]).int_at("set_aside") == 1
    expect minutes(company.shipment(id)) == [15, 0, 30]
    expect company.carrier.upload(company.leg(id), [(15, 5), (30, 5)]).status() == 200
    expect company.shipment(id).text_at("assessment.verdict") == "within_budget"
  })
}

test "custody only moves forward, and other staff can't date it back past an excursion" {
  with_company(company => {
    id = company.ship()
    expect company.hand_over(id, company.warehouse, 0).text_at("code") == "out_of_order"
    expect company.hand_over(id, company.warehouse, 99_999).text_at("field") == "at"
    expect company.hand_over(99, company.warehouse, 10).status() == 404

    _ = company.carrier.upload(company.leg(id), [(10, 5), (20, 30)])
    expect company.hand_over(id, company.warehouse, 19).status() == 403
    expect company.deliver(id, 19).status() == 403

    // The other refusals come first.
    expect company.hand_over(id, company.warehouse, 0).text_at("code") == "out_of_order"
    expect company.deliver(id, 0).text_at("code") == "out_of_order"
    not_a_custodian = scenes.Account { id: 1, client: company.sam }
    expect company.hand_over(id, not_a_custodian, 19).text_at("field") == "custodian_id"

    expect company.deliver(id, 20).status() == 200
    expect company.deliver(id, 30).text_at("code") == "already_delivered"
    expect company.hand_over(id, company.warehouse, 30).text_at("code") == "already_delivered"
  })
}

test "when a handover races a hot reading from after it, it's refused or the reading is set aside" {
  with_company(company => {
    id = company.ship()
    leg = company.leg(id)
    statuses = simulate(
      only: [],
      () => tasks.all(
        () => company.hand_over(id, company.warehouse, 10).status(),
        () => company.carrier.upload(leg, [(20, 9)]).status(),
      ),
    )
    counts = company.out_of_range(id)
    expect (statuses == (201, 200) and counts == (0, 1))
      or (statuses == (403, 200) and counts == (1, 0))
  })
}

test "a handover that would be one leg too many is refused for that, before it's for the role" {
  set_time_limit(5m)
  with_company(company => {
    id = company.ship()
    for minute in 1..100 {
      expect company.hand_over(id, company.warehouse, minute).status() == 201
    }

    _ = company.warehouse.upload(company.leg(id, 99), [(110, 30)])
    expect company.hand_over(id, company.carrier, 100).text_at("code") == "too_many_legs"
    expect company.deliver(id, 100).status() == 403

    for (minute, code) in [(50, "out_of_order"), (100, "too_many_legs")] {
      expect company.correct(id, requests.insert_leg(company.carrier.id, minute)).text_at("code")
        == code
    }
  })
}
