// What one custodian can learn of another's readings through the server. privacy.stet proves it of
// the calculation.
import keys
import server/scenarios
import server/two_worlds
import ./companies
import ./replies { minutes }
import ./scenes { test_keys, with_company, with_server }

with scenarios, Keys, keys.KeyChecks = test_keys()

test "a custodian's totals tell whether the next reading is in range, if it's soon enough" {
  with_company(company => {
    cases: List<(Int, F64, List<F64>)> = [
      (15, 5, [10, 0, 0]),
      (15, 12, [5, 5, 0]),
      (15, -20, [5, 5, 0]),
      (21, 5, [5, 0, 5]),
      (21, 12, [5, 0, 5]),
    ]
    for i, (minute, celsius, expected) in cases {
      id = company.ship("S-{i}")
      _ = company.carrier.upload(company.leg(id), [(0, 5), (5, 5)])
      next = company.hand_over(id, company.warehouse, 10).int_at("id")
      expect company.warehouse.upload(next, [(minute, celsius)]).status() == 200
      expect minutes(company.carrier.client.get("/legs?shipment_id={id}"), "items.0.totals")
        == expected
    }
  })
}

// The warehouse has the shipment from minute 10 to 110, and the carrier before and after. In each
// pair the first readings agree in their time and in being in range, and so do the last, unless
// they're too far from the carrier's legs to count. The shipment's verdict differs.
const secrets: List<(List<(Int, F64)>, List<(Int, F64)>)> = [
  (
    [(15, 5), (105, 9)],
    [(15, 7.5), (16, 40), (30, 40), (45, 40), (60, 40), (75, 40), (90, 40), (105, -3)],
  ),
  ([(10, 9), (110, 1)], [(10, -20), (10, 40), (25, 40), (40, 40), (55, 40), (70, 40), (110, 30)]),
  ([], [(26, 40), (40, 40), (55, 40), (70, 40), (85, 40), (94, 40)]),
]

test "a custodian learns nothing else of another's readings, by any route" {
  set_time_limit(5m)
  (one, other) = secrets[each(0..secrets.size)]
  two_worlds.run(with_server, worlds => {
    company = companies.new_company()
    (carrier, warehouse) = (company.carrier, company.warehouse)
    id = company.ship()
    first = company.leg(id)
    _ = carrier.upload(first, [(0, 5), (5, 5)])
    middle = company.hand_over(id, warehouse, 10).int_at("id")
    last = company.hand_over(id, carrier, 110).int_at("id")
    company.release(id)

    _ = worlds.secretly_either(
      owner: warehouse.client,
      outsiders: [carrier.client],
      () => warehouse.upload(middle, one),
      () => warehouse.upload(middle, other),
    )

    // The carrier probes with readings at the handovers, and with guesses at the warehouse's.
    _ = carrier.client.get("/legs")
    expect carrier.upload(first, [(10, 5)]).status() == 200
    expect carrier.upload(last, [(110, 5), (120, 5)]).status() == 200
    for leg in [first, middle, last] {
      for guess in one + other { _ = carrier.upload(leg, [guess]) }
    }

    worlds.also_get(["/legs?shipment_id={id}", "/legs?reference=S-1", "/legs?limit=1"])
    worlds.also_get(["/legs/{first}/timeline", "/legs/{last}/timeline"])
  })
}
