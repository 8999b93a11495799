// The temperatures that a timeline shows, and each leg's part of it.
import json { Json }
import keys
import server/scenarios { TestClient, anonymous }
import ./companies { Company }
import ./model { Excursion, Spell, Timeline }
import ./requests { insert_leg, moment, move_delivery, void }
import ./scenes { Account, admin, test_keys, with_company }

with scenarios, Keys, keys.KeyChecks = test_keys()

fn excursion(start: Int, end: Int, lowest_celsius: F64?, highest_celsius: F64?) -> Excursion {
  Excursion {
    started_at: moment(start),
    ended_at: moment(end),
    seconds: 60 * (end - start),
    lowest_celsius,
    highest_celsius,
  }
}

fn gap(start: Int, end: Int) -> Spell {
  Spell { started_at: moment(start), ended_at: moment(end), seconds: 60 * (end - start) }
}

// Reading it strictly refuses a gap that has a temperature.
fn timeline_at(client: TestClient, path: Str) -> Timeline {
  json.decode_strict<Timeline>(client.get("{path}/timeline").body)
}

// Returns a shipment with a budget of ten minutes, which the carrier had all the way.
fn Company.carried(self, readings: [(Int, F64)], delivery: Int) -> Int {
  @set_budget(10)
  id = @ship()
  expect @deliver(id, delivery).status() == 200
  expect @carrier.upload(@leg(id), readings).status() == 200
  id
}

fn Company.expect_timelines(self, id: Int, excursions: List<Excursion>, gaps: List<Spell> = []) {
  expect timeline_at(@sam, "/shipments/{id}") == Timeline { excursions, gaps }
  @expect_leg(@carrier, @leg(id), excursions, gaps)
}

// Staff and the leg's custodian are shown the same.
fn Company.expect_leg(
  self,
  holder: Account,
  leg: Int,
  excursions: List<Excursion>,
  gaps: List<Spell> = [],
) {
  for client in [@sam, holder.client] {
    expect timeline_at(client, "/legs/{leg}") == Timeline { excursions, gaps }
  }
}

test "an excursion shows the temperature that made it one" {
  with_company(company => {
    id = company.carried([(0, 5), (10, -20), (20, 5), (30, 5)], delivery: 30)
    company.expect_timelines(id, [excursion(0, 20, -20.0, -20.0)])
  })
}

test "each excursion has the extremes of its own out-of-range readings, even late ones" {
  with_company(company => {
    id = company.carried(
      [(0, 5), (10, 9.5), (20, 1.99), (30, 5), (40, 8), (50, 12), (60, 5)],
      delivery: 60,
    )
    company.expect_timelines(id, [excursion(0, 30, 1.99, 9.5), excursion(40, 60, 12.0, 12.0)])

    expect company.carrier.upload(company.leg(id), [(50, 30), (50, 5)]).status() == 200
    company.expect_timelines(id, [excursion(0, 30, 1.99, 9.5), excursion(40, 60, 12.0, 30.0)])
  })
}

test "a temperature is written like a listed reading's" {
  celsius = each(-273.15, 9.5, 12.0, 1000.0)
  with_company(company => {
    id = company.carried([(0, celsius)], delivery: 10)
    listed = company.sam.get("/legs/{company.leg(id)}/readings").json_at("items.0.celsius")
    shown = company.sam.get("/shipments/{id}/timeline")
    expect shown.json_at("excursions.0.lowest_celsius") == listed
    expect shown.json_at("excursions.0.highest_celsius") == listed
  })
}

test "a reading between two gaps is in no excursion, and a gap has no temperatures" {
  with_company(company => {
    id = company.carried([(0, 5), (10, 11), (40, 40), (70, 5), (80, 5)], delivery: 80)
    company.expect_timelines(id, [excursion(0, 10, 11.0, 11.0)], gaps: [gap(10, 70)])
  })
}

test "the temperatures follow corrections, and the limits that the shipment has" {
  with_company(company => {
    id = company.carried([(0, 5), (10, 12), (10, 41), (20, 5), (25, 25)], delivery: 20)
    company.expect_timelines(id, [excursion(0, 20, 12.0, 41.0)])

    expect company.correct(id, void(company.leg(id), [(10, 41)])).status() == 201
    company.expect_timelines(id, [excursion(0, 20, 12.0, 12.0)])

    expect company.correct(id, move_delivery(25)).status() == 201
    company.expect_timelines(id, [excursion(0, 25, 12.0, 25.0)])

    wider = `{"min_celsius":2,"max_celsius":15,"max_gap_seconds":900,"budget_seconds":600}`
    expect company.quinn.put("/products/{company.product_id}/limits", wider).status() == 200
    company.expect_timelines(id, [excursion(0, 25, 12.0, 25.0)])

    expect company.quinn.post("/shipments/{id}/adopt-limits", "").status() == 200
    company.expect_timelines(id, [excursion(20, 25, 25.0, 25.0)])
  })
}

// ## Several legs

test "an excursion is cut at a handover, and each part has its own temperatures" {
  with_company(company => {
    id = company.ship()
    (first, second) = (company.leg(id), company.hand_over(id, company.warehouse, 20).int_at("id"))
    _ = company.deliver(id, 40)
    _ = company.carrier.upload(first, [(0, 5), (10, 5), (20, 12)])
    _ = company.warehouse.upload(second, [(20, 12), (30, 15), (40, 5)])

    expect timeline_at(company.sam, "/shipments/{id}")
      == Timeline { excursions: [excursion(10, 40, 12.0, 15.0)], gaps: [] }
    company.expect_leg(company.carrier, first, [excursion(10, 20, 12.0, 12.0)])
    company.expect_leg(company.warehouse, second, [excursion(20, 40, 12.0, 15.0)])
  })
}

test "a gap is cut at a handover, and a part with no length isn't listed" {
  with_company(company => {
    id = company.ship()
    _ = company.carrier.upload(company.leg(id), [(0, 5)])
    (first, second) = (company.leg(id), company.hand_over(id, company.warehouse, 20).int_at("id"))
    company.expect_leg(company.carrier, first, [], gaps: [gap(0, 20)])
    company.expect_leg(company.warehouse, second, [])

    _ = company.warehouse.upload(second, [(50, 5)])
    expect timeline_at(company.sam, "/shipments/{id}")
      == Timeline { excursions: [], gaps: [gap(0, 50)] }
    company.expect_leg(company.carrier, first, [], gaps: [gap(0, 20)])
    company.expect_leg(company.warehouse, second, [], gaps: [gap(20, 50)])
  })
}

test "a leg's timeline is for staff and its custodian" {
  with_company(company => {
    id = company.ship()
    _ = company.hand_over(id, company.warehouse, 20)
    path = "/legs/{company.leg(id)}/timeline"
    for client in [company.carrier.client, company.sam, company.quinn, admin()] {
      expect client.get(path).status() == 200 and client.get("/legs/99/timeline").status() == 404
    }

    expect company.warehouse.client.get(path).status() == 404
    expect anonymous().get(path).status() == 401
    expect company.carrier.client.get("/shipments/{id}/timeline").status() == 403
  })
}

// ## Another custodian's temperatures

test "where only another's reading makes the excursion, just staff see its temperature" {
  with_company(company => {
    id = company.ship()
    (first, second) = (company.leg(id), company.hand_over(id, company.warehouse, 10).int_at("id"))
    _ = company.carrier.upload(first, [(0, 5), (5, 5)])
    _ = company.warehouse.upload(second, [(15, 12), (20, 40)])

    expect timeline_at(company.sam, "/legs/{first}").excursions == [excursion(5, 10, 12.0, 12.0)]
    expect company.carrier.client.get("/legs/{first}/timeline").json_at("excursions")
      == `[{"started_at":"2027-02-01T00:05:00Z","ended_at":"2027-02-01T00:10:00Z","seconds":300,`
        + `"lowest_celsius":null,"highest_celsius":null}]`
  })
}

test "each custodian sees their own extremes, even where the other's is at the handover" {
  with_company(company => {
    id = company.ship()
    (first, second) = (company.leg(id), company.hand_over(id, company.warehouse, 10).int_at("id"))
    _ = company.carrier.upload(first, [(0, 5), (10, -3)])
    _ = company.warehouse.upload(second, [(10, 40), (20, 5)])

    for (client, leg, expected) in [
      (company.sam, first, excursion(0, 10, -3.0, 40.0)),
      (company.sam, second, excursion(10, 20, -3.0, 40.0)),
      (company.carrier.client, first, excursion(0, 10, -3.0, -3.0)),
      (company.warehouse.client, second, excursion(10, 20, 40.0, 40.0)),
    ] {
      expect timeline_at(client, "/legs/{leg}").excursions == [expected]
    }
  })
}

test "a custodian sees their own temperature from another leg, across one that was inserted" {
  with_company(company => {
    id = company.ship()
    (first, last) = (company.leg(id), company.hand_over(id, company.carrier, 12).int_at("id"))
    _ = company.carrier.upload(first, [(0, 5), (5, 5)])
    _ = company.carrier.upload(last, [(15, 12)])
    middle = company.correct(id, insert_leg(company.warehouse.id, 10)).int_at("leg_id")

    company.expect_leg(company.carrier, first, [excursion(5, 10, 12.0, 12.0)])
    company.expect_leg(company.carrier, last, [excursion(12, 15, 12.0, 12.0)])
    expect timeline_at(company.warehouse.client, "/legs/{middle}").excursions
      == [excursion(10, 12, none, none)]
  })
}
