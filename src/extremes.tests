// The temperatures that a timeline shows.
import json { Json }
import keys
import server/scenarios { TestClient }
import ./model { Excursion, Spell, Timeline }
import ./scenes { Company, moment, move_delivery, test_keys, void, with_company }

with scenarios, Keys, keys.KeyChecks = test_keys()

fn excursion(start: Int, end: Int, lowest_celsius: F64?, highest_celsius: F64?) -> Excursion {
  Excursion {
    started_at: moment(start),
    ended_at: moment(end),
    seconds: 60 * (end - start),
    lowest_celsius,
    highest_celsius,
  }
}

fn gap(start: Int, end: Int) -> Spell {
  Spell { started_at: moment(start), ended_at: moment(end), seconds: 60 * (end - start) }
}

// Reading it strictly refuses a gap that has a temperature.
fn timeline_at(client: TestClient, path: Str) -> Timeline {
  json.decode_strict<Timeline>(client.get("{path}/timeline").body)
}

// Returns a shipment with a budget of ten minutes, which the carrier had all the way.
fn Company.carried(self, readings: [(Int, F64)], delivery: Int) -> Int {
  @set_budget(10)
  id = @ship()
  expect @deliver(id, delivery).status() == 200
  expect @carrier.upload(@leg(id), readings).status() == 200
  id
}

fn Company.expect_timelines(self, id: Int, excursions: List<Excursion>, gaps: List<Spell> = []) {
  expect timeline_at(@sam, "/shipments/{id}") == Timeline { excursions, gaps }
}

test "an excursion shows the temperature that made it one" {
  with_company(company => {
    id = company.carried([(0, 5), (10, -20), (20, 5), (30, 5)], delivery: 30)
    company.expect_timelines(id, [excursion(0, 20, -20.0, -20.0)])
  })
}

test "each excursion has the extremes of its own out-of-range readings, even late ones" {
  with_company(company => {
    id = company.carried(
      [(0, 5), (10, 9.5), (20, 1.99), (30, 5), (40, 8), (50, 12), (60, 5)],
      delivery: 60,
    )
    company.expect_timelines(id, [excursion(0, 30, 1.99, 9.5), excursion(40, 60, 12.0, 12.0)])

    expect company.carrier.upload(company.leg(id), [(50, 30), (50, 5)]).status() == 200
    company.expect_timelines(id, [excursion(0, 30, 1.99, 9.5), excursion(40, 60, 12.0, 30.0)])
  })
}

test "a temperature is written like a listed reading's" {
  celsius = each(-273.15, 9.5, 12.0, 1000.0)
  with_company(company => {
    id = company.carried([(0, celsius)], delivery: 10)
    listed = company.sam.get("/legs/{company.leg(id)}/readings").json_at("items.0.celsius")
    shown = company.sam.get("/shipments/{id}/timeline")
    expect shown.json_at("excursions.0.lowest_celsius") == listed
    expect shown.json_at("excursions.0.highest_celsius") == listed
  })
}

test "a reading between two gaps is in no excursion, and a gap has no temperatures" {
  with_company(company => {
    id = company.carried([(0, 5), (10, 11), (40, 40), (70, 5), (80, 5)], delivery: 80)
    company.expect_timelines(id, [excursion(0, 10, 11.0, 11.0)], gaps: [gap(10, 70)])
  })
}

test "the temperatures follow corrections, and the limits that the shipment has" {
  with_company(company => {
    id = company.carried([(0, 5), (10, 12), (10, 41), (20, 5), (25, 25)], delivery: 20)
    company.expect_timelines(id, [excursion(0, 20, 12.0, 41.0)])

    expect company.correct(id, void(company.leg(id), [(10, 41)])).status() == 201
    company.expect_timelines(id, [excursion(0, 20, 12.0, 12.0)])

    expect company.correct(id, move_delivery(25)).status() == 201
    company.expect_timelines(id, [excursion(0, 25, 12.0, 25.0)])

    wider = `{"min_celsius":2,"max_celsius":15,"max_gap_seconds":900,"budget_seconds":600}`
    expect company.quinn.put("/products/{company.product_id}/limits", wider).status() == 200
    company.expect_timelines(id, [excursion(0, 25, 12.0, 25.0)])

    expect company.quinn.post("/shipments/{id}/adopt-limits", "").status() == 200
    company.expect_timelines(id, [excursion(20, 25, 25.0, 25.0)])
  })
}
