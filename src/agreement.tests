// Takes the same steps on the real server and on the model, and compares all that they show.
import json { Json }
import keys
import random { Rng }
import tasks
import server/scenarios { Reply, TestClient }
import ./model {
  Change, Decision, Limits, Model, Reading, ReportLine, Share, Shipment, Step, Summary, Timeline,
}
import ./scenes { Account, Company, at, product_body, shipment_body, test_keys, with_company }

with scenarios, Keys, keys.KeyChecks = test_keys()

const chilled = Limits {
  min_celsius: 2,
  max_celsius: 8,
  max_gap_seconds: 900,
  budget_seconds: 3600,
}

const strict = Limits { min_celsius: 2, max_celsius: 8, max_gap_seconds: 600, budget_seconds: 300 }

// Adds a second product to the company's, and returns the model of both.
fn Company.new_model(self) -> Model {
  expect @quinn.post("/products", product_body("Vaccine", json.encode(strict))).int_at("id") == 2
  Model { product_limits: [chilled, strict] }
}

fn Company.custodian(self, id: Int) -> Account {
  if id == @carrier.id { @carrier } else { @warehouse }
}

fn Company.send(self, step: Step) -> Reply {
  match step {
    :ship(product_id, custodian_id, minute) => {
      reference = "S-{@sam.get("/shipments").int_at("items.size")}"
      @sam.post("/shipments", shipment_body(reference, product_id, custodian_id, at(minute)))
    }
    :set_limits(id, limits) => @quinn.put("/products/{id}/limits", json.encode(limits))
    :change(id, :upload(by, index, readings)) => @custodian(by).upload(@leg(id, index), readings)
    :change(id, :hand_over(to, minute)) => @hand_over(id, @custodian(to), minute)
    :change(id, :deliver(minute)) => @deliver(id, minute)
    :change(id, :adopt_limits) => @quinn.post("/shipments/{id}/adopt-limits", "")
    :change(id, :decide(outcome, revision)) => scenes.decide(@quinn, id, outcome, revision)
  }
}

fn items<T: Json + Owned>(client: TestClient, path: Str) -> List<T> {
  json.decode<List<T>>(client.get(path).json_at("items"))
}

fn Company.expect_shipment(self, id: Int, shipment: Shipment) {
  expect items<Share>(@sam, "/legs?shipment_id={id}") == shipment.shares()
  expect json.decode<Timeline>(@sam.get("/shipments/{id}/timeline").body) == shipment.timeline()
  expect items<Decision>(@sam, "/shipments/{id}/decisions") == shipment.decisions
}

fn Company.expect_overview(self, model: Model) {
  expect items<Summary>(@sam, "/shipments") == model.summaries()
  expect items<ReportLine>(@sam, "/reports/budget-use") == model.report()
}

fn Company.expect_everything(self, model: Model) {
  @expect_overview(model)
  expect items<Summary>(@sam, "/shipments?needs_review=true")
    == model.summaries().filter(summary => summary.standing.needs_review)
  for i, shipment in model.shipments {
    @expect_shipment(i + 1, shipment)
    for index, leg in shipment.legs {
      expect items<Reading>(@sam, "/legs/{@leg(i + 1, index)}/readings") == leg.listed_readings()
    }
  }
}

// ## Any mix of steps
// Times are multiples of five minutes, and temperatures lie at the limits, so that ties are common.

fn pick<T: Copy>(edit rng: Rng, choices: [T]) -> T { choices[rng.below(choices.size)] }

// Most are from the leg's custodian and inside the leg, but some aren't.
fn draw_upload(edit rng: Rng, shipment: Shipment, custodians: [Int]) -> Change {
  index = rng.below(shipment.legs.size)
  leg = shipment.legs[index]
  ticks = ((leg.end else shipment.until() + 15) - leg.start) / 5 + 1
  var readings = List<(Int, F64)>()
  for _ in 0..=rng.below(3) {
    tick = if rng.below(20) == 0 { pick(edit rng, [-1, ticks]) } else { rng.below(ticks) }
    readings.push(
      (leg.start + 5 * tick, pick(edit rng, [-20.0, 1.99, 2.0, 5.0, 5.0, 5.0, 8.0, 8.01]))
    )
  }

  :upload(
    if rng.below(10) == 0 { pick(edit rng, custodians) } else { leg.custodian_id },
    index,
    readings,
  )
}

fn draw_step(edit rng: Rng, model: Model, custodians: [Int]) -> Step {
  count = model.shipments.size
  if count == 0 or rng.below(12 * count) == 0 {
    return :ship(pick(edit rng, [1, 1, 2]), pick(edit rng, custodians), pick(edit rng, [0, 5]))
  }

  id = 1 + rng.below(count)
  shipment = model.shipments[id - 1]
  minute = shipment.until() + pick(edit rng, [-5, 0, 0, 5, 5, 10, 20])
  match rng.below(16) {
    0..=6 => :change(id, draw_upload(edit rng, shipment, custodians))
    7..=9 => :change(id, :hand_over(pick(edit rng, custodians), minute))
    10 => :change(id, :deliver(minute))
    11..=13 => {
      outcome = if rng.below(2) == 0 { "released" } else { "rejected" }
      :change(id, :decide(outcome, shipment.revision + pick(edit rng, [-1, 0, 0, 0, 0, 1])))
    }
    14 => :change(id, :adopt_limits)
    else => :set_limits(shipment.product_id, pick(edit rng, [
      chilled,
      strict,
      Limits { ..shipment.limits, min_celsius: -20 },
      Limits { ..shipment.limits, max_celsius: 5 },
      Limits { ..shipment.limits, max_gap_seconds: 300 },
      Limits { ..shipment.limits, budget_seconds: 0 },
    ]))
  }
}

test "after any mix of steps, the server shows what the model does" (seed: u64) {
  set_time_limit(5m)
  with_company(company => {
    var model = company.new_model(), rng = random.new(seed)
    for _ in 0..40 {
      step = draw_step(edit rng, model, [company.carrier.id, company.warehouse.id])
      expect company.send(step).status() == model.apply(step)
      company.expect_overview(model)
      if step is :change(id, _) { company.expect_shipment(id, model.shipments[id - 1]) }
    }

    company.expect_everything(model)
  })
}

// ## Two steps at once

// In each pair, one changes what the other should do, or a figure that the other saves too.
fn races(carrier: Int, warehouse: Int, revision: Int) -> List<(Change, Change)> {
  hot_reading: Change = :upload(carrier, 0, [(5, 12)])
  release: Change = :decide("released", revision)
  [
    (hot_reading, :upload(warehouse, 1, [(25, 12)])),
    (hot_reading, :adopt_limits),
    (:upload(warehouse, 1, [(35, 12)]), :deliver(30)),
    (:hand_over(carrier, 30), :hand_over(warehouse, 40)),
    (:hand_over(carrier, 30), :deliver(40)),
    (:deliver(30), release),
    (:adopt_limits, release),
    (:decide("rejected", revision), release),
  ]
}

test "two changes at once end as if one had come first" {
  race = each(0..races(0, 0, 0).size)
  with_company(company => {
    (carrier, warehouse) = (company.carrier.id, company.warehouse.id)
    var model = company.new_model()
    set_up: List<Step> = [
      :ship(1, carrier, 0),
      :change(1, :upload(carrier, 0, [(0, 5), (15, 5)])),
      :change(1, :hand_over(warehouse, 20)),
      :set_limits(1, strict),
    ]
    for step in set_up { expect company.send(step).status() == model.apply(step) }

    (first, second) = races(carrier, warehouse, model.shipments[0].revision)[race]
    (a, b): (Step, Step) = (:change(1, first), :change(1, second))
    statuses = simulate(
      only: [],
      () => tasks.all(() => company.send(a).status(), () => company.send(b).status()),
    )

    var a_first = copy model, b_first = copy model
    fits_a_first = statuses == (a_first.apply(a), a_first.apply(b))
      and items<Summary>(company.sam, "/shipments") == a_first.summaries()
    if fits_a_first { return company.expect_everything(a_first) }

    expect (statuses.1, statuses.0) == (b_first.apply(b), b_first.apply(a))
    company.expect_everything(b_first)
  })
}
