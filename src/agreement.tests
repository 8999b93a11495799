// Takes the same steps on the real server and on the model, and compares all that they show.
import json { Json }
import keys
import random { Rng }
import tasks
import server/scenarios { Reply, TestClient }
import ./companies { Company }
import ./model {
  Assessment, Change, Correction, Decision, Fix, Limits, Model, Reading, Recorder, ReportLine, Room,
  Share, Shipment, Step, Summary, Timeline,
}
import ./requests { at, product_body, shipment_body }
import ./scenes { Account, test_keys, with_company, with_little_room }

with scenarios, Keys, keys.KeyChecks = test_keys()

const chilled = Limits {
  min_celsius: 2,
  max_celsius: 8,
  max_gap_seconds: 900,
  budget_seconds: 3600,
}

const strict = Limits { min_celsius: 2, max_celsius: 8, max_gap_seconds: 600, budget_seconds: 300 }

// Adds a second product to the company's, and returns the model of both.
fn Company.new_model(self, room: Room = Room {}) -> Model {
  expect @quinn.post("/products", product_body("Vaccine", json.encode(strict))).int_at("id") == 2
  Model { product_limits: [chilled, strict], room }
}

fn Company.custodian(self, id: Int) -> Account {
  if id == @carrier.id { @carrier } else { @warehouse }
}

fn Company.client(self, recorder: Recorder) -> TestClient {
  match recorder {
    :staff => @sam
    :quality => @quinn
    :admin => scenes.admin()
  }
}

fn Company.fields_of(self, id: Int, fix: Fix) -> Text {
  match fix {
    :move_start(index, minute) => requests.move_start(@leg(id, index), minute)
    :move_delivery(minute) => requests.move_delivery(minute)
    :undo_delivery => requests.undo_delivery()
    :insert_leg(custodian_id, minute) => requests.insert_leg(custodian_id, minute)
    :remove_leg(index) => requests.remove_leg(@leg(id, index))
    :change_custodian(index, custodian_id) =>
      requests.change_custodian(@leg(id, index), custodian_id)
    :void(index, readings) => requests.void(@leg(id, index), readings)
    :restore(index, readings) => requests.restore(@leg(id, index), readings)
  }
}

fn Company.send(self, step: Step) -> Reply {
  match step {
    :ship(product_id, custodian_id, minute) => {
      reference = "S-{@sam.get("/shipments").int_at("items.size")}"
      @sam.post("/shipments", shipment_body(reference, product_id, custodian_id, at(minute)))
    }
    :set_limits(id, limits) => @quinn.put("/products/{id}/limits", json.encode(limits))
    :change(id, :upload(by, index, readings)) => @custodian(by).upload(@leg(id, index), readings)
    :change(id, :hand_over(by, to, minute)) =>
      requests.hand_over(@client(by), id, @custodian(to), minute)
    :change(id, :deliver(by, minute)) => requests.deliver(@client(by), id, minute)
    :change(id, :adopt_limits) => @quinn.post("/shipments/{id}/adopt-limits", "")
    :change(id, :decide(outcome, revision, replaces)) =>
      requests.decide(@quinn, id, outcome, revision, replaces)
    :change(id, :correct(revision, fix)) =>
      requests.correct(@quinn, id, revision, @fields_of(id, fix))
  }
}

// Takes a step on both, and compares the replies.
fn Company.take_step(self, edit model: Model, step: Step) {
  before = copy model
  reply = @send(step)
  expect reply.status() == model.apply(step)
  if step is :change(id, :upload(_, index, _)) and reply.status() == 200 {
    (was, leg) = (before.shipments[id - 1].legs[index], model.shipments[id - 1].legs[index])
    expect reply.int_at("added") == leg.readings.size - was.readings.size
    expect reply.int_at("set_aside") == leg.set_aside().size - was.set_aside().size
  }
}

fn items<T: Json + Owned>(client: TestClient, path: Str) -> List<T> {
  json.decode<List<T>>(client.get(path).json_at("items"))
}

fn Company.shares(self, id: Int) -> List<Share> {
  items<Share>(@sam, "/legs?shipment_id={id}").sorted_by(share => share.started_at)
}

fn Company.expect_shipment(self, id: Int, shipment: Shipment) {
  expect items<Correction>(@sam, "/shipments/{id}/corrections") == shipment.corrections
  expect @shares(id) == shipment.shares()
  expect json.decode<Timeline>(@sam.get("/shipments/{id}/timeline").body) == shipment.timeline()
  expect items<Decision>(@sam, "/shipments/{id}/decisions") == shipment.decisions
  for index, leg in shipment.legs {
    path = "/legs/{@leg(id, index)}/timeline"
    expect json.decode<Timeline>(@sam.get(path).body)
      == shipment.leg_timeline(leg, is_for_staff: true)
    expect json.decode<Timeline>(@custodian(leg.custodian_id).client.get(path).body)
      == shipment.leg_timeline(leg, is_for_staff: false)
  }
}

fn Company.expect_overview(self, model: Model) {
  expect items<Summary>(@sam, "/shipments") == model.summaries()
  expect items<ReportLine>(@sam, "/reports/budget-use") == model.report()
}

fn Company.expect_everything(self, model: Model) {
  @expect_overview(model)
  expect items<Summary>(@sam, "/shipments?needs_review=true")
    == model.summaries().filter(summary => summary.standing.needs_review)
  for i, shipment in model.shipments {
    @expect_shipment(i + 1, shipment)
    for index, leg in shipment.legs {
      expect items<Reading>(@sam, "/legs/{@leg(i + 1, index)}/readings") == leg.listed_readings()
    }
  }
}

// ## Any mix of steps
// Times are multiples of five minutes, and temperatures lie at the limits, so that ties are common.

fn pick<T: Copy>(edit rng: Rng, choices: [T]) -> T { choices[rng.below(choices.size)] }

// Most are from the leg's custodian and inside the leg, but some aren't.
fn draw_upload(edit rng: Rng, shipment: Shipment, custodians: [Int]) -> Change {
  index = rng.below(shipment.legs.size)
  leg = shipment.legs[index]
  ticks = ((leg.end else shipment.until() + 15) - leg.start) / 5 + 1
  var readings = List<(Int, F64)>()
  for _ in 0..=rng.below(3) {
    tick = match rng.below(40) {
      0..=3 => -1 - rng.below(2)
      4..=9 => ticks + rng.below(3)
      else => rng.below(ticks)
    }

    readings.push(
      (leg.start + 5 * tick, pick(edit rng, [-20.0, 1.99, 2.0, 5.0, 5.0, 5.0, 8.0, 8.01]))
    )
  }

  :upload(
    if rng.below(10) == 0 { pick(edit rng, custodians) } else { leg.custodian_id },
    index,
    readings,
  )
}

fn draw_correction(edit rng: Rng, shipment: Shipment, custodians: [Int]) -> Change {
  index = rng.below(shipment.legs.size)
  leg = shipment.legs[index]
  minute = pick(edit rng, [leg.start, leg.end else shipment.until()]) + 5 * (rng.below(5) - 2)
  var readings = leg.readings.filter(_ => rng.below(3) > 0)
  if rng.below(10) == 0 { readings.push((minute, 5)) }

  fix: Fix = match rng.below(11) {
    0 | 1 => :move_start(index, minute)
    2 => :move_delivery(minute)
    3 => :undo_delivery
    4 | 5 => :insert_leg(pick(edit rng, custodians), minute)
    6 => :remove_leg(index)
    7 => :change_custodian(index, pick(edit rng, custodians))
    8 | 9 => :void(index, readings)
    else => :restore(index, readings)
  }

  :correct(shipment.revision + if rng.below(10) == 0 { pick(edit rng, [-1, 1]) } else { 0 }, fix)
}

fn draw_step(edit rng: Rng, model: Model, custodians: [Int]) -> Step {
  count = model.shipments.size
  if count == 0 or rng.below(12 * count) == 0 {
    return :ship(pick(edit rng, [1, 1, 2]), pick(edit rng, custodians), pick(edit rng, [0, 5]))
  }

  id = 1 + rng.below(count)
  shipment = model.shipments[id - 1]
  minute = shipment.until() + pick(edit rng, [-15, -10, -5, -5, 0, 0, 5, 5, 10, 20])
  recorder = pick(edit rng, Recorder.all)
  match rng.below(24) {
    0..=6 => :change(id, draw_upload(edit rng, shipment, custodians))
    7..=9 => :change(id, :hand_over(recorder, pick(edit rng, custodians), minute))
    10 => :change(id, :deliver(recorder, minute))
    11..=13 => {
      outcome = if rng.below(2) == 0 { "released" } else { "rejected" }
      revision = shipment.revision + pick(edit rng, [-1, 0, 0, 0, 0, 1])

      // Most name the latest decision. The rest name none, or any shipment's, or one that isn't
      // there.
      replaces: Int? = match rng.below(8) {
        0 => none
        1 => rng.below(4)
        else => shipment.decisions.last()?.id
      }

      :change(id, :decide(outcome, revision, replaces))
    }
    14 => :change(id, :adopt_limits)
    15..=22 => :change(id, draw_correction(edit rng, shipment, custodians))
    else => :set_limits(shipment.product_id, pick(edit rng, [
      chilled,
      strict,
      Limits { ..shipment.limits, min_celsius: -20 },
      Limits { ..shipment.limits, max_celsius: 5 },
      Limits { ..shipment.limits, max_gap_seconds: 300 },
      Limits { ..shipment.limits, budget_seconds: 0 },
    ]))
  }
}

fn Company.take_random_steps(self, edit model: Model, seed: u64, count: Int) {
  var rng = random.new(seed)
  for _ in 0..count {
    step = draw_step(edit rng, model, [@carrier.id, @warehouse.id])
    @take_step(edit model, step)
    @expect_overview(model)
    if step is :change(id, _) { @expect_shipment(id, model.shipments[id - 1]) }
  }

  @expect_everything(model)
}

test "after any mix of steps, the server shows what the model does" (seed: u64) {
  set_time_limit(5m)
  with_company(company => {
    var model = company.new_model()
    company.take_random_steps(edit model, seed, 60)
  })
}

test "it does so too when legs and shipments fill up" (seed: u64) {
  set_time_limit(5m)
  with_little_room(company => {
    (carrier, warehouse) = (company.carrier.id, company.warehouse.id)
    var model = company.new_model(Room { in_leg: 5, in_shipment: 7 })

    // This shipment is within budget and nearly full, so that a refusal has a verdict to change.
    set_up: List<Step> = [
      :ship(1, carrier, 0),
      :change(1, :upload(carrier, 0, [(0, 5), (10, 5), (20, 5), (30, 5)])),
      :change(1, :hand_over(:staff, warehouse, 20)),
      :change(1, :upload(warehouse, 1, [(30, 5)])),
      :change(1, :deliver(:staff, 40)),
    ]
    for step in set_up { company.take_step(edit model, step) }
    company.take_random_steps(edit model, seed, 30)
  })
}

// ## One journey, in any order
// This asks nothing of the model, so it doesn't share the model's idea of what may be refused.

// Returns what happened on a journey: each change of custody, and each leg's readings in a list of
// their own. A logger may start 10 minutes before its leg, and run on for 20 minutes after it.
fn draw_journey(edit rng: Rng, custodians: [Int]) -> (List<Change>, List<List<Change>>) {
  var custody = List<Change>(), uploads = List<List<Change>>(), start = 0
  last = rng.below(3)
  for index in 0..=last {
    end = start + 5 * (1 + rng.below(4))
    uploads.push(List.filled_by(1 + rng.below(4), _ => {
      minute = start - 10 + 5 * rng.below((end - start) / 5 + 7)
      :upload(custodians[index % 2], index, [(minute, pick(edit rng, [5.0, 5.0, 30.0]))])
    }))

    if index < last {
      custody.push(:hand_over(:quality, custodians[(index + 1) % 2], end))
    } else if rng.below(4) > 0 {
      custody.push(:deliver(:quality, end))
    }

    start = end
  }

  (custody, uploads)
}

// Custody is recorded in order, and a leg has to exist before its readings are sent.
fn draw_order(edit rng: Rng, custody: [Change], uploads: [List<Change>]) -> List<Change> {
  var order = List<Change>(), unsent = List<Change>()
  for index, readings in uploads {
    unsent.extend(readings)
    rng.shuffle(edit unsent)
    order.append(unsent.split_off(rng.below(unsent.size + 1)))
    if custody.get(index) is some(change) { order.push(change) }
  }

  order + unsent
}

// Records a new shipment's journey, none of which may be refused, and returns its id.
fn Company.record(self, reference: Str, changes: [Change]) -> Int {
  id = @ship(reference)
  for change in changes { expect @send(:change(id, change)).status() is 200 | 201 }
  id
}

data Figures { assessment: Assessment, assessed_until: Text, shares: List<Share>, timeline: Text }

fn Company.figures(self, id: Int) -> Figures {
  shipment = @shipment(id)
  Figures {
    assessment: json.decode_strict<Assessment>(shipment.json_at("assessment")),
    assessed_until: shipment.text_at("assessed_until"),
    shares: @shares(id),
    timeline: @sam.get("/shipments/{id}/timeline").body,
  }
}

test "a journey has the same figures, whether custody or readings are recorded first" (seed: u64) {
  set_time_limit(5m)
  with_company(company => {
    var rng = random.new(seed)
    (custody, uploads) = draw_journey(edit rng, [company.carrier.id, company.warehouse.id])
    mixed = company.record("mixed", draw_order(edit rng, custody, uploads))
    custody_first = company.record("custody first", custody + uploads.flat_map(leg => leg))
    expect company.figures(mixed) == company.figures(custody_first)
  })
}

// ## A corrected journey, and one that needed no correcting
// The second is recorded from what the server lists of the first, and the model only picks the
// steps.

fn minute_of(time: Moment) -> Int { (time - requests.moment(0)).seconds() / 60 }

// Records the same custody for product 2, and sends the readings that aren't voided.
fn Company.record_afresh(self, id: Int) -> Int {
  legs = @shares(id)
  twin = @send(:ship(2, legs[0].custodian_id, minute_of(legs[0].started_at))).int_at("id")
  for index, leg in legs {
    if leg.ended_at.map(end => minute_of(end)) is some(end) {
      change: Change = match legs.get(index + 1) {
        some(next) => :hand_over(:staff, next.custodian_id, end)
        none => :deliver(:staff, end)
      }

      expect @send(:change(twin, change)).status() is 200 | 201
    }
  }

  for index, leg in legs {
    kept = items<Reading>(@sam, "/legs/{@leg(id, index)}/readings").filter(one => not one.voided)
    readings = kept.map(one => (minute_of(one.at), one.celsius))
    expect @send(:change(twin, :upload(leg.custodian_id, index, readings))).status() == 200
  }

  twin
}

// It leaves out which product it is, so that two can be compared.
fn Company.report_on(self, product_id: Int) -> List<ReportLine> {
  report = items<ReportLine>(@sam, "/reports/budget-use?product_id={product_id}")
  report.map(line => ReportLine { ..line, product_id: 0 })
}

test "a corrected journey has the figures of one that was recorded that way at first" (seed: u64) {
  set_time_limit(5m)
  with_company(company => {
    var rng = random.new(seed), model = company.new_model()
    custodians = [company.carrier.id, company.warehouse.id]
    (custody, uploads) = draw_journey(edit rng, custodians)
    company.take_step(edit model, :set_limits(2, chilled))
    company.take_step(edit model, :ship(1, custodians[0], 0))
    for change in custody + uploads.flat_map(leg => leg.filter(_ => rng.below(2) == 0)) {
      company.take_step(edit model, :change(1, change))
    }

    for _ in 0..15 {
      correction = draw_correction(edit rng, model.shipments[0], custodians)
      company.take_step(edit model, :change(1, correction))
    }

    company.expect_everything(model)
    var expected = company.figures(1)
    expected.assessment.corrections = 0
    expect company.figures(company.record_afresh(1)) == expected
    expect company.report_on(2) == company.report_on(1)
  })
}

// ## Two steps at once

// In each pair, one changes what the other should do, or a figure that the other saves too.
fn races(carrier: Int, warehouse: Int, revision: Int) -> List<(Change, Change)> {
  hot_reading: Change = :upload(carrier, 0, [(5, 12)])
  release: Change = :decide("released", revision, none)
  [
    (hot_reading, :upload(warehouse, 1, [(25, 12)])),
    (hot_reading, :adopt_limits),
    (:upload(warehouse, 1, [(35, 12)]), :deliver(:staff, 30)),
    (:upload(warehouse, 1, [(35, 12)]), :hand_over(:quality, carrier, 30)),
    (:hand_over(:staff, carrier, 30), :hand_over(:staff, warehouse, 40)),
    (:hand_over(:staff, carrier, 30), :deliver(:staff, 40)),
    (:deliver(:staff, 30), release),
    (:adopt_limits, release),
    (:decide("rejected", revision, none), release),
    (:correct(revision, :void(0, [(15, 5)])), release),
    (:correct(revision, :void(0, [(15, 5)])), :upload(carrier, 0, [(10, 5), (15, 5)])),
    (:correct(revision, :move_start(1, 10)), :upload(warehouse, 1, [(15, 5)])),
    (:correct(revision, :insert_leg(carrier, 30)), :deliver(:staff, 40)),
  ]
}

test "two changes at once end as if one had come first" {
  race = each(0..races(0, 0, 0).size)
  with_company(company => {
    (carrier, warehouse) = (company.carrier.id, company.warehouse.id)
    var model = company.new_model()
    set_up: List<Step> = [
      :ship(1, carrier, 0),
      :change(1, :upload(carrier, 0, [(0, 5), (15, 5)])),
      :change(1, :hand_over(:staff, warehouse, 20)),
      :set_limits(1, strict),
    ]
    for step in set_up { company.take_step(edit model, step) }

    (first, second) = races(carrier, warehouse, model.shipments[0].revision)[race]
    (a, b): (Step, Step) = (:change(1, first), :change(1, second))
    statuses = simulate(
      only: [],
      () => tasks.all(() => company.send(a).status(), () => company.send(b).status()),
    )

    var a_first = copy model, b_first = copy model
    fits_a_first = statuses == (a_first.apply(a), a_first.apply(b))
      and items<Summary>(company.sam, "/shipments") == a_first.summaries()
    if fits_a_first { return company.expect_everything(a_first) }

    expect (statuses.1, statuses.0) == (b_first.apply(b), b_first.apply(a))
    company.expect_everything(b_first)
  })
}
