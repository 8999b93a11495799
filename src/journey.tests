// Quality staff correct a shipment's legs.
import keys
import server/scenarios
import ./scenes { Company, enroll, minutes, shown, test_keys, with_company }

with scenarios, Keys, keys.KeyChecks = test_keys()

// Returns what a custodian is shown of their first leg's totals.
fn share_of(custodian: scenes.Account) -> List<F64> {
  minutes(custodian.client.get("/legs"), "items.0.totals")
}

test "moving a start changes which readings are set aside, in both directions" {
  with_company(company => {
    company.set_budget(10)
    (id, carrier, warehouse) = (company.ship(), company.carrier, company.warehouse)
    (first, second) = (company.leg(id), company.hand_over(id, warehouse, 20).int_at("id"))
    _ = company.deliver(id, 40)
    _ = carrier.upload(first, [(0, 5), (10, 5), (20, 5)])
    expect warehouse.upload(second, [(15, 30), (10, 5), (20, 5), (30, 5), (40, 5)]).body
      == `{"added":5,"repeated":0,"set_aside":2}`
    expect minutes(company.shipment(id)) == [40, 0, 0] and company.out_of_range(id) == (0, 1)

    expect company.refusal(id, scenes.move_start(second, 0)) == "out_of_order"
    expect company.refusal(id, scenes.move_start(second, 40)) == "out_of_order"
    expect company.refusal(id, scenes.move_start(second, 20)) == "nothing_to_correct"

    moved = company.correct(id, scenes.move_start(second, 10))
    expect moved.int_at("leg_id") == second and moved.text_at("at") == shown(10)
    expect company.outcome(id) == ("within_budget", [30, 10, 0])
    expect share_of(carrier) == [10, 0, 0] and share_of(warehouse) == [20, 10, 0]
    expect company.flags(first, "set_aside") == [false, false, true]

    expect company.correct(id, scenes.move_start(first, 5)).status() == 201
    expect company.flags(first, "set_aside") == [true, false, true]
    expect minutes(company.shipment(id)) == [25, 10, 0]
  })
}

// Returns a released shipment whose carrier is blamed for the silence from minute 10 to 30.
fn Company.with_missed_handover(self) -> Int {
  (id, second_carrier) = (@ship(), enroll("Night Owl", "custodian"))
  last = @hand_over(id, second_carrier, 30).int_at("id")
  _ = @deliver(id, 40)
  _ = @carrier.upload(@leg(id), [(0, 5), (10, 5)])
  _ = second_carrier.upload(last, [(30, 5), (40, 5)])
  expect minutes(@shipment(id)) == [20, 0, 20] and share_of(@carrier) == [10, 0, 20]
  expect scenes.decide(@quinn, id, "released", @revision(id)).status() == 201
  id
}

test "a missed handover moves the blame, and marks a release though it moves no total" {
  with_company(company => {
    (id, warehouse) = (company.with_missed_handover(), company.warehouse)
    revision = company.revision(id)
    inserted = company.correct(id, scenes.insert_leg(warehouse.id, 10))
    expect inserted.int_at("custodian_id") == warehouse.id and inserted.text_at("at") == shown(10)
    expect minutes(company.shipment(id)) == [20, 0, 20]
    expect company.revision(id) == revision + 1 and company.needs_review(id)

    legs = warehouse.client.get("/legs")
    expect legs.int_at("items.0.id") == inserted.int_at("leg_id")
    expect legs.text_at("items.0.started_at") == shown(10)
    expect legs.text_at("items.0.ended_at") == shown(30)
    report = company.sam.get("/reports/budget-use")
    expect report.int_at("items.0.custodian_id") == warehouse.id
    expect [0, 1, 2].map(i => report.int_at("items.{i}.unknown_seconds")) == [1200, 0, 0]

    _ = warehouse.upload(inserted.int_at("leg_id"), [(20, 5)])
    expect minutes(company.shipment(id)) == [40, 0, 0]
    for minute in [-5, 0, 10, 40, 45] {
      expect company.refusal(id, scenes.insert_leg(warehouse.id, minute)) == "out_of_order"
    }
  })
}

test "in transit, a leg can be inserted after the latest news, and is then the open one" {
  with_company(company => {
    id = company.ship()
    leg = company.correct(id, scenes.insert_leg(company.warehouse.id, 10)).int_at("leg_id")
    expect minutes(company.shipment(id)) == [0, 0, 10]
    expect company.deliver(id, 20).int_at("id") == leg
  })
}

test "a correction needs one of the shipment's own legs, a custodian and a time in the past" {
  with_company(company => {
    (id, other) = (company.delivered([]), company.ship("S-2"))
    before = company.everything(id)
    for (field, fields) in [
      ("leg_id", scenes.move_start(company.leg(other), 5)),
      ("leg_id", scenes.move_start(99, 5)),
      ("at", scenes.move_start(company.leg(id), 99_999)),
      ("at", scenes.insert_leg(company.warehouse.id, 99_999)),
      ("custodian_id", scenes.insert_leg(2, 5)),
      ("custodian_id", scenes.insert_leg(99, 5)),
    ] {
      for revision in [0, 1] {
        reply = scenes.correct(company.quinn, id, revision, fields)
        expect reply.status() == 400 and reply.text_at("field") == field
      }
    }

    expect company.everything(id) == before
  })
}
