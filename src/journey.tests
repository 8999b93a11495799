// Quality staff correct a shipment's legs.
import keys
import tasks
import server/scenarios { Reply }
import server/test_db
import ./companies { Company }
import ./replies { minutes, refused_field, shown }
import ./requests
import ./scenes { enroll, test_keys, with_company }

with scenarios, Keys, keys.KeyChecks = test_keys()

// Returns what a custodian is shown of their first leg's totals.
fn share_of(custodian: scenes.Account) -> List<F64> {
  minutes(custodian.client.get("/legs"), "items.0.totals")
}

// Returns when each leg in a list starts.
fn starts(reply: Reply, list: Str) -> List<Text> {
  List.filled_by(reply.int_at("{list}.size"), i => reply.text_at("{list}.{i}.started_at"))
}

test "moving a start changes which readings are set aside, in both directions" {
  with_company(company => {
    company.set_budget(10)
    (id, carrier, warehouse) = (company.ship(), company.carrier, company.warehouse)
    (first, second) = (company.leg(id), company.hand_over(id, warehouse, 20).int_at("id"))
    _ = company.deliver(id, 40)
    _ = carrier.upload(first, [(0, 5), (10, 5), (20, 5)])
    expect warehouse.upload(second, [(15, 30), (10, 5), (20, 5), (30, 5), (40, 5)]).body
      == `{"added":5,"repeated":0,"set_aside":2}`
    expect minutes(company.shipment(id)) == [40, 0, 0] and company.out_of_range(id) == (0, 1)

    expect company.refusal(id, requests.move_start(second, 0)) == "out_of_order"
    expect company.refusal(id, requests.move_start(second, 40)) == "out_of_order"
    expect company.refusal(id, requests.move_start(second, 20)) == "nothing_to_correct"

    moved = company.correct(id, requests.move_start(second, 10))
    expect moved.int_at("leg_id") == second and moved.text_at("at") == shown(10)
    expect company.verdict_and_minutes(id) == ("within_budget", [30, 10, 0])
    expect share_of(carrier) == [10, 0, 0] and share_of(warehouse) == [20, 10, 0]
    expect company.flags(first, "set_aside") == [false, false, true]

    expect company.correct(id, requests.move_start(first, 5)).status() == 201
    expect company.flags(first, "set_aside") == [true, false, true]
    expect minutes(company.shipment(id)) == [25, 10, 0]
  })
}

// Returns a released shipment whose carrier is blamed for the silence from minute 10 to 30.
fn Company.with_missed_handover(self) -> Int {
  (id, second_carrier) = (@ship(), enroll("Night Owl", "custodian"))
  last = @hand_over(id, second_carrier, 30).int_at("id")
  _ = @deliver(id, 40)
  _ = @carrier.upload(@leg(id), [(0, 5), (10, 5)])
  _ = second_carrier.upload(last, [(30, 5), (40, 5)])
  expect minutes(@shipment(id)) == [20, 0, 20] and share_of(@carrier) == [10, 0, 20]
  @release(id)
  id
}

fn Company.expect_leg_is_kept(self, id: Int, leg: Int) {
  for fields in [
    requests.remove_leg(leg),
    requests.change_custodian(leg, @carrier.id),
    requests.change_custodian(leg, @warehouse.id),
  ] {
    expect @refusal(id, fields) == "leg_has_readings"
  }
}

test "a missed handover moves the blame, and marks a release though it moves no total" {
  with_company(company => {
    (id, warehouse) = (company.with_missed_handover(), company.warehouse)
    revision = company.revision(id)
    inserted = company.correct(id, requests.insert_leg(warehouse.id, 10))
    expect inserted.int_at("custodian_id") == warehouse.id and inserted.text_at("at") == shown(10)
    expect minutes(company.shipment(id)) == [20, 0, 20]
    expect company.revision(id) == revision + 1 and company.needs_review(id)

    legs = warehouse.client.get("/legs")
    expect legs.int_at("items.0.id") == inserted.int_at("leg_id")
    expect legs.text_at("items.0.started_at") == shown(10)
    expect legs.text_at("items.0.ended_at") == shown(30)
    report = company.sam.get("/reports/budget-use")
    expect report.int_at("items.0.custodian_id") == warehouse.id
    expect [0, 1, 2].map(i => report.int_at("items.{i}.unknown_seconds")) == [1200, 0, 0]

    _ = warehouse.upload(inserted.int_at("leg_id"), [(20, 5)])
    expect minutes(company.shipment(id)) == [40, 0, 0]
    for minute in [-5, 0, 10, 40, 45] {
      expect company.refusal(id, requests.insert_leg(warehouse.id, minute)) == "out_of_order"
    }

    leg = inserted.int_at("leg_id")
    company.expect_leg_is_kept(id, leg)
    expect company.correct(id, requests.void(leg, [(20, 5)])).status() == 201
    company.expect_leg_is_kept(id, leg)
  })
}

test "in transit, a leg can be inserted after the latest news, and is then the open one" {
  with_company(company => {
    id = company.ship()
    leg = company.correct(id, requests.insert_leg(company.warehouse.id, 10)).int_at("leg_id")
    expect minutes(company.shipment(id)) == [0, 0, 10]
    expect company.deliver(id, 20).int_at("id") == leg
  })
}

test "legs are listed in order of id, but a correction's record has them in order of time" {
  with_company(company => {
    id = company.ship()
    _ = company.hand_over(id, company.warehouse, 20)
    expect company.correct(id, requests.insert_leg(company.carrier.id, 10)).status() == 201
    expect starts(company.sam.get("/legs"), "items") == [shown(0), shown(20), shown(10)]

    next = company.correct(id, requests.move_start(company.leg(id), -5))
    expect starts(next, "legs_before") == [shown(0), shown(10), shown(20)]
  })
}

test "a correction can be saved on a handover that its author didn't see, if that moved no figure" {
  with_company(company => {
    id = company.ship()
    first = company.leg(id)
    _ = company.carrier.upload(first, [(0, 5), (10, 5)])
    expect company.revision(id) == 1
    expect company.hand_over(id, company.warehouse, 10).status() == 201
    expect company.revision(id) == 1

    moved = requests.correct(company.quinn, id, 1, requests.move_start(first, 5))
    expect moved.status() == 201 and moved.int_at("legs_before.size") == 2
    expect company.revision(id) == 2
  })
}

test "a correction needs one of the shipment's own legs, a custodian and a time in the past" {
  with_company(company => {
    (id, other) = (company.delivered([]), company.ship("S-2"))
    before = company.everything(id)
    for (field, fields) in [
      ("leg_id", requests.move_start(company.leg(other), 5)),
      ("leg_id", requests.move_start(99, 5)),
      ("leg_id", requests.remove_leg(company.leg(other))),
      ("leg_id", requests.change_custodian(company.leg(other), company.warehouse.id)),
      ("custodian_id", requests.change_custodian(company.leg(id), 2)),
      ("at", requests.move_start(company.leg(id), 99_999)),
      ("at", requests.insert_leg(company.warehouse.id, 99_999)),
      ("custodian_id", requests.insert_leg(2, 5)),
      ("custodian_id", requests.insert_leg(99, 5)),
    ] {
      for revision in [0, 1] {
        expect refused_field(requests.correct(company.quinn, id, revision, fields)) == field
      }
    }

    expect company.everything(id) == before
  })
}

test "a leg with no readings can be given to another custodian, or removed" {
  with_company(company => {
    (id, courier) = (company.ship(), enroll("Swift Bike", "custodian"))
    first = company.leg(id)
    _ = company.carrier.upload(first, [(0, 5), (10, 5), (20, 5)])
    second = company.hand_over(id, company.warehouse, 10).int_at("id")
    _ = company.deliver(id, 20)
    expect company.refusal(id, requests.change_custodian(second, company.warehouse.id))
      == "nothing_to_correct"

    expect company.correct(id, requests.change_custodian(second, courier.id)).status() == 201
    expect company.warehouse.client.get("/legs/{second}/readings").status() == 404
    expect courier.client.get("/legs").int_at("items.0.id") == second

    expect company.correct(id, requests.remove_leg(second)).status() == 201
    expect courier.client.get("/legs/{second}/readings").status() == 404
    expect company.carrier.client.get("/legs").text_at("items.0.ended_at") == shown(20)
    expect share_of(company.carrier) == [20, 0, 0]
    expect company.flags(first, "set_aside") == [false, false, false]
    expect company.refusal(id, requests.remove_leg(first)) == "first_leg"

    listed = company.sam.get("/shipments/{id}/corrections")
    expect listed.int_at("items.size") == 2 and listed.int_at("items.1.leg_id") == second
    expect listed.int_at("items.1.legs_before.1.id") == second
    expect listed.int_at("items.1.legs_before.1.custodian_id") == courier.id
    expect company.carrier.client.get("/shipments/{id}/corrections").status() == 403
  })
}

test "a leg keeps its custodian even if its only reading is set aside" {
  with_company(company => {
    id = company.ship()
    leg = company.hand_over(id, company.warehouse, 10).int_at("id")
    expect company.warehouse.upload(leg, [(5, 5)]).int_at("set_aside") == 1
    company.expect_leg_is_kept(id, leg)
  })
}

test "a removed leg is a stale revision to someone who saw it, and a bad field to anyone else" {
  with_company(company => {
    id = company.ship()
    removal = requests.remove_leg(company.hand_over(id, company.warehouse, 10).int_at("id"))
    seen = company.revision(id)
    expect company.correct(id, removal).status() == 201
    expect requests.correct(company.quinn, id, seen, removal).text_at("code") == "stale_revision"
    expect company.correct(id, removal).text_at("field") == "leg_id"
  })
}

test "if a first upload races the loss of its leg, it gets 404 or the correction is refused" {
  // The reading at minute 5 is set aside, so it doesn't raise the revision.
  (is_removal, minute) = (each(false, true), each(5, 15))
  with_company(company => {
    id = company.ship()
    leg = company.hand_over(id, company.warehouse, 10).int_at("id")
    seen = company.revision(id)
    fields = if is_removal {
      requests.remove_leg(leg)
    } else {
      requests.change_custodian(leg, company.carrier.id)
    }

    statuses = simulate(
      only: [],
      () => tasks.all(
        () => requests.correct(company.quinn, id, seen, fields).status(),
        () => company.warehouse.upload(leg, [(minute, 5)]).status(),
      ),
    )
    holders = test_db.rows("select custodian_id from reading join leg on leg.id = leg_id")
    expect (statuses == (201, 404) and holders.is_empty())
      or (statuses == (409, 200) and holders == [["{company.warehouse.id}"]])
  })
}
