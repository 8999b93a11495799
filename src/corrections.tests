// Who may correct, what's refused, and what stays on record.
import keys
import tasks
import server/scenarios { kill, start }
import ./replies { minutes, refused_field, shown }
import ./requests { at }
import ./scenes { admin, test_keys, with_company }

with scenarios, Keys, keys.KeyChecks = test_keys()

test "moving a delivery brings back the hot readings that it hid, and it can be undone" {
  with_company(company => {
    company.set_budget(10)
    id = company.ship()
    _ = company.deliver(id, 10)
    _ = company.carrier.upload(company.leg(id), [(0, 5), (10, 5), (20, 30), (30, 30)])
    expect company.verdict_and_minutes(id) == ("within_budget", [10, 0, 0])
    company.release(id)

    moved = company.correct(id, requests.move_delivery(30))
    expect moved.status() == 201 and moved.text_at("legs_before.0.ended_at") == shown(10)
    expect company.verdict_and_minutes(id) == ("over_budget", [10, 20, 0])
    expect company.out_of_range(id) == (2, 0) and company.needs_review(id)
    expect company.refusal(id, requests.move_delivery(0)) == "out_of_order"
    expect company.refusal(id, requests.move_delivery(30)) == "nothing_to_correct"

    expect company.correct(id, requests.undo_delivery()).status() == 201
    shipment = company.shipment(id)
    expect minutes(shipment) == [10, 20, 0] and shipment.json_at("delivered_at") == "null"
    expect shipment.text_at("assessed_until") == shown(30)
    expect company.refusal(id, requests.undo_delivery()) == "not_delivered"
    expect company.refusal(id, requests.move_delivery(0)) == "not_delivered"
    expect company.hand_over(id, company.warehouse, 30).status() == 201
  })
}

test "a shipment that's within budget is incomplete once its delivery is undone" {
  with_company(company => {
    id = company.delivered([(15, 5), (30, 5), (45, 5), (60, 5)])
    expect company.verdict_and_minutes(id) == ("within_budget", [60, 0, 0])
    expect company.correct(id, requests.undo_delivery()).status() == 201
    expect company.verdict_and_minutes(id) == ("incomplete", [60, 0, 0])
  })
}

test "only quality staff correct, and only staff read the record" {
  with_company(company => {
    id = company.delivered([])
    for other in [company.sam, admin(), company.carrier.client] {
      expect requests.correct(other, id, company.revision(id), requests.undo_delivery()).status()
        == 403
    }

    expect company.correct(id, requests.undo_delivery()).status() == 201
    expect company.sam.get("/shipments/{id}/corrections").int_at("items.size") == 1
    expect company.carrier.client.get("/shipments/{id}/corrections").status() == 403
    expect company.sam.get("/shipments/99/corrections").status() == 404
    expect requests.correct(company.quinn, 99, 0, requests.undo_delivery()).status() == 404
  })
}

test "the record lists each correction as it was made, oldest first, and outlasts a restart" {
  with_company(company => {
    (id, other) = (company.delivered([]), company.delivered([], "S-2"))
    quinn = company.quinn.with_header("idempotency-key", "k")
    body =
      `{"revision":1,"reason":"Late","kind":"move_delivery","at":"2027-02-01T02:10:00.9+01:00"}`
    _ = simulate(only: [:lost_reply], () => quinn.post("/shipments/{id}/corrections", body))
    first = quinn.post("/shipments/{id}/corrections", body)
    expect first.body.replace(first.text_at("corrected_at"), "NOW")
      == "\{\"id\":{first.int_at("id")},"  // A try that was rolled back uses up an id.
        + `"kind":"move_delivery","at":"2027-02-01T01:10:00Z","reason":"Late",`
        + `"corrected_by":2,"corrected_at":"NOW","revision":1,"legs_before":[{"id":1,`
        + `"custodian_id":4,"started_at":"2027-02-01T00:00:00Z","ended_at":"2027-02-01T01:00:00Z"}]}`
    expect first.text_at("corrected_at").starts_with("2027-03-01T09:")

    _ = company.correct(other, requests.undo_delivery())
    second = company.correct(id, requests.undo_delivery())
    kill()
    start([])
    path = "/shipments/{id}/corrections"
    expect company.sam.get(path).json_at("items") == "[{first.body},{second.body}]"
    next = company.sam.get("{path}?limit=1").text_at("next")
    expect company.sam.get("{path}?after={next}").json_at("items") == "[{second.body}]"
    expect company.shipment(id).int_at("assessment.corrections") == 2
  })
}

test "a bad request gets 400, even at a stale revision, and changes nothing" {
  with_company(company => {
    id = company.delivered([])
    (path, before) = ("/shipments/{id}/corrections", company.everything(id))
    for fields in [
      `"kind":"undo_delivery","revision":0`,
      `"kind":"undo_delivery","reason":"x"`,
      `"kind":"undo_delivery","revision":0,"reason":""`,
      `"kind":"undo_delivery","revision":0,"reason":"` + "é".repeat(4001) + `"`,
      `"kind":"undo_delivery","revision":1,"reason":"\u0000"`,
      `"revision":0,"reason":"x"`,
    ] {
      expect company.quinn.post(path, "\{{fields}}").status() == 400
    }

    for fields in [
      `"kind":"forget"`,
      `"kind":"move_delivery"`,
      `"kind":"undo_delivery","at":null`,
      "{requests.undo_delivery()},\"at\":\"{at(5)}\"",
      "{requests.move_delivery(5)},\"leg_id\":1",
      requests.move_delivery(99_999),
    ] {
      expect requests.correct(company.quinn, id, 0, fields).status() == 400
    }

    expect company.everything(id) == before
    longest = `{"kind":"undo_delivery","revision":1,"reason":"` + "é".repeat(4000) + `"}`
    expect company.quinn.post(path, longest).status() == 201
  })
}

test "of two bad fields, a time is named first, then a custodian, then a leg, then a reading" {
  with_company(company => {
    (id, staff) = (company.ship(), scenes.enroll("Lee", "staff"))
    _ = company.deliver(id, 10)
    for (field, fields) in [
      ("at", requests.move_start(99, 99_999)),
      ("at", requests.insert_leg(staff.id, 99_999)),
      ("custodian_id", requests.change_custodian(99, staff.id)),
      ("leg_id", requests.void(99, [(99_999, 5)])),
    ] {
      expect refused_field(company.correct(id, fields)) == field
    }

    // A handover looks at its custodian after its 409s, but a correction does so before them.
    handover = company.hand_over(id, staff, 20)
    expect handover.status() == 409 and handover.text_at("code") == "already_delivered"
    expect refused_field(company.correct(id, requests.insert_leg(staff.id, 20))) == "custodian_id"
  })
}

test "of two corrections at one revision, one is saved, and nobody decides on that revision" {
  with_company(company => {
    id = company.delivered([])
    seen = company.revision(id)
    replies = simulate(only: [], () => {
      tasks.map_index(
        2,
        i => requests.correct(company.quinn, id, seen, requests.move_delivery(10 + i)),
      )
    })

    codes =
      replies.map(reply => if reply.status() == 201 { "saved" } else { reply.text_at("code") })
    expect codes.sorted() == ["saved", "stale_revision"]
    expect company.revision(id) == seen + 1
    expect requests.decide(company.quinn, id, "released", seen).text_at("code") == "stale_revision"
  })
}
