import keys
import server/scenarios
import ./replies { listed_flags, minutes, refused_field, shown }
import ./requests
import ./scenes { admin, test_keys, with_company, with_little_room }

with scenarios, Keys, keys.KeyChecks = test_keys()

const fahrenheit: List<(Int, F64)> = [(0, 41), (10, 41), (20, 41)]

test "a file that was sent in Fahrenheit can be voided, and stays voided if it's sent again" {
  with_company(company => {
    company.set_budget(10)
    (id, carrier) = (company.ship(), company.carrier)
    leg = company.deliver(id, 20).int_at("id")
    _ = carrier.upload(leg, fahrenheit)
    _ = carrier.upload(leg, [(0, 5), (10, 5), (20, 5)])
    expect company.verdict_and_minutes(id) == ("over_budget", [0, 20, 0])
    seen = company.revision(id)
    expect requests.decide(company.quinn, id, "rejected", seen).status() == 201
    for other in [company.sam, admin(), carrier.client] {
      expect requests.correct(other, id, seen, requests.void(leg, fahrenheit)).status() == 403
    }

    voided = company.correct(id, requests.void(leg, fahrenheit))
    expect voided.status() == 201 and voided.int_at("count") == 3
    expect voided.int_at("leg_id") == leg and not voided.contains(`"readings"`)
    expect company.verdict_and_minutes(id) == ("within_budget", [20, 0, 0])
    expect company.out_of_range(id) == (0, 0) and company.needs_review(id)
    expect company.shipment(id).int_at("assessment.corrections") == 1
    expect company.sam.get("/shipments/{id}/decisions").int_at("items.0.assessment.corrections")
      == 0
    expect company.flags(leg, "voided") == [false, true, false, true, false, true]

    before = company.everything(id)
    expect carrier.upload(leg, fahrenheit).body == `{"added":0,"repeated":3,"set_aside":0}`
    expect company.everything(id) == before

    expect company.correct(id, requests.restore(leg, [(10, 41), (10, 5)])).int_at("count") == 1
    expect minutes(company.shipment(id)) == [0, 20, 0] and company.out_of_range(id) == (1, 0)
    expect company.sam.get("/corrections/{voided.int_at("id")}/readings").json_at("items")
      == "[{[0, 10, 20].map(minute => "\{\"at\":\"{shown(minute)}\",\"celsius\":41.00}").join(",")}]"
  })
}

test "voiding can leave unknown time, and is refused whole if the leg lacks a reading" {
  with_company(company => {
    id = company.ship()
    leg = company.deliver(id, 20).int_at("id")
    _ = company.carrier.upload(leg, [(0, 5), (10, 30), (20, 5), (25, 22)])
    hot = requests.void(leg, [(10, 30), (25, 22)])
    expect company.correct(id, hot).status() == 201
    expect company.verdict_and_minutes(id) == ("incomplete", [0, 0, 20])
      and company.out_of_range(id) == (0, 0)
    expect company.flags(leg, "voided") == [false, true, false, true]
    expect company.flags(leg, "set_aside") == [false, false, false, true]
    for fields in [hot, requests.void(leg, []), requests.restore(leg, [(0, 5)])] {
      expect company.refusal(id, fields) == "nothing_to_correct"
    }

    (other_leg, before) = (company.leg(company.delivered([(20, 6)], "S-2")), company.everything(id))
    for (field, fields) in [
      ("readings[1]", requests.void(leg, [(0, 5), (20, 6)])),
      ("readings[1]", requests.restore(leg, [(10, 30), (20, 6)])),
      ("readings[0].at", requests.void(leg, [(99_999, 5)])),
      ("leg_id", requests.void(other_leg, [(20, 6)])),
    ] {
      expect refused_field(company.correct(id, fields)) == field
    }

    expect company.everything(id) == before
  })
}

test "staff page through a correction's readings, each once and in order" {
  with_company(company => {
    id = company.delivered([(10, 9), (10, -3), (5, 20), (15, 5)])
    leg = company.leg(id)
    voided = company.correct(id, requests.void(leg, [(10, 9), (10, -3), (10, 9), (5, 20)]))
    expect voided.int_at("count") == 3

    path = "/corrections/{voided.int_at("id")}/readings"
    first = company.sam.get("{path}?limit=2")
    second = company.sam.get("{path}?after={first.text_at("next")}")
    expect [0, 1].map(i => first.text_at("items.{i}.celsius")) == ["20.00", "-3.00"]
    expect second.int_at("items.size") == 1 and second.text_at("items.0.celsius") == "9.00"
    expect company.carrier.client.get(path).status() == 403

    // The custodian sees which are voided, on any page.
    next = company.carrier.client.get("/legs/{leg}/readings?limit=2").text_at("next")
    later = company.carrier.client.get("/legs/{leg}/readings?after={next}")
    expect listed_flags(later, "voided") == [true, false]

    undone = company.correct(id, requests.undo_delivery()).int_at("id")
    expect company.sam.get("/corrections/{undone}/readings").json_at("items") == "[]"
    expect company.sam.get("/corrections/99/readings").status() == 404
  })
}

test "voided readings still take up room, and voiding doesn't clear a refusal" {
  with_little_room(company => {
    id = company.delivered([(5, 41), (15, 5), (30, 5), (45, 5), (60, 5)])
    leg = company.leg(id)
    expect company.carrier.upload(leg, [(5, 5)]).text_at("code") == "too_many_readings"
    expect company.correct(id, requests.void(leg, [(5, 41)])).status() == 201
    expect company.verdict_and_minutes(id) == ("incomplete", [60, 0, 0])
    expect company.shipment(id).json_at("assessment.readings_refused") == "true"
    expect company.carrier.upload(leg, [(5, 5)]).text_at("code") == "too_many_readings"
  })
}
