import keys
import tasks
import server/scenarios
import ./replies { minutes }
import ./scenes { test_keys, with_company }

with scenarios, Keys, keys.KeyChecks = test_keys()

const journey: List<(Int, F64)> = [(0, 5), (10, 5), (20, 9), (20, 5), (30, 5), (60, 5)]

test "the same readings give the same assessment, whatever their order and repeats" {
  with_company(company => {
    (at_once, piecemeal) = (company.ship("S-1"), company.ship("S-2"))
    expect company.carrier.upload(company.leg(at_once), journey).body
      == `{"added":6,"repeated":0,"set_aside":0}`
    expect minutes(company.shipment(at_once)) == [10, 20, 30]

    leg = company.leg(piecemeal)
    for reading in journey.reversed() {
      expect company.carrier.upload(leg, [reading, reading]).body
        == `{"added":1,"repeated":1,"set_aside":0}`
    }

    expect company.carrier.upload(leg, journey).body == `{"added":0,"repeated":6,"set_aside":0}`
    expect company.shipment(piecemeal).json_at("assessment")
      == company.shipment(at_once).json_at("assessment")
  })
}

test "uploads that arrive together are all counted" {
  with_company(company => {
    id = company.ship()
    leg = company.leg(id)
    statuses = simulate(only: [], () => {
      tasks.map_index(3, i => company.carrier.upload(leg, journey[i * 2..i * 2 + 2]).status())
    })

    expect statuses == [200, 200, 200] and minutes(company.shipment(id)) == [10, 20, 30]
  })
}

test "a custodian reaches only their own legs, and staff upload nothing" {
  with_company(company => {
    leg = company.leg(company.ship("S-1"))
    (carrier, warehouse, path) = (company.carrier, company.warehouse, "/legs/{leg}/readings")
    expect warehouse.upload(leg, journey).status() == 404
    expect company.quinn.post(path, `{"readings":[]}`).status() == 403
    expect carrier.upload(leg, journey).int_at("added") == 6

    expect warehouse.client.get(path).status() == 404
    expect warehouse.client.get("/legs?reference=S-1").int_at("items.size") == 0
    expect carrier.client.get("/legs?reference=S-1").int_at("items.0.id") == leg
    expect carrier.client.get("/legs?reference=S-2").int_at("items.size") == 0
    for client in [carrier.client, company.sam] {
      next = client.get("{path}?limit=3").text_at("next")
      expect client.get("{path}?after={next}").text_at("items.0.celsius") == "9.00"
    }
  })
}

test "one bad reading refuses its whole batch" {
  with_company(company => {
    leg = company.leg(company.ship())
    for (bad, field) in [
      ((-40_000_000, 5.0), "at"),
      ((99_999, 5.0), "at"),
      ((1, -300.0), "celsius"),
      ((1, 8.004), "celsius"),
    ] {
      expect company.carrier.upload(leg, [(0, 5), bad]).text_at("field") == "readings[1].{field}"
    }

    expect company.sam.get("/legs/{leg}/readings").int_at("items.size") == 0
  })
}

test "one instant is the same reading, however it's written" {
  with_company(company => {
    path = "/legs/{company.leg(company.ship())}/readings"
    reply = company.carrier.client.post(path, """
      \{"readings":[
        \{"at":"2027-02-01T00:10:00Z","celsius":5},
        \{"at":"2027-02-01T01:10:00+01:00","celsius":5.0},
        \{"at":"2027-02-01T00:10:00.900Z","celsius":5.00}]}
      """)
    expect reply.body == `{"added":1,"repeated":2,"set_aside":0}`
  })
}

test "each second counts, on the way in and on the way out" {
  with_company(company => {
    id = company.ship()

    // The second and third are just the longest gap apart, and the last two a second more.
    reply = company.carrier.client.post(
      "/legs/{company.leg(id)}/readings",
      """
        \{"readings":[
          \{"at":"2027-02-01T00:00:07Z","celsius":9},
          \{"at":"2027-02-01T00:00:20Z","celsius":5},
          \{"at":"2027-02-01T00:15:20Z","celsius":5},
          \{"at":"2027-02-01T00:30:21Z","celsius":5}]}
        """,
    )
    expect reply.status() == 200
    expect company.sam.post("/shipments/{id}/delivery", `{"at":"2027-02-01T00:30:24Z"}`).status()
      == 200

    expect company.shipment(id).json_at("assessment.totals")
      == `{"safe_seconds":903,"excursion_seconds":20,"unknown_seconds":901}`
    expect company.sam.get("/shipments/{id}/timeline").json_at("gaps")
      == `[{"started_at":"2027-02-01T00:15:20Z","ended_at":"2027-02-01T00:30:21Z","seconds":901}]`
  })
}
