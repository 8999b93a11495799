import json
import keys
import tasks
import server/scenarios { TestClient }
import ./replies { minutes }
import ./requests { all_safe }
import ./scenes { admin, test_keys, with_company }

with scenarios, Keys, keys.KeyChecks = test_keys()

test "only quality staff release or reject" {
  with_company(company => {
    id = company.delivered(all_safe)
    for other in [admin(), company.sam, company.carrier.client] {
      for outcome in ["released", "rejected"] {
        expect requests.decide(other, id, outcome, company.revision(id)).status() == 403
      }
    }

    expect company.shipment(id).json_at("standing.decision") == "null"
    company.release(id)
    expect company.shipment(id).text_at("standing.decision") == "released"
  })
}

test "a late excursion marks a release for review, until quality staff decide again" {
  with_company(company => {
    id = company.delivered(all_safe)
    company.release(id)
    _ = company.carrier.upload(company.leg(id), [(20, 12)])
    expect company.needs_review(id)
      and company.shipment(id).text_at("standing.decision") == "released"
    expect company.sam.get("/shipments?needs_review=true").int_at("items.0.id") == id

    company.reject(id)
    expect company.sam.get("/shipments?needs_review=true").int_at("items.size") == 0
    history = company.sam.get("/shipments/{id}/decisions")
    expect minutes(history, "items.0.assessment.totals") == [60, 0, 0]
    expect minutes(history, "items.1.assessment.totals") == [45, 15, 0]
  })
}

test "late data that changes nothing leaves the decision alone" {
  with_company(company => {
    id = company.delivered(all_safe)
    company.release(id)
    expect company.carrier.upload(company.leg(id), all_safe + [(20, 6)]).int_at("added") == 1
    expect not company.needs_review(id)
  })
}

test "a hot reading in the middle of a gap moves no total, but is still reviewed" {
  with_company(company => {
    id = company.delivered([(0, 5), (60, 5)])
    company.release(id)
    _ = company.carrier.upload(company.leg(id), [(30, 40)])
    expect minutes(company.shipment(id)) == [0, 0, 60] and company.needs_review(id)
  })
}

test "a hot reading inside a known excursion is reviewed, but its repeat isn't" {
  with_company(company => {
    id = company.delivered([(0, 9), (15, 9), (30, 5), (45, 5), (60, 5)])
    company.release(id)
    _ = company.carrier.upload(company.leg(id), [(5, 40)])
    expect minutes(company.shipment(id)) == [30, 30, 0] and company.needs_review(id)

    company.release(id)
    expect company.carrier.upload(company.leg(id), [(5, 40), (40, 5)]).int_at("added") == 1
    expect company.shipment(id).int_at("assessment.out_of_range_readings") == 3
    expect not company.needs_review(id)
  })
}

test "a handover after a decision marks it only if it adds time" {
  with_company(company => {
    id = company.ship()
    _ = company.carrier.upload(company.leg(id), all_safe)
    company.release(id)
    expect company.hand_over(id, company.warehouse, 60).status() == 201
    expect not company.needs_review(id)

    expect company.hand_over(id, company.carrier, 70).status() == 201
    expect minutes(company.shipment(id)) == [60, 0, 10] and company.needs_review(id)
    expect company.shipment(id).text_at("standing.decision") == "released"
  })
}

test "a delivery after a decision marks it if it changes the verdict or a total" {
  with_company(company => {
    cases: List<(Str, List<(Int, F64)>, Str, Bool)> = [
      ("only the verdict", all_safe, "within_budget", true),
      ("only a total", [(30, 5)], "incomplete", true),
      ("neither", [(60, 5)], "incomplete", false),
    ]
    for (reference, readings, verdict, is_marked) in cases {
      id = company.ship(reference)
      _ = company.carrier.upload(company.leg(id), readings)
      company.release(id)
      expect company.deliver(id, 60).status() == 200
      expect company.shipment(id).text_at("assessment.verdict") == verdict
      expect company.needs_review(id) == is_marked
    }
  })
}

test "the mark stays when later changes put the figures back as they were" {
  with_company(company => {
    id = company.delivered(all_safe)
    company.release(id)
    decided_on = company.shipment(id).json_at("assessment")
    for limits in [requests.chilled(budget_minutes: 1), requests.chilled()] {
      _ = company.quinn.put("/products/{company.product_id}/limits", limits)
      _ = company.quinn.post("/shipments/{id}/adopt-limits", "")
    }

    expect company.shipment(id).json_at("assessment") == decided_on and company.needs_review(id)
  })
}

test "good news marks a rejection for review too" {
  with_company(company => {
    id = company.delivered([])
    company.reject(id)
    _ = company.carrier.upload(company.leg(id), all_safe)
    expect company.needs_review(id)
  })
}

test "a decision on figures that have since changed is refused" {
  with_company(company => {
    id = company.delivered(all_safe)
    seen = company.revision(id)
    _ = company.carrier.upload(company.leg(id), [(20, 12)])
    expect requests.decide(company.quinn, id, "released", seen).text_at("code") == "stale_revision"
    expect not company.needs_review(id)
  })
}

test "a release that races a late excursion is refused or marked for review" {
  with_company(company => {
    id = company.delivered(all_safe)
    (seen, leg) = (company.revision(id), company.leg(id))
    (decided, uploaded) = simulate(
      only: [],
      () => tasks.all(
        () => requests.decide(company.quinn, id, "released", seen).status(),
        () => company.carrier.upload(leg, [(20, 12)]).status(),
      ),
    )
    expect uploaded == 200 and decided == if company.needs_review(id) { 201 } else { 409 }
  })
}

test "a decision keeps who made it, when and why" {
  with_company(company => {
    id = company.delivered(all_safe)
    lee = scenes.enroll("Lee", "quality")
    body = json.object()
      .text("outcome", "rejected")
      .int("revision", company.revision(id))
      .text("note", "The seal was broken.")
      .finish()
    expect lee.client.post("/shipments/{id}/decisions", body).status() == 201

    history = company.sam.get("/shipments/{id}/decisions")
    expect history.int_at("items.0.decided_by") == lee.id
    expect history.is_time_near("items.0.decided_at", 0s)
    expect history.text_at("items.0.note") == "The seal was broken."
  })
}

test "a release can't overrule a rejection that its author never saw" {
  with_company(company => {
    id = company.delivered(all_safe)
    (lee, seen) = (scenes.enroll("Lee", "quality").client, company.revision(id))
    expect requests.decide(company.quinn, id, "rejected", seen).status() == 201
    expect requests.decide(lee, id, "released", seen).status() == 409
    expect company.shipment(id).text_at("standing.decision") == "rejected"
  })
}

test "each decision names the one that it replaces" {
  with_company(company => {
    id = company.delivered(all_safe)
    (quinn, seen) = (company.quinn, company.revision(id))
    expect company.shipment(id).json_at("standing.decision_id") == "null"
    expect requests.decide(quinn, id, "released", seen, replaces: 1).text_at("code")
      == "stale_decision"

    rejection = requests.decide(quinn, id, "rejected", seen).int_at("id")
    expect company.shipment(id).int_at("standing.decision_id") == rejection
    expect requests.decide(quinn, id, "released", seen).text_at("code") == "stale_decision"
    expect requests.decide(quinn, id, "released", seen - 1).text_at("code") == "stale_revision"
    expect quinn.get("/shipments/{id}/decisions").int_at("items.size") == 1

    released = requests.decide(quinn, id, "released", seen, replaces: rejection).int_at("id")
    expect requests.decide(quinn, id, "rejected", seen, replaces: rejection).text_at("code")
      == "stale_decision"

    statuses = simulate(only: [], () => {
      tasks.map_index(
        2,
        _ => requests.decide(quinn, id, "rejected", seen, replaces: released).status(),
      )
    })

    expect statuses.sorted() == [201, 409] and company.revision(id) == seen
    expect quinn.get("/shipments/{id}/decisions").int_at("items.size") == 3
  })
}

test "a first decision may give null for the one that it replaces" {
  with_company(company => {
    body = `{"outcome":"released","revision":0,"replaces":null}`
    expect company.quinn.post("/shipments/{company.ship()}/decisions", body).status() == 201
  })
}

// Looks at the history, and then decides. Returns the ids that they saw, and their own if it's
// saved.
fn look_and_decide(client: TestClient, id: Int, revision: Int) -> List<Int>? {
  seen = history_ids(client, id)
  reply = requests.decide(client, id, "released", revision, replaces: seen.last())
  if reply.status() == 201 { return seen + [reply.int_at("id")] }
  expect reply.text_at("code") == "stale_decision"
  none
}

fn history_ids(client: TestClient, id: Int) -> List<Int> {
  history = client.get("/shipments/{id}/decisions")
  List.filled_by(history.int_at("items.size"), i => history.int_at("items.{i}.id"))
}

test "however quality staff race, each one whose decision is saved saw all those before it" {
  set_time_limit(5m)
  with_company(company => {
    id = company.delivered(all_safe)
    revision = company.revision(id)
    staff = [
      company.quinn,
      scenes.enroll("Lee", "quality").client,
      scenes.enroll("Max", "quality").client,
    ]
    tries = simulate(only: [], () => {
      tasks.map_index(3, i => List.filled_by(2, _ => look_and_decide(staff[i], id, revision)))
    })

    history = history_ids(company.quinn, id)
    saved = tries.flat_map(own => own.filter_map(known => known)).sorted_by(known => known.size)
    expect history.size >= 2 and saved == List.filled_by(history.size, i => copy history[..i + 1])
  })
}
