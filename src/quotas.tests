// A shipment that has turned readings away for want of room is never within budget. These scenes
// have small quotas, and test/largest.py tries the real ones.
import keys
import tasks
import server/scenarios
import ./companies { Company }
import ./requests
import ./scenes { test_keys, with_little_room }

with scenarios, Keys, keys.KeyChecks = test_keys()

// Returns a shipment that's within budget, and whose one leg has room for one more reading.
fn Company.nearly_full(self) -> Int {
  id = @delivered([(15, 5), (30, 5), (45, 5), (60, 5)])
  expect @shipment(id).text_at("assessment.verdict") == "within_budget"
  id
}

fn Company.expect_refusal_is_shown(self, id: Int) {
  expect @shipment(id).text_at("assessment.verdict") == "incomplete"
  expect @shipment(id).json_at("assessment.readings_refused") == "true"
}

test "through any fault, a custodian is only refused once the release is marked" {
  set_time_limit(5m)
  with_little_room(company => {
    id = company.nearly_full()
    company.release(id)
    (leg, revision) = (company.leg(id), company.revision(id))

    reply = simulate(() => company.carrier.upload(leg, [(5, 30), (10, 30)]))
    if reply.end is :status(409) { company.expect_refusal_is_shown(id) }

    expect company.carrier.upload(leg, [(5, 30), (10, 30)]).text_at("code") == "too_many_readings"
    company.expect_refusal_is_shown(id)
    expect company.needs_review(id) and company.revision(id) == revision + 1
    expect company.sam.get("/legs/{leg}/readings").int_at("items.size") == 4
  })
}

test "when two uploads race for the last place, a release that races them is refused or marked" {
  with_little_room(company => {
    id = company.nearly_full()
    (leg, seen) = (company.leg(id), company.revision(id))
    (uploaded, decided) = simulate(
      only: [],
      () => tasks.all(
        () => tasks.map_index(2, i => company.carrier.upload(leg, [(i, 5)]).status()),
        () => requests.decide(company.quinn, id, "released", seen).status(),
      ),
    )
    expect uploaded.sorted() == [200, 409]
    company.expect_refusal_is_shown(id)
    expect decided == if company.needs_review(id) { 201 } else { 409 }
  })
}

test "an upload under an idempotency key is refused alike each time, and leaves the key free" {
  with_little_room(company => {
    id = company.nearly_full()
    client = company.carrier.client.with_header("idempotency-key", "k")
    (carrier, leg) = (scenes.Account { id: company.carrier.id, client }, company.leg(id))
    for _ in 0..2 {
      expect carrier.upload(leg, [(5, 30), (10, 30)]).text_at("code") == "too_many_readings"
      company.expect_refusal_is_shown(id)
    }

    expect carrier.upload(leg, [(5, 5)]).int_at("added") == 1
    company.expect_refusal_is_shown(id)
  })
}

test "an upload that's refused for another reason changes nothing, even if it wouldn't fit" {
  with_little_room(company => {
    id = company.nearly_full()
    (leg, before) = (company.leg(id), company.shipment(id).body)
    expect company.carrier.upload(leg, [(5, 30), (10, 30), (99_999, 30)]).status() == 400
    expect company.warehouse.upload(leg, [(5, 30), (10, 30)]).status() == 404
    expect company.shipment(id).body == before
  })
}

test "under a key, only the refusal that sets the flag says that it was partly done" {
  with_little_room(company => {
    leg = company.leg(company.nearly_full())
    for (key, is_partly_done) in [("k", true), ("k", false), ("another", false), ("", true)] {
      var client = copy company.carrier.client
      if not key.is_empty() { client = client.with_header("idempotency-key", key) }
      reply = scenes.Account { id: company.carrier.id, client }.upload(leg, [(5, 30), (10, 30)])
      expect reply.status() == 409 and reply.contains("x-partly-done") == is_partly_done
    }
  })
}
