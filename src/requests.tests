// Builds the requests that scenes send. Times are in minutes.
import json { Json }
import time
import server/scenarios { Reply, TestClient }
import ./scenes { Account }

// Minute 0 is a month before a scene begins, so that all of a journey can be in the past.
pub fn moment(minute: Int) -> Moment {
  (time.parse("2027-02-01T00:00:00Z") else panic("that's a time")) + 1m * minute
}

pub fn at(minute: Int) -> Text { time.format(moment(minute)) }

// 2 to 8 °C, with a reading at least every 15 minutes.
pub fn chilled(budget_minutes: Int = 60) -> Text {
  `{"min_celsius":2,"max_celsius":8,"max_gap_seconds":900,"budget_seconds":`
    + "{budget_minutes * 60}}"
}

pub fn product_body(name: Str, limits: Str) -> Text {
  "\{\"name\":{json.quote(name)},\"limits\":{limits}}"
}

pub fn shipment_body(reference: Str, product_id: Int, custodian_id: Int, started_at: Str) -> Text {
  json.object()
    .text("reference", reference)
    .int("product_id", product_id)
    .int("custodian_id", custodian_id)
    .text("started_at", started_at)
    .finish()
}

// These leave none of an hour unknown.
pub const all_safe: List<(Int, F64)> = [(0, 5), (15, 5), (30, 5), (45, 5), (60, 5)]

// Each reading is a minute and a temperature.
fn readings_field(readings: [(Int, F64)]) -> Text {
  items = readings.map(((minute, celsius)) => "\{\"at\":\"{at(minute)}\",\"celsius\":{celsius}}")
  "\"readings\":[{items.join(",")}]"
}

pub fn upload(client: TestClient, leg: Int, readings: [(Int, F64)]) -> Reply {
  client.post("/legs/{leg}/readings", "\{{readings_field(readings)}}")
}

pub fn hand_over(client: TestClient, shipment: Int, to: Account, minute: Int) -> Reply {
  body = json.object().int("custodian_id", to.id).text("at", at(minute)).finish()
  client.post("/shipments/{shipment}/handovers", body)
}

pub fn deliver(client: TestClient, shipment: Int, minute: Int) -> Reply {
  client.post("/shipments/{shipment}/delivery", json.object().text("at", at(minute)).finish())
}

data NewDecision is Json { outcome: Text, revision: Int, replaces: Int? }

pub fn decide(
  client: TestClient,
  shipment: Int,
  outcome: Str,
  revision: Int,
  replaces: Int? = none,
) -> Reply {
  body = json.encode(NewDecision { outcome, revision, replaces })
  client.post("/shipments/{shipment}/decisions", body)
}

// ## Corrections

// `fields` is from one of the functions below, which each return a kind and its fields, as members
// of a JSON object.
pub fn correct(client: TestClient, shipment: Int, revision: Int, fields: Str) -> Reply {
  body = "\{{fields},\"revision\":{revision},\"reason\":\"A mistake\"}"
  client.post("/shipments/{shipment}/corrections", body)
}

pub fn move_start(leg: Int, minute: Int) -> Text {
  "\"kind\":\"move_start\",\"leg_id\":{leg},\"at\":\"{at(minute)}\""
}

pub fn move_delivery(minute: Int) -> Text { "\"kind\":\"move_delivery\",\"at\":\"{at(minute)}\"" }

pub fn undo_delivery() -> Text { `"kind":"undo_delivery"` }

pub fn insert_leg(custodian_id: Int, minute: Int) -> Text {
  "\"kind\":\"insert_leg\",\"custodian_id\":{custodian_id},\"at\":\"{at(minute)}\""
}

pub fn remove_leg(leg: Int) -> Text { "\"kind\":\"remove_leg\",\"leg_id\":{leg}" }

pub fn change_custodian(leg: Int, custodian_id: Int) -> Text {
  "\"kind\":\"change_custodian\",\"leg_id\":{leg},\"custodian_id\":{custodian_id}"
}

pub fn void(leg: Int, readings: [(Int, F64)]) -> Text {
  "\"kind\":\"void\",\"leg_id\":{leg},{readings_field(readings)}"
}

pub fn restore(leg: Int, readings: [(Int, F64)]) -> Text {
  "\"kind\":\"restore\",\"leg_id\":{leg},{readings_field(readings)}"
}
