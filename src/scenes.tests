// Steps that the scenes share. A scene runs the real server beside an empty database, on a
// simulated network and clock.
import json { Json }
import keys { FakeKeys }
import time
import server/db { Schema }
import server/scenarios { Reply, TestClient, as_user }
import server/test_db
import ./database
import ./main
import ./readings { Quotas }

const admin_token: Str = "the admin's token for tests"

// The test database accepts any client, so its password is empty.
pub fn test_keys() -> FakeKeys {
  FakeKeys.with_keys([("DATABASE_URL", "".bytes), ("ADMIN_TOKEN", admin_token.bytes)])
}

pub fn with_server(scene: fn()) { test_db.run(main.main, database.Migrations.steps, scene) }

pub fn with_token(name: Str, token: Str) -> TestClient {
  as_user(name).with_header("authorization", "Bearer {token}")
}

pub fn admin() -> TestClient { with_token("admin", admin_token) }

pub data Account { id: Int, client: TestClient }

pub fn enroll(name: Str, role: Str) -> Account {
  body = json.object().text("name", name).text("role", role).finish()
  id = admin().post("/accounts", body).int_at("id")
  Account {
    id,
    client: with_token(name, admin().post("/accounts/{id}/token", "").text_at("token")),
  }
}

// 2 to 8 °C, with a reading at least every 15 minutes.
pub fn chilled(budget_minutes: Int = 60) -> Text {
  `{"min_celsius":2,"max_celsius":8,"max_gap_seconds":900,"budget_seconds":`
    + "{budget_minutes * 60}}"
}

pub fn product_body(name: Str, limits: Str) -> Text {
  "\{\"name\":{json.quote(name)},\"limits\":{limits}}"
}

// Minute 0 is a month before a scene begins, so that all of a journey can be in the past.
pub fn moment(minute: Int) -> Moment {
  (time.parse("2027-02-01T00:00:00Z") else panic("that's a time")) + 1m * minute
}

pub fn at(minute: Int) -> Text { time.format(moment(minute)) }

// As a reply has it.
pub fn shown(minute: Int) -> Text { at(minute).replace(".000Z", "Z") }

// Quinn is quality staff, Sam is other staff, and the product is `chilled()`.
pub data Company {
  quinn: TestClient,
  sam: TestClient,
  carrier: Account,
  warehouse: Account,
  product_id: Int,
}

pub fn with_company(scene: fn(Company)) { with_server(() => scene(new_company())) }

fn main_with_little_room() -> u8 {
  main.serve(Quotas { per_shipment: 7, per_leg: 5 }) catch e {
    Log.line("{e}")
    return 1
  }

  0
}

// A leg has room for five readings, and a shipment for seven.
pub fn with_little_room(scene: fn(Company)) {
  test_db.run(main_with_little_room, database.Migrations.steps, () => scene(new_company()))
}

pub fn new_company() -> Company {
  quinn = enroll("Quinn", "quality").client
  Company {
    product_id: quinn.post("/products", product_body("Insulin", chilled())).int_at("id"),
    quinn,
    sam: enroll("Sam", "staff").client,
    carrier: enroll("Polar Freight", "custodian"),
    warehouse: enroll("Harbor Store", "custodian"),
  }
}

// Shipments that start after this have the new budget.
pub fn Company.set_budget(self, minutes: Int) {
  expect @quinn.put("/products/{@product_id}/limits", chilled(budget_minutes: minutes)).status()
    == 200
}

pub fn shipment_body(reference: Str, product_id: Int, custodian_id: Int, started_at: Str) -> Text {
  json.object()
    .text("reference", reference)
    .int("product_id", product_id)
    .int("custodian_id", custodian_id)
    .text("started_at", started_at)
    .finish()
}

// Starts a shipment with the carrier at minute 0, and returns its id.
pub fn Company.ship(self, reference: Str = "S-1") -> Int {
  @sam.post("/shipments", shipment_body(reference, @product_id, @carrier.id, at(0))).int_at("id")
}

pub fn Company.shipment(self, id: Int) -> Reply { @sam.get("/shipments/{id}") }

// Returns the id of a shipment's leg, counting from 0 in time order.
pub fn Company.leg(self, shipment: Int, index: Int = 0) -> Int {
  legs = @sam.get("/legs?shipment_id={shipment}")
  List
    .filled_by(
      legs.int_at("items.size"),
      i => (legs.text_at("items.{i}.started_at"), legs.int_at("items.{i}.id")),
    )
    .sorted()[index].1
}

// Each reading is a minute and a temperature.
fn readings_field(readings: [(Int, F64)]) -> Text {
  items = readings.map(((minute, celsius)) => "\{\"at\":\"{at(minute)}\",\"celsius\":{celsius}}")
  "\"readings\":[{items.join(",")}]"
}

pub fn Account.upload(self, leg: Int, readings: [(Int, F64)]) -> Reply {
  @client.post("/legs/{leg}/readings", "\{{readings_field(readings)}}")
}

// Returns the safe, excursion and unknown minutes at a path in a reply.
pub fn minutes(reply: Reply, path: Str = "assessment.totals") -> List<F64> {
  ["safe", "excursion", "unknown"].map(kind => F64(reply.int_at("{path}.{kind}_seconds")) / 60.0)
}

pub fn hand_over(client: TestClient, shipment: Int, to: Account, minute: Int) -> Reply {
  body = json.object().int("custodian_id", to.id).text("at", at(minute)).finish()
  client.post("/shipments/{shipment}/handovers", body)
}

pub fn deliver(client: TestClient, shipment: Int, minute: Int) -> Reply {
  client.post("/shipments/{shipment}/delivery", json.object().text("at", at(minute)).finish())
}

pub fn Company.hand_over(self, shipment: Int, to: Account, minute: Int) -> Reply {
  hand_over(@sam, shipment, to, minute)
}

pub fn Company.deliver(self, shipment: Int, minute: Int) -> Reply {
  deliver(@sam, shipment, minute)
}

pub fn Company.revision(self, shipment: Int) -> Int {
  @shipment(shipment).int_at("standing.revision")
}

pub fn Company.needs_review(self, shipment: Int) -> Bool {
  @shipment(shipment).json_at("standing.needs_review") == "true"
}

data NewDecision is Json { outcome: Text, revision: Int, replaces: Int? }

pub fn decide(
  client: TestClient,
  shipment: Int,
  outcome: Str,
  revision: Int,
  replaces: Int? = none,
) -> Reply {
  body = json.encode(NewDecision { outcome, revision, replaces })
  client.post("/shipments/{shipment}/decisions", body)
}

// Returns a shipment that the carrier delivered at minute 60, with these readings.
pub fn Company.delivered(self, readings: [(Int, F64)], reference: Str = "S-1") -> Int {
  id = @ship(reference)
  expect @carrier.upload(@leg(id), readings).status() == 200 and @deliver(id, 60).status() == 200
  id
}

// Returns how many out-of-range readings count, and how many are set aside.
pub fn Company.out_of_range(self, id: Int) -> (Int, Int) {
  shipment = @shipment(id)
  (
    shipment.int_at("assessment.out_of_range_readings"),
    shipment.int_at("assessment.set_aside_out_of_range"),
  )
}

// Returns a shipment's verdict, and its totals in minutes.
pub fn Company.outcome(self, id: Int) -> (Text, List<F64>) {
  shipment = @shipment(id)
  (shipment.text_at("assessment.verdict"), minutes(shipment))
}

// Returns one flag of each of a leg's readings, as they're listed.
pub fn Company.flags(self, leg: Int, name: Str) -> List<Bool> {
  listed = @sam.get("/legs/{leg}/readings")
  List.filled_by(listed.int_at("items.size"), i => listed.json_at("items.{i}.{name}") == "true")
}

// ## Corrections
// Each of these returns a kind and its fields, as members of a JSON object.

pub fn move_start(leg: Int, minute: Int) -> Text {
  "\"kind\":\"move_start\",\"leg_id\":{leg},\"at\":\"{at(minute)}\""
}

pub fn move_delivery(minute: Int) -> Text { "\"kind\":\"move_delivery\",\"at\":\"{at(minute)}\"" }

pub fn undo_delivery() -> Text { `"kind":"undo_delivery"` }

pub fn insert_leg(custodian_id: Int, minute: Int) -> Text {
  "\"kind\":\"insert_leg\",\"custodian_id\":{custodian_id},\"at\":\"{at(minute)}\""
}

pub fn remove_leg(leg: Int) -> Text { "\"kind\":\"remove_leg\",\"leg_id\":{leg}" }

pub fn change_custodian(leg: Int, custodian_id: Int) -> Text {
  "\"kind\":\"change_custodian\",\"leg_id\":{leg},\"custodian_id\":{custodian_id}"
}

pub fn void(leg: Int, readings: [(Int, F64)]) -> Text {
  "\"kind\":\"void\",\"leg_id\":{leg},{readings_field(readings)}"
}

pub fn restore(leg: Int, readings: [(Int, F64)]) -> Text {
  "\"kind\":\"restore\",\"leg_id\":{leg},{readings_field(readings)}"
}

pub fn correct(client: TestClient, shipment: Int, revision: Int, fields: Str) -> Reply {
  body = "\{{fields},\"revision\":{revision},\"reason\":\"A mistake\"}"
  client.post("/shipments/{shipment}/corrections", body)
}

pub fn Company.correct(self, shipment: Int, fields: Str) -> Reply {
  correct(@quinn, shipment, @revision(shipment), fields)
}

// All that a correction could change.
pub fn Company.everything(self, id: Int) -> List<Text> {
  legs = @sam.get("/legs?shipment_id={id}")
  [@shipment(id).body, legs.body, @sam.get("/shipments/{id}/corrections").body] + List.filled_by(
    legs.int_at("items.size"),
    i => @sam.get("/legs/{legs.int_at("items.{i}.id")}/readings").body,
  )
}

// Returns the code of a correction's 409, which must change nothing.
pub fn Company.refusal(self, shipment: Int, fields: Str) -> Text {
  before = @everything(shipment)
  reply = @correct(shipment, fields)
  expect reply.status() == 409 and @everything(shipment) == before
  reply.text_at("code")
}
