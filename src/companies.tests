// A company has one caller of each kind and a product. Its methods are the usual steps of a scene,
// each taken by the caller who would usually take it.
import server/scenarios { Reply, TestClient }
import ./replies { listed_flags, minutes }
import ./requests { at, chilled, product_body, shipment_body }
import ./scenes { Account, enroll }

// Quinn is quality staff, Sam is other staff, and the product is `chilled()`.
pub data Company {
  quinn: TestClient,
  sam: TestClient,
  carrier: Account,
  warehouse: Account,
  product_id: Int,
}

pub fn new_company() -> Company {
  quinn = enroll("Quinn", "quality").client
  Company {
    product_id: quinn.post("/products", product_body("Insulin", chilled())).int_at("id"),
    quinn,
    sam: enroll("Sam", "staff").client,
    carrier: enroll("Polar Freight", "custodian"),
    warehouse: enroll("Harbor Store", "custodian"),
  }
}

// ## Changing things

// Shipments that start after this have the new budget.
pub fn Company.set_budget(self, minutes: Int) {
  expect @quinn.put("/products/{@product_id}/limits", chilled(budget_minutes: minutes)).status()
    == 200
}

// Starts a shipment with the carrier at minute 0, and returns its id.
pub fn Company.ship(self, reference: Str = "S-1") -> Int {
  @sam.post("/shipments", shipment_body(reference, @product_id, @carrier.id, at(0))).int_at("id")
}

pub fn Company.hand_over(self, shipment: Int, to: Account, minute: Int) -> Reply {
  requests.hand_over(@sam, shipment, to, minute)
}

pub fn Company.deliver(self, shipment: Int, minute: Int) -> Reply {
  requests.deliver(@sam, shipment, minute)
}

// Returns a shipment that the carrier delivered at minute 60, with these readings.
pub fn Company.delivered(self, readings: [(Int, F64)], reference: Str = "S-1") -> Int {
  id = @ship(reference)
  expect @carrier.upload(@leg(id), readings).status() == 200 and @deliver(id, 60).status() == 200
  id
}

// Quinn decides on the current revision, in place of any earlier decision.
fn Company.decide(self, id: Int, outcome: Str) {
  shipment = @shipment(id)
  revision = shipment.int_at("standing.revision")
  latest = shipment.json_at("standing.decision_id").to_int()
  expect requests.decide(@quinn, id, outcome, revision, replaces: latest).status() == 201
}

pub fn Company.release(self, id: Int) { @decide(id, "released") }

pub fn Company.reject(self, id: Int) { @decide(id, "rejected") }

pub fn Company.correct(self, shipment: Int, fields: Str) -> Reply {
  requests.correct(@quinn, shipment, @revision(shipment), fields)
}

// Returns the code of a correction's 409, which must change nothing.
pub fn Company.refusal(self, shipment: Int, fields: Str) -> Text {
  before = @everything(shipment)
  reply = @correct(shipment, fields)
  expect reply.status() == 409 and @everything(shipment) == before
  reply.text_at("code")
}

// ## Looking at them

pub fn Company.shipment(self, id: Int) -> Reply { @sam.get("/shipments/{id}") }

// Returns the id of a shipment's leg, counting from 0 in time order.
pub fn Company.leg(self, shipment: Int, index: Int = 0) -> Int {
  legs = @sam.get("/legs?shipment_id={shipment}")
  List
    .filled_by(
      legs.int_at("items.size"),
      i => (legs.text_at("items.{i}.started_at"), legs.int_at("items.{i}.id")),
    )
    .sorted()[index].1
}

pub fn Company.revision(self, shipment: Int) -> Int {
  @shipment(shipment).int_at("standing.revision")
}

pub fn Company.needs_review(self, shipment: Int) -> Bool {
  @shipment(shipment).json_at("standing.needs_review") == "true"
}

// Returns how many out-of-range readings count, and how many are set aside.
pub fn Company.out_of_range(self, id: Int) -> (Int, Int) {
  shipment = @shipment(id)
  (
    shipment.int_at("assessment.out_of_range_readings"),
    shipment.int_at("assessment.set_aside_out_of_range"),
  )
}

pub fn Company.verdict_and_minutes(self, id: Int) -> (Text, List<F64>) {
  shipment = @shipment(id)
  (shipment.text_at("assessment.verdict"), minutes(shipment))
}

// As staff are shown them.
pub fn Company.flags(self, leg: Int, name: Str) -> List<Bool> {
  listed_flags(@sam.get("/legs/{leg}/readings"), name)
}

// All that a correction could change.
pub fn Company.everything(self, id: Int) -> List<Text> {
  legs = @sam.get("/legs?shipment_id={id}")
  [@shipment(id).body, legs.body, @sam.get("/shipments/{id}/corrections").body] + List.filled_by(
    legs.int_at("items.size"),
    i => @sam.get("/legs/{legs.int_at("items.{i}.id")}/readings").body,
  )
}
