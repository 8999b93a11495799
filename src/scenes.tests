// Starts a scene, and signs callers in. A scene runs the real server beside an empty database, on a
// simulated network and clock. The other helpers that scenes share are in three files:
// - requests.tests builds and sends requests, as any caller
// - replies.tests reads replies
// - companies.tests has the usual callers, and the steps that they take
import json
import keys { FakeKeys }
import server/db { Schema }
import server/scenarios { Reply, TestClient, as_user }
import server/test_db
import ./companies { Company, new_company }
import ./database
import ./main
import ./readings { Quotas }
import ./requests

const admin_token: Str = "the admin's token for tests"

// The test database accepts any client, so its password is empty.
pub fn test_keys() -> FakeKeys {
  FakeKeys.with_keys([("DATABASE_URL", "".bytes), ("ADMIN_TOKEN", admin_token.bytes)])
}

pub fn with_server(scene: fn()) { test_db.run(main.main, database.Migrations.steps, scene) }

pub fn with_company(scene: fn(Company)) { with_server(() => scene(new_company())) }

fn main_with_little_room() -> u8 {
  main.serve(Quotas { per_shipment: 7, per_leg: 5 }) catch e {
    Log.line("{e}")
    return 1
  }

  0
}

// A leg has room for five readings, and a shipment for seven.
pub fn with_little_room(scene: fn(Company)) {
  test_db.run(main_with_little_room, database.Migrations.steps, () => scene(new_company()))
}

// ## Signing in

pub fn with_token(name: Str, token: Str) -> TestClient {
  as_user(name).with_header("authorization", "Bearer {token}")
}

pub fn admin() -> TestClient { with_token("admin", admin_token) }

pub data Account { id: Int, client: TestClient }

pub fn enroll(name: Str, role: Str) -> Account {
  body = json.object().text("name", name).text("role", role).finish()
  id = admin().post("/accounts", body).int_at("id")
  Account {
    id,
    client: with_token(name, admin().post("/accounts/{id}/token", "").text_at("token")),
  }
}

pub fn Account.upload(self, leg: Int, readings: [(Int, F64)]) -> Reply {
  requests.upload(@client, leg, readings)
}
