// Steps that the scenes share. A scene runs the real server beside an empty database, on a
// simulated network and clock.
import json
import keys { FakeKeys }
import server/db { Schema }
import server/scenarios { TestClient, as_user }
import server/test_db
import ./database
import ./main

const admin_token: Str = "the admin's token for tests"

// The test database accepts any client, so its password is empty.
pub fn test_keys() -> FakeKeys {
  FakeKeys.with_keys([("DATABASE_URL", "".bytes), ("ADMIN_TOKEN", admin_token.bytes)])
}

pub fn with_server(scene: fn()) { test_db.run(main.main, database.Migrations.steps, scene) }

pub fn with_token(name: Str, token: Str) -> TestClient {
  as_user(name).with_header("authorization", "Bearer {token}")
}

pub fn admin() -> TestClient { with_token("admin", admin_token) }

pub data Account { id: Int, client: TestClient }

pub fn enroll(name: Str, role: Str) -> Account {
  body = json.object().text("name", name).text("role", role).finish()
  id = admin().post("/accounts", body).int_at("id")
  Account {
    id,
    client: with_token(name, admin().post("/accounts/{id}/token", "").text_at("token")),
  }
}

// 2 to 8 °C, with a reading at least every 15 minutes.
pub fn chilled(budget_minutes: Int = 60) -> Text {
  `{"min_celsius":2,"max_celsius":8,"max_gap_seconds":900,"budget_seconds":`
    + "{budget_minutes * 60}}"
}

pub fn product_body(name: Str, limits: Str) -> Text {
  "\{\"name\":{json.quote(name)},\"limits\":{limits}}"
}
