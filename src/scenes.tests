// Helpers for tests that run the real server beside an empty database, on a simulated network.
import json
import keys { FakeKeys }
import server/db { Schema }
import server/scenarios { TestClient, as_user }
import server/test_db
import ./database
import ./main

const admin_token: Str = "the admin's token for tests"

// The test database accepts any client, so its password is empty.
pub fn test_keys() -> FakeKeys {
  FakeKeys.with_keys([("DATABASE_URL", "".bytes), ("ADMIN_TOKEN", admin_token.bytes)])
}

pub fn with_server(scene: fn()) { test_db.run(main.main, database.Migrations.steps, scene) }

pub fn with_token(name: Str, token: Str) -> TestClient {
  as_user(name).with_header("authorization", "Bearer {token}")
}

pub fn admin() -> TestClient { with_token("admin", admin_token) }

pub fn named(name: Str) -> Text { json.object().put("name", name).finish() }

pub fn new_team(name: Str) -> Text { admin().post("/teams", named(name)).text_at("id") }

pub data Person { id: Text, client: TestClient }

pub fn new_member(team_id: Str, name: Str) -> Person {
  id = admin().post("/teams/{team_id}/members", named(name)).text_at("id")
  token = admin().post("/members/{id}/token", "").text_at("token")
  Person { id, client: with_token(name, token) }
}

// Returns the only member of a new team.
pub fn new_lead(name: Str) -> TestClient { new_member(new_team("{name}'s team"), name).client }

pub fn new_objective(lead: TestClient, name: Str) -> Text {
  lead.post("/objectives", named(name)).text_at("id")
}
