// What the scenes share. They run the real server beside an empty database, on a simulated network
// and a clock that starts on 2027-03-01, just after 09:00.
import json
import keys { FakeKeys }
import server/db { Schema }
import server/scenarios { TestClient, as_user }
import server/test_db
import ./access { Role }
import ./database
import ./main

const admin_token: Str = "the admin's token for tests"

// The test database accepts any client, so its password is empty.
pub fn test_keys() -> FakeKeys {
  FakeKeys.with_keys([("DATABASE_URL", "".bytes), ("ADMIN_TOKEN", admin_token.bytes)])
}

pub fn with_server(scene: fn()) { test_db.run(main.main, database.Migrations.steps, scene) }

fn with_token(name: Str, token: Str) -> TestClient {
  as_user(name).with_header("authorization", "Bearer {token}")
}

pub fn admin() -> TestClient { with_token("admin", admin_token) }

pub fn join(name: Str, role: Role) -> TestClient {
  body = json.object().put("name", name).put("role", role).finish()
  id = admin().post("/accounts", body).int_at("id")
  with_token(name, admin().post("/accounts/{id}/token", "").text_at("token"))
}

// Adds an edition of 30 pages, in three chapters of ten.
pub fn new_edition(label: Str = "1st") -> Int {
  body = json.object().put("title", "Optics").put("author", "Newton").put("label", label)
  admin()
    .post("/editions", body.put("page_count", 30).put("chapter_starts", [1, 11, 21]).finish())
    .int_at("id")
}
