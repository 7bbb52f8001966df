// What the scenes share: the real server beside an empty database, and the people who use it.
import error
import json
import keys { FakeKeys }
import server/db { Schema }
import server/scenarios { TestClient, as_user }
import server/test_db
import ./access { Role }
import ./database
import ./main

const admin_token: Str = "the admin's token for tests"

// The test database accepts any client, so its password is empty.
pub fn secrets() -> FakeKeys {
  FakeKeys.with_keys([("DATABASE_URL", "".bytes), ("ADMIN_TOKEN", admin_token.bytes)])
}

pub fn with_server(scene: fn()) { test_db.run(main.main, database.Migrations.steps, scene) }

pub fn with_token(name: Str, token: Str) -> TestClient {
  as_user(name).with_header("authorization", "Bearer {token}")
}

pub fn admin() -> TestClient { with_token("admin", admin_token) }

pub fn hire(name: Str, role: Role) -> TestClient {
  body = json.object().put("name", name).put("role", role).finish()
  with_token(name, admin().post("/accounts", body).text_at("token"))
}

// A painting in the cellar drags in the forest. Both trees use the bark, and the forest shares its
// stone with the wall. The cellar loads 57,830 bytes, and the meadow 57,600.
const manifest: Str = embed "../sample-build.json"

pub fn game(label: Str) -> Text { manifest.replace("example", label) }

// The name of the database's rule that refuses a write, if one does.
pub fn broken_rule(write: fn() -> Int fails error.Error) -> Text? {
  _ = write() catch e { return "{e.log_tag()}" }
  none
}
