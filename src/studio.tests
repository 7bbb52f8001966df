// What the scenes share: the real server beside an empty database, and the people who use it.
import error
import json
import keys { FakeKeys }
import server/db { Schema }
import server/scenarios { TestClient, as_user }
import server/test_db
import ./access { Role }
import ./database
import ./main
import ./requests { upload }

const admin_token: Str = "the admin's token for tests"

// The test database accepts any client, so its password is empty.
pub fn secrets() -> FakeKeys {
  FakeKeys.with_keys([("DATABASE_URL", "".bytes), ("ADMIN_TOKEN", admin_token.bytes)])
}

pub fn with_server(scene: fn()) { test_db.run(main.main, database.Migrations.steps, scene) }

pub fn with_token(name: Str, token: Str) -> TestClient {
  as_user(name).with_header("authorization", "Bearer {token}")
}

pub fn with_key(client: TestClient, key: Str) -> TestClient {
  client.with_header("idempotency-key", key)
}

pub fn admin() -> TestClient { with_token("admin", admin_token) }

pub fn hire(name: Str, role: Role) -> TestClient {
  body = json.object().put("name", name).put("role", role).finish()
  with_token(name, admin().post("/accounts", body).text_at("token"))
}

// For a test that names an account in a route or in SQL.
pub fn account_id(client: TestClient) -> Int {
  accounts = admin().get("/accounts")
  for at in 0..accounts.int_at("items.size") {
    if accounts.text_at("items.{at}.name") == client.name {
      return accounts.int_at("items.{at}.id")
    }
  }

  panic("nobody of that name was hired")
}

// A build machine, an artist and a lead.
pub data Team { machine: TestClient, ann: TestClient, lea: TestClient }

pub fn hire_team() -> Team {
  Team { machine: hire("machine", :builder), ann: hire("ann", :artist), lea: hire("lea", :lead) }
}

// Runs a scene once a team's machine has uploaded `build`. The scene gets the artist and the lead.
pub fn with_build(build: Str, scene: fn(TestClient, TestClient)) {
  with_server(() => {
    Team { machine, ann, lea } = hire_team()
    _ = upload(machine, build)
    scene(ann, lea)
  })
}

// A painting in the cellar drags in the forest. Both trees use the bark, and the forest shares its
// stone with the wall. The cellar loads 57,830 bytes, and the meadow 57,600.
const manifest: Str = embed "../sample-build.json"

pub fn game(label: Str) -> Text { manifest.replace("example", label) }

// The name of the database's rule that refuses a write, if one does.
pub fn broken_rule(write: fn() -> Int fails error.Error) -> Text? {
  _ = write() catch e { return "{e.log_tag()}" }
  none
}

// How many builds, graphs and levels are stored.
pub fn stored_counts() -> List<Text?> {
  test_db.rows("""
    select (select count(*) from build), (select count(*) from build_graph),
      (select count(*) from build_level)
    """)[0]
}
