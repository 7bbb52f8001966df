// These find each route by themselves, so they cover routes that are added later.
import json
import server/access_test { Customer }
import server/request_search
import server/scenarios
import server/test_db
import ./studio { game, hire, with_server }

with scenarios, Keys, keys.KeyChecks = studio.secrets()

fn set_up_team(name: Str) -> Customer {
  lead = hire("{name} lead", :lead)
  artist = hire("{name} artist", :artist)
  machine = hire("{name} machine", :builder)

  _ = machine.post("/builds", game("{name} before").replace("cellar", "crypt"))
  _ = lead.put("/levels/crypt/budget", `{"bytes": 1}`)

  // The teams share a studio, so each has a painting of its own to mark.
  build = game(name)
    .replace("painting", name)
    .replace(`"to": "pine"`, `"to": "pine", "deferred": true`)
    .replace(`["forest"]`, `["forest", "wall"]`)
  _ = machine.post("/builds", build)
  mark = json.object().put("from", "room").put("to", name).put("reason", name).finish()
  _ = artist.post("/essentials", mark)
  _ = lead.put("/levels/cellar/budget", `{"bytes": 2}`)
  _ = lead.delete("/levels/cellar/budget")
  _ = lead.post("/levels/crypt/rename", `{"to": "cellar", "name_reused": false}`)
  _ = lead.put("/levels/cellar/budget", `{"bytes": 57000}`)
  for page in ["", "/assets", "/cuts", "/why?asset=bark"] { _ = artist.get("/levels/cellar{page}") }
  _ = artist.post("/levels/cellar/preview", `{"cuts": [{"from": "forest", "to": "oak"}]}`)
  for goal in [
    `{"target_bytes": 900, "keep": ["oak"], "max_cuts": 2}`,
    `{"cuts": [{"from": "forest", "to": "oak"}]}`,
  ] {
    _ = artist.post("/levels/cellar/plan", goal)
  }

  wish = json.object().put("level", "cellar").put("extra_bytes", 9).put("reason", name).finish()
  _ = lead.post("/exceptions/{artist.post("/exceptions", wish).int_at("id")}/approve", "")
  _ = artist.post("/exceptions", wish)
  _ = lead.post("/levels/cellar/rename", `{"to": "meadow", "name_reused": true}`)
  _ = lead.post("/levels/meadow/rename", `{"to": "cellar", "name_reused": true}`)
  Customer {
    people: [lead, artist, machine],
    never_changes: [
      ([artist, machine], "select * from budget"),
      ([artist, machine], "select * from budget_exception where status <> 'pending'"),
      ([artist, machine], "select * from exception_move"),
      ([artist, lead], "select * from build"),
      ([machine], "select * from essential"),
      ([artist, lead, machine], "select id, name, role, token_hash::text from account"),
    ],
  }
}

test "no route lets a role change what isn't its own" {
  set_time_limit(5m)
  access_test.run(with_server, set_up_team, read_rows: test_db.rows, except: [
    :shared("/*"),
    :untested("/accounts/*"),  // Only the admin can call these, as accounts.tests shows.
  ])
}

// Each seed takes several seconds on Postgres.
type Seed = request_search.Seed where it < 12

test "no request panics or breaks one of the database's rules" (seed: Seed) {
  set_time_limit(5m)
  request_search.run(
    with_server,
    seed,
    set_up_team,
    except: [
      // Only the admin can call these.
      "POST /accounts",
      "POST /accounts/:id/token",
      "DELETE /accounts/:id/token",
    ],
    requests: 300,
  )
}
