// A small game whose levels can have any names, and what those levels are allowed.
import json
import server/scenarios { Reply, TestClient }
import ./requests { in_build }
import ./studio { with_build }

// Each of the `levels` starts from the room, and totals 6,250 bytes. Each of the `light` ones
// starts from the wall, and totals 200.
pub fn rooms(label: Str, levels: [Str], light: [Str] = []) -> Text {
  listed =
    levels.map(name => level_json(name, "room")) + light.map(name => level_json(name, "wall"))
  """
    \{"label": "{label}", "levels": [{listed.join(", ")}],
    "assets": [
      \{"path": "room", "bytes": 10}, \{"path": "wall", "bytes": 200},
      \{"path": "radio", "bytes": 40}, \{"path": "song", "bytes": 6000}],
    "references": [
      \{"from": "room", "to": "wall"}, \{"from": "room", "to": "radio"},
      \{"from": "radio", "to": "song"}]}
    """
}

fn level_json(name: Str, root: Str) -> Text {
  "\{\"name\": {json.quote(name)}, \"roots\": [\"{root}\"]}"
}

// The build has all three levels, so a rename among them needs `name_reused`. None has a budget.
pub fn three_levels(scene: fn(TestClient, TestClient)) {
  with_build(rooms("1", ["crypt", "vault", "tomb"]), scene)
}

// A level's budget, and the bytes of its exceptions that stand.
pub data Allowance { budget: Int? = none, extra_bytes: Int = 0 }

// `prefix` says where the level is in the reply.
fn allowance_at(reply: Reply, prefix: Str) -> Allowance {
  budget = json.decode<Int?>(reply.json_at("{prefix}budget_bytes"))
  expect (budget is none) == (reply.text_at("{prefix}verdict") == "no_budget")
  Allowance { budget, extra_bytes: reply.int_at("{prefix}exception_bytes") }
}

pub fn allowance(client: TestClient, level: Str, build: Int? = none) -> Allowance {
  allowance_at(client.get("/levels/{level}{in_build(build)}"), "")
}

// A level that's left out has nothing.
pub data Allowances {
  crypt: Allowance = Allowance {},
  tomb: Allowance = Allowance {},
  vault: Allowance = Allowance {},
}

// All three are of one moment, since they come from one reply, which lists them by name.
pub fn allowances(client: TestClient) -> Allowances {
  levels = client.get("/levels")
  Allowances {
    crypt: allowance_at(levels, "items.0."),
    tomb: allowance_at(levels, "items.1."),
    vault: allowance_at(levels, "items.2."),
  }
}
