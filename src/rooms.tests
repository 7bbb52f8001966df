// A small game whose levels can have any names, and what those levels are allowed.
import json
import server/scenarios { TestClient }
import ./studio { with_build }

// Each of the `levels` starts from the room, and totals 6,250 bytes. Each of the `light` ones
// starts from the wall, and totals 200.
pub fn rooms(label: Str, levels: [Str], light: [Str] = []) -> Text {
  listed =
    levels.map(name => level_json(name, "room")) + light.map(name => level_json(name, "wall"))
  """
    \{"label": "{label}", "levels": [{listed.join(", ")}],
    "assets": [
      \{"path": "room", "bytes": 10}, \{"path": "wall", "bytes": 200},
      \{"path": "radio", "bytes": 40}, \{"path": "song", "bytes": 6000}],
    "references": [
      \{"from": "room", "to": "wall"}, \{"from": "room", "to": "radio"},
      \{"from": "radio", "to": "song"}]}
    """
}

fn level_json(name: Str, root: Str) -> Text {
  "\{\"name\": {json.quote(name)}, \"roots\": [\"{root}\"]}"
}

// The build has all three levels, so a rename among them needs `name_reused`. None has a budget.
pub fn three_levels(scene: fn(TestClient, TestClient)) {
  with_build(rooms("1", ["crypt", "vault", "tomb"]), scene)
}
