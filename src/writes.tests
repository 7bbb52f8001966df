// One request of each kind that writes, for the tests that have to try them all.
import server/scenarios { Reply, TestClient }
import ./access { Role }
import ./studio { Team, game, hire, hire_team }

// Every route that writes and isn't the admin's, with a request that works after `prepare_writes`.
pub table Write | role: Role | method: Str | path: Str               | body: Str {
  upload        | :builder   | "POST"      | "/builds"               | `{"label": "2", "assets": [], "references": [], "levels": []}`
  delete        | :builder   | "DELETE"    | "/builds/1"             | ""
  mark          | :artist    | "POST"      | "/essentials"           | `{"from": "forest", "to": "oak", "reason": "x"}`
  unmark        | :lead      | "DELETE"    | "/essentials/1"         | ""
  budget        | :lead      | "PUT"       | "/levels/cellar/budget" | `{"bytes": 1}`
  unbudget      | :lead      | "DELETE"    | "/levels/cellar/budget" | ""
  rename        | :lead      | "POST"      | "/levels/cellar/rename" | `{"to": "meadow", "name_reused": true}`
  ask           | :artist    | "POST"      | "/exceptions"           | `{"level": "cellar", "extra_bytes": 1, "reason": "x"}`
  approve       | :lead      | "POST"      | "/exceptions/2/approve" | ""
  reject        | :lead      | "POST"      | "/exceptions/2/reject"  | ""
  revoke        | :lead      | "POST"      | "/exceptions/1/revoke"  | ""
}

pub fn Write.send(self, client: TestClient) -> Reply { client.call(@method, @path, @body) }

// Saves build 1, mark 1, a budget, the approved exception 1 and the pending exception 2. Returns
// another caller, who may send `write`.
pub fn prepare_writes(write: Write) -> TestClient {
  Team { machine, lea, .. } = hire_team()
  _ = machine.post("/builds", game("1"))
  _ = lea.post("/essentials", `{"from": "room", "to": "painting", "reason": "x"}`)
  _ = lea.put("/levels/cellar/budget", `{"bytes": 2}`)
  for _ in 0..2 { _ = Write.ask.send(lea) }
  _ = lea.post("/exceptions/1/approve", "")
  hire("leaver", write.role)
}
