// Renaming a level, through the server.
import json
import keys
import server/scenarios { Reply, TestClient, anonymous }
import ./studio { admin, hire, with_server }

with scenarios, Keys, keys.KeyChecks = studio.secrets()

// Uploads a build whose levels are each a name and a root, and returns its id. A level whose root
// is the room totals 6,250 bytes, and one whose root is the wall totals 200.
fn upload(machine: TestClient, label: Str, levels: [(Str, Str)]) -> Int {
  listed = levels.map(((name, root)) => "\{\"name\": {json.quote(name)}, \"roots\": [\"{root}\"]}")
  build = """
    \{"label": "{label}", "levels": [{listed.join(", ")}],
    "assets": [
      \{"path": "room", "bytes": 10}, \{"path": "wall", "bytes": 200},
      \{"path": "radio", "bytes": 40}, \{"path": "song", "bytes": 6000}],
    "references": [
      \{"from": "room", "to": "wall"}, \{"from": "room", "to": "radio"},
      \{"from": "radio", "to": "song"}]}
    """
  machine.post("/builds", build).int_at("id")
}

fn rename(client: TestClient, from: Str, to: Str, query: Str = "") -> Int {
  body = json.object().put("to", to).finish()
  client.post("/levels/{from.percent_encode()}/rename{query}", body).status()
}

fn set_budget(lead: TestClient, level: Str, bytes: Int) {
  body = json.object().put("bytes", bytes).finish()
  expect lead.put("/levels/{level.percent_encode()}/budget", body).status() == 204
}

fn ask(client: TestClient, level: Str, extra_bytes: Int, expires_at: Moment? = none) -> Int {
  wish = json.object().put("level", level).put("extra_bytes", extra_bytes).put("reason", "Demo")
  client.post("/exceptions", wish.put("expires_at", expires_at).finish()).int_at("id")
}

fn decide(lead: TestClient, id: Int, step: Str) -> Reply {
  lead.post("/exceptions/{id}/{step}", "")
}

test "a budget follows its level from name to name, as in the ticket's cases" {
  with_server(() => {
    (machine, ann, lea) = (hire("machine", :builder), hire("ann", :artist), hire("lea", :lead))

    // 1. Only a lead may rename.
    first = upload(machine, "1", [("crypt", "room"), ("attic", "wall")])
    set_budget(lea, "crypt", 1000)
    set_budget(lea, "attic", 500)
    second = upload(machine, "2", [("vault", "room"), ("attic", "wall")])
    expect ann.get("/levels/vault").text_at("verdict") == "no_budget"
    for other in [ann, machine, admin()] { expect rename(other, "crypt", "vault") == 403 }
    expect rename(anonymous(), "crypt", "vault") == 401

    // 2. The new name has the budget, in its verdict and its plan.
    expect rename(lea, "crypt", "vault") == 204
    vault = ann.get("/levels/vault")
    expect vault.int_at("budget_bytes") == 1000 and vault.int_at("over_bytes") == 5250
    expect vault.text_at("verdict") == "over_budget"
    plan = ann.post("/levels/vault/plan", "\{}")
    expect plan.int_at("target_bytes") == 1000 and plan.int_at("remaining_bytes") == 210
    expect plan.int_at("steps.size") == 1 and plan.text_at("steps.0.asset") == "radio"

    // 3. The old name has nothing.
    expect ann.get("/levels/crypt?build={first}").text_at("verdict") == "no_budget"
    expect rename(lea, "crypt", "vault") == 404

    // 4. A refusal changes nothing.
    expect rename(lea, "vault", "vault") == 400
    expect rename(lea, "vault", "cave") == 404
    expect rename(lea, "vault", "attic") == 409
    expect ann.get("/levels/vault").int_at("budget_bytes") == 1000
    expect ann.get("/levels/attic").int_at("budget_bytes") == 500

    // 5. It's renamed again, and a new level takes its first name.
    _ = upload(machine, "3", [("tomb", "room"), ("attic", "wall"), ("crypt", "wall")])
    expect rename(lea, "vault", "tomb") == 204
    expect ann.get("/levels/tomb").int_at("budget_bytes") == 1000
    expect ann.get("/levels/crypt").text_at("verdict") == "no_budget"

    // 6. What that level is given is its own.
    set_budget(lea, "crypt", 150)
    expect decide(lea, ask(ann, "crypt", 50), "approve").status() == 200
    (crypt, tomb) = (ann.get("/levels/crypt"), ann.get("/levels/tomb"))
    expect crypt.int_at("exception_bytes") == 50 and crypt.text_at("verdict") == "within_exceptions"
    expect tomb.int_at("budget_bytes") == 1000 and tomb.int_at("exception_bytes") == 0

    // 7. It goes back to a name that only an older build has.
    expect rename(lea, "tomb", "vault") == 404
    expect rename(lea, "tomb", "vault", "?build={second}") == 204
    expect ann.get("/levels/vault?build={second}").int_at("budget_bytes") == 1000
    expect ann.get("/levels/tomb").text_at("verdict") == "no_budget"
  })
}

test "the first refusal that applies is the one that's given" {
  with_server(() => {
    (machine, lea) = (hire("machine", :builder), hire("lea", :lead))
    for to in ["crypt", "", "..", "a/./b", "a\nb", "x".repeat(1001)] {
      expect rename(lea, "crypt", to, "?build=99") == 400
    }

    expect lea.post("/levels/crypt/rename", "\{}").status() == 400
    expect rename(lea, "crypt", "attic") == 404  // There's no build yet.

    first = upload(machine, "1", [("crypt", "room"), ("attic", "wall")])
    for level in ["crypt", "attic"] { set_budget(lea, level, 0) }
    _ = upload(machine, "2", [])
    expect rename(lea, "crypt", "attic") == 404
    expect rename(lea, "crypt", "attic", "?build=99") == 404
    expect rename(lea, "cave", "attic", "?build={first}") == 404
    expect rename(lea, "crypt", "attic", "?build={first}") == 409
  })
}

test "a level with any name can be renamed, even once no build has it" {
  name: Text = each("/Game/Maps/rename", `a;b\c?d#e%2F+é '`, "Vault", "x".repeat(1000))
  with_server(() => {
    (machine, lea) = (hire("machine", :builder), hire("lea", :lead))
    first = upload(machine, "1", [("crypt", "room"), (name, "room")])
    set_budget(lea, "crypt", 1000)
    expect rename(lea, "crypt", name) == 204

    expect machine.delete("/builds/{first}").status() == 204
    _ = upload(machine, "2", [("vault", "room")])
    expect rename(lea, name, "vault") == 204
    expect lea.get("/levels/vault").int_at("budget_bytes") == 1000
  })
}
