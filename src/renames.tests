// Renaming a level, through the server.
import json
import keys
import random
import sql
import tasks
import server/db { Db }
import server/scenarios { Reply, TestClient, anonymous, kill, start, wait }
import server/test_db
import ./database
import ./delay { hold_up, hold_up_graph }
import ./main
import ./requests { ask, decide, grant, mark, remove_budget, set_budget }
import ./studio { Team, account_id, admin, broken_rule, hire, hire_team, with_build, with_server }

with scenarios, Keys, keys.KeyChecks = studio.secrets()

// A build whose levels are each a name and a root. A level whose root is the room totals 6,250
// bytes, and one whose root is the wall totals 200.
fn build_of(label: Str, levels: [(Str, Str)]) -> Text {
  listed = levels.map(((name, root)) => "\{\"name\": {json.quote(name)}, \"roots\": [\"{root}\"]}")
  """
    \{"label": "{label}", "levels": [{listed.join(", ")}],
    "assets": [
      \{"path": "room", "bytes": 10}, \{"path": "wall", "bytes": 200},
      \{"path": "radio", "bytes": 40}, \{"path": "song", "bytes": 6000}],
    "references": [
      \{"from": "room", "to": "wall"}, \{"from": "room", "to": "radio"},
      \{"from": "radio", "to": "song"}]}
    """
}

fn upload(machine: TestClient, label: Str, levels: [(Str, Str)]) -> Int {
  machine.post("/builds", build_of(label, levels)).int_at("id")
}

fn rename(client: TestClient, from: Str, to: Str, query: Str = "") -> Int {
  body = json.object().put("to", to).finish()
  client.post("/levels/{from.percent_encode()}/rename{query}", body).status()
}

// Renames a level, though the build may still have its old name.
fn hand_over(client: TestClient, from: Str, to: Str, query: Str = "") -> Int {
  body = json.object().put("to", to).put("name_reused", true).finish()
  client.post("/levels/{from.percent_encode()}/rename{query}", body).status()
}

test "a budget follows its level from name to name, as in the ticket's cases" {
  with_server(() => {
    Team { machine, ann, lea } = hire_team()

    // 1. Only a lead may rename.
    first = upload(machine, "1", [("crypt", "room"), ("attic", "wall")])
    set_budget(lea, "crypt", 1000)
    set_budget(lea, "attic", 500)
    second = upload(machine, "2", [("vault", "room"), ("attic", "wall")])
    expect ann.get("/levels/vault").text_at("verdict") == "no_budget"
    for other in [ann, machine, admin()] { expect rename(other, "crypt", "vault") == 403 }
    expect rename(anonymous(), "crypt", "vault") == 401

    // 2. The new name has the budget, in its verdict and its plan.
    expect rename(lea, "crypt", "vault") == 204
    vault = ann.get("/levels/vault")
    expect vault.int_at("budget_bytes") == 1000 and vault.int_at("over_bytes") == 5250
    expect vault.text_at("verdict") == "over_budget"
    plan = ann.post("/levels/vault/plan", "\{}")
    expect plan.int_at("target_bytes") == 1000 and plan.int_at("remaining_bytes") == 210
    expect plan.int_at("steps.size") == 1 and plan.text_at("steps.0.asset") == "radio"

    // 3. The old name has nothing.
    expect ann.get("/levels/crypt?build={first}").text_at("verdict") == "no_budget"
    expect rename(lea, "crypt", "vault") == 404

    // 4. A refusal changes nothing.
    expect rename(lea, "vault", "vault") == 400
    expect rename(lea, "vault", "cave") == 404
    expect rename(lea, "vault", "attic") == 409
    expect ann.get("/levels/vault").int_at("budget_bytes") == 1000
    expect ann.get("/levels/attic").int_at("budget_bytes") == 500

    // 5. It's renamed again, and a new level takes its first name.
    _ = upload(machine, "3", [("tomb", "room"), ("attic", "wall"), ("crypt", "wall")])
    expect rename(lea, "vault", "tomb") == 204
    expect ann.get("/levels/tomb").int_at("budget_bytes") == 1000
    expect ann.get("/levels/crypt").text_at("verdict") == "no_budget"

    // 6. What that level is given is its own.
    set_budget(lea, "crypt", 150)
    expect decide(lea, ask(ann, "crypt", 50).int_at("id"), "approve").status() == 200
    (crypt, tomb) = (ann.get("/levels/crypt"), ann.get("/levels/tomb"))
    expect crypt.int_at("exception_bytes") == 50 and crypt.text_at("verdict") == "within_exceptions"
    expect tomb.int_at("budget_bytes") == 1000 and tomb.int_at("exception_bytes") == 0

    // 7. It goes back to a name that only an older build has.
    expect rename(lea, "tomb", "vault") == 404
    expect rename(lea, "tomb", "vault", "?build={second}") == 204
    expect ann.get("/levels/vault?build={second}").int_at("budget_bytes") == 1000
    expect ann.get("/levels/tomb").text_at("verdict") == "no_budget"
  })
}

test "the first refusal that applies is the one that's given" {
  with_server(() => {
    (machine, lea) = (hire("machine", :builder), hire("lea", :lead))
    for to in ["crypt", "", "..", "a/./b", "a\nb", "x".repeat(1001)] {
      expect rename(lea, "crypt", to, "?build=99") == 400
    }

    expect lea.post("/levels/crypt/rename", "\{}").status() == 400
    expect rename(lea, "crypt", "attic") == 404  // There's no build yet.

    first = upload(machine, "1", [("crypt", "room"), ("attic", "wall")])
    for level in ["crypt", "attic"] { set_budget(lea, level, 0) }
    _ = upload(machine, "2", [])
    expect rename(lea, "crypt", "attic") == 404
    expect rename(lea, "crypt", "attic", "?build=99") == 404
    expect rename(lea, "cave", "attic", "?build={first}") == 404
    expect rename(lea, "crypt", "attic", "?build={first}") == 409

    // The build has both names, but the old one has nothing to take.
    _ = upload(machine, "3", [("cave", "room"), ("vault", "room")])
    expect rename(lea, "cave", "vault") == 404
  })
}

test "a level with any name can be renamed, even once no build has it, and lose its budget" {
  name: Text = each("/Game/Maps/rename", `a;b\c?d#e%2F+é '`, "Vault", "x".repeat(1000))
  with_server(() => {
    (machine, lea) = (hire("machine", :builder), hire("lea", :lead))
    first = upload(machine, "1", [("crypt", "room"), (name, "room")])
    set_budget(lea, "crypt", 1000)
    expect hand_over(lea, "crypt", name) == 204

    expect machine.delete("/builds/{first}").status() == 204
    _ = upload(machine, "2", [("vault", "room")])
    expect rename(lea, name, "vault") == 204
    expect lea.get("/levels/vault").int_at("budget_bytes") == 1000

    expect rename(lea, "vault", name, "?build={upload_rooms(machine, "3", [name])}") == 204
    expect remove_budget(lea, name).status() == 204
  })
}

// The ids of a level's exceptions, newest first. It reads them in pages of two.
fn listed(client: TestClient, level: Str, query: Str = "") -> List<Int> {
  var ids = List<Int>(), after: Text = ""
  loop {
    page = client.get("/exceptions?level={level}&limit=2{query}{after}")
    for at in 0..page.int_at("items.size") { ids.push(page.int_at("items.{at}.id")) }
    if not page.contains(`"next":"`) { return ids }
    after = "&after={page.text_at("next")}"
  }
}

fn extra_for(client: TestClient, level: Str) -> Int {
  client.get("/levels/{level}").int_at("exception_bytes")
}

// The crypt, the vault and the tomb each total 6,250 bytes, and have no budget.
fn three_levels(scene: fn(TestClient, TestClient)) {
  with_build(build_of("1", [("crypt", "room"), ("vault", "room"), ("tomb", "room")]), scene)
}

test "exceptions count for the new name beside its own, and go on as they would have" {
  three_levels((ann, lea) => {
    set_budget(lea, "crypt", 1000)
    (lasting, brief) = (grant(lea, "crypt", 5000), grant(lea, "crypt", 200, Clock.now() + 1m))
    (own, other) = (grant(lea, "vault", 50), grant(lea, "tomb", 7))
    (wanted, unwanted) = (ask(ann, "crypt", 3).int_at("id"), ask(ann, "crypt", 4).int_at("id"))
    expect hand_over(lea, "crypt", "vault") == 204

    expect extra_for(ann, "vault") == 5250
    expect ann.get("/levels/vault").text_at("verdict") == "within_exceptions"
    expect ann.post("/levels/vault/plan", "\{}").int_at("target_bytes") == 6250
    expect listed(ann, "vault") == [unwanted, wanted, own, brief, lasting]
    expect listed(ann, "vault", "&status=pending") == [unwanted, wanted]
    expect listed(ann, "crypt").is_empty() and extra_for(ann, "crypt") == 0
    expect listed(ann, "tomb") == [other] and extra_for(ann, "tomb") == 7

    expect decide(lea, wanted, "approve").status() == 200
    expect decide(lea, unwanted, "reject").status() == 200
    expect extra_for(ann, "vault") == 5253
    expect decide(lea, lasting, "revoke").status() == 200
    expect extra_for(ann, "vault") == 253
    wait(1m)
    expect extra_for(ann, "vault") == 53 and extra_for(ann, "crypt") == 0
  })
}

test "an exception of any status is enough for a rename, but not onto a budget" {
  steps: [Str] = each([], ["approve"], ["reject"], ["approve", "revoke"])
  three_levels((ann, lea) => {
    id = ask(ann, "crypt", 1, Clock.now() + 1m).int_at("id")
    for step in steps { expect decide(lea, id, step).status() == 200 }
    wait(1m)

    set_budget(lea, "tomb", 0)
    expect hand_over(lea, "crypt", "tomb") == 409
    expect hand_over(lea, "crypt", "vault") == 204
    expect hand_over(lea, "crypt", "vault") == 404
    expect listed(ann, "vault") == [id]
    expect ann.get("/levels/vault").text_at("verdict") == "no_budget"
  })
}

test "exceptions follow further renames, and leave alone a level that takes an earlier name" {
  three_levels((ann, lea) => {
    first = grant(lea, "crypt", 1)
    expect hand_over(lea, "crypt", "vault") == 204
    (second, newcomer) = (grant(lea, "vault", 10), grant(lea, "crypt", 100))
    expect hand_over(lea, "vault", "tomb") == 204
    expect ["crypt", "vault", "tomb"].map(level => extra_for(ann, level)) == [100, 0, 11]

    expect hand_over(lea, "crypt", "vault") == 204
    expect hand_over(lea, "tomb", "crypt") == 204
    expect ["crypt", "vault", "tomb"].map(level => extra_for(ann, level)) == [11, 100, 0]
    expect listed(ann, "crypt") == [second, first] and listed(ann, "vault") == [newcomer]
  })
}

test "an exception keeps the record of what was asked, and says where it counts now" {
  three_levels((ann, lea) => {
    id = ask(ann, "crypt", 1).int_at("id")
    before = ann.get("/exceptions").body
    expect not before.contains("renamed_to")

    expect hand_over(lea, "crypt", "vault") == 204
    expect ann.get("/exceptions").body == before.replace("null}", `null,"renamed_to":"vault"}`)
    expect hand_over(lea, "vault", "crypt") == 204
    expect ann.get("/exceptions").body == before

    expect hand_over(lea, "crypt", "tomb") == 204
    approval = decide(lea, id, "approve")
    expect approval.text_at("level") == "crypt" and approval.text_at("renamed_to") == "tomb"
  })
}

test "a budget and an exception from before there were renames can be moved" {
  older: [Sql] = [
    "insert into account (name, role) values ('lou', 'lead')",
    "insert into budget select 'crypt', 1000, id from account where name = 'lou'",
    """
      insert into budget_exception (level, extra_bytes, reason, status, requested_by)
      select 'crypt', 50, 'Demo', 'pending', id from account where name = 'lou'
      """,
    """
      update budget_exception set status = 'approved', decided_by = requested_by, decided_at = now()
      """,
  ]
  test_db.run(main.main, database.Migrations.steps[..23], inserts: older, () => {
    lea = hire("lea", :lead)
    _ = upload(hire("machine", :builder), "1", [("crypt", "room"), ("vault", "room")])
    expect extra_for(lea, "crypt") == 50
    expect hand_over(lea, "crypt", "vault") == 204
    expect lea.post("/levels/vault/plan", "\{}").int_at("target_bytes") == 1050
  })
}

test "the database refuses a move that no lead made" {
  three_levels((ann, lea) => {
    (_, unmoved) = (ask(ann, "crypt", 1).int_at("id"), ask(ann, "tomb", 1).int_at("id"))
    ann_id = account_id(ann)
    expect hand_over(lea, "crypt", "vault") == 204
    with db.Pool = db.new_pool(), Db = test_db.of_scene() {
      expect broken_rule(
        () => db.execute("insert into exception_move values ({unmoved}, 'vault', {ann_id})")
      ) == "only_leads_move"
      expect broken_rule(
        () => db.execute("update exception_move set level = 'tomb', moved_by = {ann_id}")
      ) == "only_leads_move_again"
      expect broken_rule(() => db.execute("update exception_move set exception_id = {unmoved}"))
        == "only_leads_move_again"
      expect broken_rule(() => db.execute("delete from exception_move")) == "moves_are_kept"
    }
  })
}

// ## Slips

// Uploads a build in which each of these levels totals 6,250 bytes.
fn upload_rooms(machine: TestClient, label: Str, names: [Str]) -> Int {
  upload(machine, label, names.map(name => (name, "room")))
}

fn expect_conflict(reply: Reply, code: Str) {
  expect reply.status() == 409 and reply.text_at("code") == code
}

test "a level that's still in the build isn't renamed unless the lead says that it's a new one" {
  with_server(() => {
    (machine, lea) = (hire("machine", :builder), hire("lea", :lead))
    path = "/levels/hall/rename"

    // 1. The slip is refused, and changes nothing.
    _ = upload_rooms(machine, "1", ["hall", "yard"])
    set_budget(lea, "hall", 1000)
    _ = grant(lea, "yard", 6000)
    expect_conflict(lea.post(path, `{"to": "yard"}`), "still_in_build")
    expect_conflict(lea.post(path, `{"to": "yard", "name_reused": false}`), "still_in_build")
    expect lea.post(path, `{"to": "yard", "name_reused": "yes"}`).status() == 400
    (hall, yard) = (lea.get("/levels/hall"), lea.get("/levels/yard"))
    expect hall.int_at("over_bytes") == 5250 and hall.text_at("verdict") == "over_budget"
    expect yard.int_at("exception_bytes") == 6000 and yard.text_at("verdict") == "no_budget"

    // 2. An older refusal comes first, and isn't lifted.
    set_budget(lea, "yard", 500)
    expect_conflict(lea.post(path, `{"to": "yard"}`), "has_budget")
    expect_conflict(lea.post(path, `{"to": "yard", "name_reused": true}`), "has_budget")

    // 3. A new level really has taken the old name.
    _ = upload_rooms(machine, "2", ["foyer", "hall"])
    expect_conflict(lea.post(path, `{"to": "foyer"}`), "still_in_build")
    expect lea.post(path, `{"to": "foyer", "name_reused": true}`).status() == 204
    expect lea.get("/levels/foyer").int_at("budget_bytes") == 1000
    expect lea.get("/levels/hall").text_at("verdict") == "no_budget"
  })
}

test "a budget that was set too soon can be removed, so that the rename goes through" {
  with_server(() => {
    Team { machine, ann, lea } = hire_team()

    // 4. The new name is given a budget before the rename.
    _ = upload_rooms(machine, "3", ["cellar"])
    set_budget(lea, "cellar", 1000)
    id = grant(lea, "cellar", 6000)
    renamed = upload_rooms(machine, "4", ["basement"])
    set_budget(lea, "basement", 2000)
    expect_conflict(lea.post("/levels/cellar/rename", `{"to": "basement"}`), "has_budget")
    for other in [ann, machine, admin()] { expect remove_budget(other, "basement").status() == 403 }
    expect remove_budget(anonymous(), "basement").status() == 401
    expect remove_budget(lea, "basement").status() == 204
    expect remove_budget(lea, "basement").status() == 404
    expect rename(lea, "cellar", "basement") == 204
    basement = ann.get("/levels/basement")
    expect basement.int_at("budget_bytes") == 1000 and basement.int_at("exception_bytes") == 6000
    expect basement.text_at("verdict") == "within_exceptions"

    // 5. The latest build needn't have the name, and its exception counts again with a new budget.
    _ = upload_rooms(machine, "5", ["porch"])
    expect remove_budget(lea, "basement").status() == 204
    query = "?build={renamed}"
    without = ann.get("/levels/basement{query}")
    expect without.text_at("verdict") == "no_budget" and without.int_at("exception_bytes") == 6000
    expect ann.post("/levels/basement/plan{query}", "\{}").status() == 400
    expect listed(ann, "basement", "&status=approved") == [id]
    expect lea.put("/levels/basement/budget{query}", `{"bytes": 250}`).status() == 204
    again = ann.get("/levels/basement{query}")
    expect again.int_at("over_bytes") == 0 and again.text_at("verdict") == "within_exceptions"
  })
}

test "no plain rename takes anything from a level that its build has" (seed: Int) {
  set_time_limit(5m)
  with_server(() => {
    (machine, lea) = (hire("machine", :builder), hire("lea", :lead))
    var rng = random.new(seed), builds = List<(Int, List<Str>)>()
    for round in 0..6 {
      first = rng.below(3)
      names = List.filled_by(rng.between(1, 3), at => places[(first + at) % 3])
      builds.push((upload_rooms(machine, "{round}", names), names))
      if rng.chance(0.3) { set_budget(lea, names[0], round) } else { _ = grant(lea, names[0], 1) }

      for _ in 0..3 {
        at = rng.below(builds.size)
        (build, levels) = builds[at]
        query: Text = if at == round { "" } else { "?build={build}" }
        (from, to) = (places[rng.below(3)], levels[rng.below(levels.size)])
        before = levels.map(level => holdings(lea, build, level))
        _ = rename(lea, from, to, query)
        for index, (budget, ids) in before {
          (budget_now, ids_now) = holdings(lea, build, levels[index])
          expect (budget == "null" or budget_now == budget) and ids.all(id => ids_now.has(id))
        }
      }
    }
  })
}

// A level's budget, as JSON, and the ids of its exceptions.
fn holdings(client: TestClient, build: Int, level: Str) -> (Text, List<Int>) {
  (client.get("/levels/{level}?build={build}").json_at("budget_bytes"), listed(client, level))
}

// ## At the same time

// Each level's budget and its exceptions' bytes, in the order crypt, tomb, vault.
fn allowances(client: TestClient) -> List<(Text, Int)> {
  levels = client.get("/levels")
  List.filled_by(3, at => {
    budget = if levels.text_at("items.{at}.verdict") == "no_budget" {
      "none"
    } else {
      levels.json_at("items.{at}.budget_bytes")
    }

    (budget, levels.int_at("items.{at}.exception_bytes"))
  })
}

test "no answer shows a rename half done" {
  writes = each(1, 2)
  three_levels((ann, lea) => {
    set_budget(lea, "crypt", 1000)
    id = grant(lea, "crypt", 50)
    (status, seen) = hold_up(
      writes,
      () => hand_over(lea, "crypt", "vault"),
      () => (allowances(ann), listed(ann, "crypt"), listed(ann, "vault")),
    )

    expect status == 204
    expect seen == ([("1000", 50), ("none", 0), ("none", 0)], [id], [])
    expect allowances(ann) == [("none", 0), ("none", 0), ("1000", 50)]
  })
}

test "a plan that a rename overtakes has the budget and the exceptions of one moment" {
  three_levels((ann, lea) => {
    set_budget(lea, "crypt", 1000)
    _ = grant(lea, "crypt", 50)
    (plan, status) = hold_up_graph(
      () => ann.post("/levels/crypt/plan", "\{}"),
      () => hand_over(lea, "crypt", "vault"),
    )
    expect status == 204 and plan.int_at("target_bytes") == 1050
  })
}

test "of two renames of one level at once, one takes everything and the other nothing" {
  (writes, has_budget) = (each(1, 2), each(true, false))
  three_levels((ann, lea) => {
    if has_budget { set_budget(lea, "crypt", 1000) }
    _ = grant(lea, "crypt", 50)
    lou = hire("lou", :lead)
    statuses =
      hold_up(writes, () => hand_over(lea, "crypt", "vault"), () => hand_over(lou, "crypt", "tomb"))

    all: (Text, Int) = (if has_budget { "1000" } else { "none" }, 50)
    nothing: (Text, Int) = ("none", 0)
    expect statuses == (204, 404) or statuses == (404, 204)
    expect allowances(ann)
      == if statuses == (204, 404) { [nothing, nothing, all] } else { [nothing, all, nothing] }
  })
}

test "of two renames to one name at once, the second is refused and keeps what it had" {
  writes = each(1, 2)
  three_levels((ann, lea) => {
    for (level, bytes) in [("crypt", 1), ("tomb", 2)] {
      set_budget(lea, level, 1000 * bytes)
      _ = grant(lea, level, bytes)
    }

    lou = hire("lou", :lead)
    statuses =
      hold_up(writes, () => hand_over(lea, "crypt", "vault"), () => hand_over(lou, "tomb", "vault"))

    expect statuses == (204, 409)
    expect allowances(ann) == [("none", 0), ("2000", 2), ("1000", 1)]
  })
}

fn give(lead: TestClient, gift: Str, bytes: Int) {
  if gift == "budget" { set_budget(lead, "crypt", bytes) } else { _ = grant(lead, "crypt", bytes) }
}

test "what a level is seen to be given while its rename is held up goes along too" {
  (writes, had, gets) = (each(1, 2), each("budget", "exception"), each("budget", "exception"))
  three_levels((ann, lea) => {
    lou = hire("lou", :lead)
    give(lou, had, 1)
    (status, seen) = hold_up(
      writes,
      () => hand_over(lea, "crypt", "vault"),
      () => {
        give(lou, gets, 10)
        allowances(ann)
      },
    )

    // If the gift had to wait for the rename, then it's the crypt's, which starts afresh.
    expect status == 204
    is_renamed = seen[2] != ("none", 0)
    expect allowances(ann) == if is_renamed { seen } else { seen.reversed() }
  })
}

test "what a level is given while its rename waits for the lead's other write goes along too" {
  (had, gets) = (each("budget", "exception"), each("budget", "exception"))
  three_levels((ann, lea) => {
    lou = hire("lou", :lead)
    give(lou, had, 1)
    (_, (status, seen)) = hold_up(
      1,
      () => mark(lea, "room", "wall"),
      () => tasks.all(
        () => hand_over(lea, "crypt", "vault"),
        () => {
          wait(200ms)
          give(lou, gets, 10)
          allowances(ann)
        },
      ),
    )

    expect status == 204 and seen[2] == ("none", 0)
    expect allowances(ann) == seen.reversed()
  })
}

test "a request that's listed under the old name while a rename is held up goes along too" {
  writes = each(1, 2)
  three_levels((ann, lea) => {
    set_budget(lea, "crypt", 1000)
    first = ask(ann, "crypt", 1).int_at("id")
    (status, (second, seen)) = hold_up(
      writes,
      () => hand_over(lea, "crypt", "vault"),
      () => (ask(ann, "crypt", 2).int_at("id"), listed(ann, "crypt")),
    )

    expect status == 204
    expect listed(ann, "vault") == if seen == [second] { [first] } else { [second, first] }
  })
}

test "a rename doesn't go onto a budget that the new name is seen to get meanwhile" {
  writes = each(1, 2)
  three_levels((ann, lea) => {
    _ = grant(lea, "crypt", 50)
    lou = hire("lou", :lead)
    (status, seen) = hold_up(
      writes,
      () => hand_over(lea, "crypt", "vault"),
      () => {
        set_budget(lou, "vault", 7)
        allowances(ann)
      },
    )

    expect status == if seen[0] == ("none", 0) { 204 } else { 409 }
    expect allowances(ann) == seen
  })
}

test "a budget that's removed during its rename is gone under both names, or else was moved" {
  (writes, is_rename_first) = each((1, true), (2, true), (1, false))
  three_levels((ann, lea) => {
    set_budget(lea, "crypt", 1000)
    _ = grant(lea, "crypt", 50)
    lou = hire("lou", :lead)
    (renamed, removed) = if is_rename_first {
      hold_up(
        writes,
        () => hand_over(lea, "crypt", "vault"),
        () => remove_budget(lou, "crypt").status(),
      )
    } else {
      (first, second) = hold_up(
        writes,
        () => remove_budget(lou, "crypt").status(),
        () => hand_over(lea, "crypt", "vault"),
      )
      (second, first)
    }

    expect renamed == 204 and removed == if is_rename_first { 404 } else { 204 }
    expect allowances(ann)
      == [("none", 0), ("none", 0), (if is_rename_first { "1000" } else { "none" }, 50)]
  })
}

test "a budget that's removed while its rename waits for the lead's other write isn't moved" {
  has_exception = each(true, false)
  three_levels((ann, lea) => {
    set_budget(lea, "crypt", 1000)
    if has_exception { _ = grant(lea, "crypt", 50) }
    lou = hire("lou", :lead)
    (_, statuses) = hold_up(
      1,
      () => mark(lea, "room", "wall"),
      () => tasks.all(
        () => hand_over(lea, "crypt", "vault"),
        () => {
          wait(200ms)
          remove_budget(lou, "crypt").status()
        },
      ),
    )

    expect statuses == (if has_exception { 204 } else { 404 }, 204)
    expect allowances(ann)
      == [("none", 0), ("none", 0), ("none", if has_exception { 50 } else { 0 })]
  })
}

test "renames of different levels at once all go through, as do requests beside them" {
  with_server(() => {
    names = List.filled_by(16, at => "level{at}")
    _ = upload(hire("machine", :builder), "1", names.map(name => (name, "room")))
    leads = List.filled_by(16, at => hire("lead{at}", :lead))
    for at in 0..8 { _ = grant(leads[at], names[at], at + 1) }
    _ = tasks.map_index(16, at => {
      if at < 8 {
        expect hand_over(leads[at], names[at], names[at + 8]) == 204
      } else {
        _ = grant(leads[at], names[at], 100)
      }
    })

    for at in 0..8 {
      expect (extra_for(leads[0], names[at]), extra_for(leads[0], names[at + 8])) == (0, at + 101)
    }
  })
}

test "a decision during a rename counts for the new name" {
  (writes, step) = (each(1, 2), each("approve", "revoke"))
  three_levels((ann, lea) => {
    set_budget(lea, "crypt", 1000)
    (approved, pending) = (grant(lea, "crypt", 1), ask(ann, "crypt", 10).int_at("id"))
    lou = hire("lou", :lead)
    statuses = hold_up(
      writes,
      () => hand_over(lea, "crypt", "vault"),
      () => decide(lou, if step == "approve" { pending } else { approved }, step).status(),
    )

    expect statuses == (204, 200)
    expect allowances(ann)
      == [("none", 0), ("none", 0), ("1000", if step == "approve" { 11 } else { 0 })]
  })
}

test "a rename is whole or absent after a fault, and a retry doesn't rename twice" {
  set_time_limit(5m)
  three_levels((ann, lea) => {
    set_budget(lea, "crypt", 1000)
    _ = grant(lea, "crypt", 50)
    (before, after) = (allowances(ann), allowances(ann).reversed())
    retrying = lea.with_header("idempotency-key", "k")
    body = `{"to":"vault","name_reused":true}`
    reply = simulate(() => retrying.post("/levels/crypt/rename", body))
    kill()
    start([])
    wait(30s)
    is_confirmed = reply.end == :status(204)
    expect allowances(ann) == after or (not is_confirmed and allowances(ann) == before)

    expect hand_over(retrying, "crypt", "vault") == 204
    expect allowances(ann) == after
  })
}

// ## A plain model

const places: [Str] = ["crypt", "tomb", "vault"]

data ModelException { id: Int, bytes: Int, end: Moment?, status: Text }

// What goes by one name. Its exceptions are in no order.
data ModelLevel { budget: Int? = none, exceptions: List<ModelException> = [] }

fn ModelException.has_ended(self) -> Bool { @end is some(end) and end <= Clock.now() }

fn ModelLevel.extra_bytes(self) -> Int {
  @exceptions
    .filter(one => one.status == "approved" and not one.has_ended())
    .map(one => one.bytes)
    .sum()
}

// Returns the status that the ticket gives.
fn model_rename(edit levels: List<ModelLevel>, from: Int, to: Int, is_still_there: Bool) -> Int {
  if from == to { return 400 }
  if levels[from] == ModelLevel {} { return 404 }
  if levels[to].budget is not none { return 409 }
  if is_still_there { return 409 }

  old = copy levels[from]
  levels[from] = ModelLevel {}
  levels[to].budget = old.budget
  for one in old.exceptions { levels[to].exceptions.push(one) }
  204
}

test "however levels are renamed, each has just what the ticket says" (seed: Int) {
  set_time_limit(5m)
  three_levels((ann, lea) => {
    var rng = random.new(seed), levels = List.filled_by(3, _ => ModelLevel {})

    // Each name also has an older build to itself.
    machine = hire("second machine", :builder)
    alone = places.map(place => upload_rooms(machine, place, [place]))
    _ = upload_rooms(machine, "latest", places)
    for _ in 0..25 {
      (at, roll) = (rng.below(3), rng.below(21))
      if roll < 8 {
        (to, is_latest, is_reused) = (rng.below(3), rng.chance(0.5), rng.chance(0.5))
        query: Text = if is_latest { "" } else { "?build={alone[to]}" }
        status = if is_reused {
          hand_over(lea, places[at], places[to], query)
        } else {
          rename(lea, places[at], places[to], query)
        }

        expect status == model_rename(edit levels, at, to, is_latest and not is_reused)
      } else if roll == 20 {
        expect remove_budget(lea, places[at]).status()
          == if levels[at].budget is none { 404 } else { 204 }
        levels[at].budget = none
      } else if roll == 8 {
        bytes = rng.below(7000)
        set_budget(lea, places[at], bytes)
        levels[at].budget = bytes
      } else if roll == 9 {
        wait(20s)
      } else if roll < 13 or levels[at].exceptions.is_empty() {
        bytes = rng.between(1, 3000)
        end: Moment? = if rng.chance(0.5) { Clock.now() + 30s } else { none }
        id = ask(ann, places[at], bytes, end).int_at("id")
        levels[at].exceptions.push(ModelException { id, bytes, end, status: "pending" })
      } else {
        pick = rng.below(levels[at].exceptions.size)
        edit one = levels[at].exceptions[pick]
        step = if one.status != "pending" {
          "revoke"
        } else if one.has_ended() or rng.chance(0.2) {
          "reject"
        } else {
          "approve"
        }

        is_final = one.status == "rejected" or one.status == "revoked"
        reply = decide(lea, one.id, step)
        expect reply.status() == if is_final { 409 } else { 200 }
        if not is_final { one.status = reply.text_at("status") }
      }

      expect allowances(ann) == levels.map(
        level => (level.budget.map(bytes => "{bytes}") else "none", level.extra_bytes())
      )
    }

    for at, level in levels {
      expect listed(ann, places[at]) == level.exceptions.map(one => one.id).sorted().reversed()
    }

    // Whatever has been done, nothing is stranded. A lead can still bring it all to one name.
    for from in ["crypt", "tomb"] {
      _ = remove_budget(lea, "vault")
      _ = rename(lea, from, "vault", "?build={alone[2]}")
    }

    all = levels.flat_map(level => level.exceptions.map(one => one.id))
    expect listed(ann, "vault") == all.sorted().reversed()
  })
}
