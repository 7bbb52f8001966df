// Renaming a level, through the server.
import keys
import random
import sql
import tasks
import server/db { Db }
import server/scenarios { Reply, TestClient, anonymous, kill, start, wait }
import server/test_db
import ./database
import ./delay { hold_up, hold_up_graph }
import ./main
import ./requests {
  ask, decide, exception_ids, grant, mark, remove_budget, rename, set_budget, upload,
}
import ./rooms { Allowance, Allowances, allowance, allowances, rooms, three_levels }
import ./studio { Team, account_id, admin, broken_rule, hire, hire_team, with_server }

with scenarios, Keys, keys.KeyChecks = studio.secrets()

test "a budget follows its level from name to name, as in the ticket's cases" {
  with_server(() => {
    Team { machine, ann, lea } = hire_team()

    // 1. Only a lead may rename.
    first = upload(machine, rooms("1", ["crypt"], light: ["attic"]))
    set_budget(lea, "crypt", 1000)
    set_budget(lea, "attic", 500)
    second = upload(machine, rooms("2", ["vault"], light: ["attic"]))
    expect ann.get("/levels/vault").text_at("verdict") == "no_budget"
    for other in [ann, machine, admin()] { expect rename(other, "crypt", "vault").status() == 403 }
    expect rename(anonymous(), "crypt", "vault").status() == 401

    // 2. The new name has the budget, in its verdict and its plan.
    expect rename(lea, "crypt", "vault").status() == 204
    vault = ann.get("/levels/vault")
    expect vault.int_at("budget_bytes") == 1000 and vault.int_at("over_bytes") == 5250
    expect vault.text_at("verdict") == "over_budget"
    plan = ann.post("/levels/vault/plan", "\{}")
    expect plan.int_at("target_bytes") == 1000 and plan.int_at("remaining_bytes") == 210
    expect plan.int_at("steps.size") == 1 and plan.text_at("steps.0.asset") == "radio"

    // 3. The old name has nothing.
    expect ann.get("/levels/crypt?build={first}").text_at("verdict") == "no_budget"
    expect rename(lea, "crypt", "vault").status() == 404

    // 4. A refusal changes nothing.
    expect rename(lea, "vault", "vault").status() == 400
    expect rename(lea, "vault", "cave").status() == 404
    expect rename(lea, "vault", "attic").status() == 409
    expect ann.get("/levels/vault").int_at("budget_bytes") == 1000
    expect ann.get("/levels/attic").int_at("budget_bytes") == 500

    // 5. It's renamed again, and a new level takes its first name.
    _ = upload(machine, rooms("3", ["tomb"], light: ["attic", "crypt"]))
    expect rename(lea, "vault", "tomb").status() == 204
    expect ann.get("/levels/tomb").int_at("budget_bytes") == 1000
    expect ann.get("/levels/crypt").text_at("verdict") == "no_budget"

    // 6. What that level is given is its own.
    set_budget(lea, "crypt", 150)
    expect decide(lea, ask(ann, "crypt", 50).int_at("id"), "approve").status() == 200
    (crypt, tomb) = (ann.get("/levels/crypt"), ann.get("/levels/tomb"))
    expect crypt.int_at("exception_bytes") == 50 and crypt.text_at("verdict") == "within_exceptions"
    expect tomb.int_at("budget_bytes") == 1000 and tomb.int_at("exception_bytes") == 0

    // 7. It goes back to a name that only an older build has.
    expect rename(lea, "tomb", "vault").status() == 404
    expect rename(lea, "tomb", "vault", build: second).status() == 204
    expect ann.get("/levels/vault?build={second}").int_at("budget_bytes") == 1000
    expect ann.get("/levels/tomb").text_at("verdict") == "no_budget"
  })
}

test "the first refusal that applies is the one that's given" {
  with_server(() => {
    (machine, lea) = (hire("machine", :builder), hire("lea", :lead))
    for to in ["crypt", "", "..", "a/./b", "a\nb", "x".repeat(1001)] {
      expect rename(lea, "crypt", to, build: 99).status() == 400
    }

    expect lea.post("/levels/crypt/rename", "\{}").status() == 400
    expect rename(lea, "crypt", "attic").status() == 404  // There's no build yet.

    first = upload(machine, rooms("1", ["crypt"], light: ["attic"]))
    for level in ["crypt", "attic"] { set_budget(lea, level, 0) }
    _ = upload(machine, rooms("2", []))
    expect rename(lea, "crypt", "attic").status() == 404
    expect rename(lea, "crypt", "attic", build: 99).status() == 404
    expect rename(lea, "cave", "attic", build: first).status() == 404
    expect rename(lea, "crypt", "attic", build: first).status() == 409

    // The build has both names, but the old one has nothing to take.
    _ = upload(machine, rooms("3", ["cave", "vault"]))
    expect rename(lea, "cave", "vault").status() == 404
  })
}

test "a level with any name can be renamed, even once no build has it, and lose its budget" {
  name: Text = each("/Game/Maps/rename", `a;b\c?d#e%2F+é '`, "Vault", "x".repeat(1000))
  with_server(() => {
    (machine, lea) = (hire("machine", :builder), hire("lea", :lead))
    first = upload(machine, rooms("1", ["crypt", name]))
    set_budget(lea, "crypt", 1000)
    expect rename(lea, "crypt", name, name_reused: true).status() == 204

    expect machine.delete("/builds/{first}").status() == 204
    _ = upload(machine, rooms("2", ["vault"]))
    expect rename(lea, name, "vault").status() == 204
    expect lea.get("/levels/vault").int_at("budget_bytes") == 1000

    third = upload(machine, rooms("3", [name]))
    expect rename(lea, "vault", name, build: third).status() == 204
    expect remove_budget(lea, name).status() == 204
  })
}

test "exceptions count for the new name beside its own, and go on as they would have" {
  three_levels((ann, lea) => {
    set_budget(lea, "crypt", 1000)
    (lasting, brief) = (grant(lea, "crypt", 5000), grant(lea, "crypt", 200, Clock.now() + 1m))
    (own, other) = (grant(lea, "vault", 50), grant(lea, "tomb", 7))
    (wanted, unwanted) = (ask(ann, "crypt", 3).int_at("id"), ask(ann, "crypt", 4).int_at("id"))
    expect rename(lea, "crypt", "vault", name_reused: true).status() == 204

    expect allowance(ann, "vault").extra_bytes == 5250
    expect ann.get("/levels/vault").text_at("verdict") == "within_exceptions"
    expect ann.post("/levels/vault/plan", "\{}").int_at("target_bytes") == 6250
    expect exception_ids(ann, "vault") == [unwanted, wanted, own, brief, lasting]
    expect exception_ids(ann, "vault", status: "pending") == [unwanted, wanted]
    expect exception_ids(ann, "crypt").is_empty() and allowance(ann, "crypt").extra_bytes == 0
    expect exception_ids(ann, "tomb") == [other] and allowance(ann, "tomb").extra_bytes == 7

    expect decide(lea, wanted, "approve").status() == 200
    expect decide(lea, unwanted, "reject").status() == 200
    expect allowance(ann, "vault").extra_bytes == 5253
    expect decide(lea, lasting, "revoke").status() == 200
    expect allowance(ann, "vault").extra_bytes == 253
    wait(1m)
    expect allowance(ann, "vault").extra_bytes == 53 and allowance(ann, "crypt").extra_bytes == 0
  })
}

test "an exception of any status is enough for a rename, but not onto a budget" {
  steps: [Str] = each([], ["approve"], ["reject"], ["approve", "revoke"])
  three_levels((ann, lea) => {
    id = ask(ann, "crypt", 1, Clock.now() + 1m).int_at("id")
    for step in steps { expect decide(lea, id, step).status() == 200 }
    wait(1m)

    set_budget(lea, "tomb", 0)
    expect rename(lea, "crypt", "tomb", name_reused: true).status() == 409
    expect rename(lea, "crypt", "vault", name_reused: true).status() == 204
    expect rename(lea, "crypt", "vault", name_reused: true).status() == 404
    expect exception_ids(ann, "vault") == [id]
    expect ann.get("/levels/vault").text_at("verdict") == "no_budget"
  })
}

test "exceptions follow further renames, and leave alone a level that takes an earlier name" {
  three_levels((ann, lea) => {
    first = grant(lea, "crypt", 1)
    expect rename(lea, "crypt", "vault", name_reused: true).status() == 204
    (second, newcomer) = (grant(lea, "vault", 10), grant(lea, "crypt", 100))
    expect rename(lea, "vault", "tomb", name_reused: true).status() == 204
    expect ["crypt", "vault", "tomb"].map(level => allowance(ann, level).extra_bytes)
      == [100, 0, 11]

    expect rename(lea, "crypt", "vault", name_reused: true).status() == 204
    expect rename(lea, "tomb", "crypt", name_reused: true).status() == 204
    expect ["crypt", "vault", "tomb"].map(level => allowance(ann, level).extra_bytes)
      == [11, 100, 0]
    expect exception_ids(ann, "crypt") == [second, first]
      and exception_ids(ann, "vault") == [newcomer]
  })
}

test "an exception keeps the record of what was asked, and says where it counts now" {
  three_levels((ann, lea) => {
    id = ask(ann, "crypt", 1).int_at("id")
    before = ann.get("/exceptions").body
    expect not before.contains("renamed_to")

    expect rename(lea, "crypt", "vault", name_reused: true).status() == 204
    expect ann.get("/exceptions").body == before.replace("null}", `null,"renamed_to":"vault"}`)
    expect rename(lea, "vault", "crypt", name_reused: true).status() == 204
    expect ann.get("/exceptions").body == before

    expect rename(lea, "crypt", "tomb", name_reused: true).status() == 204
    approval = decide(lea, id, "approve")
    expect approval.text_at("level") == "crypt" and approval.text_at("renamed_to") == "tomb"
  })
}

test "a budget and an exception from before there were renames can be moved" {
  older: [Sql] = [
    "insert into account (name, role) values ('lou', 'lead')",
    "insert into budget select 'crypt', 1000, id from account where name = 'lou'",
    """
      insert into budget_exception (level, extra_bytes, reason, status, requested_by)
      select 'crypt', 50, 'Demo', 'pending', id from account where name = 'lou'
      """,
    """
      update budget_exception set status = 'approved', decided_by = requested_by, decided_at = now()
      """,
  ]
  test_db.run(main.main, database.Migrations.steps[..23], inserts: older, () => {
    lea = hire("lea", :lead)
    _ = upload(hire("machine", :builder), rooms("1", ["crypt", "vault"]))
    expect allowance(lea, "crypt").extra_bytes == 50
    expect rename(lea, "crypt", "vault", name_reused: true).status() == 204
    expect lea.post("/levels/vault/plan", "\{}").int_at("target_bytes") == 1050
  })
}

test "the database refuses a move that no lead made" {
  three_levels((ann, lea) => {
    (_, unmoved) = (ask(ann, "crypt", 1).int_at("id"), ask(ann, "tomb", 1).int_at("id"))
    ann_id = account_id(ann)
    expect rename(lea, "crypt", "vault", name_reused: true).status() == 204
    with db.Pool = db.new_pool(), Db = test_db.of_scene() {
      expect broken_rule(
        () => db.execute("insert into exception_move values ({unmoved}, 'vault', {ann_id})")
      ) == "only_leads_move"
      expect broken_rule(
        () => db.execute("update exception_move set level = 'tomb', moved_by = {ann_id}")
      ) == "only_leads_move_again"
      expect broken_rule(() => db.execute("update exception_move set exception_id = {unmoved}"))
        == "only_leads_move_again"
      expect broken_rule(() => db.execute("delete from exception_move")) == "moves_are_kept"
    }
  })
}

// ## Slips

fn expect_conflict(reply: Reply, code: Str) {
  expect reply.status() == 409 and reply.text_at("code") == code
}

test "a level that's still in the build isn't renamed unless the lead says that it's a new one" {
  with_server(() => {
    (machine, lea) = (hire("machine", :builder), hire("lea", :lead))

    // 1. The slip is refused, and changes nothing.
    _ = upload(machine, rooms("1", ["hall", "yard"]))
    set_budget(lea, "hall", 1000)
    _ = grant(lea, "yard", 6000)
    expect_conflict(rename(lea, "hall", "yard"), "still_in_build")
    expect_conflict(rename(lea, "hall", "yard", name_reused: false), "still_in_build")
    expect lea.post("/levels/hall/rename", `{"to": "yard", "name_reused": "yes"}`).status() == 400
    (hall, yard) = (lea.get("/levels/hall"), lea.get("/levels/yard"))
    expect hall.int_at("over_bytes") == 5250 and hall.text_at("verdict") == "over_budget"
    expect yard.int_at("exception_bytes") == 6000 and yard.text_at("verdict") == "no_budget"

    // 2. An older refusal comes first, and isn't lifted.
    set_budget(lea, "yard", 500)
    expect_conflict(rename(lea, "hall", "yard"), "has_budget")
    expect_conflict(rename(lea, "hall", "yard", name_reused: true), "has_budget")

    // 3. A new level really has taken the old name.
    _ = upload(machine, rooms("2", ["foyer", "hall"]))
    expect_conflict(rename(lea, "hall", "foyer"), "still_in_build")
    expect rename(lea, "hall", "foyer", name_reused: true).status() == 204
    expect lea.get("/levels/foyer").int_at("budget_bytes") == 1000
    expect lea.get("/levels/hall").text_at("verdict") == "no_budget"
  })
}

test "a budget that was set too soon can be removed, so that the rename goes through" {
  with_server(() => {
    Team { machine, ann, lea } = hire_team()

    // 4. The new name is given a budget before the rename.
    _ = upload(machine, rooms("3", ["cellar"]))
    set_budget(lea, "cellar", 1000)
    id = grant(lea, "cellar", 6000)
    renamed = upload(machine, rooms("4", ["basement"]))
    set_budget(lea, "basement", 2000)
    expect_conflict(rename(lea, "cellar", "basement"), "has_budget")
    for other in [ann, machine, admin()] { expect remove_budget(other, "basement").status() == 403 }
    expect remove_budget(anonymous(), "basement").status() == 401
    expect remove_budget(lea, "basement").status() == 204
    expect remove_budget(lea, "basement").status() == 404
    expect rename(lea, "cellar", "basement").status() == 204
    basement = ann.get("/levels/basement")
    expect basement.int_at("budget_bytes") == 1000 and basement.int_at("exception_bytes") == 6000
    expect basement.text_at("verdict") == "within_exceptions"

    // 5. The latest build needn't have the name, and its exception counts again with a new budget.
    _ = upload(machine, rooms("5", ["porch"]))
    expect remove_budget(lea, "basement").status() == 204
    query = "?build={renamed}"
    without = ann.get("/levels/basement{query}")
    expect without.text_at("verdict") == "no_budget" and without.int_at("exception_bytes") == 6000
    expect ann.post("/levels/basement/plan{query}", "\{}").status() == 400
    expect exception_ids(ann, "basement", status: "approved") == [id]
    expect lea.put("/levels/basement/budget{query}", `{"bytes": 250}`).status() == 204
    again = ann.get("/levels/basement{query}")
    expect again.int_at("over_bytes") == 0 and again.text_at("verdict") == "within_exceptions"
  })
}

test "no plain rename takes anything from a level that its build has" (seed: Int) {
  set_time_limit(5m)
  with_server(() => {
    (machine, lea) = (hire("machine", :builder), hire("lea", :lead))
    var rng = random.new(seed), builds = List<(Int, List<Str>)>()
    for round in 0..6 {
      first = rng.below(3)
      names = List.filled_by(rng.between(1, 3), at => places[(first + at) % 3])
      builds.push((upload(machine, rooms("{round}", names)), names))
      if rng.chance(0.3) { set_budget(lea, names[0], round) } else { _ = grant(lea, names[0], 1) }

      for _ in 0..3 {
        at = rng.below(builds.size)
        (build, levels) = builds[at]
        (from, to) = (places[rng.below(3)], levels[rng.below(levels.size)])
        before =
          levels.map(level => (level, allowance(lea, level, build), exception_ids(lea, level)))
        _ = rename(lea, from, to, build: if at == round { none } else { build })
        for (level, had, ids) in before {
          (has, ids_now) = (allowance(lea, level, build), exception_ids(lea, level))
          expect had.budget is none or has.budget == had.budget
          expect ids.all(id => ids_now.has(id))
        }
      }
    }
  })
}

// ## At the same time

// What these should be once the crypt has become the vault, which had nothing.
fn after_rename(before: Allowances) -> Allowances {
  expect before.vault == Allowance {}
  Allowances { tomb: before.tomb, vault: before.crypt }
}

test "no answer shows a rename half done" {
  writes = each(1, 2)
  three_levels((ann, lea) => {
    set_budget(lea, "crypt", 1000)
    id = grant(lea, "crypt", 50)
    (status, seen) = hold_up(
      writes,
      () => rename(lea, "crypt", "vault", name_reused: true).status(),
      () => (allowances(ann), exception_ids(ann, "crypt"), exception_ids(ann, "vault")),
    )

    expect status == 204
    all = Allowance { budget: 1000, extra_bytes: 50 }
    expect seen == (Allowances { crypt: all }, [id], [])
    expect allowances(ann) == Allowances { vault: all }
  })
}

test "a plan that a rename overtakes has the budget and the exceptions of one moment" {
  three_levels((ann, lea) => {
    set_budget(lea, "crypt", 1000)
    _ = grant(lea, "crypt", 50)
    (plan, status) = hold_up_graph(
      () => ann.post("/levels/crypt/plan", "\{}"),
      () => rename(lea, "crypt", "vault", name_reused: true).status(),
    )
    expect status == 204 and plan.int_at("target_bytes") == 1050
  })
}

test "of two renames of one level at once, one takes everything and the other nothing" {
  (writes, has_budget) = (each(1, 2), each(true, false))
  three_levels((ann, lea) => {
    if has_budget { set_budget(lea, "crypt", 1000) }
    _ = grant(lea, "crypt", 50)
    lou = hire("lou", :lead)
    statuses = hold_up(
      writes,
      () => rename(lea, "crypt", "vault", name_reused: true).status(),
      () => rename(lou, "crypt", "tomb", name_reused: true).status(),
    )

    all = Allowance { budget: if has_budget { 1000 } else { none }, extra_bytes: 50 }
    expect statuses == (204, 404) or statuses == (404, 204)
    expect allowances(ann)
      == if statuses == (204, 404) { Allowances { vault: all } } else { Allowances { tomb: all } }
  })
}

test "of two renames to one name at once, the second is refused and keeps what it had" {
  writes = each(1, 2)
  three_levels((ann, lea) => {
    for (level, bytes) in [("crypt", 1), ("tomb", 2)] {
      set_budget(lea, level, 1000 * bytes)
      _ = grant(lea, level, bytes)
    }

    lou = hire("lou", :lead)
    statuses = hold_up(
      writes,
      () => rename(lea, "crypt", "vault", name_reused: true).status(),
      () => rename(lou, "tomb", "vault", name_reused: true).status(),
    )

    expect statuses == (204, 409)
    expect allowances(ann) == Allowances {
      tomb: Allowance { budget: 2000, extra_bytes: 2 },
      vault: Allowance { budget: 1000, extra_bytes: 1 },
    }
  })
}

fn give(lead: TestClient, gift: Str, bytes: Int) {
  if gift == "budget" { set_budget(lead, "crypt", bytes) } else { _ = grant(lead, "crypt", bytes) }
}

test "what a level is seen to be given while its rename is held up goes along too" {
  (writes, had, gets) = (each(1, 2), each("budget", "exception"), each("budget", "exception"))
  three_levels((ann, lea) => {
    lou = hire("lou", :lead)
    give(lou, had, 1)
    (status, seen) = hold_up(
      writes,
      () => rename(lea, "crypt", "vault", name_reused: true).status(),
      () => {
        give(lou, gets, 10)
        allowances(ann)
      },
    )

    // If the gift had to wait for the rename, then it's the crypt's, which starts afresh.
    expect status == 204
    is_renamed = seen.vault != Allowance {}
    expect allowances(ann) == if is_renamed { seen } else { after_rename(seen) }
  })
}

test "what a level is given while its rename waits for the lead's other write goes along too" {
  (had, gets) = (each("budget", "exception"), each("budget", "exception"))
  three_levels((ann, lea) => {
    lou = hire("lou", :lead)
    give(lou, had, 1)
    (_, (status, seen)) = hold_up(
      1,
      () => mark(lea, "room", "wall"),
      () => tasks.all(
        () => rename(lea, "crypt", "vault", name_reused: true).status(),
        () => {
          wait(200ms)
          give(lou, gets, 10)
          allowances(ann)
        },
      ),
    )

    expect status == 204 and seen.vault == Allowance {}
    expect allowances(ann) == after_rename(seen)
  })
}

test "a request that's listed under the old name while a rename is held up goes along too" {
  writes = each(1, 2)
  three_levels((ann, lea) => {
    set_budget(lea, "crypt", 1000)
    first = ask(ann, "crypt", 1).int_at("id")
    (status, (second, seen)) = hold_up(
      writes,
      () => rename(lea, "crypt", "vault", name_reused: true).status(),
      () => (ask(ann, "crypt", 2).int_at("id"), exception_ids(ann, "crypt")),
    )

    expect status == 204
    expect exception_ids(ann, "vault") == if seen == [second] { [first] } else { [second, first] }
  })
}

test "a rename doesn't go onto a budget that the new name is seen to get meanwhile" {
  writes = each(1, 2)
  three_levels((ann, lea) => {
    _ = grant(lea, "crypt", 50)
    lou = hire("lou", :lead)
    (status, seen) = hold_up(
      writes,
      () => rename(lea, "crypt", "vault", name_reused: true).status(),
      () => {
        set_budget(lou, "vault", 7)
        allowances(ann)
      },
    )

    is_renamed = seen.crypt == Allowance {}
    expect status == if is_renamed { 204 } else { 409 }
    expect allowances(ann) == seen
  })
}

test "a budget that's removed during its rename is gone under both names, or else was moved" {
  (writes, is_rename_first) = each((1, true), (2, true), (1, false))
  three_levels((ann, lea) => {
    set_budget(lea, "crypt", 1000)
    _ = grant(lea, "crypt", 50)
    lou = hire("lou", :lead)
    (renamed, removed) = if is_rename_first {
      hold_up(
        writes,
        () => rename(lea, "crypt", "vault", name_reused: true).status(),
        () => remove_budget(lou, "crypt").status(),
      )
    } else {
      (first, second) = hold_up(
        writes,
        () => remove_budget(lou, "crypt").status(),
        () => rename(lea, "crypt", "vault", name_reused: true).status(),
      )
      (second, first)
    }

    expect renamed == 204 and removed == if is_rename_first { 404 } else { 204 }
    budget: Int? = if is_rename_first { 1000 } else { none }
    expect allowances(ann) == Allowances { vault: Allowance { budget, extra_bytes: 50 } }
  })
}

test "a budget that's removed while its rename waits for the lead's other write isn't moved" {
  has_exception = each(true, false)
  three_levels((ann, lea) => {
    set_budget(lea, "crypt", 1000)
    if has_exception { _ = grant(lea, "crypt", 50) }
    lou = hire("lou", :lead)
    (_, statuses) = hold_up(
      1,
      () => mark(lea, "room", "wall"),
      () => tasks.all(
        () => rename(lea, "crypt", "vault", name_reused: true).status(),
        () => {
          wait(200ms)
          remove_budget(lou, "crypt").status()
        },
      ),
    )

    expect statuses == (if has_exception { 204 } else { 404 }, 204)
    extra_bytes = if has_exception { 50 } else { 0 }
    expect allowances(ann) == Allowances { vault: Allowance { budget: none, extra_bytes } }
  })
}

test "renames of different levels at once all go through, as do requests beside them" {
  with_server(() => {
    names = List.filled_by(16, at => "level{at}")
    _ = upload(hire("machine", :builder), rooms("1", names.map(name => name[..])))
    leads = List.filled_by(16, at => hire("lead{at}", :lead))
    for at in 0..8 { _ = grant(leads[at], names[at], at + 1) }
    _ = tasks.map_index(16, at => {
      if at < 8 {
        expect rename(leads[at], names[at], names[at + 8], name_reused: true).status() == 204
      } else {
        _ = grant(leads[at], names[at], 100)
      }
    })

    for at in 0..8 {
      expect (
        allowance(leads[0], names[at]).extra_bytes,
        allowance(leads[0], names[at + 8]).extra_bytes,
      ) == (0, at + 101)
    }
  })
}

test "a decision during a rename counts for the new name" {
  (writes, step) = (each(1, 2), each("approve", "revoke"))
  three_levels((ann, lea) => {
    set_budget(lea, "crypt", 1000)
    (approved, pending) = (grant(lea, "crypt", 1), ask(ann, "crypt", 10).int_at("id"))
    lou = hire("lou", :lead)
    statuses = hold_up(
      writes,
      () => rename(lea, "crypt", "vault", name_reused: true).status(),
      () => decide(lou, if step == "approve" { pending } else { approved }, step).status(),
    )

    expect statuses == (204, 200)
    extra_bytes = if step == "approve" { 11 } else { 0 }
    expect allowances(ann) == Allowances { vault: Allowance { budget: 1000, extra_bytes } }
  })
}

test "a rename is whole or absent after a fault, and a retry doesn't rename twice" {
  set_time_limit(5m)
  three_levels((ann, lea) => {
    set_budget(lea, "crypt", 1000)
    _ = grant(lea, "crypt", 50)
    before = allowances(ann)
    after = after_rename(before)
    retrying = lea.with_header("idempotency-key", "k")
    reply = simulate(() => rename(retrying, "crypt", "vault", name_reused: true))
    kill()
    start([])
    wait(30s)
    is_confirmed = reply.end == :status(204)
    expect allowances(ann) == after or (not is_confirmed and allowances(ann) == before)

    expect rename(retrying, "crypt", "vault", name_reused: true).status() == 204
    expect allowances(ann) == after
  })
}

// ## A plain model

const places: [Str] = ["crypt", "tomb", "vault"]

data ModelException { id: Int, bytes: Int, end: Moment?, status: Text }

// What goes by one name. Its exceptions are in no order.
data ModelLevel { budget: Int? = none, exceptions: List<ModelException> = [] }

fn ModelException.has_ended(self) -> Bool { @end is some(end) and end <= Clock.now() }

fn ModelLevel.extra_bytes(self) -> Int {
  @exceptions
    .filter(one => one.status == "approved" and not one.has_ended())
    .map(one => one.bytes)
    .sum()
}

fn model_allowances(levels: [ModelLevel]) -> Allowances {
  all = levels.map(level => Allowance { budget: level.budget, extra_bytes: level.extra_bytes() })
  Allowances { crypt: all[0], tomb: all[1], vault: all[2] }
}

// Returns the status that the ticket gives.
fn model_rename(edit levels: List<ModelLevel>, from: Int, to: Int, is_still_there: Bool) -> Int {
  if from == to { return 400 }
  if levels[from] == ModelLevel {} { return 404 }
  if levels[to].budget is not none { return 409 }
  if is_still_there { return 409 }

  old = copy levels[from]
  levels[from] = ModelLevel {}
  levels[to].budget = old.budget
  for one in old.exceptions { levels[to].exceptions.push(one) }
  204
}

test "however levels are renamed, each has just what the ticket says" (seed: Int) {
  set_time_limit(5m)
  three_levels((ann, lea) => {
    var rng = random.new(seed), levels = List.filled_by(3, _ => ModelLevel {})

    // Each name also has an older build to itself.
    machine = hire("second machine", :builder)
    alone = places.map(place => upload(machine, rooms(place, [place])))
    _ = upload(machine, rooms("latest", places))
    for _ in 0..25 {
      (at, roll) = (rng.below(3), rng.below(21))
      if roll < 8 {
        (to, is_latest, is_reused) = (rng.below(3), rng.chance(0.5), rng.chance(0.5))
        build: Int? = if is_latest { none } else { alone[to] }
        name_reused: Bool? = if is_reused { true } else { none }
        status = rename(lea, places[at], places[to], name_reused, build).status()
        expect status == model_rename(edit levels, at, to, is_latest and not is_reused)
      } else if roll == 20 {
        expect remove_budget(lea, places[at]).status()
          == if levels[at].budget is none { 404 } else { 204 }
        levels[at].budget = none
      } else if roll == 8 {
        bytes = rng.below(7000)
        set_budget(lea, places[at], bytes)
        levels[at].budget = bytes
      } else if roll == 9 {
        wait(20s)
      } else if roll < 13 or levels[at].exceptions.is_empty() {
        bytes = rng.between(1, 3000)
        end: Moment? = if rng.chance(0.5) { Clock.now() + 30s } else { none }
        id = ask(ann, places[at], bytes, end).int_at("id")
        levels[at].exceptions.push(ModelException { id, bytes, end, status: "pending" })
      } else {
        pick = rng.below(levels[at].exceptions.size)
        edit one = levels[at].exceptions[pick]
        step = if one.status != "pending" {
          "revoke"
        } else if one.has_ended() or rng.chance(0.2) {
          "reject"
        } else {
          "approve"
        }

        is_final = one.status == "rejected" or one.status == "revoked"
        reply = decide(lea, one.id, step)
        expect reply.status() == if is_final { 409 } else { 200 }
        if not is_final { one.status = reply.text_at("status") }
      }

      expect allowances(ann) == model_allowances(levels)
    }

    for at, level in levels {
      expect exception_ids(ann, places[at])
        == level.exceptions.map(one => one.id).sorted().reversed()
    }

    // Whatever has been done, nothing is stranded. A lead can still bring it all to one name.
    for from in ["crypt", "tomb"] {
      _ = remove_budget(lea, "vault")
      _ = rename(lea, from, "vault", build: alone[2])
    }

    all = levels.flat_map(level => level.exceptions.map(one => one.id))
    expect exception_ids(ann, "vault") == all.sorted().reversed()
  })
}
