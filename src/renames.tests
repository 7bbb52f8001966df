// Renames, one request at a time. rename_races.tests overlaps them with other requests and faults,
// and rename_series.tests tries drawn series of them.
import keys
import sql
import server/db { Db }
import server/scenarios { anonymous, wait }
import server/test_db
import ./database
import ./main
import ./requests {
  ask, decide, exception_ids, expect_conflict, grant, remove_budget, rename, set_budget, upload,
}
import ./rooms { allowance, rooms, three_levels }
import ./studio { Team, account_id, admin, broken_rule, hire, hire_team, with_server }

with scenarios, Keys, keys.KeyChecks = studio.secrets()

// ## Moving a budget

test "a budget follows its level from name to name" {
  with_server(() => {
    Team { machine, ann, lea } = hire_team()

    // Only a lead may rename.
    first = upload(machine, rooms("1", ["crypt"], light: ["attic"]))
    set_budget(lea, "crypt", 1000)
    set_budget(lea, "attic", 500)
    second = upload(machine, rooms("2", ["vault"], light: ["attic"]))
    expect ann.get("/levels/vault").text_at("verdict") == "no_budget"
    for other in [ann, machine, admin()] { expect rename(other, "crypt", "vault").status() == 403 }
    expect rename(anonymous(), "crypt", "vault").status() == 401

    // The new name has the budget, in its verdict and its plan.
    expect rename(lea, "crypt", "vault").status() == 204
    vault = ann.get("/levels/vault")
    expect vault.int_at("budget_bytes") == 1000 and vault.int_at("over_bytes") == 5250
    expect vault.text_at("verdict") == "over_budget"
    plan = ann.post("/levels/vault/plan", "\{}")
    expect plan.int_at("target_bytes") == 1000 and plan.int_at("remaining_bytes") == 210
    expect plan.int_at("steps.size") == 1 and plan.text_at("steps.0.asset") == "radio"

    // The old name has nothing.
    expect ann.get("/levels/crypt?build={first}").text_at("verdict") == "no_budget"
    expect rename(lea, "crypt", "vault").status() == 404

    // A refusal changes nothing.
    expect rename(lea, "vault", "vault").status() == 400
    expect rename(lea, "vault", "cave").status() == 404
    expect rename(lea, "vault", "attic").status() == 409
    expect ann.get("/levels/vault").int_at("budget_bytes") == 1000
    expect ann.get("/levels/attic").int_at("budget_bytes") == 500

    // It's renamed again, and a new level takes its first name.
    _ = upload(machine, rooms("3", ["tomb"], light: ["attic", "crypt"]))
    expect rename(lea, "vault", "tomb").status() == 204
    expect ann.get("/levels/tomb").int_at("budget_bytes") == 1000
    expect ann.get("/levels/crypt").text_at("verdict") == "no_budget"

    // What that level is given is its own.
    set_budget(lea, "crypt", 150)
    expect decide(lea, ask(ann, "crypt", 50).int_at("id"), "approve").status() == 200
    (crypt, tomb) = (ann.get("/levels/crypt"), ann.get("/levels/tomb"))
    expect crypt.int_at("exception_bytes") == 50 and crypt.text_at("verdict") == "within_exceptions"
    expect tomb.int_at("budget_bytes") == 1000 and tomb.int_at("exception_bytes") == 0

    // It goes back to a name that only an older build has.
    expect rename(lea, "tomb", "vault").status() == 404
    expect rename(lea, "tomb", "vault", build: second).status() == 204
    expect ann.get("/levels/vault?build={second}").int_at("budget_bytes") == 1000
    expect ann.get("/levels/tomb").text_at("verdict") == "no_budget"
  })
}

test "a level with any name can be renamed, even once no build has it, and lose its budget" {
  name: Text = each("/Game/Maps/rename", `a;b\c?d#e%2F+é '`, "Vault", "x".repeat(1000))
  with_server(() => {
    (machine, lea) = (hire("machine", :builder), hire("lea", :lead))
    first = upload(machine, rooms("1", ["crypt", name]))
    set_budget(lea, "crypt", 1000)
    expect rename(lea, "crypt", name, name_reused: true).status() == 204

    expect machine.delete("/builds/{first}").status() == 204
    _ = upload(machine, rooms("2", ["vault"]))
    expect rename(lea, name, "vault").status() == 204
    expect lea.get("/levels/vault").int_at("budget_bytes") == 1000

    third = upload(machine, rooms("3", [name]))
    expect rename(lea, "vault", name, build: third).status() == 204
    expect remove_budget(lea, name).status() == 204
  })
}

// ## Refusals

test "the first refusal that applies is the one that's given" {
  with_server(() => {
    (machine, lea) = (hire("machine", :builder), hire("lea", :lead))
    for to in ["crypt", "", "..", "a/./b", "a\nb", "x".repeat(1001)] {
      expect rename(lea, "crypt", to, build: 99).status() == 400
    }

    expect lea.post("/levels/crypt/rename", "\{}").status() == 400
    expect rename(lea, "crypt", "attic").status() == 404  // There's no build yet.

    first = upload(machine, rooms("1", ["crypt"], light: ["attic"]))
    for level in ["crypt", "attic"] { set_budget(lea, level, 0) }
    _ = upload(machine, rooms("2", []))
    expect rename(lea, "crypt", "attic").status() == 404
    expect rename(lea, "crypt", "attic", build: 99).status() == 404
    expect rename(lea, "cave", "attic", build: first).status() == 404
    expect rename(lea, "crypt", "attic", build: first).status() == 409

    // The build has both names, but the old one has nothing to take.
    _ = upload(machine, rooms("3", ["cave", "vault"]))
    expect rename(lea, "cave", "vault").status() == 404
  })
}

test "a level that's still in the build isn't renamed unless the lead says that it's a new one" {
  with_server(() => {
    (machine, lea) = (hire("machine", :builder), hire("lea", :lead))

    // The slip is refused, and changes nothing.
    _ = upload(machine, rooms("1", ["hall", "yard"]))
    set_budget(lea, "hall", 1000)
    _ = grant(lea, "yard", 6000)
    expect_conflict(rename(lea, "hall", "yard"), "still_in_build")
    expect_conflict(rename(lea, "hall", "yard", name_reused: false), "still_in_build")
    expect lea.post("/levels/hall/rename", `{"to": "yard", "name_reused": "yes"}`).status() == 400
    (hall, yard) = (lea.get("/levels/hall"), lea.get("/levels/yard"))
    expect hall.int_at("over_bytes") == 5250 and hall.text_at("verdict") == "over_budget"
    expect yard.int_at("exception_bytes") == 6000 and yard.text_at("verdict") == "no_budget"

    // `has_budget` comes first, and `name_reused` doesn't lift it.
    set_budget(lea, "yard", 500)
    expect_conflict(rename(lea, "hall", "yard"), "has_budget")
    expect_conflict(rename(lea, "hall", "yard", name_reused: true), "has_budget")

    // A new level really has taken the old name.
    _ = upload(machine, rooms("2", ["foyer", "hall"]))
    expect_conflict(rename(lea, "hall", "foyer"), "still_in_build")
    expect rename(lea, "hall", "foyer", name_reused: true).status() == 204
    expect lea.get("/levels/foyer").int_at("budget_bytes") == 1000
    expect lea.get("/levels/hall").text_at("verdict") == "no_budget"
  })
}

// ## Moving exceptions

test "exceptions count for the new name beside its own, and go on as they would have" {
  three_levels((ann, lea) => {
    set_budget(lea, "crypt", 1000)
    (lasting, brief) = (grant(lea, "crypt", 5000), grant(lea, "crypt", 200, Clock.now() + 1m))
    (own, other) = (grant(lea, "vault", 50), grant(lea, "tomb", 7))
    (wanted, unwanted) = (ask(ann, "crypt", 3).int_at("id"), ask(ann, "crypt", 4).int_at("id"))
    expect rename(lea, "crypt", "vault", name_reused: true).status() == 204

    expect allowance(ann, "vault").extra_bytes == 5250
    expect ann.get("/levels/vault").text_at("verdict") == "within_exceptions"
    expect ann.post("/levels/vault/plan", "\{}").int_at("target_bytes") == 6250
    expect exception_ids(ann, "vault") == [unwanted, wanted, own, brief, lasting]
    expect exception_ids(ann, "vault", status: "pending") == [unwanted, wanted]
    expect exception_ids(ann, "crypt").is_empty() and allowance(ann, "crypt").extra_bytes == 0
    expect exception_ids(ann, "tomb") == [other] and allowance(ann, "tomb").extra_bytes == 7

    expect decide(lea, wanted, "approve").status() == 200
    expect decide(lea, unwanted, "reject").status() == 200
    expect allowance(ann, "vault").extra_bytes == 5253
    expect decide(lea, lasting, "revoke").status() == 200
    expect allowance(ann, "vault").extra_bytes == 253
    wait(1m)
    expect allowance(ann, "vault").extra_bytes == 53 and allowance(ann, "crypt").extra_bytes == 0
  })
}

test "an exception of any status is enough for a rename, but not onto a budget" {
  steps: [Str] = each([], ["approve"], ["reject"], ["approve", "revoke"])
  three_levels((ann, lea) => {
    id = ask(ann, "crypt", 1, Clock.now() + 1m).int_at("id")
    for step in steps { expect decide(lea, id, step).status() == 200 }
    wait(1m)

    set_budget(lea, "tomb", 0)
    expect rename(lea, "crypt", "tomb", name_reused: true).status() == 409
    expect rename(lea, "crypt", "vault", name_reused: true).status() == 204
    expect rename(lea, "crypt", "vault", name_reused: true).status() == 404
    expect exception_ids(ann, "vault") == [id]
    expect ann.get("/levels/vault").text_at("verdict") == "no_budget"
  })
}

test "exceptions follow further renames, and leave alone a level that takes an earlier name" {
  three_levels((ann, lea) => {
    first = grant(lea, "crypt", 1)
    expect rename(lea, "crypt", "vault", name_reused: true).status() == 204
    (second, newcomer) = (grant(lea, "vault", 10), grant(lea, "crypt", 100))
    expect rename(lea, "vault", "tomb", name_reused: true).status() == 204
    expect ["crypt", "vault", "tomb"].map(level => allowance(ann, level).extra_bytes)
      == [100, 0, 11]

    expect rename(lea, "crypt", "vault", name_reused: true).status() == 204
    expect rename(lea, "tomb", "crypt", name_reused: true).status() == 204
    expect ["crypt", "vault", "tomb"].map(level => allowance(ann, level).extra_bytes)
      == [11, 100, 0]
    expect exception_ids(ann, "crypt") == [second, first]
      and exception_ids(ann, "vault") == [newcomer]
  })
}

test "an exception keeps the record of what was asked, and says where it counts now" {
  three_levels((ann, lea) => {
    id = ask(ann, "crypt", 1).int_at("id")
    before = ann.get("/exceptions").body
    expect not before.contains("renamed_to")

    expect rename(lea, "crypt", "vault", name_reused: true).status() == 204
    expect ann.get("/exceptions").body == before.replace("null}", `null,"renamed_to":"vault"}`)
    expect rename(lea, "vault", "crypt", name_reused: true).status() == 204
    expect ann.get("/exceptions").body == before

    expect rename(lea, "crypt", "tomb", name_reused: true).status() == 204
    approval = decide(lea, id, "approve")
    expect approval.text_at("level") == "crypt" and approval.text_at("renamed_to") == "tomb"
  })
}

// ## In the database

test "a budget and an exception from before there were renames can be moved" {
  older: [Sql] = [
    "insert into account (name, role) values ('lou', 'lead')",
    "insert into budget select 'crypt', 1000, id from account where name = 'lou'",
    """
      insert into budget_exception (level, extra_bytes, reason, status, requested_by)
      select 'crypt', 50, 'Demo', 'pending', id from account where name = 'lou'
      """,
    """
      update budget_exception set status = 'approved', decided_by = requested_by, decided_at = now()
      """,
  ]
  test_db.run(main.main, database.Migrations.steps[..23], inserts: older, () => {
    lea = hire("lea", :lead)
    _ = upload(hire("machine", :builder), rooms("1", ["crypt", "vault"]))
    expect allowance(lea, "crypt").extra_bytes == 50
    expect rename(lea, "crypt", "vault", name_reused: true).status() == 204
    expect lea.post("/levels/vault/plan", "\{}").int_at("target_bytes") == 1050
  })
}

test "the database refuses a move that no lead made" {
  three_levels((ann, lea) => {
    (_, unmoved) = (ask(ann, "crypt", 1).int_at("id"), ask(ann, "tomb", 1).int_at("id"))
    ann_id = account_id(ann)
    expect rename(lea, "crypt", "vault", name_reused: true).status() == 204
    with db.Pool = db.new_pool(), Db = test_db.of_scene() {
      expect broken_rule(
        () => db.execute("insert into exception_move values ({unmoved}, 'vault', {ann_id})")
      ) == "only_leads_move"
      expect broken_rule(
        () => db.execute("update exception_move set level = 'tomb', moved_by = {ann_id}")
      ) == "only_leads_move_again"
      expect broken_rule(() => db.execute("update exception_move set exception_id = {unmoved}"))
        == "only_leads_move_again"
      expect broken_rule(() => db.execute("delete from exception_move")) == "moves_are_kept"
    }
  })
}
