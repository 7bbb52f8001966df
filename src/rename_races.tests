// Renames that meet other requests, or a fault.
import keys
import tasks
import server/scenarios { TestClient, kill, start, wait }
import ./delay { hold_up, hold_up_graph }
import ./requests {
  ask, decide, exception_ids, grant, mark, remove_budget, rename, set_budget, upload,
}
import ./rooms { Allowance, Allowances, allowance, allowances, rooms, three_levels }
import ./studio { hire, with_key, with_server }

with scenarios, Keys, keys.KeyChecks = studio.secrets()

// What these should be once the crypt has become the vault, which had nothing.
fn after_rename(before: Allowances) -> Allowances {
  expect before.vault == Allowance {}
  Allowances { tomb: before.tomb, vault: before.crypt }
}

fn give(lead: TestClient, gift: Str, bytes: Int) {
  if gift == "budget" { set_budget(lead, "crypt", bytes) } else { _ = grant(lead, "crypt", bytes) }
}

test "no answer shows a rename half done" {
  writes = each(1, 2)
  three_levels((ann, lea) => {
    set_budget(lea, "crypt", 1000)
    id = grant(lea, "crypt", 50)
    (status, seen) = hold_up(
      writes,
      () => rename(lea, "crypt", "vault", name_reused: true).status(),
      () => (allowances(ann), exception_ids(ann, "crypt"), exception_ids(ann, "vault")),
    )

    expect status == 204
    all = Allowance { budget: 1000, extra_bytes: 50 }
    expect seen == (Allowances { crypt: all }, [id], [])
    expect allowances(ann) == Allowances { vault: all }
  })
}

test "a plan that a rename overtakes has the budget and the exceptions of one moment" {
  three_levels((ann, lea) => {
    set_budget(lea, "crypt", 1000)
    _ = grant(lea, "crypt", 50)
    (plan, status) = hold_up_graph(
      () => ann.post("/levels/crypt/plan", "\{}"),
      () => rename(lea, "crypt", "vault", name_reused: true).status(),
    )
    expect status == 204 and plan.int_at("target_bytes") == 1050
  })
}

test "of two renames of one level at once, one takes everything and the other nothing" {
  (writes, has_budget) = (each(1, 2), each(true, false))
  three_levels((ann, lea) => {
    if has_budget { set_budget(lea, "crypt", 1000) }
    _ = grant(lea, "crypt", 50)
    lou = hire("lou", :lead)
    statuses = hold_up(
      writes,
      () => rename(lea, "crypt", "vault", name_reused: true).status(),
      () => rename(lou, "crypt", "tomb", name_reused: true).status(),
    )

    all = Allowance { budget: if has_budget { 1000 } else { none }, extra_bytes: 50 }
    expect statuses == (204, 404) or statuses == (404, 204)
    expect allowances(ann)
      == if statuses == (204, 404) { Allowances { vault: all } } else { Allowances { tomb: all } }
  })
}

test "of two renames to one name at once, the second is refused and keeps what it had" {
  writes = each(1, 2)
  three_levels((ann, lea) => {
    for (level, bytes) in [("crypt", 1), ("tomb", 2)] {
      set_budget(lea, level, 1000 * bytes)
      _ = grant(lea, level, bytes)
    }

    lou = hire("lou", :lead)
    statuses = hold_up(
      writes,
      () => rename(lea, "crypt", "vault", name_reused: true).status(),
      () => rename(lou, "tomb", "vault", name_reused: true).status(),
    )

    expect statuses == (204, 409)
    expect allowances(ann) == Allowances {
      tomb: Allowance { budget: 2000, extra_bytes: 2 },
      vault: Allowance { budget: 1000, extra_bytes: 1 },
    }
  })
}

test "what a level is seen to be given while its rename is held up goes along too" {
  (writes, had, gets) = (each(1, 2), each("budget", "exception"), each("budget", "exception"))
  three_levels((ann, lea) => {
    lou = hire("lou", :lead)
    give(lou, had, 1)
    (status, seen) = hold_up(
      writes,
      () => rename(lea, "crypt", "vault", name_reused: true).status(),
      () => {
        give(lou, gets, 10)
        allowances(ann)
      },
    )

    // If the gift had to wait for the rename, then it's the crypt's, which starts afresh.
    expect status == 204
    is_renamed = seen.vault != Allowance {}
    expect allowances(ann) == if is_renamed { seen } else { after_rename(seen) }
  })
}

test "what a level is given while its rename waits for the lead's other write goes along too" {
  (had, gets) = (each("budget", "exception"), each("budget", "exception"))
  three_levels((ann, lea) => {
    lou = hire("lou", :lead)
    give(lou, had, 1)
    (_, (status, seen)) = hold_up(
      1,
      () => mark(lea, "room", "wall"),
      () => tasks.all(
        () => rename(lea, "crypt", "vault", name_reused: true).status(),
        () => {
          wait(200ms)
          give(lou, gets, 10)
          allowances(ann)
        },
      ),
    )

    expect status == 204 and seen.vault == Allowance {}
    expect allowances(ann) == after_rename(seen)
  })
}

test "a request that's listed under the old name while a rename is held up goes along too" {
  writes = each(1, 2)
  three_levels((ann, lea) => {
    set_budget(lea, "crypt", 1000)
    first = ask(ann, "crypt", 1).int_at("id")
    (status, (second, seen)) = hold_up(
      writes,
      () => rename(lea, "crypt", "vault", name_reused: true).status(),
      () => (ask(ann, "crypt", 2).int_at("id"), exception_ids(ann, "crypt")),
    )

    expect status == 204
    expect exception_ids(ann, "vault") == if seen == [second] { [first] } else { [second, first] }
  })
}

test "a rename doesn't go onto a budget that the new name is seen to get meanwhile" {
  writes = each(1, 2)
  three_levels((ann, lea) => {
    _ = grant(lea, "crypt", 50)
    lou = hire("lou", :lead)
    (status, seen) = hold_up(
      writes,
      () => rename(lea, "crypt", "vault", name_reused: true).status(),
      () => {
        set_budget(lou, "vault", 7)
        allowances(ann)
      },
    )

    is_renamed = seen.crypt == Allowance {}
    expect status == if is_renamed { 204 } else { 409 }
    expect allowances(ann) == seen
  })
}

test "a budget that's removed during its rename is gone under both names, or else was moved" {
  (writes, is_rename_first) = each((1, true), (2, true), (1, false))
  three_levels((ann, lea) => {
    set_budget(lea, "crypt", 1000)
    _ = grant(lea, "crypt", 50)
    lou = hire("lou", :lead)
    (renamed, removed) = if is_rename_first {
      hold_up(
        writes,
        () => rename(lea, "crypt", "vault", name_reused: true).status(),
        () => remove_budget(lou, "crypt").status(),
      )
    } else {
      (first, second) = hold_up(
        writes,
        () => remove_budget(lou, "crypt").status(),
        () => rename(lea, "crypt", "vault", name_reused: true).status(),
      )
      (second, first)
    }

    expect renamed == 204 and removed == if is_rename_first { 404 } else { 204 }
    budget: Int? = if is_rename_first { 1000 } else { none }
    expect allowances(ann) == Allowances { vault: Allowance { budget, extra_bytes: 50 } }
  })
}

test "a budget that's removed while its rename waits for the lead's other write isn't moved" {
  has_exception = each(true, false)
  three_levels((ann, lea) => {
    set_budget(lea, "crypt", 1000)
    if has_exception { _ = grant(lea, "crypt", 50) }
    lou = hire("lou", :lead)
    (_, statuses) = hold_up(
      1,
      () => mark(lea, "room", "wall"),
      () => tasks.all(
        () => rename(lea, "crypt", "vault", name_reused: true).status(),
        () => {
          wait(200ms)
          remove_budget(lou, "crypt").status()
        },
      ),
    )

    expect statuses == (if has_exception { 204 } else { 404 }, 204)
    extra_bytes = if has_exception { 50 } else { 0 }
    expect allowances(ann) == Allowances { vault: Allowance { budget: none, extra_bytes } }
  })
}

test "renames of different levels at once all go through, as do requests beside them" {
  with_server(() => {
    names = List.filled_by(16, at => "level{at}")
    _ = upload(hire("machine", :builder), rooms("1", names.map(name => name[..])))
    leads = List.filled_by(16, at => hire("lead{at}", :lead))
    for at in 0..8 { _ = grant(leads[at], names[at], at + 1) }
    _ = tasks.map_index(16, at => {
      if at < 8 {
        expect rename(leads[at], names[at], names[at + 8], name_reused: true).status() == 204
      } else {
        _ = grant(leads[at], names[at], 100)
      }
    })

    for at in 0..8 {
      expect (
        allowance(leads[0], names[at]).extra_bytes,
        allowance(leads[0], names[at + 8]).extra_bytes,
      ) == (0, at + 101)
    }
  })
}

test "a decision during a rename counts for the new name" {
  (writes, step) = (each(1, 2), each("approve", "revoke"))
  three_levels((ann, lea) => {
    set_budget(lea, "crypt", 1000)
    (approved, pending) = (grant(lea, "crypt", 1), ask(ann, "crypt", 10).int_at("id"))
    lou = hire("lou", :lead)
    statuses = hold_up(
      writes,
      () => rename(lea, "crypt", "vault", name_reused: true).status(),
      () => decide(lou, if step == "approve" { pending } else { approved }, step).status(),
    )

    expect statuses == (204, 200)
    extra_bytes = if step == "approve" { 11 } else { 0 }
    expect allowances(ann) == Allowances { vault: Allowance { budget: 1000, extra_bytes } }
  })
}

test "a rename is whole or absent after a fault, and a retry doesn't rename twice" {
  set_time_limit(5m)
  three_levels((ann, lea) => {
    set_budget(lea, "crypt", 1000)
    _ = grant(lea, "crypt", 50)
    before = allowances(ann)
    after = after_rename(before)
    retrying = with_key(lea, "k")
    reply = simulate(() => rename(retrying, "crypt", "vault", name_reused: true))
    kill()
    start([])
    wait(30s)
    is_confirmed = reply.end == :status(204)
    expect allowances(ann) == after or (not is_confirmed and allowances(ann) == before)

    expect rename(retrying, "crypt", "vault", name_reused: true).status() == 204
    expect allowances(ann) == after
  })
}
