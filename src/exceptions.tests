import keys
import random
import tasks
import server/db { Db }
import server/scenarios { TestClient, wait }
import server/test_db
import ./requests { ask, decide, set_budget }
import ./studio { account_id, admin, broken_rule, game, hire, with_build, with_key }

with scenarios, Keys, keys.KeyChecks = studio.secrets()

// The cellar is 830 bytes over its budget, and the meadow 600.
fn over_budget(scene: fn(TestClient, TestClient)) {
  with_build(game("1"), (ann, lea) => {
    for level in ["cellar", "meadow"] { set_budget(lea, level, 57_000) }
    scene(ann, lea)
  })
}

fn over_by(client: TestClient) -> Int { client.get("/levels/cellar").int_at("over_bytes") }

test "an exception counts for its own level, from a lead's approval until it's revoked" {
  over_budget((ann, lea) => {
    id = ask(ann, "cellar", 830).int_at("id")
    for other in [ann, admin(), hire("robot", :builder)] {
      for step in ["approve", "reject", "revoke"] { expect decide(other, id, step).status() == 403 }
    }

    expect decide(lea, id, "revoke").status() == 409
    expect over_by(ann) == 830

    expect decide(lea, id, "approve").int_at("decided_by") == account_id(lea)
    expect ann.get("/levels/cellar").text_at("verdict") == "within_exceptions"
    expect ann.get("/levels/meadow").int_at("over_bytes") == 600

    expect decide(lea, id, "revoke").int_at("revoked_by") == account_id(lea)
    expect decide(lea, id, "approve").status() == 409
    expect over_by(ann) == 830
  })
}

test "approved exceptions add up, and a rejected one stays rejected" {
  over_budget((ann, lea) => {
    for (bytes, step) in [(800, "approve"), (20, "approve"), (5, "reject")] {
      id = ask(ann, "cellar", bytes).int_at("id")
      expect decide(lea, id, step).status() == 200
      expect decide(lea, id, "approve").status() == 409
    }

    expect over_by(ann) == 10
    expect ann.get("/exceptions?status=approved&level=cellar").int_at("items.size") == 2
    expect ann.get("/exceptions?level=meadow").int_at("items.size") == 0
    expect ask(ann, "celar", 1).status() == 404
  })
}

test "an expired exception allows nothing, and can't be asked for or approved" {
  over_budget((ann, lea) => {
    end = Clock.now() + 1m
    (first, second) =
      (ask(ann, "cellar", 830, end).int_at("id"), ask(ann, "cellar", 830, end).int_at("id"))
    _ = decide(lea, first, "approve")
    expect over_by(ann) == 0

    wait(1m)
    expect over_by(ann) == 830
    expect decide(lea, second, "approve").text_at("code") == "expired"
    expect ask(ann, "cellar", 830, end).status() == 400
  })
}

test "when two leads decide at once, only one decision stands" {
  over_budget((ann, lea) => {
    id = ask(ann, "cellar", 830).int_at("id")
    (leads, steps) = ([lea, hire("lou", :lead)], ["approve", "reject"])
    statuses = tasks.map_index(2, at => decide(leads[at], id, steps[at]).status())
    expect statuses.sorted() == [200, 409]
    expect over_by(ann) == if statuses[0] == 200 { 0 } else { 830 }
  })
}

test "a retry doesn't ask twice, even if a reply is lost" {
  over_budget((ann, _) => {
    retrying = with_key(ann, "k")
    _ = simulate(only: [:lost_reply], () => ask(retrying, "cellar", 830))
    expect ask(retrying, "cellar", 830).status() == 201
    expect ann.get("/exceptions").int_at("items.size") == 1
  })
}

table Place | total_bytes: Int {
  cellar    | 57_830
  meadow    | 57_600
}

table Step | from: Status | to: Status {
  approve  | :pending     | :approved
  reject   | :pending     | :rejected
  revoke   | :approved    | :revoked
}

data ModelException { id: Int, place: Place, bytes: Int, end: Moment?, status: Status }

// What the server should say of a level: its verdict, its exceptions' bytes, and what it's over by.
fn standing_of(place: Place, budget: Int, asked: [ModelException]) -> (Text, Int, Int) {
  var extra = 0
  for one in asked {
    has_ended = one.end is some(end) and end <= Clock.now()
    if one.place == place and one.status == :approved and not has_ended { extra += one.bytes }
  }

  if place.total_bytes <= budget { return ("within_budget", extra, 0) }
  if place.total_bytes <= budget + extra { return ("within_exceptions", extra, 0) }
  ("over_budget", extra, place.total_bytes - budget - extra)
}

test "whatever is asked for and decided, a level gets just what its lead still allows" (seed: Int) {
  set_time_limit(5m)
  over_budget((ann, lea) => {
    var rng = random.new(seed), budgets = [57_000; 2], asked = List<ModelException>()
    for _ in 0..20 {
      place = Place.all[rng.below(2)]
      roll = rng.below(10)
      if roll < 3 or asked.is_empty() {
        bytes = 100 * rng.between(1, 6)
        end: Moment? = if rng.chance(0.5) { Clock.now() + 30s } else { none }
        id = ask(ann, place.name, bytes, end).int_at("id")
        asked.push(ModelException { id, place, bytes, end, status: :pending })
      } else if roll < 8 {
        step = [Step.approve, :approve, :reject, :revoke][rng.below(4)]
        at = rng.below(asked.size)
        edit one = asked[at]
        is_late = step == :approve and one.end is some(end) and end <= Clock.now()
        is_allowed = one.status == step.from and not is_late
        expect decide(ann, one.id, step.name).status() == 403
        expect decide(lea, one.id, step.name).status() == if is_allowed { 200 } else { 409 }
        if is_allowed { one.status = step.to }
      } else if roll == 8 {
        budgets[Int(place)] = 57_000 + 100 * rng.below(10)
        set_budget(lea, place.name, budgets[Int(place)])
      } else {
        wait(20s)
      }

      levels = ann.get("/levels")
      for at, shown in Place.all {
        expect (
          levels.text_at("items.{at}.verdict"),
          levels.int_at("items.{at}.exception_bytes"),
          levels.int_at("items.{at}.over_bytes"),
        ) == standing_of(shown, budgets[at], asked)
      }
    }
  })
}

test "the database refuses an approval that no lead gave" {
  over_budget((ann, lea) => {
    id = ask(ann, "cellar", 830).int_at("id")
    (ann_id, lea_id) = (account_id(ann), account_id(lea))
    with db.Pool = db.new_pool(), Db = test_db.of_scene() {
      expect broken_rule(() => db.execute("""
        update budget_exception set status = 'approved', decided_by = {ann_id}
        """))
        == "only_leads_decide"
      expect broken_rule(() => db.execute("""
        update budget_exception set status = 'approved', decided_by = {lea_id}, extra_bytes = 9999
        """))
        == "terms_never_change"
      expect broken_rule(() => db.execute("""
        insert into budget_exception (level, extra_bytes, reason, status, requested_by, decided_by)
        values ('cellar', 1, '', 'approved', {ann_id}, {ann_id})
        """))
        == "exception_starts_pending"

      _ = decide(lea, id, "reject")
      expect broken_rule(() => db.execute("update budget_exception set status = 'approved'"))
        == "decisions_are_final"
    }
  })
}

test "the database refuses a revocation that rewrites the request or its approval" {
  over_budget((ann, lea) => {
    id = ask(ann, "cellar", 830).int_at("id")
    approval = decide(lea, id, "approve")
    lou = hire("lou", :lead)
    lou_id = account_id(lou)
    wait(1s)
    with db.Pool = db.new_pool(), Db = test_db.of_scene() {
      changes: List<(sql.Fragment<Exception>, Str)> = [
        ("decided_by = {lou_id}", "approval_never_changes"),
        ("decided_at = now()", "approval_never_changes"),
        ("decided_at = null", "approval_never_changes"),
        ("id = 99", "request_never_changes"),
        ("reason = 'Another.'", "request_never_changes"),
        ("requested_by = {lou_id}", "request_never_changes"),
        ("requested_at = now()", "request_never_changes"),
      ]
      for (change, rule) in changes {
        expect broken_rule(() => db.execute("""
          update budget_exception set status = 'revoked', revoked_by = {lou_id}, {change}
          """))
          == rule
      }

      expect broken_rule(() => db.execute("delete from budget_exception")) == "exceptions_are_kept"
    }

    revoked = decide(lou, id, "revoke")
    expect revoked.int_at("decided_by") == account_id(lea)
      and revoked.int_at("revoked_by") == lou_id
    expect revoked.text_at("decided_at") == approval.text_at("decided_at")
  })
}
