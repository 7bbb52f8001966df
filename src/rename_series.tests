// Drawn series of renames and other changes, with a plain model to compare the server with.
import keys
import random
import server/scenarios { wait }
import ./requests { ask, decide, exception_ids, grant, remove_budget, rename, set_budget, upload }
import ./rooms { Allowance, Allowances, allowance, allowances, rooms, three_levels }
import ./studio { hire, with_server }

with scenarios, Keys, keys.KeyChecks = studio.secrets()

const places: [Str] = ["crypt", "tomb", "vault"]

data ModelException { id: Int, bytes: Int, end: Moment?, status: Text }

// What goes by one name. Its exceptions are in no order.
data ModelLevel { budget: Int? = none, exceptions: List<ModelException> = [] }

fn ModelException.has_ended(self) -> Bool { @end is some(end) and end <= Clock.now() }

fn ModelLevel.extra_bytes(self) -> Int {
  @exceptions
    .filter(one => one.status == "approved" and not one.has_ended())
    .map(one => one.bytes)
    .sum()
}

fn model_allowances(levels: [ModelLevel]) -> Allowances {
  all = levels.map(level => Allowance { budget: level.budget, extra_bytes: level.extra_bytes() })
  Allowances { crypt: all[0], tomb: all[1], vault: all[2] }
}

// Returns the status that the ticket gives.
fn model_rename(edit levels: List<ModelLevel>, from: Int, to: Int, is_still_there: Bool) -> Int {
  if from == to { return 400 }
  if levels[from] == ModelLevel {} { return 404 }
  if levels[to].budget is not none { return 409 }
  if is_still_there { return 409 }

  old = copy levels[from]
  levels[from] = ModelLevel {}
  levels[to].budget = old.budget
  for one in old.exceptions { levels[to].exceptions.push(one) }
  204
}

test "however levels are renamed, each has just what the ticket says" (seed: Int) {
  set_time_limit(5m)
  three_levels((ann, lea) => {
    var rng = random.new(seed), levels = List.filled_by(3, _ => ModelLevel {})

    // Each name also has an older build to itself.
    machine = hire("second machine", :builder)
    alone = places.map(place => upload(machine, rooms(place, [place])))
    _ = upload(machine, rooms("latest", places))
    for _ in 0..25 {
      (at, roll) = (rng.below(3), rng.below(21))
      if roll < 8 {
        (to, is_latest, is_reused) = (rng.below(3), rng.chance(0.5), rng.chance(0.5))
        build: Int? = if is_latest { none } else { alone[to] }
        name_reused: Bool? = if is_reused { true } else { none }
        status = rename(lea, places[at], places[to], name_reused, build).status()
        expect status == model_rename(edit levels, at, to, is_latest and not is_reused)
      } else if roll == 20 {
        expect remove_budget(lea, places[at]).status()
          == if levels[at].budget is none { 404 } else { 204 }
        levels[at].budget = none
      } else if roll == 8 {
        bytes = rng.below(7000)
        set_budget(lea, places[at], bytes)
        levels[at].budget = bytes
      } else if roll == 9 {
        wait(20s)
      } else if roll < 13 or levels[at].exceptions.is_empty() {
        bytes = rng.between(1, 3000)
        end: Moment? = if rng.chance(0.5) { Clock.now() + 30s } else { none }
        id = ask(ann, places[at], bytes, end).int_at("id")
        levels[at].exceptions.push(ModelException { id, bytes, end, status: "pending" })
      } else {
        pick = rng.below(levels[at].exceptions.size)
        edit one = levels[at].exceptions[pick]
        step = if one.status != "pending" {
          "revoke"
        } else if one.has_ended() or rng.chance(0.2) {
          "reject"
        } else {
          "approve"
        }

        is_final = one.status == "rejected" or one.status == "revoked"
        reply = decide(lea, one.id, step)
        expect reply.status() == if is_final { 409 } else { 200 }
        if not is_final { one.status = reply.text_at("status") }
      }

      expect allowances(ann) == model_allowances(levels)
    }

    for at, level in levels {
      expect exception_ids(ann, places[at])
        == level.exceptions.map(one => one.id).sorted().reversed()
    }

    // Whatever has been done, nothing is stranded. A lead can still bring it all to one name.
    for from in ["crypt", "tomb"] {
      _ = remove_budget(lea, "vault")
      _ = rename(lea, from, "vault", build: alone[2])
    }

    all = levels.flat_map(level => level.exceptions.map(one => one.id))
    expect exception_ids(ann, "vault") == all.sorted().reversed()
  })
}

test "no plain rename takes anything from a level that its build has" (seed: Int) {
  set_time_limit(5m)
  with_server(() => {
    (machine, lea) = (hire("machine", :builder), hire("lea", :lead))
    var rng = random.new(seed), builds = List<(Int, List<Str>)>()
    for round in 0..6 {
      first = rng.below(3)
      names = List.filled_by(rng.between(1, 3), at => places[(first + at) % 3])
      builds.push((upload(machine, rooms("{round}", names)), names))
      if rng.chance(0.3) { set_budget(lea, names[0], round) } else { _ = grant(lea, names[0], 1) }

      for _ in 0..3 {
        at = rng.below(builds.size)
        (build, levels) = builds[at]
        (from, to) = (places[rng.below(3)], levels[rng.below(levels.size)])
        before =
          levels.map(level => (level, allowance(lea, level, build), exception_ids(lea, level)))
        _ = rename(lea, from, to, build: if at == round { none } else { build })
        for (level, had, ids) in before {
          (has, ids_now) = (allowance(lea, level, build), exception_ids(lea, level))
          expect had.budget is none or has.budget == had.budget
          expect ids.all(id => ids_now.has(id))
        }
      }
    }
  })
}
