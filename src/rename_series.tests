// Drawn series of renames and other changes, with a plain model to compare the server with.
import keys
import random { Rng }
import server/scenarios { TestClient, wait }
import ./requests { ask, decide, exception_ids, grant, remove_budget, rename, set_budget, upload }
import ./rooms { Allowance, Allowances, allowance, allowances, rooms, three_levels }
import ./studio { hire, with_server }

with scenarios, Keys, keys.KeyChecks = studio.secrets()

const places: [Str] = ["crypt", "tomb", "vault"]

// ## The model

data ModelException { id: Int, bytes: Int, end: Moment?, status: Text }

// What goes by one name. Its exceptions are in no order.
data ModelLevel { budget: Int? = none, exceptions: List<ModelException> = [] }

fn ModelException.has_ended(self) -> Bool { @end is some(end) and end <= Clock.now() }

fn ModelLevel.extra_bytes(self) -> Int {
  @exceptions
    .filter(one => one.status == "approved" and not one.has_ended())
    .map(one => one.bytes)
    .sum()
}

fn ModelLevel.allowance(self) -> Allowance {
  Allowance { budget: @budget, extra_bytes: @extra_bytes() }
}

type Model = Map<Text, ModelLevel>

// Returns the status that README.md gives.
fn model_rename(edit model: Model, from: Str, to: Str, is_still_there: Bool) -> Int {
  if from == to { return 400 }
  if model[from] == ModelLevel {} { return 404 }
  if model[to].budget is not none { return 409 }
  if is_still_there { return 409 }

  old = copy model[from]
  model[from] = ModelLevel {}
  model[to].budget = old.budget
  for one in old.exceptions { model[to].exceptions.push(one) }
  204
}

fn newest_first(exceptions: [ModelException]) -> List<Int> {
  exceptions.map(one => one.id).sorted_by(id => -id)
}

// ## Drawing a series

table Action    | weight: Size {
  rename        | 8
  set_budget    | 1
  pass_time     | 1
  ask           | 3
  decide        | 7
  remove_budget | 1
}

fn draw_action(level: ModelLevel, edit rng: Rng) -> Action {
  lots = Action.all.flat_map(action => List.filled(action.weight, action))
  drawn = lots[rng.below(lots.size)]
  if drawn == :decide and level.exceptions.is_empty() { :ask } else { drawn }
}

fn draw_decision(one: ModelException, edit rng: Rng) -> Text {
  if one.status != "pending" { return "revoke" }
  if one.has_ended() or rng.chance(0.2) { "reject" } else { "approve" }
}

// ## Tests

test "however levels are renamed, each has just what the model says" (seed: Int) {
  set_time_limit(5m)
  three_levels((ann, lea) => {
    var rng = random.new(seed), model: Model = Map()
    for place in places { model[place] = ModelLevel {} }

    // Each name also has an older build to itself.
    machine = hire("second machine", :builder)
    var alone = Map<Text, Int>()
    for place in places { alone[place] = upload(machine, rooms(place, [place])) }
    _ = upload(machine, rooms("latest", places))

    for _ in 0..25 {
      place = places[rng.below(3)]
      match draw_action(model[place], edit rng) {
        :rename => {
          (to, is_latest, is_reused) = (places[rng.below(3)], rng.chance(0.5), rng.chance(0.5))
          build: Int? = if is_latest { none } else { alone[to] }
          name_reused: Bool? = if is_reused { true } else { none }
          expect rename(lea, place, to, name_reused, build).status()
            == model_rename(edit model, place, to, is_latest and not is_reused)
        }
        :set_budget => {
          bytes = rng.below(7000)
          set_budget(lea, place, bytes)
          model[place].budget = bytes
        }
        :pass_time => wait(20s)
        :ask => {
          bytes = rng.between(1, 3000)
          end: Moment? = if rng.chance(0.5) { Clock.now() + 30s } else { none }
          id = ask(ann, place, bytes, end).int_at("id")
          model[place].exceptions.push(ModelException { id, bytes, end, status: "pending" })
        }
        :decide => {
          pick = rng.below(model[place].exceptions.size)
          edit one = model[place].exceptions[pick]
          is_final = one.status == "rejected" or one.status == "revoked"
          reply = decide(lea, one.id, draw_decision(one, edit rng))
          expect reply.status() == if is_final { 409 } else { 200 }
          if not is_final { one.status = reply.text_at("status") }
        }
        :remove_budget => {
          expect remove_budget(lea, place).status()
            == if model[place].budget is none { 404 } else { 204 }
          model[place].budget = none
        }
      }

      expect allowances(ann) == Allowances {
        crypt: model["crypt"].allowance(),
        tomb: model["tomb"].allowance(),
        vault: model["vault"].allowance(),
      }
    }

    for place, level in model {
      expect exception_ids(ann, place) == newest_first(level.exceptions)
    }

    // Whatever has been done, nothing is stranded. A lead can still bring it all to one name.
    for from in ["crypt", "tomb"] {
      _ = remove_budget(lea, "vault")
      _ = rename(lea, from, "vault", build: alone["vault"])
    }

    all = model.values().flat_map(level => copy level.exceptions)
    expect exception_ids(ann, "vault") == newest_first(all)
  })
}

test "no plain rename takes anything from a level that its build has" (seed: Int) {
  set_time_limit(5m)
  with_server(() => {
    (machine, lea) = (hire("machine", :builder), hire("lea", :lead))
    var rng = random.new(seed), builds = List<(Int, List<Str>)>()
    for round in 0..6 {
      first = rng.below(3)
      names = List.filled_by(rng.between(1, 3), at => places[(first + at) % 3])
      builds.push((upload(machine, rooms("{round}", names)), names))
      if rng.chance(0.3) { set_budget(lea, names[0], round) } else { _ = grant(lea, names[0], 1) }

      for _ in 0..3 {
        at = rng.below(builds.size)
        (build, levels) = builds[at]
        (from, to) = (places[rng.below(3)], levels[rng.below(levels.size)])
        before =
          levels.map(level => (level, allowance(lea, level, build), exception_ids(lea, level)))
        _ = rename(lea, from, to, build: if at == round { none } else { build })
        for (level, had, ids) in before {
          (has, ids_now) = (allowance(lea, level, build), exception_ids(lea, level))
          expect had.budget is none or has.budget == had.budget
          expect ids.all(id => ids_now.has(id))
        }
      }
    }
  })
}
