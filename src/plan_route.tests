// Asking the server for a plan. planning.tests tries how its steps are chosen, with no server. The
// replies have their own types here, written from README.md.
import json { Json }
import keys
import tasks
import server/scenarios { Reply, TestClient, anonymous, wait }
import ./delay
import ./inspection
import ./requests { ask, decide, grant, mark, set_budget }
import ./studio { Team, admin, hire, hire_team, with_build, with_server }

with scenarios, Keys, keys.KeyChecks = studio.secrets()

// Two props refer to the forest, so cutting either one alone frees only that prop.
const cellar: Str = """
  \{"label": "cellar", "levels": [\{"name": "cellar", "roots": ["room"]}],
  "assets": [
    \{"path": "room", "bytes": 10}, \{"path": "wall", "bytes": 200},
    \{"path": "painting", "bytes": 20}, \{"path": "map", "bytes": 30},
    \{"path": "forest", "bytes": 100}, \{"path": "oak", "bytes": 3000},
    \{"path": "bark", "bytes": 5000}, \{"path": "radio", "bytes": 40},
    \{"path": "song", "bytes": 6000}, \{"path": "stone", "bytes": 500}],
  "references": [
    \{"from": "room", "to": "wall", "essential": true}, \{"from": "room", "to": "painting"},
    \{"from": "room", "to": "map"}, \{"from": "room", "to": "radio"},
    \{"from": "painting", "to": "forest"}, \{"from": "map", "to": "forest"},
    \{"from": "forest", "to": "oak"}, \{"from": "oak", "to": "bark"},
    \{"from": "oak", "to": "forest"}, \{"from": "forest", "to": "stone"},
    \{"from": "wall", "to": "stone"}, \{"from": "radio", "to": "song"}]}
  """

// The cellar's budget is 1,000 bytes.
fn in_cellar(scene: fn(TestClient, TestClient)) {
  with_build(cellar, (ann, lea) => {
    set_budget(lea, "cellar", 1000)
    scene(ann, lea)
  })
}

fn plan(client: TestClient, body: Str = "\{}") -> Reply { client.post("/levels/cellar/plan", body) }

data ShownLink is Json { from: Text, to: Text }

data ShownStep is Json {
  asset: Text,
  cuts: List<ShownLink>,
  freed_bytes: Int,
  remaining_bytes: Int,
}

fn steps(reply: Reply) -> List<ShownStep> { json.decode<List<ShownStep>>(reply.json_at("steps")) }

// A line for each step, and then the outcome.
fn lines(reply: Reply) -> List<Text> {
  shown = steps(reply).map(step => {
    cuts = step.cuts.map(cut => "{cut.from} → {cut.to}").join(", ")
    "{step.asset}, [{cuts}], {step.freed_bytes}, {step.remaining_bytes}"
  })

  shown + [reply.text_at("outcome")]
}

fn cuts_of(reply: Reply) -> List<ShownLink> { steps(reply).flat_map(step => step.cuts) }

const forest: Text = "forest, [painting → forest, map → forest], 8100, 6800"
const radio: Text = "radio, [room → radio], 6040, 760"

const by_single_cuts: List<Text> = [
  "oak, [forest → oak], 8000, 6900",
  "radio, [room → radio], 6040, 860",
  "reached",
]

test "a plan gets a level under its budget, and a preview of it agrees" {
  with_server(() => {
    Team { machine, ann, lea } = hire_team()
    build = machine.post("/builds", cellar).int_at("id")
    expect plan(ann).status() == 400 and plan(ann).text_at("field") == "target_bytes"
    expect lines(plan(ann, `{"target_bytes": 1000}`)) == [forest, radio, "reached"]

    set_budget(lea, "cellar", 1000)
    reply = plan(ann)
    expect lines(reply) == [forest, radio, "reached"]
    expect reply.int_at("build") == build and reply.int_at("total_bytes") == 14_900
    expect reply.int_at("target_bytes") == 1000 and reply.int_at("start_bytes") == 14_900
    expect reply.int_at("remaining_bytes") == 760
    preview = ann.post("/levels/cellar/preview", json.object().put("cuts", cuts_of(reply)).finish())
    expect preview.int_at("remaining_bytes") == 760
  })
}

test "the target includes the exceptions that still stand, unless one is given" {
  in_cellar((ann, lea) => {
    id = ask(ann, "cellar", 5800).int_at("id")
    expect lines(plan(ann)) == [forest, radio, "reached"]

    _ = decide(lea, id, "approve")
    expect plan(ann).int_at("target_bytes") == 6800 and lines(plan(ann)) == [forest, "reached"]
    expect lines(plan(ann, `{"target_bytes": 6799}`)) == [forest, radio, "reached"]
    expect lines(plan(ann, `{"target_bytes": 14900}`)) == ["reached"]

    _ = decide(lea, id, "revoke")
    expect plan(ann).int_at("target_bytes") == 1000

    // Together these pass the largest target that may be given.
    _ = grant(lea, "cellar", 1 << 40, Clock.now() + 1m)
    expect plan(ann).int_at("target_bytes") == 1000 + (1 << 40)
    wait(1m)
    expect plan(ann).int_at("target_bytes") == 1000
  })
}

test "a step has no more references than max_cuts" {
  in_cellar((ann, _) => expect lines(plan(ann, `{"max_cuts": 1}`)) == by_single_cuts)
}

test "a kept asset stays, and so does whatever alone holds it" {
  in_cellar((ann, _) => {
    expect lines(plan(ann, `{"keep": ["radio", "oak"]}`)) == [
      "song, [radio → song], 6000, 8900",
      "bark, [oak → bark], 5000, 3900",
      "stone, [forest → stone, wall → stone], 500, 3400",
      "map, [room → map], 30, 3370",
      "no_step_left",
    ]

    missing = plan(ann, `{"keep": ["oak", "piano"]}`)
    expect missing.status() == 404 and missing.text_at("field") == "keep[1]"
  })
}

test "a reference from what an earlier step unloaded isn't listed" {
  in_cellar((ann, _) => {
    expect lines(plan(ann, `{"target_bytes": 0}`)) == [
      forest,
      radio,
      "stone, [wall → stone], 500, 260",
      "map, [room → map], 30, 230",
      "painting, [room → painting], 20, 210",
      "no_step_left",
    ]
  })
}

test "a plan starts after my own cuts" {
  in_cellar((ann, _) => {
    reply = plan(ann, `{"cuts": [{"from": "room", "to": "map"}]}`)
    expect reply.int_at("total_bytes") == 14_900 and reply.int_at("start_bytes") == 14_870
    expect lines(reply)
      == ["painting, [room → painting], 8120, 6750", "radio, [room → radio], 6040, 710", "reached"]

    clash = plan(ann, `{"cuts": [{"from": "room", "to": "map"}], "keep": ["map"]}`)
    expect clash.status() == 400 and clash.text_at("error") == "Your own cuts unload map."
    expect plan(ann, `{"cuts": [{"from": "room", "to": "oak"}]}`).status() == 404

    // As in a preview, they may be essential.
    expect plan(ann, `{"cuts": [{"from": "room", "to": "wall"}]}`).int_at("start_bytes") == 14_700
  })
}

test "a kept asset that my own cuts unload is named exactly, however awkward its path" {
  path = each(`a, "b" \ {asset}`, "é/木\n".repeat(142))
  with_server(() => {
    machine = hire("machine", :builder)
    _ = machine.post("/builds", cellar.replace(`"song"`, json.quote(path)))
    cuts = [ShownLink { from: "room", to: "radio" }]
    keep: List<Text> = ["oak", path, "radio"]
    clash = plan(
      machine,
      json.object().put("target_bytes", 0).put("cuts", cuts).put("keep", keep).finish(),
    )
    expect clash.status() == 400 and clash.text_at("field") == "keep[1]"
    expect clash.text_at("asset") == path and clash.text_at("error").contains(path)
  })
}

test "a mark only rules out the steps that would cut its reference" {
  in_cellar((ann, _) => {
    expect mark(ann, "oak", "forest").status() == 201
    expect lines(plan(ann)) == [forest, radio, "reached"]
    expect mark(ann, "map", "forest").status() == 201
    expect lines(plan(ann)) == by_single_cuts
  })
}

test "a plan that's slow to read its build still uses the budget and exceptions of one moment" {
  in_cellar((ann, lea) => {
    // The second exception is approved before the first expires, so one of them always stands.
    _ = grant(lea, "cellar", 5800, Clock.now() + 1500ms)
    second = ask(ann, "cellar", 7000).int_at("id")
    (reply, _) = delay.hold_up_graph(
      () => plan(ann),
      () => {
        expect decide(lea, second, "approve").status() == 200
        set_budget(lea, "cellar", 1)
      },
    )

    expect reply.int_at("target_bytes") == 6800
    expect plan(ann).int_at("target_bytes") == 7001
  })
}

test "artists who plan while a mark, a budget and a build arrive each see one moment" {
  in_cellar((ann, lea) => {
    (robot, first) = (hire("robot", :builder), plan(ann).int_at("build"))
    replies = tasks.map_index(30 * inspection.max_at_once, turn => {
      if turn == 0 {
        expect mark(ann, "map", "forest").status() == 201
        set_budget(lea, "cellar", 900)
        expect robot.post("/builds", cellar.replace(`"label": "cellar"`, `"label": "2"`)).status()
          == 201
      }

      plan(ann)
    })

    expect replies.count(reply => reply.int_at("build") != first) > 1
    for reply in replies {
      has_budget = reply.int_at("target_bytes") == 900
      if reply.int_at("build") != first { expect has_budget }
      if has_budget { expect lines(reply) == by_single_cuts }
    }
  })
}

test "a plan stops at 20 steps, and can be carried on" {
  props = List.filled_by(25, at => "p{at + 1}")
  assets = props.map(prop => ", \{\"path\": \"{prop}\", \"bytes\": 10}").join("")
  references = json.encode(props.map(prop => ShownLink { from: "hall", to: prop }))
  hall = """
    \{"label": "hall", "levels": [\{"name": "hall", "roots": ["hall"]}],
    "assets": [\{"path": "hall", "bytes": 0}{assets}], "references": {references}}
    """
  with_server(() => {
    machine = hire("machine", :builder)
    _ = machine.post("/builds", hall)
    first = machine.post("/levels/hall/plan", `{"target_bytes": 0}`)
    expect steps(first).map(step => step.asset) == props[..20]
    expect first.int_at("remaining_bytes") == 50 and first.text_at("outcome") == "step_limit"

    again = json.object().put("target_bytes", 0).put("cuts", cuts_of(first)).finish()
    next = machine.post("/levels/hall/plan", again)
    expect steps(next).map(step => step.asset) == props[20..]
    expect next.int_at("start_bytes") == 50 and next.text_at("outcome") == "reached"

    just = machine.post("/levels/hall/plan", `{"target_bytes": 50}`)
    expect steps(just).size == 20 and just.text_at("outcome") == "reached"
  })
}

test "anyone who's signed in may plan, with values that are in range" {
  in_cellar((ann, lea) => {
    for client in [lea, admin()] { expect plan(client).status() == 200 }
    expect plan(anonymous()).status() == 401
    expect ann.post("/levels/attic/plan", "\{}").status() == 404
    expect ann.post("/levels/cellar/plan?build=99", "\{}").status() == 404

    for (field, lowest, highest) in [("target_bytes", 0, 1 << 40), ("max_cuts", 1, 10)] {
      for (value, status) in [
        (lowest - 1, 400),
        (lowest, 200),
        (highest, 200),
        (highest + 1, 400),
      ] {
        expect plan(ann, "\{\"{field}\": {value}}").status() == status
      }
    }

    for (field, item) in [("cuts", `{"from": "room", "to": "map"}`), ("keep", `"oak"`)] {
      for (count, status) in [(1000, 200), (1001, 400)] {
        expect plan(ann, "\{\"{field}\": [{List.filled(count, item).join(",")}]}").status()
          == status
      }
    }

    expect plan(ann, "\{}".pad_end(8 << 20)).status() == 200
    expect plan(ann, "\{}".pad_end((8 << 20) + 1)).status() == 413
  })
}
