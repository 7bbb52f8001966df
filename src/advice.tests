import keys
import tasks
import server/scenarios { Reply, TestClient }
import ./studio { game, hire, with_build, with_server }

with scenarios, Keys, keys.KeyChecks = studio.secrets()

data ShownCut is Json { from: Text, to: Text, freed_bytes: Int }

fn suggested(reply: Reply) -> List<(Text, Text, Int)> {
  items = json.decode<List<ShownCut>>(reply.json_at("items"))
  items.map(cut => (cut.from, cut.to, cut.freed_bytes))
}

fn preview(client: TestClient, pairs: [(Str, Str)]) -> Reply {
  wanted = CutsToPreview { cuts: pairs.map(((from, to)) => Link { from, to }) }
  client.post("/levels/cellar/preview", json.encode(wanted))
}

test "the stray reference comes first, and what's shared is promised to nobody" {
  with_build(game("1"), (ann, _) => {
    expect suggested(ann.get("/levels/cellar/cuts")) == [
      ("room", "painting", 57_120),
      ("painting", "forest", 57_100),
      ("forest", "pine", 4000),
      ("forest", "oak", 3000),
    ]

    // The meadow has no wall to keep the stone loaded.
    expect suggested(ann.get("/levels/meadow/cuts")).last() == ("forest", "stone", 500)
    expect suggested(ann.get("/levels/meadow/cuts?limit=1")) == [("forest", "pine", 4000)]
    expect ann.get("/levels/meadow/cuts?limit=101").status() == 400
  })
}

test "a build with a suggestion made is lighter by exactly what was promised" {
  with_server(() => {
    (machine, ann) = (hire("machine", :builder), hire("ann", :artist))
    _ = machine.post("/builds", game("1"))
    before = ann.get("/levels/cellar").int_at("total_bytes")
    for (from, to, promised) in suggested(ann.get("/levels/cellar/cuts")) {
      reference = "\"from\": \"{from}\", \"to\": \"{to}\""
      changed = game("without {to}").replace(reference, "{reference}, \"deferred\": true")
      expect machine.post("/builds", changed).status() == 201
      expect ann.get("/levels/cellar").int_at("total_bytes") == before - promised
    }
  })
}

test "several cuts together may free more than their sum, or less" {
  with_build(game("1"), (ann, _) => {
    trees = preview(ann, [("forest", "oak"), ("forest", "pine"), ("forest", "oak")])
    expect trees.int_at("freed_bytes") == 57_000 and trees.int_at("remaining_bytes") == 830
    expect preview(ann, [("room", "painting"), ("forest", "oak")]).int_at("freed_bytes") == 57_120
    expect preview(ann, [("oak", "bark")]).int_at("freed_bytes") == 0
    expect preview(ann, []).int_at("freed_bytes") == 0

    backward = preview(ann, [("forest", "oak"), ("oak", "forest")])
    expect backward.status() == 404 and backward.text_at("field") == "cuts[1]"
    expect preview(ann, [("forest", "fir")]).status() == 404
  })
}

test "artists who ask while a build arrives each get an answer about one whole build" {
  with_server(() => {
    (machine, ann) = (hire("machine", :builder), hire("ann", :artist))
    first = machine.post("/builds", game("1")).int_at("id")
    _ = tasks.map_index(3 * inspection.max_at_once, turn => {
      if turn == 5 {
        expect machine.post("/builds", game("2").replace("50000", "0")).status() == 201
      }

      reply = ann.get("/levels/cellar/cuts")
      bark = if reply.int_at("build") == first { 50_000 } else { 0 }
      expect reply.int_at("total_bytes") == 7830 + bark
      expect reply.int_at("items.0.freed_bytes") == 7120 + bark
    })
  })
}
