import keys
import tasks
import server/scenarios { TestClient }
import ./inspection
import ./requests { mark }
import ./studio { Team, admin, game, hire, hire_team, with_server }

with scenarios, Keys, keys.KeyChecks = studio.secrets()

fn best_cut(client: TestClient) -> Text { client.get("/levels/cellar/cuts").text_at("items.0.to") }

test "a marked reference isn't suggested in any build, until a lead takes the mark away" {
  with_server(() => {
    Team { machine, ann, lea } = hire_team()
    _ = machine.post("/builds", game("1"))
    expect best_cut(ann) == "painting"

    id = mark(ann, "room", "painting").int_at("id")
    expect best_cut(ann) == "forest"
    expect lea.get("/essentials").text_at("items.0.from") == "room"

    // The new asset moves every other to another position.
    with_lamp = game("2").replace(`"assets": [`, `"assets": [{"path": "lamp", "bytes": 1},`)
    expect machine.post("/builds", with_lamp).status() == 201
    expect best_cut(ann) == "forest"

    expect ann.delete("/essentials/{id}").status() == 403
    expect lea.delete("/essentials/{id}").status() == 204
    expect best_cut(ann) == "painting"
  })
}

test "a reference that was marked before a build arrived isn't suggested for that build" {
  with_server(() => {
    (machine, ann) = (hire("machine", :builder), hire("ann", :artist))
    first = machine.post("/builds", game("1")).int_at("id")

    // Most of these artists have to wait their turn, and meanwhile the mark and the build arrive.
    replies = tasks.map_index(20 * inspection.max_at_once, turn => {
      if turn == 0 {
        expect mark(ann, "room", "painting").status() == 201
        expect machine.post("/builds", game("2")).status() == 201
      }

      ann.get("/levels/cellar/cuts")
    })

    later = replies.filter(reply => reply.int_at("build") != first)
    expect later.size > 1 and later.all(reply => reply.text_at("items.0.to") == "forest")
  })
}

test "only a real reference is marked, once, by an artist or a lead" {
  with_server(() => {
    (machine, lea) = (hire("machine", :builder), hire("lea", :lead))
    _ = machine.post("/builds", game("1"))
    for other in [machine, admin()] { expect mark(other, "room", "painting").status() == 403 }
    expect mark(lea, "room", "paintng").status() == 404
    expect mark(lea, "painting", "room").status() == 404
    expect mark(lea, "room", "painting").status() == 201
    expect mark(lea, "room", "painting").status() == 409
  })
}

test "paths that are awkward in a SQL array come back as they were sent" {
  path = each("NULL", `a, "b" \ {c}`, " é/木 ")
  with_server(() => {
    (machine, ann) = (hire("machine", :builder), hire("ann", :artist))
    _ = machine.post("/builds", game("1").replace(`"painting"`, json.quote(path)))
    expect best_cut(ann) == path
    expect mark(ann, "room", path).status() == 201
    expect best_cut(ann) == "forest"
  })
}
