import keys
import server/scenarios { anonymous, kill, start }
import ./names { LevelName }
import ./requests { exception_ids, expect_conflict, grant, rename, upload }
import ./rooms { rooms }
import ./studio { Team, admin, game, hire, hire_team, with_server }

with scenarios, Keys, keys.KeyChecks = studio.secrets()

test "levels come from the latest build, unless another is asked for" {
  with_server(() => {
    (machine, ann) = (hire("machine", :builder), hire("ann", :artist))
    expect ann.get("/levels").status() == 404

    first = machine.post("/builds", game("1")).int_at("id")
    second = machine.post("/builds", game("2").replace("50000", "0")).int_at("id")
    kill()
    start([])
    expect ann.get("/levels").int_at("build") == second
    expect ann.get("/levels").int_at("items.1.total_bytes") == 7600
    expect ann.get("/levels/cellar").int_at("total_bytes") == 7830
    expect ann.get("/levels/cellar?build={first}").int_at("total_bytes") == 57_830
    expect ann.get("/levels/attic").status() == 404
    expect anonymous().get("/levels").status() == 401

    expect machine.delete("/builds/{second}").status() == 204
    expect ann.get("/levels").int_at("build") == first
    expect ann.get("/levels?build={second}").status() == 404
  })
}

test "a level's name may have slashes, spaces and punctuation" {
  name = each("/Game/Maps/Wine Cellar", `a;b\c?d#e%2F+é`)
  with_server(() => {
    machine = hire("machine", :builder)
    _ = machine.post("/builds", game("1").replace(`"cellar"`, json.quote(name)))
    for page in ["", "/cuts"] {
      expect machine.get("/levels/{name.percent_encode()}{page}").int_at("total_bytes") == 57_830
    }
  })
}

test "every level that's accepted can be asked about" {
  pieces: List<Str> = ["", ".", "..", "/", `\`, ";", "%2e", " "]
  var accepted = Set<Text>()
  for a in pieces {
    for b in pieces {
      for c in pieces {
        if LevelName.of("{a}{b}{c}") is some(name) { accepted.add(name) }
      }
    }
  }

  with_server(() => {
    machine = hire("machine", :builder)
    levels = accepted.map(name => `{"roots": [], "name": ` + json.quote(name) + "},").join("")
    expect machine.post("/builds", game("1").replace(`"levels": [`, `"levels": [` + levels))
        .status()
      == 201
    lost = accepted.keys()
      .filter(name => machine.get("/levels/{name.percent_encode()}/cuts").status() != 200)
    expect lost == []
  })
}

test "a lead sets a level's budget, which later builds are held to" {
  with_server(() => {
    Team { machine, ann, lea } = hire_team()
    _ = machine.post("/builds", game("1"))
    for other in [machine, ann, admin()] {
      expect other.put("/levels/cellar/budget", `{"bytes": 99999}`).status() == 403
    }

    expect lea.put("/levels/celar/budget", `{"bytes": 1}`).status() == 404
    expect lea.put("/levels/cellar/budget", `{"bytes": -1}`).status() == 400
    expect lea.put("/levels/cellar/budget", `{"bytes": 1}`).status() == 204
    expect lea.put("/levels/cellar/budget", `{"bytes": 50000}`).status() == 204
    levels = ann.get("/levels")
    expect levels.text_at("items.0.verdict") == "over_budget"
    expect levels.int_at("items.0.over_bytes") == 7830
    expect levels.text_at("items.1.verdict") == "no_budget"
    expect levels.json_at("items.1.budget_bytes") == "null"

    _ = machine.post("/builds", game("2").replace("50000", "0"))
    expect machine.get("/levels/cellar").text_at("verdict") == "within_budget"
  })
}

test "a budget that was set too soon can be removed, so that the rename goes through" {
  with_server(() => {
    Team { machine, ann, lea } = hire_team()

    // The new name is given a budget before the rename.
    _ = upload(machine, rooms("1", ["cellar"]))
    requests.set_budget(lea, "cellar", 1000)
    id = grant(lea, "cellar", 6000)
    renamed = upload(machine, rooms("2", ["basement"]))
    requests.set_budget(lea, "basement", 2000)
    expect_conflict(rename(lea, "cellar", "basement"), "has_budget")
    for other in [ann, machine, admin()] {
      expect requests.remove_budget(other, "basement").status() == 403
    }

    expect requests.remove_budget(anonymous(), "basement").status() == 401
    expect requests.remove_budget(lea, "basement").status() == 204
    expect requests.remove_budget(lea, "basement").status() == 404
    expect rename(lea, "cellar", "basement").status() == 204
    basement = ann.get("/levels/basement")
    expect basement.int_at("budget_bytes") == 1000 and basement.int_at("exception_bytes") == 6000
    expect basement.text_at("verdict") == "within_exceptions"

    // The latest build needn't have the name, and its exception counts again with a new budget.
    _ = upload(machine, rooms("3", ["porch"]))
    expect requests.remove_budget(lea, "basement").status() == 204
    query = "?build={renamed}"
    without = ann.get("/levels/basement{query}")
    expect without.text_at("verdict") == "no_budget" and without.int_at("exception_bytes") == 6000
    expect ann.post("/levels/basement/plan{query}", "\{}").status() == 400
    expect exception_ids(ann, "basement", status: "approved") == [id]
    expect lea.put("/levels/basement/budget{query}", `{"bytes": 250}`).status() == 204
    again = ann.get("/levels/basement{query}")
    expect again.int_at("over_bytes") == 0 and again.text_at("verdict") == "within_exceptions"
  })
}
