import keys
import tasks
import server/db { Db }
import server/scenarios { kill, start, wait }
import server/test_db
import ./studio { admin, broken_rule, game, hire, with_server }

with scenarios, Keys, keys.KeyChecks = studio.secrets()

// How many builds, graphs and levels are stored.
fn stored() -> List<Text?> {
  test_db.rows("""
    select (select count(*) from build), (select count(*) from build_graph),
      (select count(*) from build_level)
    """)[0]
}

test "only the build machine uploads and deletes builds" {
  with_server(() => {
    machine = hire("machine", :builder)
    uploaded = machine.post("/builds", game("1"))
    expect uploaded.status() == 201
    expect uploaded.int_at("asset_count") == 8 and uploaded.int_at("reference_count") == 9

    for other in [hire("ann", :artist), hire("lea", :lead), admin()] {
      expect other.post("/builds", game("2")).status() == 403
      expect other.delete("/builds/{uploaded.int_at("id")}").status() == 403
      expect other.get("/builds").text_at("items.0.label") == "1"
    }

    expect machine.delete("/builds/{uploaded.int_at("id")}").status() == 204
    expect stored() == ["0", "0", "0"]
  })
}

test "a bad manifest is refused with the place of its fault, and leaves nothing" {
  with_server(() => {
    machine = hire("machine", :builder)
    dangling = machine.post("/builds", game("1").replace(`"path": "pine"`, `"path": "fir"`))
    expect dangling.status() == 400 and dangling.text_at("field") == "references[4].to"

    negative = machine.post("/builds", game("1").replace("4000", "-4000"))
    expect negative.status() == 400 and negative.text_at("field") == "assets[5].bytes"
    expect machine.post("/builds", game("1").first_bytes(100)).status() == 400
    expect machine.post("/builds", game("1").replace("meadow", `a\u0000`)).status() == 400
    expect machine.post("/builds", game("1").replace("pine", `a\u0000`)).status() == 400
    expect stored() == ["0", "0", "0"]
  })
}

test "when two machines upload one label at once, only one is kept" {
  with_server(() => {
    machines = [hire("one", :builder), hire("two", :builder)]
    statuses = tasks.map_index(2, at => machines[at].post("/builds", game("1")).status())
    expect statuses.sorted() == [201, 409]
    expect stored() == ["1", "1", "2"]
  })
}

test "a build is kept whole or not at all, and once however often it's retried" {
  set_time_limit(5m)
  with_server(() => {
    machine = hire("machine", :builder).with_header("idempotency-key", "k")
    _ = simulate(() => machine.post("/builds", game("1")))
    kill()
    start([])
    counts = stored()
    expect counts == ["0", "0", "0"] or counts == ["1", "1", "2"]

    wait(30s)  // The dead server's hold on the key has to lapse.
    expect machine.post("/builds", game("1")).status() == 201
    expect stored() == ["1", "1", "2"]
  })
}

test "a retry is told to wait while a dead server's hold on its key lasts" {
  with_server(() => {
    machine = hire("machine", :builder).with_header("idempotency-key", "k")
    _ = simulate(
      replay: "stalled(sql_reply, 5), outage(sql, 4)",
      () => machine.post("/builds", game("1")),
    )
    kill()
    start([])
    early = machine.post("/builds", game("1"))
    expect early.status() == 503 and early.header("retry-after") == "1"

    wait(1s)
    expect machine.post("/builds", game("1")).status() == 201
    expect stored() == ["1", "1", "2"]
  })
}

test "the database refuses to change a build" {
  with_server(() => {
    _ = hire("machine", :builder).post("/builds", game("1"))
    with db.Pool = db.new_pool(), Db = test_db.of_scene() {
      expect broken_rule(() => db.execute("update build set label = '2'")) == "build_never_changes"
      expect broken_rule(() => db.execute("update build_graph set sizes[1] = 0"))
        == "graph_never_changes"
      expect broken_rule(() => db.execute("update build_level set total_bytes = 0"))
        == "level_never_changes"
    }
  })
}
