import keys
import tasks
import server/db { Db, Schema }
import server/scenarios { TestClient, kill, start, wait }
import server/test_db
import ./database
import ./delay { hold_up }
import ./main
import ./studio { admin, broken_rule, game, hire, with_server }

with scenarios, Keys, keys.KeyChecks = studio.secrets()

// How many builds, graphs and levels are stored.
fn stored() -> List<Text?> {
  test_db.rows("""
    select (select count(*) from build), (select count(*) from build_graph),
      (select count(*) from build_level)
    """)[0]
}

test "only the build machine uploads and deletes builds" {
  with_server(() => {
    machine = hire("machine", :builder)
    uploaded = machine.post("/builds", game("1"))
    expect uploaded.status() == 201
    expect uploaded.int_at("asset_count") == 8 and uploaded.int_at("reference_count") == 9

    for other in [hire("ann", :artist), hire("lea", :lead), admin()] {
      expect other.post("/builds", game("2")).status() == 403
      expect other.delete("/builds/{uploaded.int_at("id")}").status() == 403
      expect other.get("/builds").text_at("items.0.label") == "1"
    }

    expect machine.delete("/builds/{uploaded.int_at("id")}").status() == 204
    expect stored() == ["0", "0", "0"]
  })
}

test "a bad manifest is refused with the place of its fault, and leaves nothing" {
  with_server(() => {
    machine = hire("machine", :builder)
    dangling = machine.post("/builds", game("1").replace(`"path": "pine"`, `"path": "fir"`))
    expect dangling.status() == 400 and dangling.text_at("field") == "references[4].to"

    negative = machine.post("/builds", game("1").replace("4000", "-4000"))
    expect negative.status() == 400 and negative.text_at("field") == "assets[5].bytes"
    expect machine.post("/builds", game("1").first_bytes(100)).status() == 400
    expect machine.post("/builds", game("1").replace("meadow", `a\u0000`)).status() == 400
    expect machine.post("/builds", game("1").replace("pine", `a\u0000`)).status() == 400
    expect stored() == ["0", "0", "0"]
  })
}

test "when two machines upload one label at once, only one is kept" {
  with_server(() => {
    machines = [hire("one", :builder), hire("two", :builder)]
    statuses = tasks.map_index(2, at => machines[at].post("/builds", game("1")).status())
    expect statuses.sorted() == [201, 409]
    expect stored() == ["1", "1", "2"]
  })
}

test "uploads and a deletion at the same time all go through" {
  with_server(() => {
    machine = hire("machine", :builder)
    first = machine.post("/builds", game("first")).int_at("id")
    statuses = simulate(only: [], () => tasks.map_index(4, at => {
      if at == 0 {
        machine.delete("/builds/{first}")
      } else {
        machine.post("/builds", game("{at}"))
      }
    })).map(reply => reply.status())

    expect statuses == [204, 201, 201, 201]
    expect stored() == ["3", "3", "6"]
  })
}

test "an upload that's slow to save is the latest, if it's saved last" {
  with_server(() => {
    (machine, other) = (hire("one", :builder), hire("two", :builder))
    (_, was_slow_saved_first) = hold_up(
      1,
      () => machine.post("/builds", game("slow")),
      () => {
        expect other.post("/builds", game("quick")).status() == 201
        machine.get("/builds").contains("slow")
      },
    )

    expect machine.get("/builds").text_at("items.0.label")
      == if was_slow_saved_first { "quick" } else { "slow" }
  })
}

fn listed_ids(client: TestClient) -> List<Int> {
  reply = client.get("/builds")
  List.filled_by(reply.int_at("items.size"), at => reply.int_at("items.{at}.id"))
}

fn upload_and_look(machine: TestClient, label: Str) -> List<Int> {
  expect machine.post("/builds", game(label)).status() == 201
  listed_ids(machine)
}

test "however uploads overlap, each is taken, and joins the list at its top" {
  (writes, others) = (each(1..=3), each(1, 5))
  with_server(() => {
    machines = [hire("one", :builder), hire("two", :builder)]
    (first, rest) = hold_up(
      writes,
      () => upload_and_look(machines[0], "slow"),
      () => tasks.map_index(others, at => upload_and_look(machines[(at + 1) % 2], "{at}")),
    )

    in_the_end = listed_ids(machines[0])
    expect in_the_end.size == 1 + others
    expect machines[0].get("/levels").int_at("build") == in_the_end[0]
    for seen in [first] + rest { expect in_the_end.last_items(seen.size) == seen }
  })
}

test "a build is kept whole or not at all, and once however often it's retried" {
  set_time_limit(5m)
  with_server(() => {
    machine = hire("machine", :builder).with_header("idempotency-key", "k")
    _ = simulate(() => machine.post("/builds", game("1")))
    kill()
    start([])
    counts = stored()
    expect counts == ["0", "0", "0"] or counts == ["1", "1", "2"]

    wait(30s)  // The dead server's hold on the key has to lapse.
    expect machine.post("/builds", game("1")).status() == 201
    expect stored() == ["1", "1", "2"]
  })
}

test "a retry is told to wait while a dead server's hold on its key lasts" {
  with_server(() => {
    machine = hire("machine", :builder).with_header("idempotency-key", "k")
    _ = simulate(
      replay: "stalled(sql_request, 17), outage(sql, 5)",
      () => machine.post("/builds", game("1")),
    )
    kill()
    start([])
    early = machine.post("/builds", game("1"))
    expect early.status() == 503 and early.header("retry-after") == "1"

    wait(1s)
    expect machine.post("/builds", game("1")).status() == 201
    expect stored() == ["1", "1", "2"]
  })
}

test "the database refuses to change a build" {
  with_server(() => {
    _ = hire("machine", :builder).post("/builds", game("1"))
    with db.Pool = db.new_pool(), Db = test_db.of_scene() {
      expect broken_rule(() => db.execute("update build set label = '2'")) == "build_never_changes"
      expect broken_rule(() => db.execute("update build_graph set sizes[1] = 0"))
        == "graph_never_changes"
      expect broken_rule(() => db.execute("update build_level set total_bytes = 0"))
        == "level_never_changes"
    }
  })
}

// The rules that refuse adding a level to the stored build, deleting a level and deleting its
// graph.
fn refusals() -> List<Text?> {
  with db.Pool = db.new_pool(), Db = test_db.of_scene() {
    [
      broken_rule(
        () => db.execute("insert into build_level select id, 'attic', array[0], 0 from build")
      ),
      broken_rule(() => db.execute("delete from build_level where name = 'cellar'")),
      broken_rule(() => db.execute("delete from build_graph")),
    ]
  }
}

const whole_build_rules: List<Text?> = [
  "level_comes_with_build", "level_goes_with_build", "graph_goes_with_build",
]

test "the database refuses to add to a saved build, or take a part of it away" {
  with_server(() => {
    _ = hire("machine", :builder).post("/builds", game("1"))
    expect refusals() == whole_build_rules
    expect stored() == ["1", "1", "2"]
  })
}

test "the database refuses a build that hasn't all of its parts" {
  with_server(() => {
    with db.Pool = db.new_pool(), Db = test_db.of_scene() {
      expect broken_rule(() => db.execute("""
        insert into build (label, asset_count, reference_count, level_count) values ('1', 0, 0, 0)
        """))
        == "build_is_whole"

      // This has one asset, one reference and no level, so only the last counts are right.
      for counts in [(2, 1, 0), (1, 2, 0), (1, 1, 1), (1, 1, 0)] {
        broken = broken_rule(() => db.execute("""
          with added as (
            insert into build (label, asset_count, reference_count, level_count)
            values ('1', {counts.0}, {counts.1}, {counts.2}) returning id)
          insert into build_graph
          select id, array['room'], array[5], array[0], array[0], array[false] from added
          """))
        expect broken == if counts == (1, 1, 0) { none } else { "build_is_whole" }
      }
    }
  })
}

test "a build from before those rules is kept by them, and can still be read and deleted" {
  older: [Sql] = [
    "insert into build (label, asset_count, reference_count) values ('old', 2, 1)",
    """
      insert into build_graph
      values (1, array['room', 'tree'], array[1, 10], array[0], array[1], array[false])
      """,
    "insert into build_level values (1, 'cellar', array[0], 11)",
  ]
  test_db.run(main.main, database.Migrations.steps[..14], inserts: older, () => {
    machine = hire("machine", :builder)
    expect refusals() == whole_build_rules
    expect machine.get("/levels/cellar/cuts").int_at("items.0.freed_bytes") == 10
    expect machine.delete("/builds/1").status() == 204
    expect stored() == ["0", "0", "0"]
  })
}
