import keys
import server/db { Db, Schema }
import server/scenarios
import server/test_db
import ./database
import ./main
import ./studio { admin, broken_rule, game, hire, stored_counts, with_server }

with scenarios, Keys, keys.KeyChecks = studio.secrets()

test "only the build machine uploads and deletes builds" {
  with_server(() => {
    machine = hire("machine", :builder)
    uploaded = machine.post("/builds", game("1"))
    expect uploaded.status() == 201
    expect uploaded.int_at("asset_count") == 8 and uploaded.int_at("reference_count") == 9

    for other in [hire("ann", :artist), hire("lea", :lead), admin()] {
      expect other.post("/builds", game("2")).status() == 403
      expect other.delete("/builds/{uploaded.int_at("id")}").status() == 403
      expect other.get("/builds").text_at("items.0.label") == "1"
    }

    expect machine.delete("/builds/{uploaded.int_at("id")}").status() == 204
    expect stored_counts() == ["0", "0", "0"]
  })
}

test "the database refuses to change a build" {
  with_server(() => {
    _ = hire("machine", :builder).post("/builds", game("1"))
    with db.Pool = db.new_pool(), Db = test_db.of_scene() {
      expect broken_rule(() => db.execute("update build set label = '2'")) == "build_never_changes"
      expect broken_rule(() => db.execute("update build_graph set sizes[1] = 0"))
        == "graph_never_changes"
      expect broken_rule(() => db.execute("update build_level set total_bytes = 0"))
        == "level_never_changes"
    }
  })
}

// The rules that refuse adding a level to the stored build, deleting a level and deleting its
// graph.
fn refusals() -> List<Text?> {
  with db.Pool = db.new_pool(), Db = test_db.of_scene() {
    [
      broken_rule(
        () => db.execute("insert into build_level select id, 'attic', array[0], 0 from build")
      ),
      broken_rule(() => db.execute("delete from build_level where name = 'cellar'")),
      broken_rule(() => db.execute("delete from build_graph")),
    ]
  }
}

const whole_build_rules: List<Text?> = [
  "level_comes_with_build", "level_goes_with_build", "graph_goes_with_build",
]

test "the database refuses to add to a saved build, or take a part of it away" {
  with_server(() => {
    _ = hire("machine", :builder).post("/builds", game("1"))
    expect refusals() == whole_build_rules
    expect stored_counts() == ["1", "1", "2"]
  })
}

test "the database refuses a build that hasn't all of its parts" {
  with_server(() => {
    with db.Pool = db.new_pool(), Db = test_db.of_scene() {
      expect broken_rule(() => db.execute("""
        insert into build (label, asset_count, reference_count, level_count) values ('1', 0, 0, 0)
        """))
        == "build_is_whole"

      // This has one asset, one reference and no level, so only the last counts are right.
      for counts in [(2, 1, 0), (1, 2, 0), (1, 1, 1), (1, 1, 0)] {
        broken = broken_rule(() => db.execute("""
          with added as (
            insert into build (label, asset_count, reference_count, level_count)
            values ('1', {counts.0}, {counts.1}, {counts.2}) returning id)
          insert into build_graph
          select id, array['room'], array[5], array[0], array[0], array[false] from added
          """))
        expect broken == if counts == (1, 1, 0) { none } else { "build_is_whole" }
      }
    }
  })
}

test "a build from before those rules is kept by them, and can still be read and deleted" {
  older: [Sql] = [
    "insert into build (label, asset_count, reference_count) values ('old', 2, 1)",
    """
      insert into build_graph
      values (1, array['room', 'tree'], array[1, 10], array[0], array[1], array[false])
      """,
    "insert into build_level values (1, 'cellar', array[0], 11)",
  ]
  test_db.run(main.main, database.Migrations.steps[..14], inserts: older, () => {
    machine = hire("machine", :builder)
    expect refusals() == whole_build_rules
    expect machine.get("/levels/cellar/cuts").int_at("items.0.freed_bytes") == 10
    expect machine.delete("/builds/1").status() == 204
    expect stored_counts() == ["0", "0", "0"]
  })
}
