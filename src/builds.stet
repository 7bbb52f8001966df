// The build machine uploads builds. Each is a whole picture of the game, and never changes.
import error
import json { Json }
import sql { Row }
import server/db { Page, Tx }
import server/http { Created, SignedIn }
import server/owned
import server/row_ids { Id }
import server/verbs { Verbs }
import ./access { Builder, Builds, User }
import ./columns { ReferenceColumns }
import ./manifest { Build }
import ./slow_link

pub fn add_routes(edit router: http.Router<User>) {
  router.read("GET /builds", list_builds)
  router.change("DELETE /builds/:id", delete_build)
}

pub data BuildSummary is Json, Row {
  id: Id<Builds>,
  label: Text,
  uploaded_at: Moment,
  asset_count: Int,
  reference_count: Int,
}

fn list_builds(_: SignedIn<User>, paging: owned.Wanted<100>) -> Page<BuildSummary> {
  db.page<BuildSummary>(access.builds(), "id desc", paging.page())
}

data LevelRow is Row { build_id: Id<Builds>, name: Text, roots: List<Size>, total_bytes: Int }

fn level_rows(build_id: Id<Builds>, build: Build) -> List<LevelRow> {
  claim result.size == build.levels.size
  claim every at, row in result {
    row.name == build.levels[at].name
      and row.roots == build.levels[at].roots
      and row.total_bytes == build.assets.total(row.roots, Set())
  }

  build.levels.map(level => {
    LevelRow { build_id, name: level.name, roots: level.roots, total_bytes: level.total_bytes }
  })
}

// About how much is sent to save a build. An array's item takes up to 12 bytes, besides any text.
fn bytes_to_save(build: Build) -> Int {
  path_bytes = build.paths.map(path => path.size).sum()
  level_bytes = build.levels.sum(level => level.name.size + 12 * level.roots.size)
  path_bytes + level_bytes + 12 * (2 * build.paths.size + 3 * build.assets.references.size)
}

pub fn save_build(builder: Builder, edit tx: Tx, build: Frozen<Build>) -> Created<BuildSummary> {
  // Other uploads wait for this one, so if this server hangs, it gets no longer than its build
  // needs.
  slow_link.allow_pauses(edit tx, slow_link.pause_to_send(bytes_to_save(build)))

  references = build.assets.references
  summary = tx.execute_one<BuildSummary>("""
    insert into {access.builds_to_write(builder)} (label, asset_count, reference_count, level_count)
    values ({build.label}, {build.paths.size}, {references.size}, {build.levels.size})
    on conflict (label) do nothing returning *
    """)
    else fail error.conflict("Another build has that label.", code: "label_taken")

  stored = ReferenceColumns.of(references)
  tx.execute("""
    insert into {access.graphs_to_write(builder)} (build_id, paths, sizes, sources, targets, essential)
    values (
      {summary.id},
      {build.paths}::text[],
      {build.assets.sizes}::bigint[],
      {stored.sources}::bigint[],
      {stored.targets}::bigint[],
      {stored.essential}::boolean[])
    """)
  _ = tx.insert_all(access.levels_to_write(builder), level_rows(summary.id, build))
  Created(summary)
}

fn delete_build(builder: Builder, edit tx: Tx, id: Int) {
  tx.must_change("delete from {access.builds_to_write(builder)} where id = {id}")
}

// A question is about the build that's named by ?build=ID, or else the latest.
pub data WhichBuild { build: Int? = none }
pub WhichBuild is http.Query

pub fn WhichBuild.find(self, edit tx: Tx) -> Int {
  var rows = access.builds()
  if @build is some(id) { rows = rows.where("id = {id}") }
  tx.one<Int>("select id from {rows} order by id desc limit 1")
    else fail error.not_found("There's no such build.")
}

pub fn no_such_level() -> error.Error { error.not_found("The build has no such level.") }

pub fn WhichBuild.has_level(self, edit tx: Tx, name: Str) -> Bool {
  levels = access.levels_of(@find(edit tx))
  tx.one<Text>("select name from {levels} where name = {name}") is not none
}

// What's kept by a level's name is checked with this, so that a misspelling isn't silently
// accepted.
pub fn WhichBuild.require_level(self, edit tx: Tx, name: Str) {
  if not @has_level(edit tx, name) { fail no_such_level() }
}
