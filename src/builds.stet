// Lists, finds and deletes the builds that uploading.stet has saved. Each is a whole picture of the
// game, and never changes.
import error
import json { Json }
import sql { Row }
import server/db { Page, Tx }
import server/http { SignedIn }
import server/owned
import server/row_ids { Id }
import server/verbs { Verbs }
import ./access { Builder, Builds, User }

pub fn add_routes(edit router: http.Router<User>) {
  router.read("GET /builds", list_builds)
  router.change("DELETE /builds/:id", delete_build)
}

pub data BuildSummary is Json, Row {
  id: Id<Builds>,
  label: Text,
  uploaded_at: Moment,
  asset_count: Int,
  reference_count: Int,
}

fn list_builds(_: SignedIn<User>, paging: owned.Wanted<100>) -> Page<BuildSummary> {
  db.page<BuildSummary>(access.builds(), "id desc", paging.page())
}

fn delete_build(builder: Builder, edit tx: Tx, id: Int) {
  tx.must_change("delete from {access.builds_to_write(builder)} where id = {id}")
}

// A question is about the build that's named by ?build=ID, or else the latest.
pub data WhichBuild { build: Int? = none }
pub WhichBuild is http.Query

pub fn WhichBuild.find(self, edit tx: Tx) -> Int {
  var rows = access.builds()
  if @build is some(id) { rows = rows.where("id = {id}") }
  tx.one<Int>("select id from {rows} order by id desc limit 1")
    else fail error.not_found("There's no such build.")
}

pub fn no_such_level() -> error.Error { error.not_found("The build has no such level.") }

pub fn WhichBuild.has_level(self, edit tx: Tx, name: Str) -> Bool {
  levels = access.levels_of(@find(edit tx))
  tx.one<Text>("select name from {levels} where name = {name}") is not none
}

// What's kept by a level's name is checked with this, so that a misspelling isn't silently
// accepted.
pub fn WhichBuild.require_level(self, edit tx: Tx, name: Str) {
  if not @has_level(edit tx, name) { fail no_such_level() }
}
