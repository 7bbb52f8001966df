// Reads a level's graph from the database, and answers a question about it.
import error
import semaphore { Semaphore }
import sql { Row }
import tasks
import server/db { Tx }
import server/http
import server/row
import ./access
import ./asset_graph { AssetBytes, AssetGraph }
import ./builds { WhichBuild }
import ./columns { ReferenceColumns }
import ./level { Level }

// For the routes that call `inspect`.
pub const options = http.Options { memory: 1 << 30, cpu: 60s, time_limit: 2m }

// A large graph takes much memory, so only a few are read at once, and other requests wait.
pub locked port Turns = Semaphore
pub const max_at_once = 4

data GraphRow is Row { paths: Set<Text>, sizes: List<AssetBytes>, columns: ReferenceColumns }
data RootsRow is Row { roots: List<Size> }
data StoredLevel { build: Int, roots: List<Size>, graph: GraphRow }

fn read_level(edit tx: Tx, name: Str, which: WhichBuild) -> StoredLevel {
  build = which.find(edit tx)
  found = tx.one<RootsRow>("select roots from {access.levels_of(build)} where name = {name}")
    else fail builds.no_such_level()
  graph = row.required(tx.one<GraphRow>("select * from {access.graphs()} where build_id = {build}"))
  StoredLevel { build, roots: found.roots, graph }
}

fn StoredLevel.assemble(self) -> Level {
  assets = AssetGraph(@graph.sizes, @graph.columns.references())
  Level { build: @build, paths: @graph.paths, assets, roots: @roots }
}

pub fn inspect<R: Copy + Owned>(
  request: http.Request,
  name: Str,
  which: WhichBuild,
  answer: pure fn(Level) -> R fails error.Error,
) -> R {
  semaphore.with_permit(Turns, () => {
    stored = db.snapshot(tx => read_level(edit tx, name, which))
    request.compute(() => answer(stored.assemble()))
  }) catch tasks.CancelReason(_) {
    fail error.unavailable("The server is busy.")
  }
}
