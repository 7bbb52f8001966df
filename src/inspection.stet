// Reads a level's graph from the database, and answers a question about it.
import error
import semaphore { Semaphore }
import sql { Row }
import tasks
import server/db { Tx }
import server/http
import server/row
import ./access
import ./asset_graph { AssetBytes, AssetGraph }
import ./builds { WhichBuild }
import ./columns { ReferenceColumns }
import ./level { Level }
import ./slow_link

const time_limit = 2m

// For the routes that call `inspect`.
pub const options = http.Options { memory: 1 << 30, cpu: 60s, time_limit }

// A large graph takes much memory, so only a few are read at once, and other requests wait.
pub locked port Turns = Semaphore
pub const max_at_once = 4

data GraphRow is Row { paths: Set<Text>, sizes: List<AssetBytes>, columns: ReferenceColumns }
data RootsAndTotal is Row { roots: List<Size>, total_bytes: Int }
data StoredLevel { build: Int, level: RootsAndTotal, graph: GraphRow }

fn read_level(edit tx: Tx, name: Str, which: WhichBuild) -> StoredLevel {
  build = which.find(edit tx)
  level = tx.one<RootsAndTotal>("select * from {access.levels_of(build)} where name = {name}")
    else fail builds.no_such_level()
  graph = row.required(tx.one<GraphRow>("select * from {access.graphs()} where build_id = {build}"))
  StoredLevel { build, level, graph }
}

fn StoredLevel.assemble(self) -> Level {
  assets = AssetGraph(@graph.sizes, @graph.columns.references())
  Level.of(@build, @graph.paths, assets, @level.roots, @level.total_bytes)
    else panic("a stored level is as its upload made it")
}

pub fn inspect<R: Copy + Owned>(
  request: http.Request,
  name: Str,
  which: WhichBuild,
  answer: pure fn(Level) -> R fails error.Error,
) -> R {
  inspect_with(request, name, which, _ => (), (level, _) => answer(level))
}

// Also gives `answer` what `read_more` finds. That's read at the same moment as the level, since a
// request may wait long for its turn, and anything that it read before could be out of date.
pub fn inspect_with<T: Copy + Owned, R: Copy + Owned>(
  request: http.Request,
  name: Str,
  which: WhichBuild,
  read_more: fn(edit Tx) -> T fails error.Error,
  answer: pure fn(Level, T) -> R fails error.Error,
) -> R {
  semaphore.with_permit(Turns, () => {
    // A snapshot's rows stay as they were, but the clock goes on, and `read_more` may ask it which
    // exceptions have expired. So that comes before the graph, which may take seconds to read.
    // Otherwise a plan could drop an exception that expired meanwhile, and miss its replacement.
    (more, stored) = db.snapshot(tx => {
      slow_link.allow_pauses(edit tx, time_limit)  // No request waits for a snapshot's locks.
      (read_more(edit tx), read_level(edit tx, name, which))
    })

    request.compute(() => answer(stored.assemble(), more))
  }) catch tasks.CancelReason(_) {
    fail error.unavailable("The server is busy.")
  }
}
