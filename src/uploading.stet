// An upload, from its route to its saving. It holds its idempotency key if it has one, reads the
// build, and saves that in one transaction. These are the steps of the library's `change_after`,
// but at read committed.
//
// An upload may take minutes to send to the database. If it were serializable, it could conflict
// with another write at every try, if only over the table of idempotency keys. It doesn't need to
// be, since it locks all that it relies on: its account, its label and its turn to take an id.
import error
import sql { Row }
import server/db { Database, Db, Tx }
import server/http { Call, Created, SignedIn }
import server/repeats
import server/row_ids { Id }
import server/verbs
import ./access { Builder, Builds, User }
import ./builds { BuildSummary }
import ./columns { ReferenceColumns }
import ./manifest { Build, Manifest }
import ./slow_link

// The heaviest upload takes two minutes over a slow link, and may have to wait for others.
pub const time_limit = 30m

// The memory is for the valid body that has the most items. That's 50 million roots of one letter,
// each of which takes many times its 4 bytes once it's read.
const options = http.Options { max_body: 192 << 20, memory: 4 << 30, cpu: 60s, time_limit }

data Inputs { body: http.Later<Manifest> }

const route = http.plan<http.Writes, User, SignedIn<User>>(
  "POST /builds",
  Builder.checks,
  http.taken_by<Inputs>,
)

pub fn add_routes(edit router: http.Router<User>, read_committed: Database) {
  from read_committed

  router.with(options, group => {
    // Anyone but a build machine is refused before the server takes in a body of that size.
    group.writes(
      route,
      call => with Db = read_committed { upload(call) },
      before_body: check_caller,
    )
  })
}

// Fails unless the caller is a build machine. This locks nothing, so it's only for refusing early.
fn check_caller(call: Call<SignedIn<User>>) {
  _ = db.snapshot(tx => Builder.admit(call.verified(), (), edit tx))
}

// If a request's key has been used, its answer doesn't depend on its build, which isn't read.
type Upload = new_build(Frozen<Build>) | used_key

fn upload(call: Call<SignedIn<User>>) -> http.Response {
  key = repeats.key_sent(call, asks_first: true)
  sent: Upload = if key is none or hold_if_unused(call, key) {
    :new_build(db.while_holding(key, () => read_upload(call)))
  } else {
    :used_key
  }

  // This admits the caller in the transaction that saves, so that the token can't be revoked until
  // that's over. It answers a used key by itself, with the first reply or with 409.
  verbs.change_once<http.Router<User>, Builder, (), Created<BuildSummary>>(
    call,
    key,
    :optional,
    (builder, tx) => match sent {
      :new_build(build) => save_build(builder, edit tx, build)
      // The key has expired since it was looked up, so the caller is told to try again.
      :used_key => fail repeats.still_running()
    },
  )
}

// ## Before the transaction

// `while_holding` keeps renewing a hold while the upload is read, so this needn't cover that. It's
// short so that a retry soon takes over if this server dies, and is what the library advises.
const key_hold = 5s

// Returns false if the key has been used. Otherwise, a retry with it now waits for this request.
fn hold_if_unused(call: Call<SignedIn<User>>, key: repeats.Key?) -> Bool {
  db.change(tx => {
    // A hold is saved, so like any other write it needs a token that still stands.
    _ = Builder.admit(call.verified(), (), edit tx)
    match tx.claim_key(key) {
      :first | :lapsed | :unsettled => {
        tx.hold_key(key_hold)
        true
      }
      :same(_) | :different(_) => false
      :running => fail repeats.still_running()
    }
  })
}

// Checking and measuring a build may take many seconds, so it's done while nothing is locked.
fn read_upload(call: Call<SignedIn<User>>) -> Frozen<Build> {
  // The token may have ended while the body arrived. That caller gets 401, even for a faulty build,
  // and doesn't get to start this work.
  check_caller(call)
  body = call.inputs<Inputs>().body
  call.request.compute(() => Frozen.of(body.read().resolve()))
}

// ## Saving

fn save_build(builder: Builder, edit tx: Tx, build: Frozen<Build>) -> Created<BuildSummary> {
  // Other uploads wait for this one, so if this server hangs, it gets no longer than its build
  // needs.
  slow_link.allow_pauses(edit tx, slow_link.pause_to_send(bytes_to_save(build)))

  references = build.assets.references
  summary = tx.execute_one<BuildSummary>("""
    insert into {access.builds_to_write(builder)} (label, asset_count, reference_count, level_count)
    values ({build.label}, {build.paths.size}, {references.size}, {build.levels.size})
    on conflict (label) do nothing returning *
    """)
    else fail error.conflict("Another build has that label.", code: "label_taken")

  stored = ReferenceColumns.of(references)
  tx.execute("""
    insert into {access.graphs_to_write(builder)} (build_id, paths, sizes, sources, targets, essential)
    values (
      {summary.id},
      {build.paths}::text[],
      {build.assets.sizes}::bigint[],
      {stored.sources}::bigint[],
      {stored.targets}::bigint[],
      {stored.essential}::boolean[])
    """)
  _ = tx.insert_all(access.levels_to_write(builder), level_rows(summary.id, build))
  Created(summary)
}

data LevelToSave is Row { build_id: Id<Builds>, name: Text, roots: List<Size>, total_bytes: Int }

fn level_rows(build_id: Id<Builds>, build: Build) -> List<LevelToSave> {
  claim result.size == build.levels.size
  claim every at, row in result {
    row.name == build.levels[at].name
      and row.roots == build.levels[at].roots
      and row.total_bytes == build.assets.total(row.roots, Set())
  }

  build.levels.map(level => {
    LevelToSave { build_id, name: level.name, roots: level.roots, total_bytes: level.total_bytes }
  })
}

// The most that an item of a SQL array takes to send, besides any text: 4 bytes for its length, and
// 8 for a number.
const item_bytes = 12

const arrays_per_asset = 2      // paths and sizes
const arrays_per_reference = 3  // sources, targets and essential

// About how much `save_build` sends.
fn bytes_to_save(build: Build) -> Int {
  path_bytes = build.paths.map(path => path.size).sum()
  level_bytes = build.levels.sum(level => level.name.size + item_bytes * level.roots.size)
  graph_items =
    arrays_per_asset * build.paths.size + arrays_per_reference * build.assets.references.size
  path_bytes + level_bytes + item_bytes * graph_items
}
