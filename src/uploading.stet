// The steps of an upload. They're those of the library's `change_after`, but at read committed.
//
// An upload may take minutes to send to the database. If it were serializable, it could conflict
// with another write at every try, if only over the table of idempotency keys. It doesn't need to
// be, since it locks all that it relies on: its account, its label and its turn to take an id.
import server/db { Database, Db, Tx }
import server/http { Call, Created, SignedIn }
import server/repeats
import server/verbs
import ./access { Builder, User }
import ./builds { BuildSummary }
import ./manifest { Build, Manifest }

// The heaviest upload takes two minutes over a slow link, and may have to wait for others.
pub const time_limit = 30m

const options = http.Options { max_body: 192 << 20, memory: 4 << 30, cpu: 60s, time_limit }

data Inputs { body: http.Later<Manifest> }

const route = http.plan<http.Writes, User, SignedIn<User>>(
  "POST /builds",
  Builder.checks,
  http.taken_by<Inputs>,
)

pub fn add_routes(edit router: http.Router<User>, read_committed: Database) {
  from read_committed

  router.with(options, group => {
    group.writes(route, call => with Db = read_committed { upload(call) }, before_body: admit)
  })
}

fn admit(call: Call<SignedIn<User>>) {
  _ = db.snapshot(tx => Builder.admit(call.verified(), (), edit tx))
}

fn upload(call: Call<SignedIn<User>>) -> http.Response {
  key = repeats.key_sent(call, asks_first: true)
  build: Frozen<Build>? = if key is none or hold_if_unused(call, key) {
    db.while_holding(key, () => read_upload(call))
  } else {
    none
  }

  // This admits the caller again, and answers a repeat without saving.
  verbs.change_once<http.Router<User>, Builder, (), Created<BuildSummary>>(
    call,
    key,
    :optional,
    (builder, tx) => builds.save_build(builder, edit tx, build else fail repeats.still_running()),
  )
}

// A retry with this key then waits for the request that holds it.
fn hold_if_unused(call: Call<SignedIn<User>>, key: repeats.Key?) -> Bool {
  db.change(tx => {
    _ = Builder.admit(call.verified(), (), edit tx)
    match tx.claim_key(key) {
      :first | :lapsed | :unsettled => {
        tx.hold_key(5s)
        true
      }
      :same(_) | :different(_) => false
      :running => fail repeats.still_running()
    }
  })
}

// This is the slow part, so it's done before the transaction begins.
fn read_upload(call: Call<SignedIn<User>>) -> Frozen<Build> {
  admit(call)
  body = call.inputs<Inputs>().body
  call.request.compute(() => Frozen.of(body.read().resolve()))
}
