// Tells a load balancer whether this server can reach its database. A task keeps asking the
// database, so that the answer is ready even when the link has gone silent.
import tasks
import server/db { Database, Db }
import server/http
import ./access { User }

// The time between checks has to be well under a second. The pool tests a connection that has been
// idle for about that long, and closes it unless it answers in 2 s. A busy database may take
// longer, and would then count as lost.
const pause = 500ms

// A loss, or its end, shows after one such wait, a second for canceling it, and a pause.
const longest_wait = 8s

pub fn add_routes(edit router: http.Router<User>, database: Database) {
  from database

  router.background(() => watch(database))
  router.health("/healthz", () => Contact.is_reachable())
}

// The server only starts once it has reached the database.
pub data LastContact { was_answered: Bool = true }

fn LastContact.record(edit self, was_answered: Bool) { @was_answered = was_answered }
fn LastContact.is_reachable(self) -> Bool { @was_answered }

pub locked port Contact = LastContact { record, is_reachable }

// This keeps a connection of its own, and reads no table. So it's still answered when requests have
// taken all of theirs, a table is locked, or the database has no room for another connection.
fn watch(database: Database) {
  var own = database.for_background()
  own.max_connection_age = forever
  with db.Pool = db.new_pool(), Db = own {
    loop {
      answer = tasks.limit_waits(longest_wait, () => db.one<Int>("select 1")) catch _ { none }
      Contact.record(answer is not none)
      if tasks.sleep(pause) is not :woke { return }
    }
  }
}
