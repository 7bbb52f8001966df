// Holds a request up in the middle of its transaction, as a large write or a busy database would.
// A scene's statements otherwise take no time.
import sql
import tasks
import server/db { Db, Tx }
import server/scenarios { wait }
import server/test_db

// The statement that counts `writes_left` down to 0 waits for `Lock.gate`.
const gate: Sql = """
  do $do$ declare name text; begin
    create sequence writes_left increment -1 maxvalue 99;
    create function wait_at_gate() returns trigger language plpgsql as $gate$ begin
      if nextval('writes_left') = 0 then perform pg_advisory_xact_lock(0, 0); end if;
      return null;
    end $gate$;
    foreach name in array array['build', 'build_graph', 'build_level', 'essential', 'budget',
        'budget_exception', 'exception_move'] loop
      execute format('create trigger gate after insert or update or delete on %I '
        'execute function wait_at_gate()', name);
    end loop;
  end $do$
  """

type Lock = gate | graphs | every_table

fn Lock.acquire(self, edit tx: Tx) {
  _ = match self {
    :gate => tx.execute_and_count("select pg_advisory_xact_lock(0, 0)")
    :graphs => tx.execute_and_count("do $$ begin lock table build_graph; end $$")
    :every_table => tx.execute_and_count("""
      do $$ declare name text; begin
        for name in select tablename from pg_tables where schemaname = 'public' loop
          execute format('lock table %I', name);
        end loop;
      end $$
      """)
  }
}

// Holds a lock for `time`. `slow` starts half a second into that, and `meanwhile` after another.
fn while_locked<A: Owned, B: Owned>(
  lock: Lock,
  time: Duration,
  slow: concurrent fn() -> A,
  meanwhile: concurrent fn() -> B,
) -> (A, B) {
  (_, results) = tasks.all(
    () => hold_lock(lock, time),
    () => {
      wait(500ms)
      tasks.all(slow, () => {
        wait(500ms)
        meanwhile()
      })
    },
  )

  results
}

fn hold_lock(lock: Lock, time: Duration) {
  with db.Pool = db.new_pool(), Db = test_db.of_scene() {
    db.bulk_transaction(tx => {
      lock.acquire(edit tx)
      _ = tasks.sleep(time)
    })
  }
}

// Runs `slow`, which is held up for over a second after its first `writes` statements that write.
// `meanwhile` starts during that. A scene can call this once.
pub fn hold_up<A: Owned, B: Owned>(
  writes: Int,
  slow: concurrent fn() -> A,
  meanwhile: concurrent fn() -> B,
) -> (A, B) {
  with db.Pool = db.new_pool(), Db = test_db.of_scene() {
    _ = db.execute("{gate}")
    _ = db.execute("select setval('writes_left', {writes})")
  }

  while_locked(:gate, 2s, slow, meanwhile)
}

// Runs `slow`, which is held up for over a second as it reads a build's graph. `meanwhile` starts
// during that.
pub fn hold_up_graph<A: Owned, B: Owned>(
  slow: concurrent fn() -> A,
  meanwhile: concurrent fn() -> B,
) -> (A, B) {
  while_locked(:graphs, 2s, slow, meanwhile)
}

// Runs `slow` while every table is locked for `time`. `meanwhile` starts just after it.
pub fn while_tables_are_locked<A: Owned, B: Owned>(
  time: Duration,
  slow: concurrent fn() -> A,
  meanwhile: concurrent fn() -> B,
) -> (A, B) {
  while_locked(:every_table, time, slow, meanwhile)
}
