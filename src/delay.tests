// Holds a request up in the middle of its transaction, as a large write or a busy database would.
// A scene's statements otherwise take no time.
import sql
import tasks
import server/db { Db }
import server/scenarios { wait }
import server/test_db

// The statement that counts `writes_left` down to 0 waits for the test's lock.
const gate: Sql = """
  do $do$ declare name text; begin
    create sequence writes_left increment -1 maxvalue 99;
    create function wait_at_gate() returns trigger language plpgsql as $gate$ begin
      if nextval('writes_left') = 0 then perform pg_advisory_xact_lock(0, 0); end if;
      return null;
    end $gate$;
    foreach name in array array['build', 'build_graph', 'build_level', 'essential', 'budget',
        'budget_exception', 'exception_move'] loop
      execute format('create trigger gate after insert or update or delete on %I '
        'execute function wait_at_gate()', name);
    end loop;
  end $do$
  """

fn keep_gate_shut(writes: Int, time: Duration) {
  with db.Pool = db.new_pool(), Db = test_db.of_scene() {
    _ = db.execute("{gate}")
    _ = db.execute("select setval('writes_left', {writes})")
    db.bulk_transaction(tx => {
      _ = tx.execute_and_count("select pg_advisory_xact_lock(0, 0)")
      _ = tasks.sleep(time)
    })
  }
}

// Runs `slow`, which is held up for over a second after its first `writes` statements that write.
// `meanwhile` starts during that. A scene can call this once.
pub fn hold_up<A: Owned, B: Owned>(
  writes: Int,
  slow: concurrent fn() -> A,
  meanwhile: concurrent fn() -> B,
) -> (A, B) {
  overlap(() => keep_gate_shut(writes, 2s), slow, meanwhile)
}

fn overlap<A: Owned, B: Owned>(
  obstacle: concurrent fn(),
  slow: concurrent fn() -> A,
  meanwhile: concurrent fn() -> B,
) -> (A, B) {
  (_, results) = tasks.all(obstacle, () => {
    wait(500ms)
    tasks.all(slow, () => {
      wait(500ms)
      meanwhile()
    })
  })

  results
}

// Runs `slow`, which is held up for over a second as it reads a build's graph. `meanwhile` starts
// during that.
pub fn hold_up_graph<A: Owned, B: Owned>(
  slow: concurrent fn() -> A,
  meanwhile: concurrent fn() -> B,
) -> (A, B) {
  overlap(() => lock_graphs(2s), slow, meanwhile)
}

// Runs `slow` while every table is locked for `time`. `meanwhile` starts just after it.
pub fn while_tables_are_locked<A: Owned, B: Owned>(
  time: Duration,
  slow: concurrent fn() -> A,
  meanwhile: concurrent fn() -> B,
) -> (A, B) {
  overlap(() => lock_tables(time), slow, meanwhile)
}

fn lock_tables(time: Duration) {
  with db.Pool = db.new_pool(), Db = test_db.of_scene() {
    db.bulk_transaction(tx => {
      _ = tx.execute_and_count("""
        do $$ declare name text; begin
          for name in select tablename from pg_tables where schemaname = 'public' loop
            execute format('lock table %I', name);
          end loop;
        end $$
        """)
      _ = tasks.sleep(time)
    })
  }
}

fn lock_graphs(time: Duration) {
  with db.Pool = db.new_pool(), Db = test_db.of_scene() {
    db.bulk_transaction(tx => {
      _ = tx.execute_and_count("do $$ begin lock table build_graph; end $$")
      _ = tasks.sleep(time)
    })
  }
}
