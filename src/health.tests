import keys
import tasks
import server/scenarios { PeerResponse, anonymous, becomes_true, set_peer, wait }
import ./delay { while_tables_are_locked }
import ./studio { game, hire, with_server }

with scenarios, Keys, keys.KeyChecks = studio.secrets()

fn health() -> Int { anonymous().get("/healthz").status() }

test "the health check follows a link that's cut and comes back" {
  with_server(() => {
    machine = hire("machine", :builder)
    _ = machine.post("/builds", game("1"))
    expect health() == 200

    set_peer("sql", :down)
    expect becomes_true(15s, () => health() == 503)
    set_peer("sql", :ok)
    expect becomes_true(15s, () => health() == 200)
    expect machine.get("/levels").status() == 200
  })
}

// Asks for half a minute, and expects each answer at once.
fn expect_steady(status: Int) {
  for _ in 0..30 {
    began = Clock.monotonic()
    expect health() == status and Clock.monotonic() - began < 1s
    wait(1s)
  }
}

test "however and whenever the database is lost, the health check is right from 15 s on" {
  loss: PeerResponse = each(:down, :stall, :drop)
  offset = each(0ms, 700ms, 1900ms)
  with_server(() => {
    for _ in 0..2 {
      wait(offset)
      set_peer("sql", loss)
      wait(15s)
      expect_steady(503)

      wait(offset)
      set_peer("sql", :ok)
      wait(15s)
      expect_steady(200)
    }
  })
}

test "a database that's slow to answer counts as reachable" {
  with_server(() => {
    set_peer("sql", :slow(each(500ms, 3s, 7s)))
    expect_steady(200)
  })
}

test "a database counts as reachable while requests wait on all of the connections" {
  with_server(() => {
    ann = hire("ann", :artist)
    _ = while_tables_are_locked(
      40s,
      () => tasks.map_index(40, _ => ann.get("/builds").status()),
      () => expect_steady(200),
    )
  })
}
