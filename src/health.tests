import keys
import server/scenarios { anonymous, becomes_true, set_peer }
import ./studio { game, hire, with_server }

with scenarios, Keys, keys.KeyChecks = studio.secrets()

fn health() -> Int { anonymous().get("/healthz").status() }

test "the health check follows a link that's cut and comes back, as in the ticket's case 7" {
  with_server(() => {
    machine = hire("machine", :builder)
    _ = machine.post("/builds", game("1"))
    expect health() == 200

    set_peer("sql", :down)
    expect becomes_true(15s, () => health() == 503)
    set_peer("sql", :ok)
    expect becomes_true(15s, () => health() == 200)
    expect machine.get("/levels").status() == 200
  })
}
