import keys
import tasks
import server/scenarios { anonymous, wait }
import server/test_db
import ./delay { hold_up }
import ./studio { account_id, admin, game, hire, with_server, with_token }
import ./writes { Write, prepare_writes }

with scenarios, Keys, keys.KeyChecks = studio.secrets()

test "only the admin adds accounts, and there's no second admin" {
  with_server(() => {
    new_lead = `{"name": "eve", "role": "lead"}`
    expect anonymous().post("/accounts", new_lead).status() == 401
    expect with_token("eve", "a guess").post("/accounts", new_lead).status() == 401
    expect hire("lea", :lead).post("/accounts", new_lead).status() == 403
    expect admin().post("/accounts", new_lead).status() == 201
    expect admin().post("/accounts", `{"name": "eve", "role": "admin"}`).status() == 400
  })
}

test "a token stops working when it's replaced or revoked" {
  with_server(() => {
    // Someone who is signed in gets 403 from the admin's routes, and a stranger gets 401.
    ann = hire("ann", :artist)
    id = account_id(ann)
    expect ann.post("/accounts/{id}/token", "").status() == 403

    renewed = with_token("ann", admin().post("/accounts/{id}/token", "").text_at("token"))
    expect ann.get("/accounts").status() == 401
    expect renewed.get("/accounts").status() == 403

    expect admin().delete("/accounts/{id}/token").status() == 204
    expect renewed.get("/accounts").status() == 401
    expect admin().post("/accounts/{account_id(admin())}/token", "").status() == 404
  })
}

test "an upload isn't saved once its token has been revoked" {
  with_server(() => {
    (machine, ann) = (hire("machine", :builder), hire("ann", :artist))
    (_, builds_at_revocation) = hold_up(
      1,
      () => machine.post("/builds", game("1")),
      () => {
        expect admin().delete("/accounts/{account_id(machine)}/token").status() == 204
        ann.get("/builds").int_at("items.size")
      },
    )

    expect ann.get("/builds").int_at("items.size") == builds_at_revocation
  })
}

// "DELETE" revokes the account's token, and "POST" replaces it. Returns what's stored just after.
fn end_token(account: Int, method: Str) -> List<List<Text?>> {
  expect admin().call(method, "/accounts/{account}/token", "").status()
    == if method == "POST" { 201 } else { 204 }
  studio_rows()
}

fn studio_rows() -> List<List<Text?>> {
  test_db.rows("""
    select build::text from build union all select essential::text from essential
    union all select budget::text from budget
    union all select exception_move::text from exception_move
    union all select budget_exception::text from budget_exception order by 1
    """)
}

test "a write that has begun to save is done before its token's end is confirmed" {
  (write, method) = (each(Write.all), each("DELETE", "POST"))
  with_server(() => {
    caller = prepare_writes(write)
    account = account_id(caller)
    (reply, at_the_end) = hold_up(1, () => write.send(caller), () => end_token(account, method))
    expect studio_rows() == at_the_end
    expect 200 <= reply.status() < 300
  })
}

test "a write is refused if its token ends between signing in and saving" {
  (write, method) = (each(Write.all), each("DELETE", "POST"))
  with_server(() => {
    caller = prepare_writes(write)
    account = account_id(caller)
    before = studio_rows()

    // The slow reply is the one that says whose the token is.
    (reply, _) = simulate(
      replay: "slow(sql_reply, 1)",
      () => tasks.all(
        () => write.send(caller),
        () => {
          wait(500ms)
          end_token(account, method)
        },
      ),
    )
    expect studio_rows() == before
    expect reply.status() == 401
  })
}

test "a write whose body is slow to arrive is taken, if its token stands" {
  write = each(Write.all.filter(write => not write.body.is_empty()))
  with_server(() => {
    expect 200 <= write.send(prepare_writes(write).with_slow_body(5s)).status() < 300
  })
}

test "more writes can't keep a token from being revoked" {
  with_server(() => {
    ann = prepare_writes(:ask)
    account = account_id(ann)
    (_, (_, later)) = hold_up(
      1,
      () => Write.ask.send(ann),
      () => tasks.all(
        () => end_token(account, "DELETE"),
        () => {
          wait(500ms)
          Write.ask.send(ann)
        },
      ),
    )
    expect later.status() == 401
  })
}
