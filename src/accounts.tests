import keys
import server/scenarios { anonymous }
import ./delay { hold_up }
import ./studio { admin, game, hire, with_server, with_token }

with scenarios, Keys, keys.KeyChecks = studio.secrets()

test "only the admin adds accounts, and there's no second admin" {
  with_server(() => {
    new_lead = `{"name": "eve", "role": "lead"}`
    expect anonymous().post("/accounts", new_lead).status() == 401
    expect with_token("eve", "a guess").post("/accounts", new_lead).status() == 401
    expect hire("lea", :lead).post("/accounts", new_lead).status() == 403
    expect admin().post("/accounts", new_lead).status() == 201
    expect admin().post("/accounts", `{"name": "eve", "role": "admin"}`).status() == 400
  })
}

test "a token stops working when it's replaced or revoked" {
  with_server(() => {
    // Someone who is signed in gets 403 from the admin's routes, and a stranger gets 401.
    ann = hire("ann", :artist)
    id = admin().get("/accounts").int_at("items.1.id")
    expect ann.post("/accounts/{id}/token", "").status() == 403

    renewed = with_token("ann", admin().post("/accounts/{id}/token", "").text_at("token"))
    expect ann.get("/accounts").status() == 401
    expect renewed.get("/accounts").status() == 403

    expect admin().delete("/accounts/{id}/token").status() == 204
    expect renewed.get("/accounts").status() == 401
    expect admin().post("/accounts/1/token", "").status() == 404
  })
}

test "an upload isn't saved once its token has been revoked" {
  with_server(() => {
    (machine, ann) = (hire("machine", :builder), hire("ann", :artist))
    (_, builds_at_revocation) = hold_up(
      1,
      () => machine.post("/builds", game("1")),
      () => {
        expect admin().delete("/accounts/2/token").status() == 204
        ann.get("/builds").int_at("items.size")
      },
    )

    expect ann.get("/builds").int_at("items.size") == builds_at_revocation
  })
}
