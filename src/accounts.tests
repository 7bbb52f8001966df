import keys
import server/scenarios { anonymous }
import ./studio { admin, hire, with_server, with_token }

with scenarios, Keys, keys.KeyChecks = studio.secrets()

test "only the admin adds accounts, and there's no second admin" {
  with_server(() => {
    new_lead = `{"name": "eve", "role": "lead"}`
    expect anonymous().post("/accounts", new_lead).status() == 401
    expect with_token("eve", "a guess").post("/accounts", new_lead).status() == 401
    expect hire("lea", :lead).post("/accounts", new_lead).status() == 403
    expect admin().post("/accounts", new_lead).status() == 201
    expect admin().post("/accounts", `{"name": "eve", "role": "admin"}`).status() == 400
  })
}
