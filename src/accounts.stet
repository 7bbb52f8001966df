// The admin adds accounts, and hands out their tokens.
import json { Json }
import sql { Row }
import server/auth
import server/db { Page, Tx }
import server/http
import server/owned
import server/row
import server/verbs { Verbs }
import ./access { Admin, Role, User }
import ./uploading

pub fn add_routes(edit router: http.Router<User>) {
  router.read("GET /accounts", list_accounts)
  router.change("POST /accounts", add_account)

  // These wait for the account's writes that are under way, which may be several uploads.
  router.with(http.Options { time_limit: uploading.time_limit }, group => {
    // A token is never stored, so a retry can't be sent the same one. It gets a new one.
    group.change("POST /accounts/:id/token", replace_token, key: :ignored)
    group.change("DELETE /accounts/:id/token", revoke_token)
  })
}

type Name = Text where 1 <= it.char_count() <= 100
type GrantedRole = Role where it != :admin, "must be artist, builder or lead"

data NewAccount is Json { name: Name, role: GrantedRole }

fn add_account(admin: Admin, edit tx: Tx, new: NewAccount) -> http.Response {
  token = auth.new_token()
  id = row.required(tx.execute_one<Int>("""
    insert into {access.accounts(admin)} (name, role, token_hash)
    values ({new.name}, {new.role}, {token.hash}) returning id
    """))
  http.json(201, json.object().put("id", id).finish()).with_token("token", token)
}

data Account is Json, Row { id: Int, name: Text, role: Role }

fn list_accounts(admin: Admin, paging: owned.Wanted<100>) -> Page<Account> {
  db.page<Account>(access.accounts(admin), "id", paging.page())
}

// The admin's own token is only ever the setting, so that changing it locks the last holder out.
fn replace_token(admin: Admin, edit tx: Tx, id: Int) -> http.Response {
  token = auth.new_token()
  tx.must_change("""
    update {access.accounts(admin)} set token_hash = {token.hash}
    where id = {id} and role <> 'admin'
    """)
  http.json_with_token(201, "token", token)
}

fn revoke_token(admin: Admin, edit tx: Tx, id: Int) {
  tx.must_change(
    "update {access.accounts(admin)} set token_hash = null where id = {id} and role <> 'admin'"
  )
}
