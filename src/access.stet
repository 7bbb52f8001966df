// Who is calling, and which tables they may change. One studio shares the service, so everyone who
// is signed in may read its builds and budgets. To write to a table, a statement has to get it from
// a function here, which takes the kind of caller who may.

import error
import json { Json }
import keys
import sql { Row }
import server/auth
import server/http { SignedIn, Staff }
import server/row_ids
import server/tables
import server/verbs

// ## Callers

// The library knows a role by its position, and takes the last for its staff. Apart from that the
// roles have no rank: the admin manages accounts, and can't approve an exception.
pub type Role = artist | builder | lead | admin
pub Role is Json
pub Role is Row

// The first migration adds this account.
const admin_id: Str = "1"

data TokenOwner is Row { id: Int, role: Role }

// The admin's token is a setting. Every other is stored, as its hash.
pub fn sign_in(request: http.SignInRequest, admin_token: keys.Key) -> auth.SignIn<Text> {
  proof = auth.verify_key("ADMIN_TOKEN", request.bearer(), admin_token) catch e {
    return auth.key_unavailable(e)
  }

  if proof is not none {
    return auth.by_proof_lookup(proof, _ => :found(copy admin_id, Int(Role.admin)))
  }

  auth.by_hash(request.bearer(), hash => {
    owner = Accounts.whole().find_by_token<TokenOwner>("token_hash", hash) else return :unknown
    :found("{owner.id}", Int(owner.role))
  })
}

pub type Admin = Staff<Text>

pub check Builder {}

pub Builder is verbs.Caller<Text> {
  checks = ["builder"]
  fn admit(take by: SignedIn<Text>, _given: (), edit _tx: verbs.NoDatabase) -> Builder {
    if by.role != Int(Role.builder) { fail error.forbidden("Only the build machine may do that.") }
    Builder {}
  }
}

fn account_id(caller: SignedIn<Text>) -> Int {
  caller.id.to_int() else panic("sign_in names each caller by their account's number")
}

pub check Lead { pub readonly id: Int }

pub Lead is verbs.Caller<Text> {
  checks = ["lead"]
  fn admit(take by: SignedIn<Text>, _given: (), edit _tx: verbs.NoDatabase) -> Lead {
    if by.role != Int(Role.lead) { fail error.forbidden("Only a lead may do that.") }
    Lead { id: account_id(by) }
  }
}

pub check ArtistOrLead { pub readonly id: Int }

pub ArtistOrLead is verbs.Caller<Text> {
  checks = ["artist or lead"]
  fn admit(take by: SignedIn<Text>, _given: (), edit _tx: verbs.NoDatabase) -> ArtistOrLead {
    if by.role != Int(Role.artist) and by.role != Int(Role.lead) {
      fail error.forbidden("Only an artist or a lead may do that.")
    }

    ArtistOrLead { id: account_id(by) }
  }
}

// ## Tables

pub type Accounts {}

Accounts is tables.OfMember {
  name = "account"
  member_column = "id"
}

pub fn accounts(admin: Admin) -> sql.Writable<Accounts, sql.Everyone> {
  Accounts.whole().for_staff(admin)
}

pub type Builds {}
Builds is tables.Shared { name = "build" }

pub Builds is row_ids.Table {
  Key = Int
  fn column() -> row_ids.Column { Builds.whole().ids_in("id") }
}

pub fn builds() -> sql.Rows<Builds> { Builds.rows().read_only() }
pub fn builds_to_write(_: Builder) -> sql.Writable<Builds, sql.Everyone> { Builds.rows() }

pub type Graphs {}
Graphs is tables.Shared { name = "build_graph" }

pub fn graphs() -> sql.Rows<Graphs> { Graphs.rows().read_only() }
pub fn graphs_to_write(_: Builder) -> sql.Writable<Graphs, sql.Everyone> { Graphs.rows() }

pub type Levels {}
Levels is tables.Shared { name = "build_level" }

pub fn levels_of(build: Int) -> sql.Rows<Levels> {
  Levels.rows().where("build_id = {build}").read_only()
}

pub fn levels_to_write(_: Builder) -> sql.Writable<Levels, sql.Everyone> { Levels.rows() }

pub type Essentials {}
Essentials is tables.Shared { name = "essential" }

pub Essentials is row_ids.Table {
  Key = Int
  fn column() -> row_ids.Column { Essentials.whole().ids_in("id") }
}

pub fn essentials() -> sql.Rows<Essentials> { Essentials.rows().read_only() }

pub fn essentials_to_add(_: ArtistOrLead) -> sql.Writable<Essentials, sql.Everyone> {
  Essentials.rows()
}

pub fn essentials_to_remove(_: Lead) -> sql.Writable<Essentials, sql.Everyone> { Essentials.rows() }

pub type Budgets {}
Budgets is tables.Shared { name = "budget" }

pub fn budgets() -> sql.Rows<Budgets> { Budgets.rows().read_only() }
pub fn budgets_to_set(_: Lead) -> sql.Writable<Budgets, sql.Everyone> { Budgets.rows() }

pub type Exceptions {}
Exceptions is tables.Shared { name = "budget_exception" }

pub Exceptions is row_ids.Table {
  Key = Int
  fn column() -> row_ids.Column { Exceptions.whole().ids_in("id") }
}

pub fn exceptions() -> sql.Rows<Exceptions> { Exceptions.rows().read_only() }

pub fn exceptions_to_request(_: ArtistOrLead) -> sql.Writable<Exceptions, sql.Everyone> {
  Exceptions.rows().restrict_to("status = 'pending'")
}

pub fn exceptions_to_decide(_: Lead) -> sql.Writable<Exceptions, sql.Everyone> { Exceptions.rows() }
