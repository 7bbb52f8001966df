// Who is calling, and which tables they may change. One studio shares the service, so everyone who
// is signed in may read its builds and budgets. To write to a table, a statement has to get it from
// a function here, which takes the kind of caller who may.

import error
import json { Json }
import keys
import sql { Row }
import server/auth
import server/db { Tx }
import server/http { SignedIn, Staff }
import server/row_ids
import server/tables
import server/verbs

// ## Callers

// The library knows a role by its position, and takes the last for its staff. Apart from that the
// roles have no rank: the admin manages accounts, and can't approve an exception.
pub type Role = artist | builder | lead | admin
pub Role is Json
pub Role is Row

// The first migration adds this account.
const admin_id = 1

// An account, and the stored token that it signed in with. The admin's isn't stored.
pub type User { id: Int, token_hash: [u8; 32]? }

fn User.name(self) -> Text { "{@id}" }

data TokenOwner is Row { id: Int, role: Role }

// The admin's token is a setting. Every other is stored, as its hash.
pub fn sign_in(request: http.SignInRequest, admin_token: keys.Key) -> auth.SignIn<User> {
  proof = auth.verify_key("ADMIN_TOKEN", request.bearer(), admin_token) catch e {
    return auth.key_unavailable(e)
  }

  if proof is not none {
    admin = User { id: admin_id, token_hash: none }
    return auth.by_proof_lookup_with_id(proof, _ => :found(admin, Int(Role.admin)), User.name)
  }

  auth.by_hash_with_id(request.bearer(), hash => {
    owner = Accounts.whole().find_by_token<TokenOwner>("token_hash", hash) else return :unknown
    :found(User { id: owner.id, token_hash: hash }, Int(owner.role))
  }, User.name)
}

// A token can be revoked or replaced after its request has signed in. So every write looks again in
// its own transaction, and locks the account, which makes the admin wait until that's over.
fn hold_token(edit tx: Tx, by: SignedIn<User>) {
  // A caller may also be admitted ahead of that, in a snapshot, which can neither lock nor write.
  if tx.one<Text>("select current_setting('transaction_read_only')") == "on" { return }

  // With a shared lock, a stream of writes could keep the admin waiting forever.
  account = tx.one<Int>("""
    select id from {Accounts.writable(by.owner())} where token_hash = {by.id.token_hash}
    for no key update
    """)
  if account is none {
    fail error.new(401, "The token has been revoked or replaced.")
  }
}

pub type Admin = Staff<User>

pub check Builder {}

pub Builder is verbs.Caller<User> {
  checks = ["builder"]
  fn admit(take by: SignedIn<User>, _given: (), edit tx: Tx) -> Builder {
    if by.role != Int(Role.builder) { fail error.forbidden("Only the build machine may do that.") }
    hold_token(edit tx, by)
    Builder {}
  }
}

pub check Lead { pub readonly id: Int }

pub Lead is verbs.Caller<User> {
  checks = ["lead"]
  fn admit(take by: SignedIn<User>, _given: (), edit tx: Tx) -> Lead {
    if by.role != Int(Role.lead) { fail error.forbidden("Only a lead may do that.") }
    hold_token(edit tx, by)
    Lead { id: by.id.id }
  }
}

pub check ArtistOrLead { pub readonly id: Int }

pub ArtistOrLead is verbs.Caller<User> {
  checks = ["artist or lead"]
  fn admit(take by: SignedIn<User>, _given: (), edit tx: Tx) -> ArtistOrLead {
    if by.role != Int(Role.artist) and by.role != Int(Role.lead) {
      fail error.forbidden("Only an artist or a lead may do that.")
    }

    hold_token(edit tx, by)
    ArtistOrLead { id: by.id.id }
  }
}

// ## Tables

pub type Accounts {}

Accounts is tables.OfMember {
  name = "account"
  member_column = "id"
}

pub fn accounts(admin: Admin) -> sql.Writable<Accounts, sql.Everyone> {
  Accounts.whole().for_staff(admin)
}

pub type Builds {}
Builds is tables.Shared { name = "build" }

pub Builds is row_ids.Table {
  Key = Int
  fn column() -> row_ids.Column { Builds.whole().ids_in("id") }
}

pub fn builds() -> sql.Rows<Builds> { Builds.rows().read_only() }
pub fn builds_to_write(_: Builder) -> sql.Writable<Builds, sql.Everyone> { Builds.rows() }

pub type Graphs {}
Graphs is tables.Shared { name = "build_graph" }

pub fn graphs() -> sql.Rows<Graphs> { Graphs.rows().read_only() }
pub fn graphs_to_write(_: Builder) -> sql.Writable<Graphs, sql.Everyone> { Graphs.rows() }

pub type Levels {}
Levels is tables.Shared { name = "build_level" }

pub fn levels_of(build: Int) -> sql.Rows<Levels> {
  Levels.rows().where("build_id = {build}").read_only()
}

pub fn levels_to_write(_: Builder) -> sql.Writable<Levels, sql.Everyone> { Levels.rows() }

pub type Essentials {}
Essentials is tables.Shared { name = "essential" }

pub Essentials is row_ids.Table {
  Key = Int
  fn column() -> row_ids.Column { Essentials.whole().ids_in("id") }
}

pub fn essentials() -> sql.Rows<Essentials> { Essentials.rows().read_only() }

pub fn essentials_to_add(_: ArtistOrLead) -> sql.Writable<Essentials, sql.Everyone> {
  Essentials.rows()
}

pub fn essentials_to_remove(_: Lead) -> sql.Writable<Essentials, sql.Everyone> { Essentials.rows() }

pub type Budgets {}
Budgets is tables.Shared { name = "budget" }

pub fn budgets() -> sql.Rows<Budgets> { Budgets.rows().read_only() }
pub fn budgets_to_set(_: Lead) -> sql.Writable<Budgets, sql.Everyone> { Budgets.rows() }
pub fn budgets_to_remove(_: Lead) -> sql.Writable<Budgets, sql.Everyone> { Budgets.rows() }

pub type Exceptions {}
Exceptions is tables.Shared { name = "budget_exception" }

pub Exceptions is row_ids.Table {
  Key = Int
  fn column() -> row_ids.Column { Exceptions.whole().ids_in("id") }
}

pub fn exceptions() -> sql.Rows<Exceptions> { Exceptions.rows().read_only() }

pub fn exceptions_to_request(_: ArtistOrLead) -> sql.Writable<Exceptions, sql.Everyone> {
  Exceptions.rows().restrict_to("status = 'pending'")
}

pub fn exceptions_to_decide(_: Lead) -> sql.Writable<Exceptions, sql.Everyone> { Exceptions.rows() }

pub type Moves {}
Moves is tables.Shared { name = "exception_move" }

pub fn moves() -> sql.Rows<Moves> { Moves.rows().read_only() }
pub fn moves_to_make(_: Lead) -> sql.Writable<Moves, sql.Everyone> { Moves.rows() }

pub type RenameCount {}
RenameCount is tables.Shared { name = "rename_count" }

// It's only a lock, so whoever may write anything else may have it.
pub fn rename_count() -> sql.Writable<RenameCount, sql.Everyone> { RenameCount.rows() }
