// Artists ask for extra bytes for a level, and leads decide.
import error
import format { Flat }
import json { Json }
import sql { Row }
import server/db { Page, Tx }
import server/http { Created, SignedIn }
import server/owned
import server/row
import server/row_ids { Id }
import server/verbs { Verbs }
import ./access { ArtistOrLead, Exceptions, Lead, User }
import ./builds { WhichBuild }
import ./names { LevelName, Reason }
import ./rename_lock
import ./standing { ExtraBytes, Status, Terms, has_expired }

pub fn add_routes(edit router: http.Router<User>) {
  router.read("GET /exceptions", list_exceptions)
  router.change("POST /exceptions", request_exception)
  router.change("POST /exceptions/:id/approve", approve)
  router.change("POST /exceptions/:id/reject", reject)
  router.change("POST /exceptions/:id/revoke", revoke)
}

data Exception is Row {
  id: Id<Exceptions>,
  level: Text,
  extra_bytes: ExtraBytes,
  reason: Text,
  expires_at: Moment?,
  status: Status,
  requested_by: Int,
  requested_at: Moment,
  decided_by: Int?,
  decided_at: Moment?,
  revoked_by: Int?,
  revoked_at: Moment?,
}

Exception is Json { writes_null = true }

// An exception after any renames. Its `level` is the one that it was asked for. If renames have
// taken it to another, that's `renamed_to`, and it counts for that one alone.
data CurrentException is Json, Row { exception: Flat<Exception>, renamed_to: Text? }

fn current_exceptions() -> sql.Rows<CurrentException> {
  """
    select exception.*, nullif(move.level, exception.level) as renamed_to
    from {access.exceptions()} exception
    left join {access.moves()} move on move.exception_id = exception.id
    """
}

const level_it_counts_for: Sql = "coalesce(renamed_to, level)"

fn counting_for(level: Str) -> sql.Rows<CurrentException> {
  current_exceptions().where("{level_it_counts_for} = {level}")
}

data Filter is http.Query { level: Text? = none, status: Status? = none }

fn list_exceptions(
  _: SignedIn<User>,
  filter: Filter,
  paging: owned.Wanted<100>,
) -> Page<CurrentException> {
  var rows = if filter.level is some(level) { counting_for(level) } else { current_exceptions() }
  if filter.status is some(status) { rows = rows.where("status = {status}") }
  db.page<CurrentException>(rows, "id desc", paging.page())
}

data NewException is Json {
  level: LevelName,
  extra_bytes: ExtraBytes,
  reason: Reason,
  expires_at: Moment? = none,
}

fn request_exception(
  person: ArtistOrLead,
  edit tx: Tx,
  which: WhichBuild,
  new: NewException,
) -> Created<Exception> {
  if has_expired(new.expires_at, Clock.now()) {
    fail error.with_field(error.bad_request("has already passed"), "expires_at")
  }

  rename_lock.hold_shared(edit tx)
  which.require_level(edit tx, new.level)
  Created(row.required(tx.execute_one<Exception>("""
    insert into {access.exceptions_to_request(person)}
      (level, extra_bytes, reason, expires_at, status, requested_by)
    values ({new.level}, {new.extra_bytes}, {new.reason}, {new.expires_at}, 'pending', {person.id})
    returning *
    """)))
}

// Applies a lead's step to an exception, if it's in the status that the step starts from.
fn advance(
  lead: Lead,
  edit tx: Tx,
  id: Int,
  from: Status,
  step: fn(edit Exception) fails error.Error,
) -> CurrentException {
  rename_lock.hold_shared(edit tx)
  rows = access.exceptions_to_decide(lead)
  before = error.found(tx.find_for_update<Exception>(rows, id))
  if before.status != from {
    fail error.conflict("The exception is {before.status}.", code: "wrong_status")
  }

  var after = before
  step(edit after)
  tx.save(rows, before, after)
  renamed_to = tx.one<Text>("""
    select renamed_to from {current_exceptions()} exception where id = {id} and renamed_to is not null
    """)
  CurrentException { exception: Flat(after), renamed_to }
}

fn Exception.decide(edit self, lead: Lead, status: Status) {
  @status = status
  @decided_by = lead.id
  @decided_at = Clock.now()
}

fn approve(lead: Lead, edit tx: Tx, id: Int) -> CurrentException {
  advance(lead, edit tx, id, :pending, exception => {
    if has_expired(exception.expires_at, Clock.now()) {
      fail error.conflict("The exception has expired.", code: "expired")
    }

    exception.decide(lead, :approved)
  })
}

fn reject(lead: Lead, edit tx: Tx, id: Int) -> CurrentException {
  advance(lead, edit tx, id, :pending, exception => exception.decide(lead, :rejected))
}

fn revoke(lead: Lead, edit tx: Tx, id: Int) -> CurrentException {
  advance(lead, edit tx, id, :approved, exception => {
    exception.status = :revoked
    exception.revoked_by = lead.id
    exception.revoked_at = Clock.now()
  })
}

pub fn any_for(edit tx: Tx, level: Str) -> Bool {
  tx.one<Int>("select id from {counting_for(level)} exception limit 1") is not none
}

// Has all of one level's exceptions, of any status, count for another.
pub fn move_all(lead: Lead, edit tx: Tx, from: Str, to: Str) {
  tx.execute("""
    insert into {access.moves_to_make(lead)} (exception_id, level, moved_by)
    select id, {to}, {lead.id} from {counting_for(from)} exception
    on conflict (exception_id) do update set level = excluded.level, moved_by = excluded.moved_by
    """)
}

data LevelTerms is Row { level: Text, terms: Terms }

pub fn approved_by_level(edit tx: Tx) -> Map<Text, List<Terms>> {
  var by_level = Map<Text, List<Terms>>()
  for found in tx.all<LevelTerms>("""
    select {level_it_counts_for} as level, extra_bytes, status, expires_at
    from {current_exceptions()} exception where status = 'approved'
    """) {
    by_level.get_or_insert(found.level, []).push(found.terms)
  }

  by_level
}
