// The tables, and the rules that the database keeps about them.
import server/db
import server/db_rules
import server/idempotency_sql

pub type Migrations {}

// At startup the server runs any of these that it hasn't run before. To change a table, add a step
// at the end, and never edit one that has run.
pub Migrations is db.Schema {
  steps = [
    // Another app has another id, so neither starts on the other's database. Only change it if you
    // copy this project to begin a new app.
    db.app_id("12d3bb0b02b4b0e0"),
    idempotency_sql.create_table,
    db.step(
      "create_account",
      """
        create table account (
          id bigserial primary key,
          name text not null,
          role text not null,
          token_hash bytea unique);
        insert into account (name, role) values ('admin', 'admin')
        """,
    ),
    // A graph is only ever read whole, and may have a million references, so it's one row of
    // arrays. `sources`, `targets` and a level's `roots` hold positions in `paths`, counted from 0.
    db.step(
      "create_build",
      """
        create table build (
          id bigserial primary key,
          label text not null unique,
          uploaded_at timestamptz not null default now(),
          asset_count integer not null,
          reference_count integer not null);
        create table build_graph (
          build_id bigint primary key references build on delete cascade,
          paths text[] not null,
          sizes bigint[] not null check (cardinality(sizes) = cardinality(paths)),
          sources integer[] not null,
          targets integer[] not null check (cardinality(targets) = cardinality(sources)),
          essential boolean[] not null check (cardinality(essential) = cardinality(sources)));
        create table build_level (
          build_id bigint not null references build on delete cascade,
          name text not null,
          roots integer[] not null,
          total_bytes bigint not null check (total_bytes >= 0),
          primary key (build_id, name))
        """,
    ),
    db_rules.on_update("build_never_changes", "build", "false"),
    db_rules.on_update("graph_never_changes", "build_graph", "false"),
    db_rules.on_update("level_never_changes", "build_level", "false"),
    db.step(
      "create_essential",
      """
        create table essential (
          id bigserial primary key,
          source text not null,
          target text not null,
          reason text not null,
          marked_by bigint not null references account,
          marked_at timestamptz not null default now(),
          unique (source, target))
        """,
    ),
    db.step(
      "create_budget",
      """
        create table budget (
          level text primary key,
          bytes bigint not null check (bytes >= 0),
          set_by bigint not null references account)
        """,
    ),
    db.step(
      "create_budget_exception",
      """
        create table budget_exception (
          id bigserial primary key,
          level text not null,
          extra_bytes bigint not null check (extra_bytes > 0),
          reason text not null,
          expires_at timestamptz,
          status text not null,
          requested_by bigint not null references account,
          requested_at timestamptz not null default now(),
          decided_by bigint references account check ((decided_by is null) = (status = 'pending')),
          decided_at timestamptz,
          revoked_by bigint references account check ((revoked_by is null) = (status <> 'revoked')),
          revoked_at timestamptz);
        create index exception_by_status on budget_exception (status, id)
        """,
    ),
    db_rules.on_insert("exception_starts_pending", "budget_exception", "new.status = 'pending'"),
    db_rules.on_update(
      "only_leads_decide",
      "budget_exception",
      """
        exists (select 1 from account
          where account.id = coalesce(new.revoked_by, new.decided_by) and account.role = 'lead')
        """,
    ),
    db_rules.on_update(
      "decisions_are_final",
      "budget_exception",
      """
        (old.status = 'pending' and new.status in ('approved', 'rejected'))
          or (old.status = 'approved' and new.status = 'revoked')
        """,
    ),
    db_rules.on_update(
      "terms_never_change",
      "budget_exception",
      """
        new.level = old.level and new.extra_bytes = old.extra_bytes
          and new.expires_at is not distinct from old.expires_at
        """,
    ),
    // A build's graph and levels are all added with it, and only go when it does. A build from
    // before this step has no count, so it can't be given a level either. An older server writes no
    // count, so its uploads would be refused.
    db.step("add_build_level_count", "alter table build add column level_count integer")
      .block_rollback(),
    db_rules.on_insert(
      "build_is_whole",
      "build",
      """
        new.level_count = (select count(*) from build_level where build_id = new.id)
          and exists (select 1 from build_graph where build_id = new.id
            and cardinality(sizes) = new.asset_count and cardinality(sources) = new.reference_count)
        """,
    ),
    db_rules.on_insert(
      "level_comes_with_build",
      "build_level",
      """
        (select level_count from build where id = new.build_id)
          = (select count(*) from build_level where build_id = new.build_id)
        """,
    ),
    db_rules.on_delete(
      "level_goes_with_build",
      "build_level",
      "not exists (select 1 from build where id = old.build_id)",
    ),
    db_rules.on_delete(
      "graph_goes_with_build",
      "build_graph",
      "not exists (select 1 from build where id = old.build_id)",
    ),
    // An exception is also the record of who asked for what, and who allowed it.
    db_rules.on_update(
      "request_never_changes",
      "budget_exception",
      """
        new.id = old.id and new.reason = old.reason
          and new.requested_by = old.requested_by and new.requested_at = old.requested_at
        """,
    ),
    db_rules.on_update(
      "approval_never_changes",
      "budget_exception",
      """
        old.status = 'pending'
          or (new.decided_by = old.decided_by and new.decided_at is not distinct from old.decided_at)
        """,
    ),
    db_rules.on_delete("exceptions_are_kept", "budget_exception", "false"),
    // The latest build is the one with the highest id. So an upload takes its id under a lock that
    // lasts until it commits, and ids are in the order that builds were saved.
    db.step(
      "builds_take_turns",
      """
        create function next_build_id() returns bigint language sql as $$
          select pg_advisory_xact_lock(hashtext('next_build_id'));
          select nextval('build_id_seq')
        $$;
        alter table build alter column id set default next_build_id()
        """,
    ).ignorable(),
    // An exception's row keeps the level that it was asked for. Once a rename has moved it, it
    // counts for the one here instead. An older server would go on counting it for the first.
    db.step(
      "create_exception_move",
      """
        create table exception_move (
          exception_id bigint primary key references budget_exception,
          level text not null,
          moved_by bigint not null references account)
        """,
    ).block_rollback(),
    db_rules.on_insert(
      "only_leads_move",
      "exception_move",
      "exists (select 1 from account where account.id = new.moved_by and account.role = 'lead')",
    ),
    db_rules.on_update(
      "only_leads_move_again",
      "exception_move",
      """
        new.exception_id = old.exception_id
          and exists (select 1 from account where account.id = new.moved_by and account.role = 'lead')
        """,
    ),
    db_rules.on_delete("moves_are_kept", "exception_move", "false"),
    // It has one row, which rename_lock.stet explains.
    db.step(
      "create_rename_count",
      "create table rename_count (renames bigint not null); insert into rename_count values (0)",
    ),
  ]
}
