// The tables. Every statement in the program is checked against them.
import server/db
import server/db_rules
import server/idempotency_sql

pub type Migrations {}

// At startup the server runs any of these that it hasn't run before. To change a table, add a step
// at the end, and never edit one that has run.
//
// An earlier build would release what a later one refuses. So the last step has to keep those from
// starting, and a change that adds a rule needs a step even if it alters no table.
pub Migrations is db.Schema {
  steps = [
    db.app_id("e775579172db3b0e"),
    idempotency_sql.create_table,
    db.step(
      "create_account",
      """
        create table account (
          id bigserial primary key,
          name text not null,
          role text not null check (role in ('designer', 'component_owner', 'maintainer')),
          key_hash bytea unique);
        insert into account (name, role) values ('admin', 'maintainer')
        """,
    ),
    db.step(
      "create_proposal",
      """
        create table proposal (
          id bigserial primary key,
          author_id bigint not null references account,
          title text not null,
          edits jsonb not null,
          status text not null default 'open' check (status in ('open', 'closed', 'released')),
          created_at timestamptz not null default now());
        create index proposal_by_status on proposal (status, id)
        """,
    ),

    // What a maintainer has reviewed can't be swapped for something else, or brought back.
    db_rules.on_update(
      "proposal_is_settled_once",
      "proposal",
      "old.status = 'open' and new.edits = old.edits",
    ),

    // A release is always read whole and never changes, so its catalog is one document.
    db.step(
      "create_release",
      """
        create table release (
          version bigint primary key check (version >= 1),
          proposal_id bigint not null unique references proposal,
          maintainer_id bigint not null references account,
          released_at timestamptz not null default now(),
          catalog jsonb not null)
        """,
    ),
    db_rules.on_update("release_never_changes", "release", "false"),
    db_rules.on_delete("release_is_never_deleted", "release", "false"),
    db.step(
      "create_component",
      """
        create table component (
          id bigserial primary key,
          owner_id bigint not null references account,
          name text not null unique,
          usage jsonb not null)
        """,
    ),

    // The admin's only key is ADMIN_KEY, so changing that shuts out whoever else had the account.
    db.step(
      "admin_has_no_stored_key",
      """
        update account set key_hash = null where id = 1;
        alter table account add constraint admin_has_no_stored_key
          check (id <> 1 or key_hash is null)
        """,
    ),

    // The accepted lines hold names and not ids, so nothing that comes later alters them.
    db.step(
      "release_has_exceptions",
      """
        alter table release
          add column exceptions jsonb not null default '[]',
          add column reason text,
          add constraint exceptions_have_a_reason check ((reason is null) = (exceptions = '[]'))
        """,
    ),
    db.step("rebuilt_themes_keep_minimums", "select 1 as rebuilt_themes_keep_minimums")
      .block_rollback(),
  ]
}
