// The tables.
import server/api_keys_sql
import server/cached
import server/db
import server/idempotency_sql
import server/members_sql
import server/session_sql

pub type Migrations {}

// At startup the server runs any of these that it hasn't run before. To change a table, add a step
// at the end, and never edit one that has run.
pub Migrations is db.Schema {
  steps = [
    db.app_id("bcf3ea8ddbf8fff1"),
    idempotency_sql.create_table,
    members_sql.create_table,
    session_sql.create_table,
    db.step(
      "create_site",
      "create table site (id bigserial primary key, name text not null unique)",
    ),
    api_keys_sql.create_table,
    db.step(
      "create_trap",
      """
        create table trap (
          id bigserial primary key,
          site_id bigint not null references site,
          name text not null,
          unique (site_id, id),
          unique (site_id, name))
        """,
    ),

    // A trap has one row for a night, with all of its counts, so a new upload can only replace the
    // last one whole. A failed night has no counts at all, and a night with no catch has `{}`.
    db.step(
      "create_report",
      """
        create table report (
          site_id bigint not null,
          night date not null,
          trap_id bigint not null,
          counts jsonb check (jsonb_typeof(counts) = 'object'),
          failure text,
          received_at timestamptz not null,
          primary key (site_id, night, trap_id),
          foreign key (site_id, trap_id) references trap (site_id, id),
          constraint counts_or_failure check ((counts is null) <> (failure is null)))
        """,
    ),
    cached.create_table,
  ]
}
