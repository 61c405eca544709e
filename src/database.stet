// The tables.
import server/api_keys_sql
import server/db
import server/idempotency_sql
import server/members_sql
import server/session_sql

pub type Migrations {}

// At startup the server runs any of these that it hasn't run before. To change a table, add a step
// at the end, and never edit one that has run.
pub Migrations is db.Schema {
  steps = [
    db.app_id("bcf3ea8ddbf8fff1"),
    idempotency_sql.create_table,
    members_sql.create_table,
    session_sql.create_table,
    db.step(
      "create_site",
      "create table site (id bigserial primary key, name text not null unique)",
    ),
    api_keys_sql.create_table,
    db.step(
      "create_trap",
      """
        create table trap (
          id bigserial primary key,
          site_id bigint not null references site,
          name text not null,
          unique (site_id, id),
          unique (site_id, name))
        """,
    ),
  ]
}
