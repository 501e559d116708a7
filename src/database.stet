// The tables.
import server/db
import server/idempotency_sql

pub type Migrations {}

// At startup the server runs any of these that it hasn't run before. To change a table, add a step
// at the end, and never edit one that has run.
pub Migrations is db.Schema {
  steps = [
    // Another app has another id, so neither starts on the other's database.
    db.app_id("99eb59b85ae7f044"),
    idempotency_sql.create_table,
    db.step(
      "create_city",
      """
        create table city (
          code text primary key,
          name text not null,
          cleaning_hours bigint not null,
          crate_cents bigint[] not null)
        """,
    ),
  ]
}
