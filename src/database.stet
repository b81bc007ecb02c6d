// The tables, and the rules that the database keeps whichever route or copy of the server writes.
import server/db
import server/idempotency_sql

pub type Migrations {}

// At startup the server runs any of these that it hasn't run before. To change a table, add a step
// at the end, and never edit one that has run.
pub Migrations is db.Schema {
  steps = [
    // Another app has another id, so neither starts on the other's database.
    db.app_id("74f4c541ba8c4213"),
    idempotency_sql.create_table,
    db.step(
      "create_account",
      """
        create table account (
          id bigserial primary key,
          name text not null,
          role text not null check (role in ('observer', 'coordinator', 'manager')),
          token_hash bytea unique)
        """,
    ),
    db.step(
      "create_exercise",
      """
        create table exercise (
          id bigserial primary key,
          name text not null,
          hold_seconds integer not null check (hold_seconds > 0))
        """,
    ),
  ]
}
