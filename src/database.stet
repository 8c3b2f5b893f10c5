// The tables, and the rules that the database keeps whichever route writes to it.
import server/db
import server/idempotency_sql

pub type Migrations {}

// The server runs any new steps as it starts. Add steps at the end, and never edit one that has
// run.
pub Migrations is db.Schema {
  steps = [
    db.app_id("40f8ab43e0834423"),
    idempotency_sql.create_table,
    db.step(
      "create_account",
      """
        create table account (
          id bigserial primary key,
          name text not null,
          role text not null,
          token_hash bytea unique);
        insert into account (name, role) values ('admin', 'admin')
        """,
    ),
  ]
}
