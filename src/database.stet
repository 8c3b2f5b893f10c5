// The tables, and the rules that the database keeps whichever route writes to it.
import server/db
import server/idempotency_sql

pub type Migrations {}

// The server runs any new steps as it starts. Add steps at the end, and never edit one that has
// run.
pub Migrations is db.Schema {
  steps = [
    db.app_id("40f8ab43e0834423"),
    idempotency_sql.create_table,
    db.step(
      "create_account",
      """
        create table account (
          id bigserial primary key,
          name text not null,
          role text not null,
          token_hash bytea unique);
        insert into account (name, role) values ('admin', 'admin')
        """,
    ),
    db.step(
      "create_trial",
      """
        create table trial (id bigserial primary key, name text not null unique);
        create table plot (
          trial_id bigint not null references trial,
          label text not null,
          row_index bigint not null,
          column_index bigint not null,
          variety text,
          primary key (trial_id, label),
          unique (trial_id, row_index, column_index))
        """,
    ),
    db.step(
      "create_harvest",
      """
        create table harvest (
          id bigserial primary key,
          trial_id bigint not null references trial,
          day date not null,
          unique (trial_id, day),
          unique (trial_id, id));
        create table visit (
          harvest_id bigint not null,
          trial_id bigint not null,
          position bigint not null,
          plot text not null,
          primary key (harvest_id, plot),
          unique (harvest_id, position),
          foreign key (trial_id, harvest_id) references harvest (trial_id, id),
          foreign key (trial_id, plot) references plot)
        """,
    ),
  ]
}
