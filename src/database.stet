// The tables. Every statement in the program is checked against them.
import server/db
import server/idempotency_sql

pub type Migrations {}

// At startup the server runs any of these that it hasn't run before. To change a table, add a step
// at the end, and never edit one that has run.
pub Migrations is db.Schema {
  steps = [
    // Another app has another id, so neither starts on the other's database.
    db.app_id("d56a1105082e300f"),
    idempotency_sql.create_table,
    db.step(
      "create_account",
      """
        create table account (
          id bigserial primary key,
          name text not null,
          role text not null check (role in ('custodian', 'staff', 'quality', 'admin')),
          token_hash bytea unique);
        insert into account (name, role) values ('admin', 'admin')
        """,
    ),
    db.step(
      "create_product",
      """
        create table product (
          id bigserial primary key,
          name text not null unique,
          min_celsius numeric(6, 2) not null,
          max_celsius numeric(6, 2) not null check (max_celsius >= min_celsius),
          max_gap_seconds bigint not null check (max_gap_seconds > 0),
          budget_seconds bigint not null check (budget_seconds >= 0))
        """,
    ),
  ]
}
