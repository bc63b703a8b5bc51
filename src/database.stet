// The tables, and the rules that the database keeps whichever route writes to them.
import server/db
import server/idempotency_sql

pub type Migrations {}

// At startup the server runs any of these that it hasn't run before. To change a table, add a step
// at the end, and never edit one that has run.
pub Migrations is db.Schema {
  steps = [
    // Another app has another id, so neither starts on the other's database.
    db.app_id("e20ceb7406898254"),
    idempotency_sql.create_table,
    db.step(
      "create_account",
      """
        create table account (
          id bigserial primary key,
          name text not null,
          role text not null check (role in ('member', 'staff', 'whip')),
          token_hash bytea unique);
        insert into account (name, role) values ('admin', 'whip')
        """,
    ),
    db.step(
      "create_member",
      """
        create table member (
          id bigint primary key references account,
          workload_limit integer not null check (workload_limit >= 0))
        """,
    ),
    db.step(
      "create_committee",
      """
        create table committee (
          id bigserial primary key,
          name text not null,
          parent_id bigint references committee,
          places integer not null check (places >= 0),
          substitute_places integer not null check (substitute_places >= 0));
        create index committee_by_parent on committee (parent_id)
        """,
    ),
  ]
}
