// The tables. `stet test` checks every statement in the program against them.
import server/db
import server/idempotency_sql

pub type Migrations {}

// At startup the server runs any of these that it hasn't run before. To change a table, add a step
// at the end, and never edit one that has run.
pub Migrations is db.Schema {
  steps = [
    db.app_id("827422cb7f00c81e"),
    idempotency_sql.create_table,
    db.step(
      "create_account",
      """
        create table account (
          name text primary key,
          role text not null check (role in ('ministry', 'custodian', 'coordinator')),
          token_hash bytea not null unique)
        """,
    ),
    db.step(
      "create_bundle",
      """
        create table bundle (
          name text primary key,
          ministry text not null references account,
          bytes bigint not null check (bytes >= 0),
          refers_to text[] not null,
          constraint named_by_its_ministry check (split_part(name, '/', 1) = ministry));
        create index bundle_by_ministry on bundle (ministry, name)
        """,
    ),
    db.step(
      "create_service",
      """
        create table service (
          name text primary key,
          rank integer not null unique deferrable,
          needs text[] not null check (cardinality(needs) > 0))
        """,
    ),
    db.step(
      "create_embassy",
      """
        create table embassy (
          id integer primary key check (id = 1),
          capacity_bytes bigint not null check (capacity_bytes >= 0));
        insert into embassy values (1, 0)
        """,
    ),
  ]
}
