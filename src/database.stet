// The tables. Every statement in the program is checked against them.
import server/db
import server/idempotency_sql

pub type Migrations {}

// At startup the server runs any of these that it hasn't run before. To change a table, add a step
// at the end, and never edit one that has run.
pub Migrations is db.Schema {
  steps = [
    // Another app has another id, so neither starts on the other's database. Only change it if you
    // copy this project to begin a new app.
    db.app_id("926b0aae771b64e1"),
    idempotency_sql.create_table,
    db.step(
      "create_store",
      """
        create table store (
          id bigserial primary key,
          name text not null unique,
          parcel_cents bigint not null check (parcel_cents >= 0),
          piece_cents bigint not null check (piece_cents >= 0),
          transit_days bigint not null check (transit_days >= 0))
        """,
    ),
    db.step(
      "create_account",
      """
        create table account (
          id bigserial primary key,
          name text not null,
          role text not null,
          store_id bigint references store,
          token_hash bytea unique,
          check ((role = 'store_staff') = (store_id is not null)));
        insert into account (name, role) values ('admin', 'merchandiser')
        """,
    ),
    db.step(
      "create_style",
      """
        create table style (
          id bigserial primary key,
          name text not null unique,
          colors text[] not null,
          sizes text[] not null,
          core_sizes text[] not null check (core_sizes <@ sizes),
          price_cents bigint not null,
          leftover_cents bigint not null check (leftover_cents between 0 and price_cents),
          season_ends date not null)
        """,
    ),
  ]
}
