// The tables, and the rules that the database keeps about them.
import server/db
import server/idempotency_sql

pub type Migrations {}

// At startup the server runs any of these that it hasn't run before. To change a table, add a step
// at the end, and never edit one that has run.
pub Migrations is db.Schema {
  steps = [
    // Another app has another id, so neither starts on the other's database. Only change it if you
    // copy this project to begin a new app.
    db.app_id("d4fb0524804447f2"),
    idempotency_sql.create_table,
    db.step(
      "create_team",
      "create table team (id uuid primary key default gen_random_uuid(), name text not null unique)",
    ),
    db.step(
      "create_member",
      """
        create table member (
          id uuid primary key default gen_random_uuid(),
          team_id uuid not null references team,
          name text not null,
          token_hash bytea unique,
          unique (team_id, id))
        """,
    ),
    db.step(
      "create_objective",
      """
        create table objective (
          id uuid primary key default gen_random_uuid(),
          team_id uuid not null references team,
          name text not null,
          unique (team_id, id),
          unique (team_id, name))
        """,
    ),
  ]
}
