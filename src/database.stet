// The tables, and the rules that the database keeps whichever route or copy of the server writes.
import server/db
import server/idempotency_sql

pub type Migrations {}

// At startup the server runs any of these that it hasn't run before. To change a table, add a step
// at the end, and never edit one that has run.
pub Migrations is db.Schema {
  steps = [
    // Another app has another id, so neither starts on the other's database.
    db.app_id("74f4c541ba8c4213"),
    idempotency_sql.create_table,
    db.step(
      "create_account",
      """
        create table account (
          id bigserial primary key,
          name text not null,
          role text not null check (role in ('observer', 'coordinator', 'manager')),
          token_hash bytea unique)
        """,
    ),
    db.step(
      "create_exercise",
      """
        create table exercise (
          id bigserial primary key,
          name text not null,
          hold_seconds integer not null check (hold_seconds > 0))
        """,
    ),
    db.step(
      "create_shelter",
      """
        create table shelter (
          id bigserial primary key,
          name text not null unique,
          area_per_person numeric(9, 2) not null check (area_per_person > 0),
          toilets integer not null check (toilets >= 0),
          people_per_toilet integer not null check (people_per_toilet > 0));
        create table room (
          id bigserial primary key,
          shelter_id bigint not null references shelter,
          name text not null,
          floor_area numeric(9, 2) not null check (floor_area > 0),
          unique (shelter_id, name));
        create table bed (
          id bigserial primary key,
          room_id bigint not null references room,
          number integer not null,
          is_accessible boolean not null,
          unique (room_id, number))
        """,
    ),
    db.step(
      "create_household",
      """
        create table household (
          id bigserial primary key,
          exercise_id bigint not null references exercise,
          reference text not null,
          unique (exercise_id, reference));
        create index on household (exercise_id, id);
        create table member (
          id bigserial primary key,
          household_id bigint not null references household,
          name text not null,
          needs_accessible_bed boolean not null);
        create index on member (household_id)
        """,
    ),
  ]
}
