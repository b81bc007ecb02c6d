// The tables, with their keys, constraints and indexes, and the functions that statements call.
// rules.stet has what a constraint can't say. These steps have run, so never edit one.
import server/db

pub const create_account = db.step(
  "create_account",
  """
    create table account (
      id bigserial primary key,
      name text not null,
      role text not null check (role in ('observer', 'coordinator', 'manager')),
      token_hash bytea unique)
    """,
)

pub const create_exercise = db.step(
  "create_exercise",
  """
    create table exercise (
      id bigserial primary key,
      name text not null,
      hold_seconds integer not null check (hold_seconds > 0))
    """,
)

pub const end_exercise = db.step("end_exercise", "alter table exercise add ended_at timestamptz")

pub const create_shelter = db.step(
  "create_shelter",
  """
    create table shelter (
      id bigserial primary key,
      name text not null unique,
      area_per_person numeric(9, 2) not null check (area_per_person > 0),
      toilets integer not null check (toilets >= 0),
      people_per_toilet integer not null check (people_per_toilet > 0));
    create table room (
      id bigserial primary key,
      shelter_id bigint not null references shelter,
      name text not null,
      floor_area numeric(9, 2) not null check (floor_area > 0),
      unique (shelter_id, name));
    create table bed (
      id bigserial primary key,
      room_id bigint not null references room,
      number integer not null,
      is_accessible boolean not null,
      unique (room_id, number))
    """,
)

pub const close_shelter =
  db.step("close_shelter", "alter table shelter add closed boolean not null default false")

pub const create_household = db.step(
  "create_household",
  """
    create table household (
      id bigserial primary key,
      exercise_id bigint not null references exercise,
      reference text not null,
      unique (exercise_id, reference));
    create index on household (exercise_id, id);
    create table member (
      id bigserial primary key,
      household_id bigint not null references household,
      name text not null,
      needs_accessible_bed boolean not null);
    create index on member (household_id)
    """,
)

// A reservation is live while it's held or confirmed, and only then has places. A place repeats
// columns of the rows that it names, so that foreign keys can make them agree: the bed is in the
// reservation's shelter, the member is of its household, and the bed is of the member's kind.
pub const create_reservation = db.step(
  "create_reservation",
  """
    create table reservation (
      id bigserial primary key,
      household_id bigint not null references household,
      shelter_id bigint not null references shelter,
      status text not null check (status in ('held', 'confirmed', 'expired', 'released')),
      held_at timestamptz not null,
      expires_at timestamptz not null,
      confirmed_at timestamptz,
      constraint confirmed_in_time check (confirmed_at < expires_at),
      constraint confirmation_has_a_time check (status <> 'confirmed' or confirmed_at is not null),
      unique (household_id, shelter_id, id));
    create unique index placed_once on reservation (household_id)
      where status in ('held', 'confirmed');
    create index on reservation (shelter_id, id);
    create index on reservation (shelter_id, expires_at) where status = 'held';

    alter table room add unique (shelter_id, id);
    alter table bed add unique (room_id, is_accessible, id);
    alter table member add unique (household_id, needs_accessible_bed, id);
    create table place (
      bed_id bigint constraint one_to_a_bed primary key,
      member_id bigint not null constraint one_bed_each unique,
      reservation_id bigint not null,
      household_id bigint not null,
      shelter_id bigint not null,
      room_id bigint not null,
      is_accessible boolean not null,
      constraint place_of_reservation foreign key (household_id, shelter_id, reservation_id)
        references reservation (household_id, shelter_id, id),
      constraint place_in_shelter foreign key (shelter_id, room_id)
        references room (shelter_id, id),
      constraint place_fits_bed foreign key (room_id, is_accessible, bed_id)
        references bed (room_id, is_accessible, id),
      constraint place_fits_member foreign key (household_id, is_accessible, member_id)
        references member (household_id, needs_accessible_bed, id));
    create index on place (reservation_id);
    create index on place (shelter_id);
    create index on place (room_id)
    """,
)

// A confirmation leaves this column as it is, so it doesn't set off a rule that reads it.
pub const add_is_live = db.step(
  "add_is_live",
  """
    alter table reservation
      add is_live boolean not null generated always as (status in ('held', 'confirmed')) stored
    """,
)

// When a reservation moves, its foreign key looks for places that were left behind. By the index
// that this one replaces, Postgres could read all of the shelter's to do that.
pub const index_places_by_shelter_and_household = db.step(
  "index_places_by_shelter_and_household",
  "create index concurrently if not exists place_by_shelter on place (shelter_id, household_id)",
)

pub const drop_index_of_places_by_shelter = db.step(
  "drop_index_of_places_by_shelter",
  "drop index concurrently if exists place_shelter_id_idx",
)

// deadlines.stet says what these are for. An announcement is an advisory lock, which others see at
// once, and which ends with its transaction. Its keys are the deadline's second and that
// transaction, so no two are the same. No write lasts a day, so a lower key is some other lock,
// such as the turn.
pub const announce_deadlines = db.step(
  "announce_deadlines",
  """
    create function second_of(at timestamptz) returns integer language sql strict
      return floor(extract(epoch from at - timestamptz '2025-01-01 00:00Z'));
    create function announce_deadline(deadline timestamptz) returns void language sql strict
      return pg_advisory_xact_lock(second_of(deadline), (txid_current() % 2147483648)::integer);
    create function settled_time() returns timestamptz language plpgsql as $$
      declare at timestamptz := clock_timestamp();
      begin
        perform pg_advisory_xact_lock_shared(classid::integer, objid::integer) from pg_locks
        where locktype = 'advisory' and objsubid = 2 and mode = 'ExclusiveLock'
          and database = (select oid from pg_database where datname = current_database())
          and classid::integer between second_of(at - interval '1 day') and second_of(at);
        return at;
      end $$
    """,
)
