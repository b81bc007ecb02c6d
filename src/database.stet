// The tables, and the rules that the database keeps whichever route or copy of the server writes.
import server/db
import server/db_rules
import server/idempotency_sql
import ./access

pub type Migrations {}

// At startup the server runs any of these that it hasn't run before. To change a table, add a step
// at the end, and never edit one that has run.
pub Migrations is db.Schema {
  plain = access.functions

  steps = [
    // Another app has another id, so neither starts on the other's database.
    db.app_id("74f4c541ba8c4213"),
    idempotency_sql.create_table,
    db.step(
      "create_account",
      """
        create table account (
          id bigserial primary key,
          name text not null,
          role text not null check (role in ('observer', 'coordinator', 'manager')),
          token_hash bytea unique)
        """,
    ),
    db.step(
      "create_exercise",
      """
        create table exercise (
          id bigserial primary key,
          name text not null,
          hold_seconds integer not null check (hold_seconds > 0))
        """,
    ),
    db.step(
      "create_shelter",
      """
        create table shelter (
          id bigserial primary key,
          name text not null unique,
          area_per_person numeric(9, 2) not null check (area_per_person > 0),
          toilets integer not null check (toilets >= 0),
          people_per_toilet integer not null check (people_per_toilet > 0));
        create table room (
          id bigserial primary key,
          shelter_id bigint not null references shelter,
          name text not null,
          floor_area numeric(9, 2) not null check (floor_area > 0),
          unique (shelter_id, name));
        create table bed (
          id bigserial primary key,
          room_id bigint not null references room,
          number integer not null,
          is_accessible boolean not null,
          unique (room_id, number))
        """,
    ),
    db.step(
      "create_household",
      """
        create table household (
          id bigserial primary key,
          exercise_id bigint not null references exercise,
          reference text not null,
          unique (exercise_id, reference));
        create index on household (exercise_id, id);
        create table member (
          id bigserial primary key,
          household_id bigint not null references household,
          name text not null,
          needs_accessible_bed boolean not null);
        create index on member (household_id)
        """,
    ),
    // A reservation is live while it's held or confirmed, and only then has places. A place repeats
    // columns of the rows that it names, so that foreign keys can make them agree: the bed is in
    // the reservation's shelter, the member is of its household, and the bed is of the member's
    // kind.
    db.step(
      "create_reservation",
      """
        create table reservation (
          id bigserial primary key,
          household_id bigint not null references household,
          shelter_id bigint not null references shelter,
          status text not null check (status in ('held', 'confirmed', 'expired', 'released')),
          held_at timestamptz not null,
          expires_at timestamptz not null,
          confirmed_at timestamptz,
          constraint confirmed_in_time check (confirmed_at < expires_at),
          constraint confirmation_has_a_time check (status <> 'confirmed' or confirmed_at is not null),
          unique (household_id, shelter_id, id));
        create unique index placed_once on reservation (household_id)
          where status in ('held', 'confirmed');
        create index on reservation (shelter_id, id);
        create index on reservation (shelter_id, expires_at) where status = 'held';

        alter table room add unique (shelter_id, id);
        alter table bed add unique (room_id, is_accessible, id);
        alter table member add unique (household_id, needs_accessible_bed, id);
        create table place (
          bed_id bigint constraint one_to_a_bed primary key,
          member_id bigint not null constraint one_bed_each unique,
          reservation_id bigint not null,
          household_id bigint not null,
          shelter_id bigint not null,
          room_id bigint not null,
          is_accessible boolean not null,
          constraint place_of_reservation foreign key (household_id, shelter_id, reservation_id)
            references reservation (household_id, shelter_id, id),
          constraint place_in_shelter foreign key (shelter_id, room_id)
            references room (shelter_id, id),
          constraint place_fits_bed foreign key (room_id, is_accessible, bed_id)
            references bed (room_id, is_accessible, id),
          constraint place_fits_member foreign key (household_id, is_accessible, member_id)
            references member (household_id, needs_accessible_bed, id));
        create index on place (reservation_id);
        create index on place (shelter_id);
        create index on place (room_id)
        """,
    ),
    db_rules.always(
      "within_floor_space",
      "room",
      """
        floor_area >= (select count(*) from place where place.room_id = room.id)
          * (select area_per_person from shelter where shelter.id = room.shelter_id)
        """,
      message: "a room would have too little floor space for the people who have places in it",
    ),
    db_rules.always(
      "within_toilets",
      "shelter",
      """
        toilets::bigint * people_per_toilet
          >= (select count(*) from place where place.shelter_id = shelter.id)
        """,
      message: "the shelter would have too few toilets for the people who have places in it",
    ),
    db_rules.always(
      "placed_whole_or_not_at_all",
      "reservation",
      """
        (select count(*) from place where place.reservation_id = reservation.id)
          = case when status in ('held', 'confirmed')
            then (select count(*) from member where member.household_id = reservation.household_id)
            else 0 end
        """,
    ),
    db_rules.on_update(
      "reservation_only_moves_on",
      "reservation",
      """
        new.expires_at = old.expires_at
          and (old.status = 'held' or (old.status = 'confirmed' and new.status = 'released'))
        """,
    ),
    db.step("end_exercise", "alter table exercise add ended_at timestamptz"),
    // These tie a hold to the database's clock, so a route can't choose its dates. `now()` is when
    // the transaction began.
    db_rules.on_insert(
      "hold_starts_now",
      "reservation",
      """
        new.status = 'held' and new.confirmed_at is null and new.held_at = now()
          and new.expires_at = now() + interval '1 second' * (
            select exercise.hold_seconds
            from household join exercise on exercise.id = household.exercise_id
            where household.id = new.household_id)
        """,
    ),
    // Before its deadline a hold can only be confirmed or released, and from then on only expire.
    db_rules.on_update(
      "hold_ends_by_the_clock",
      "reservation",
      "old.status <> 'held' or (new.status = 'expired') = (old.expires_at <= now())",
    ),
    db_rules.on_update(
      "reservation_keeps_true_dates",
      "reservation",
      """
        new.held_at = old.held_at and new.confirmed_at is not distinct from
          case when new.status = 'confirmed' then now() else old.confirmed_at end
        """,
    ),
    // A delete would get around each rule about how a reservation ends.
    db_rules.on_delete("reservation_is_never_deleted", "reservation", "false"),
    // This is a rule about each reservation and not each exercise, so that a hold doesn't have to
    // read the rest of its exercise.
    db_rules.always(
      "ended_exercise_has_no_live_reservation",
      "reservation",
      """
        status not in ('held', 'confirmed') or not exists (
          select 1 from household join exercise on exercise.id = household.exercise_id
          where household.id = reservation.household_id and exercise.ended_at is not null)
        """,
    ),
    db_rules.on_update(
      "exercise_stays_ended",
      "exercise",
      "old.ended_at is null or new.ended_at = old.ended_at",
    ),
    db.step("close_shelter", "alter table shelter add closed boolean not null default false"),
    db_rules.on_insert(
      "no_hold_in_a_closed_shelter",
      "reservation",
      "not (select closed from shelter where shelter.id = new.shelter_id)",
    ),
    // A move updates a reservation that's confirmed, which the two rules that are dropped here
    // forbade. The next two replace them, and `move_changes_nothing_else` limits what that allows.
    db_rules.on_update(
      "reservation_status_only_moves_on",
      "reservation",
      """
        new.expires_at = old.expires_at and (old.status = 'held'
          or (old.status = 'confirmed' and new.status in ('confirmed', 'released')))
        """,
    ),
    db_rules.on_update(
      "reservation_keeps_its_true_dates",
      "reservation",
      """
        new.held_at = old.held_at and new.confirmed_at is not distinct from
          case when old.status = 'held' and new.status = 'confirmed' then now()
            else old.confirmed_at end
        """,
    ),
    db_rules.on_update(
      "move_changes_nothing_else",
      "reservation",
      """
        new.id = old.id and new.household_id = old.household_id
          and (new.shelter_id = old.shelter_id or new.status = old.status)
        """,
    ),
    db_rules.on_update(
      "no_move_to_a_closed_shelter",
      "reservation",
      """
        new.shelter_id = old.shelter_id
          or not (select closed from shelter where shelter.id = new.shelter_id)
        """,
    ),
    db_rules.drop("reservation_only_moves_on"),
    db_rules.drop("reservation_keeps_true_dates"),
    // A manager can give holds more time, which the rule that's dropped here forbade. The next two
    // replace it. `hold_ends_by_the_clock` refuses more time for a hold that has lapsed.
    db_rules.on_update(
      "status_only_moves_on",
      "reservation",
      "old.status = 'held' or (old.status = 'confirmed' and new.status in ('confirmed', 'released'))",
    ),
    db_rules.on_update(
      "deadline_only_extends_with_exercise",
      "reservation",
      """
        new.expires_at = old.expires_at or (
          new.expires_at > old.expires_at and new.status = 'held' and new.shelter_id = old.shelter_id
          and new.expires_at = new.held_at + interval '1 second' * (
            select exercise.hold_seconds
            from household join exercise on exercise.id = household.exercise_id
            where household.id = new.household_id))
        """,
    ),
    db_rules.drop("reservation_status_only_moves_on"),
    // deadlines.stet says what these are for. An announcement is an advisory lock, which others see
    // at once, and which ends with its transaction. Its keys are the deadline's second and that
    // transaction, so no two are the same. No write lasts a day, so a lower key is some other lock,
    // such as the turn.
    db.step(
      "announce_deadlines",
      """
        create function second_of(at timestamptz) returns integer language sql strict
          return floor(extract(epoch from at - timestamptz '2025-01-01 00:00Z'));
        create function announce_deadline(deadline timestamptz) returns void language sql strict
          return pg_advisory_xact_lock(second_of(deadline), (txid_current() % 2147483648)::integer);
        create function settled_time() returns timestamptz language plpgsql as $$
          declare at timestamptz := clock_timestamp();
          begin
            perform pg_advisory_xact_lock_shared(classid::integer, objid::integer) from pg_locks
            where locktype = 'advisory' and objsubid = 2 and mode = 'ExclusiveLock'
              and database = (select oid from pg_database where datname = current_database())
              and classid::integer between second_of(at - interval '1 day') and second_of(at);
            return at;
          end $$
        """,
    ),
    // A write records the expiry of a hold that lapsed while it waited for its turn, which the rule
    // that's dropped here forbade.
    db_rules.on_update(
      "hold_only_ends_by_the_clock",
      "reservation",
      """
        old.status <> 'held' or case when new.status = 'expired'
          then old.expires_at <= clock_timestamp() else old.expires_at > now() end
        """,
    ),
    db_rules.drop("hold_ends_by_the_clock"),
    // Commits take turns to check any rule that has a subquery, which can take seconds. So that a
    // confirmation never waits for that, the four that it set off are replaced by ones that say the
    // same, and that it doesn't. These two read a column that it leaves as it is.
    db.step(
      "add_is_live",
      """
        alter table reservation
          add is_live boolean not null generated always as (status in ('held', 'confirmed')) stored
        """,
    ),
    db_rules.always(
      "placed_whole_while_live",
      "reservation",
      """
        (select count(*) from place where place.reservation_id = reservation.id)
          = case when is_live
            then (select count(*) from member where member.household_id = reservation.household_id)
            else 0 end
        """,
    ),
    db_rules.always(
      "no_live_reservation_once_exercise_ends",
      "reservation",
      """
        not is_live or not exists (
          select 1 from household join exercise on exercise.id = household.exercise_id
          where household.id = reservation.household_id and exercise.ended_at is not null)
        """,
    ),
    // These two are plain triggers, since `on_update` would check every update. They fail with the
    // same code as a rule.
    db.step(
      "check_only_moves_and_extensions",
      """
        create function check_move() returns trigger language plpgsql as $$
          begin
            if (select closed from shelter where shelter.id = new.shelter_id) then
              raise using errcode = '23R01', constraint = 'no_move_to_a_closed_shelter';
            end if;
            return null;
          end $$;
        create constraint trigger no_move_to_a_closed_shelter after update on reservation
          initially deferred for each row when (new.shelter_id <> old.shelter_id)
          execute function check_move();

        create function check_extension() returns trigger language plpgsql as $$
          begin
            if (new.expires_at > old.expires_at and new.status = 'held'
              and new.shelter_id = old.shelter_id
              and new.expires_at = new.held_at + interval '1 second' * (
                select exercise.hold_seconds
                from household join exercise on exercise.id = household.exercise_id
                where household.id = new.household_id)) is not true then
              raise using errcode = '23R01', constraint = 'deadline_only_extends_with_exercise';
            end if;
            return null;
          end $$;
        create constraint trigger deadline_only_extends_with_exercise after update on reservation
          initially deferred for each row when (new.expires_at <> old.expires_at)
          execute function check_extension()
        """,
    ),
    db_rules.drop("placed_whole_or_not_at_all"),
    db_rules.drop("ended_exercise_has_no_live_reservation"),
    db_rules.drop("no_move_to_a_closed_shelter"),
    db_rules.drop("deadline_only_extends_with_exercise"),
    // When a reservation moves, its foreign key looks for places that were left behind. By the
    // index that's dropped here, Postgres could read all of the shelter's to do that.
    db.step(
      "index_places_by_shelter_and_household",
      "create index concurrently if not exists place_by_shelter on place (shelter_id, household_id)",
    ),
    db.step(
      "drop_index_of_places_by_shelter",
      "drop index concurrently if exists place_shelter_id_idx",
    ),
  ]
}
