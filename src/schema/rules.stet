// Every rule that the database keeps today, beyond the constraints in structure.stet, whichever
// route or copy of the server writes. database.stet says how to change one.
//
// Commits take turns to check any rule that has a subquery, which can take seconds. So that a
// confirmation never waits for that, such a rule reads `is_live` and not `status`, and isn't an
// `on_update` of reservations.
import server/db
import server/db_rules

// ## Places

pub const within_floor_space = db_rules.always(
  "within_floor_space",
  "room",
  """
    floor_area >= (select count(*) from place where place.room_id = room.id)
      * (select area_per_person from shelter where shelter.id = room.shelter_id)
    """,
  message: "a room would have too little floor space for the people who have places in it",
)

pub const within_toilets = db_rules.always(
  "within_toilets",
  "shelter",
  """
    toilets::bigint * people_per_toilet
      >= (select count(*) from place where place.shelter_id = shelter.id)
    """,
  message: "the shelter would have too few toilets for the people who have places in it",
)

pub const placed_whole_while_live = db_rules.always(
  "placed_whole_while_live",
  "reservation",
  """
    (select count(*) from place where place.reservation_id = reservation.id)
      = case when is_live
        then (select count(*) from member where member.household_id = reservation.household_id)
        else 0 end
    """,
)

// ## How a reservation begins and ends

// This ties a hold to the database's clock, so a route can't choose its dates. `now()` is when the
// transaction began.
pub const hold_starts_now = db_rules.on_insert(
  "hold_starts_now",
  "reservation",
  """
    new.status = 'held' and new.confirmed_at is null and new.held_at = now()
      and new.expires_at = now() + interval '1 second' * (
        select exercise.hold_seconds
        from household join exercise on exercise.id = household.exercise_id
        where household.id = new.household_id)
    """,
)

pub const no_hold_in_a_closed_shelter = db_rules.on_insert(
  "no_hold_in_a_closed_shelter",
  "reservation",
  "not (select closed from shelter where shelter.id = new.shelter_id)",
)

pub const status_only_moves_on = db_rules.on_update(
  "status_only_moves_on",
  "reservation",
  "old.status = 'held' or (old.status = 'confirmed' and new.status in ('confirmed', 'released'))",
)

// Before its deadline a hold can only be confirmed, moved, extended or released, and from then on
// only expire. An expiry goes by the clock as it's recorded, since a hold may lapse while a write
// waits for its turn.
pub const hold_only_ends_by_the_clock = db_rules.on_update(
  "hold_only_ends_by_the_clock",
  "reservation",
  """
    old.status <> 'held' or case when new.status = 'expired'
      then old.expires_at <= clock_timestamp() else old.expires_at > now() end
    """,
)

pub const reservation_keeps_its_true_dates = db_rules.on_update(
  "reservation_keeps_its_true_dates",
  "reservation",
  """
    new.held_at = old.held_at and new.confirmed_at is not distinct from
      case when old.status = 'held' and new.status = 'confirmed' then now()
        else old.confirmed_at end
    """,
)

// A delete would get around each rule about how a reservation ends.
pub const reservation_is_never_deleted =
  db_rules.on_delete("reservation_is_never_deleted", "reservation", "false")

// ## Moves and extensions

pub const move_changes_nothing_else = db_rules.on_update(
  "move_changes_nothing_else",
  "reservation",
  """
    new.id = old.id and new.household_id = old.household_id
      and (new.shelter_id = old.shelter_id or new.status = old.status)
    """,
)

// This has two rules: `no_move_to_a_closed_shelter` and `deadline_only_extends_with_exercise`.
// They're plain triggers, since `on_update` would check every update. They fail with the same code
// as the others. `db_rules.drop` doesn't reach a plain trigger, so they outlast the dropped rules
// whose names they have.
pub const check_only_moves_and_extensions = db.step(
  "check_only_moves_and_extensions",
  """
    create function check_move() returns trigger language plpgsql as $$
      begin
        if (select closed from shelter where shelter.id = new.shelter_id) then
          raise using errcode = '23R01', constraint = 'no_move_to_a_closed_shelter';
        end if;
        return null;
      end $$;
    create constraint trigger no_move_to_a_closed_shelter after update on reservation
      initially deferred for each row when (new.shelter_id <> old.shelter_id)
      execute function check_move();

    create function check_extension() returns trigger language plpgsql as $$
      begin
        if (new.expires_at > old.expires_at and new.status = 'held'
          and new.shelter_id = old.shelter_id
          and new.expires_at = new.held_at + interval '1 second' * (
            select exercise.hold_seconds
            from household join exercise on exercise.id = household.exercise_id
            where household.id = new.household_id)) is not true then
          raise using errcode = '23R01', constraint = 'deadline_only_extends_with_exercise';
        end if;
        return null;
      end $$;
    create constraint trigger deadline_only_extends_with_exercise after update on reservation
      initially deferred for each row when (new.expires_at <> old.expires_at)
      execute function check_extension()
    """,
)

// ## Exercises

pub const exercise_stays_ended = db_rules.on_update(
  "exercise_stays_ended",
  "exercise",
  "old.ended_at is null or new.ended_at = old.ended_at",
)

// This is a rule about each reservation and not each exercise, so that a hold doesn't have to read
// the rest of its exercise.
pub const no_live_reservation_once_exercise_ends = db_rules.always(
  "no_live_reservation_once_exercise_ends",
  "reservation",
  """
    not is_live or not exists (
      select 1 from household join exercise on exercise.id = household.exercise_id
      where household.id = reservation.household_id and exercise.ended_at is not null)
    """,
)
