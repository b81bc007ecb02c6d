// None of these rules is in force, since a later step drops each. They're only here because a step
// that has run has to stay as it was. rules.stet has today's.
import server/db_rules

// This forbade moving a confirmed reservation. Today's is `status_only_moves_on`.
pub const reservation_only_moves_on = db_rules.on_update(
  "reservation_only_moves_on",
  "reservation",
  """
    new.expires_at = old.expires_at
      and (old.status = 'held' or (old.status = 'confirmed' and new.status = 'released'))
    """,
)

// This forbade giving a hold more time. Today's is `status_only_moves_on`.
pub const reservation_status_only_moves_on = db_rules.on_update(
  "reservation_status_only_moves_on",
  "reservation",
  """
    new.expires_at = old.expires_at and (old.status = 'held'
      or (old.status = 'confirmed' and new.status in ('confirmed', 'released')))
    """,
)

// This forbade moving a confirmed reservation. Today's is `reservation_keeps_its_true_dates`.
pub const reservation_keeps_true_dates = db_rules.on_update(
  "reservation_keeps_true_dates",
  "reservation",
  """
    new.held_at = old.held_at and new.confirmed_at is not distinct from
      case when new.status = 'confirmed' then now() else old.confirmed_at end
    """,
)

// This forbade expiring a hold that lapsed while the write waited for its turn. Today's is
// `hold_only_ends_by_the_clock`.
pub const hold_ends_by_the_clock = db_rules.on_update(
  "hold_ends_by_the_clock",
  "reservation",
  "old.status <> 'held' or (new.status = 'expired') = (old.expires_at <= now())",
)

// ## Rules that made a confirmation wait

// Today's is `placed_whole_while_live`.
pub const placed_whole_or_not_at_all = db_rules.always(
  "placed_whole_or_not_at_all",
  "reservation",
  """
    (select count(*) from place where place.reservation_id = reservation.id)
      = case when status in ('held', 'confirmed')
        then (select count(*) from member where member.household_id = reservation.household_id)
        else 0 end
    """,
)

// Today's is `no_live_reservation_once_exercise_ends`.
pub const ended_exercise_has_no_live_reservation = db_rules.always(
  "ended_exercise_has_no_live_reservation",
  "reservation",
  """
    status not in ('held', 'confirmed') or not exists (
      select 1 from household join exercise on exercise.id = household.exercise_id
      where household.id = reservation.household_id and exercise.ended_at is not null)
    """,
)

// Today these two are triggers of the same names, in `check_only_moves_and_extensions`.
pub const no_move_to_a_closed_shelter = db_rules.on_update(
  "no_move_to_a_closed_shelter",
  "reservation",
  """
    new.shelter_id = old.shelter_id
      or not (select closed from shelter where shelter.id = new.shelter_id)
    """,
)

pub const deadline_only_extends_with_exercise = db_rules.on_update(
  "deadline_only_extends_with_exercise",
  "reservation",
  """
    new.expires_at = old.expires_at or (
      new.expires_at > old.expires_at and new.status = 'held' and new.shelter_id = old.shelter_id
      and new.expires_at = new.held_at + interval '1 second' * (
        select exercise.hold_seconds
        from household join exercise on exercise.id = household.exercise_id
        where household.id = new.household_id))
    """,
)
