// The order in which the migrations run. To see the database as it is today, read
// schema/structure.stet for its tables, and schema/rules.stet for the rules that it keeps.
import server/db
import server/db_rules
import server/idempotency_sql
import ./access
import ./schema/dropped
import ./schema/rules
import ./schema/structure

pub type Migrations {}

// At startup the server runs any of these that it hasn't run before. So add a step at the end, and
// never edit one that has run. To change a rule, add one under a new name, drop the old one, and
// move that to schema/dropped.stet.
pub Migrations is db.Schema {
  plain = access.functions

  steps = [
    // Another app has another id, so neither starts on the other's database.
    db.app_id("74f4c541ba8c4213"),
    idempotency_sql.create_table,
    structure.create_account,
    structure.create_exercise,
    structure.create_shelter,
    structure.create_household,
    structure.create_reservation,
    rules.within_floor_space,
    rules.within_toilets,
    dropped.placed_whole_or_not_at_all,
    dropped.reservation_only_moves_on,
    structure.end_exercise,
    rules.hold_starts_now,
    dropped.hold_ends_by_the_clock,
    dropped.reservation_keeps_true_dates,
    rules.reservation_is_never_deleted,
    dropped.ended_exercise_has_no_live_reservation,
    rules.exercise_stays_ended,
    structure.close_shelter,
    rules.no_hold_in_a_closed_shelter,
    dropped.reservation_status_only_moves_on,
    rules.reservation_keeps_its_true_dates,
    rules.move_changes_nothing_else,
    dropped.no_move_to_a_closed_shelter,
    db_rules.drop("reservation_only_moves_on"),
    db_rules.drop("reservation_keeps_true_dates"),
    rules.status_only_moves_on,
    dropped.deadline_only_extends_with_exercise,
    db_rules.drop("reservation_status_only_moves_on"),
    structure.announce_deadlines,
    rules.hold_only_ends_by_the_clock,
    db_rules.drop("hold_ends_by_the_clock"),
    structure.add_is_live,
    rules.placed_whole_while_live,
    rules.no_live_reservation_once_exercise_ends,
    rules.check_only_moves_and_extensions,
    db_rules.drop("placed_whole_or_not_at_all"),
    db_rules.drop("ended_exercise_has_no_live_reservation"),
    // These two leave the triggers of the same names in force.
    db_rules.drop("no_move_to_a_closed_shelter"),
    db_rules.drop("deadline_only_extends_with_exercise"),
    structure.index_places_by_shelter_and_household,
    structure.drop_index_of_places_by_shelter,
  ]
}
