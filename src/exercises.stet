// Managers start, change and end exercises. Each has its own households, and says how long a hold
// lasts.
import error
import json { Json }
import sql { Row }
import server/db { Page, Tx }
import server/http { Created, SignedIn }
import server/row
import server/row_ids { Id }
import server/verbs { Verbs }
import ./access { Bearer, Exercises, Manager }
import ./endings
import ./fields { Name, Paging }
import ./turns

pub fn add_routes(edit router: http.Router<Bearer>) {
  router.read("GET /exercises", list_exercises)
  router.query("GET /exercises/:id", show_exercise)
  turns.change(edit router, "POST /exercises", add_exercise)

  // The database checks its rules for each hold that's extended, and for each place that's freed,
  // which takes about 6 s for 100,000.
  router.with(http.Options { time_limit: 10m }, slow => {
    turns.change(edit slow, "PATCH /exercises/:id", change_exercise)
    turns.change(edit slow, "POST /exercises/:id/end", end_exercise)
  })
}

// Up to 30 days.
type HoldSeconds = Int where 1 <= it <= 30 * 24 * 3600

pub data Exercise is Json, Row {
  id: Id<Exercises>,
  name: Text,
  hold_seconds: HoldSeconds,
  ended_at: Moment?,
}

pub fn find(edit tx: Tx, id: Int) -> Exercise {
  tx.find<Exercise>(access.exercises(), id) else fail error.not_found("there's no such exercise")
}

// Whatever adds to an exercise finds it by this.
pub fn find_running(edit tx: Tx, id: Int) -> Exercise {
  exercise = find(edit tx, id)
  if exercise.ended_at is not none {
    fail error.conflict("the exercise has ended", code: "exercise_ended")
  }

  exercise
}

fn list_exercises(_: SignedIn<Bearer>, paging: Paging) -> Page<Exercise> {
  db.page<Exercise>(access.exercises(), "id", paging.page())
}

fn show_exercise(_: SignedIn<Bearer>, edit tx: Tx, id: Int) -> Exercise { find(edit tx, id) }

data NewExercise is Json { name: Name, hold_seconds: HoldSeconds = 1800 }

fn add_exercise(manager: Manager, edit tx: Tx, new: NewExercise) -> Created<Exercise> {
  Created(row.required(tx.execute_one<Exercise>("""
    insert into {access.exercises_for(manager)} (name, hold_seconds)
    values ({new.name}, {new.hold_seconds}) returning *
    """)))
}

data ExerciseFields is Json { hold_seconds: HoldSeconds }

// Its live holds get any extra time too. One that has lapsed is recorded as expired first, so the
// new length can't bring it back.
fn change_exercise(
  manager: Manager,
  edit tx: Tx,
  id: Int,
  patch: http.Patch<ExerciseFields>,
) -> Exercise {
  before = find_running(edit tx, id)
  wanted = patch.applied_to(ExerciseFields { hold_seconds: before.hold_seconds })
  after = Exercise { ..copy before, hold_seconds: wanted.hold_seconds }
  tx.save(access.exercises_for(manager), before, after)

  _ = endings.announce_and_expire(edit tx, :of_exercise(id))
  length = Duration.from_seconds(after.hold_seconds)
  tx.execute("""
    update {access.holds_to_extend(manager)} set expires_at = held_at + {length}
    where expires_at < held_at + {length} and household_id in (
      select household.id from {access.households()} where household.exercise_id = {id})
    """)
  after
}

// Releases all of its reservations, so that the next exercise has the shelters.
fn end_exercise(manager: Manager, edit tx: Tx, id: Int) -> Exercise {
  tx.execute("""
    update {access.exercises_for(manager)} set ended_at = now() where id = {id} and ended_at is null
    """)
  _ = endings.release(edit tx, :of_exercise(id))
  find(edit tx, id)
}
