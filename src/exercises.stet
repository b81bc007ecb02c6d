// Managers start exercises. Each has its own households, and says how long a hold lasts.
import error
import json { Json }
import sql { Row }
import server/db { Page, Tx }
import server/http { Created, SignedIn }
import server/row
import server/row_ids { Id }
import server/verbs { Verbs }
import ./access { Exercises, Manager }
import ./fields { Name, Paging }

pub fn add_routes(edit router: http.Router<Text>) {
  router.read("GET /exercises", list_exercises)
  router.query("GET /exercises/:id", show_exercise)
  router.change("POST /exercises", add_exercise)
}

// Up to 30 days.
type HoldSeconds = Int where 1 <= it <= 30 * 24 * 3600

pub data Exercise is Json, Row { id: Id<Exercises>, name: Text, hold_seconds: HoldSeconds }

pub fn find(edit tx: Tx, id: Int) -> Exercise {
  tx.find<Exercise>(access.exercises(), id) else fail error.not_found("there's no such exercise")
}

fn list_exercises(_: SignedIn<Text>, paging: Paging) -> Page<Exercise> {
  db.page<Exercise>(access.exercises(), "id", paging.page())
}

fn show_exercise(_: SignedIn<Text>, edit tx: Tx, id: Int) -> Exercise { find(edit tx, id) }

data NewExercise is Json { name: Name, hold_seconds: HoldSeconds = 1800 }

fn add_exercise(manager: Manager, edit tx: Tx, new: NewExercise) -> Created<Exercise> {
  Created(row.required(tx.execute_one<Exercise>("""
    insert into {access.exercises_for(manager)} (name, hold_seconds)
    values ({new.name}, {new.hold_seconds}) returning *
    """)))
}
