// Coordinators hold places for households, and release them. Writes that change places take turns
// (access.take_turn), so what one read to be free still is when it commits.
import json { Json }
import server/db { Tx }
import server/http { Created }
import server/row
import ./access { Bearer, Coordinator }
import ./allotment
import ./deadlines { Now }
import ./endings
import ./exercises
import ./households
import ./places
import ./reservations { Reservation, WithPlaces }
import ./shelters
import ./turns
import ./vacancies

pub fn add_routes(edit router: http.Router<Bearer>) {
  // A repeat shows the reservation as it is by then, so it never calls an expired hold live.
  turns.change_and_show(edit router, "POST /reservations", hold, show_hold)

  // This is safe to repeat as it is, and a stored reply could be out of date.
  turns.change(edit router, "POST /reservations/:id/release", release, key: :ignored)
}

data NewHold is Json { household_id: Int, shelter_id: Int }

// Returns the new reservation's id.
fn hold(coordinator: Coordinator, edit tx: Tx, new: NewHold) -> (Int, Now) {
  household = households.find(edit tx, new.household_id)
  shelter = shelters.find(edit tx, new.shelter_id)
  exercise = exercises.find_running(edit tx, household.exercise_id)
  now = endings.expire_lapsed(edit tx, :of_household(new.household_id))
  reservations.refuse_if_placed(edit tx, new.household_id, now)

  vacancy = vacancies.ready_to_fill(edit tx, shelter, now)
  chosen = places.choose(edit tx, household, vacancy)

  reservation = row.required(tx.execute_one<Reservation>("""
    insert into {access.reservations_for(coordinator)}
      (household_id, shelter_id, status, held_at, expires_at)
    values ({household.id}, {shelter.id}, 'held', now(),
      now() + {Duration.from_seconds(exercise.hold_seconds)})
    returning *
    """))
  places.save(coordinator, edit tx, reservation, chosen)
  (reservation.id, now)
}

fn show_hold(edit tx: Tx, id: Int, now: Now) -> Created<WithPlaces> {
  Created(reservations.with_places(edit tx, id, now))
}

// For a household that isn't coming, or has left. A reservation that has ended stays as it is.
fn release(_: Coordinator, edit tx: Tx, id: Int) -> WithPlaces {
  now = endings.release(edit tx, :only(id))
  reservations.with_places(edit tx, id, now)
}
