// How a reservation ends, and frees all of its places at once.
//
// A hold lapses with no job to wait for, and keeps its rows until a write records the expiry. So a
// read goes by `live_places` or `has_lapsed`, and a write begins with one of these:
// - `expire_lapsed`, if it relies on which places are taken.
// - `announce_and_expire`, if it confirms, changes, extends or releases a hold, and so has to be in
//   time for it.
//
// Both return the time that the rest of the write goes by. To reach more reservations, it passes
// that to `expire_lapsed_by`.
import sql
import server/db { Tx }
import ./access { Places, Reservations }
import ./deadlines { Now, has_lapsed }

// Those of one shelter, or else of all. Postgres finds the list for a `not in` once, where for a
// `not exists` it may find it again for each place.
pub fn live_places(now: Now, shelter_id: Int? = none) -> sql.Rows<Places> {
  var places = access.places(), lapsed = access.reservations().where("{has_lapsed(now)}")
  if shelter_id is some(id) {
    places = places.where("place.shelter_id = {id}")
    lapsed = lapsed.where("reservation.shelter_id = {id}")
  }

  places.where("place.reservation_id not in (select reservation.id from {lapsed})")
}

// Which reservations to end.
pub type Scope = only(Int) | of_household(Int) | of_exercise(Int) | in_shelter(Int)

fn Scope.rows(self) -> sql.Writable<Reservations, sql.Everyone> {
  access.reservations_to_end().where(match self {
    :only(id) => "reservation.id = {id}"
    :of_household(id) => "reservation.household_id = {id}"
    :of_exercise(id) => """
      reservation.household_id in (
        select household.id from {access.households()} where household.exercise_id = {id})
      """
    :in_shelter(id) => "reservation.shelter_id = {id}"
  })
}

pub fn expire_lapsed(edit tx: Tx, scope: Scope) -> Now {
  now = deadlines.settle(edit tx)
  expire_lapsed_by(edit tx, scope, now)
  now
}

// The write is in time for those that are still held afterward. It has announced their deadlines,
// so nobody is told otherwise before it has ended.
pub fn announce_and_expire(edit tx: Tx, scope: Scope) -> Now {
  in_time = scope.rows().read_only().where("reservation.expires_at > clock_timestamp()")
  deadlines.announce(edit tx, in_time)
  expire_lapsed(edit tx, scope)
}

// A write keeps to one time. By a later one, it could expire the very hold that it's changing.
pub fn expire_lapsed_by(edit tx: Tx, scope: Scope, now: Now) {
  ended = tx.execute_all<Int>("""
    update {scope.rows()} set status = 'expired' where {has_lapsed(now)} returning id
    """)
  free_places(edit tx, ended)
}

// Ends holds and confirmed places alike. A hold that has already lapsed stays expired.
pub fn release(edit tx: Tx, scope: Scope) -> Now {
  now = announce_and_expire(edit tx, scope)
  ended = tx.execute_all<Int>("""
    update {scope.rows()} set status = 'released' where {access.is_live} returning id
    """)
  free_places(edit tx, ended)
  now
}

fn free_places(edit tx: Tx, reservation_ids: [Int]) {
  if reservation_ids.is_empty() { return }
  tx.execute("delete from {access.places_to_free()} where reservation_id = any({reservation_ids})")
}
