// Coordinators confirm a hold when its household arrives. That changes nobody's places, so it only
// waits for its turn if it can't be done at once.
import sql
import server/db { Tx }
import server/http { Attempt }
import ./access { Bearer, Coordinator, CoordinatorOutOfTurn, Reservations }
import ./deadlines
import ./endings
import ./reservations { Reservation, WithPlaces }
import ./turns

pub fn add_routes(edit router: http.Router<Bearer>) {
  turns.confirmation(
    edit router,
    "POST /reservations/:id/confirm",
    confirm_at_once,
    confirm_in_turn,
  )
}

// Returns none if the reservation has ended or may have, or if another write is changing it.
fn confirm_at_once(coordinator: CoordinatorOutOfTurn, edit tx: Tx, id: Int) -> WithPlaces? {
  rows = access.reservations_to_confirm(coordinator).where("reservation.id = {id}")
  deadlines.announce(edit tx, rows.read_only())
  found = try tx.one<Reservation>("""
    select * from {rows} where status = 'confirmed' or expires_at > clock_timestamp()
    for no key update skip locked
    """)
  (confirm_if_held(edit tx, rows) else found).with_places(edit tx)
}

// A refusal is an Attempt so that the expiry is saved. Once a coordinator has been told that it's
// too late, the hold then stays expired even if the database's clock is set back.
fn confirm_in_turn(coordinator: Coordinator, edit tx: Tx, id: Int) -> Attempt<WithPlaces> {
  now = endings.announce_and_expire(edit tx, :only(id))
  rows = access.reservations_for(coordinator).where("reservation.id = {id}")
  match reservations.find(edit tx, id, now).status {
    :held => if confirm_if_held(edit tx, rows) is some(confirmed) {
      return :passed(confirmed.with_places(edit tx))
    }
    :confirmed => {}
    :expired => return :refused(reservations.hold_expired())
    :released => fail reservations.already_released()
  }

  // Another request has confirmed it, perhaps since it was read above.
  :passed(reservations.with_places(edit tx, id, now))
}

fn confirm_if_held(edit tx: Tx, rows: sql.Writable<Reservations, sql.Everyone>) -> Reservation? {
  tx.execute_one<Reservation>("""
    update {rows} set status = 'confirmed', confirmed_at = now() where status = 'held' returning *
    """)
}
