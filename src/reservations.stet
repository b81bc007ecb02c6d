// Finds and shows reservations. holds.stet makes them.
import error
import format
import json { Json }
import sql { Row }
import server/db { Page, Tx }
import server/http { SignedIn }
import server/verbs { Verbs }
import ./access { Bearer }
import ./deadlines { Now, has_lapsed }
import ./fields { Paging }

pub fn add_routes(edit router: http.Router<Bearer>) {
  router.read("GET /reservations", list_reservations)
  router.read("GET /reservations/:id", show_reservation)
}

pub type Status = held | confirmed | expired | released
pub Status is Json
pub Status is Row

pub data Reservation is Json, Row {
  id: Int,
  household_id: Int,
  shelter_id: Int,
  status: Status,
  held_at: Moment,
  expires_at: Moment,
  confirmed_at: Moment?,
}

pub data ShownPlace is Json, Row {
  member_id: Int,
  room_id: Int,
  bed_id: Int,
  bed_number: Int,
  is_accessible: Bool,
}

pub data WithPlaces is Json { reservation: format.Flat<Reservation>, places: List<ShownPlace> }

// A hold that has lapsed is expired, whether or not that has been recorded yet.
fn as_of(now: Now) -> sql.Rows<Reservation> {
  """
    select id, household_id, shelter_id, held_at, expires_at, confirmed_at,
      case when {has_lapsed(now)} then 'expired' else status end as status
    from {access.reservations()}
    """
}

pub fn find(edit tx: Tx, id: Int, now: Now) -> Reservation {
  tx.find<Reservation>(as_of(now), id) else fail error.not_found("there's no such reservation")
}

// A household has at most one.
pub fn live_one_of(edit tx: Tx, household_id: Int, now: Now) -> Reservation? {
  tx.one<Reservation>("""
    select * from {access.reservations()}
    where household_id = {household_id} and {access.is_live} and not ({has_lapsed(now)})
    """)
}

pub fn refuse_if_placed(edit tx: Tx, household_id: Int, now: Now) {
  if live_one_of(edit tx, household_id, now) is some(live) {
    fail error.conflict("the household already has reservation {live.id}", code: "already_placed")
  }
}

pub fn hold_expired() -> error.Error {
  error.conflict("the hold has expired", code: "hold_expired")
}

pub fn already_released() -> error.Error {
  error.conflict("the reservation was released", code: "already_released")
}

pub fn with_places(edit tx: Tx, id: Int, now: Now) -> WithPlaces {
  find(edit tx, id, now).with_places(edit tx)
}

// A hold that has lapsed may still have rows for its places.
pub fn Reservation.with_places(self, edit tx: Tx) -> WithPlaces {
  if @status == :expired {
    return WithPlaces { reservation: format.Flat(self), places: [] }
  }

  places = tx.all<ShownPlace>("""
    select place.member_id, place.room_id, place.bed_id, bed.number as bed_number,
      place.is_accessible
    from {access.places()} join {access.beds()} on bed.id = place.bed_id
    where place.reservation_id = {@id} order by place.member_id
    """)
  WithPlaces { reservation: format.Flat(self), places }
}

fn show_reservation(_: SignedIn<Bearer>, id: Int) -> WithPlaces {
  deadlines.read((tx, now) => with_places(edit tx, id, now))
}

data Filter is http.Query {
  exercise_id: Int? = none,
  shelter_id: Int? = none,
  household_id: Int? = none,
  status: Status? = none,
}

fn list_reservations(_: SignedIn<Bearer>, filter: Filter, paging: Paging) -> Page<Reservation> {
  deadlines.read((tx, now) => tx.page<Reservation>(filter.apply(as_of(now)), "id", paging.page()))
}

fn Filter.apply(self, take all: sql.Rows<Reservation>) -> sql.Rows<Reservation> {
  var rows = all
  if @exercise_id is some(id) {
    rows = rows.where(
      "household_id in (select household.id from {access.households()} where household.exercise_id = {id})"
    )
  }

  if @shelter_id is some(id) { rows = rows.where("shelter_id = {id}") }
  if @household_id is some(id) { rows = rows.where("household_id = {id}") }
  if @status is some(status) { rows = rows.where("status = {status}") }
  rows
}
