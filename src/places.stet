// Gives a household its places, for a hold, a change or an emptying. Behind this, vacancies.stet
// counts what's free, placement.stet chooses the rooms, free_beds.stet finds beds in them, and
// allotment.stet pairs those with the members.
import error
import sql { Row }
import server/db { Tx }
import server/row_ids { Id }
import ./access { Coordinator, Members }
import ./allotment { Place }
import ./free_beds { Bed, Wanted }
import ./households { Household }
import ./placement { Vacancy }
import ./reservations { Reservation }
import ./shelters { Shelter }

// The database ensures that a live reservation has one place for each of its household's members.
pub fn of(edit tx: Tx, reservation: Reservation, household: Household) -> List<Place> {
  beds = tx.all<Bed>("""
    select bed_id as id, room_id, is_accessible from {access.places()}
    where reservation_id = {reservation.id} order by member_id
    """)
  List.filled_by(household.members.size, at => Place {
    member: household.members[at],
    bed: beds[at],
  })
}

// Saves nothing, and fails with the reason if the household doesn't fit. `own` is the places that
// its members have just given up, and would like back.
pub fn choose(
  edit tx: Tx,
  household: Household,
  vacancy: Vacancy,
  own: [Place] = [],
) -> List<Place> {
  beds = own.map(place => place.bed)
  allotted = allotment.allot(
    household,
    vacancy,
    own,
    wanted => free_beds.own_or_lowest(edit tx, wanted, beds),
  )
  allotted.or_refuse()
}

pub data Destination { shelter: Shelter, vacancy: Vacancy }

// Moves a whole household to another shelter, whose lapsed holds have to have been recorded. It
// returns the new places, or fails with the reason if the household doesn't fit.
pub fn move(
  coordinator: Coordinator,
  edit tx: Tx,
  reservation: Reservation,
  household: Household,
  to: Destination,
  find_beds: fn(edit Tx, Wanted) -> List<Bed> fails error.Error,
) -> List<Place> {
  allotted = allotment.allot(household, to.vacancy, [], wanted => find_beds(edit tx, wanted))
  places = allotted.or_refuse()
  shelter_id = to.shelter.id.value

  give_up(coordinator, edit tx, reservation)
  tx.must_change("""
    update {access.reservations_for(coordinator)} set shelter_id = {shelter_id} where id = {reservation.id}
    """)
  save(coordinator, edit tx, Reservation { ..reservation, shelter_id }, places)
  places
}

pub fn give_up(coordinator: Coordinator, edit tx: Tx, reservation: Reservation) {
  tx.execute("delete from {access.places_for(coordinator)} where reservation_id = {reservation.id}")
}

pub fn save(coordinator: Coordinator, edit tx: Tx, reservation: Reservation, places: [Place]) {
  _ = tx.insert_all(access.places_for(coordinator), places.map(place => row_of(place, reservation)))
}

data PlaceRow is Row {
  bed_id: Int,
  member_id: Id<Members>,
  reservation_id: Int,
  household_id: Int,
  shelter_id: Int,
  room_id: Int,
  is_accessible: Bool,
}

fn row_of(place: Place, reservation: Reservation) -> PlaceRow {
  PlaceRow {
    bed_id: place.bed.id,
    member_id: place.member.id,
    reservation_id: reservation.id,
    household_id: reservation.household_id,
    shelter_id: reservation.shelter_id,
    room_id: place.bed.room_id,
    is_accessible: place.bed.is_accessible,
  }
}
