// Coordinators change or move a household that has places, without its giving them up. A change is
// one transaction, so the places that it frees are back as they were if it's then refused.
import error
import json { Json }
import server/db { Tx }
import server/http { Attempt }
import server/row_ids { Id }
import ./access { Bearer, Coordinator, Members }
import ./allotment { Place }
import ./deadlines { Now }
import ./endings
import ./fields { Name }
import ./free_beds
import ./households { Household, Member, NewMember, max_members }
import ./placement { RoomVacancy, Vacancy }
import ./places { Destination }
import ./reservations { Reservation, WithPlaces }
import ./shelters
import ./turns
import ./vacancies

pub fn add_routes(edit router: http.Router<Bearer>) {
  // A repeat shows the reservation as it is by then, as a hold's does.
  turns.change_and_show(
    edit router,
    "POST /reservations/:id/change",
    change_reservation,
    show_change,
  )
}

data Update is Json { id: Id<Members>, name: Name, needs_accessible_bed: Bool }

data Change is Json {
  add: List<NewMember> = [],
  remove: List<Id<Members>> = [],
  update: List<Update> = [],
  shelter_id: Int? = none,
}

// `too_late` isn't a failure, so that the expiry is saved, as it is by a late confirmation.
type Outcome = changed(Int) | too_late
Outcome is Json

fn change_reservation(
  coordinator: Coordinator,
  edit tx: Tx,
  id: Int,
  change: Change,
) -> (Outcome, Now) {
  now = endings.announce_and_expire(edit tx, :only(id))
  reservation = reservations.find(edit tx, id, now)
  match reservation.status {
    :held | :confirmed => {}
    :expired => return (:too_late, now)
    :released => fail reservations.already_released()
  }

  var household = households.find(edit tx, reservation.household_id)
  change.check(household)
  old_places = places.of(edit tx, reservation, household)
  change_members(coordinator, edit tx, reservation.household_id, change)
  household.members = households.members_of(edit tx, reservation.household_id)

  if change.shelter_id is some(shelter_id) and shelter_id != reservation.shelter_id {
    shelter = shelters.find(edit tx, shelter_id)
    to = Destination { vacancy: vacancies.ready_to_fill(edit tx, shelter, now), shelter }
    _ = places.move(coordinator, edit tx, reservation, household, to, free_beds.lowest)
  } else {
    give_missing_beds(coordinator, edit tx, Staying { reservation, household, old_places }, now)
  }

  (:changed(id), now)
}

fn show_change(edit tx: Tx, outcome: Outcome, now: Now) -> Attempt<WithPlaces> {
  match outcome {
    :changed(id) => :passed(reservations.with_places(edit tx, id, now))
    :too_late => :refused(reservations.hold_expired())
  }
}

// ## Members

fn Change.check(self, household: Household) {
  named = @remove + @update.map(member => member.id)
  if not named.all(id => household.members.any(member => member.id == id)) {
    fail error.bad_request("a member who is named isn't in the household")
  }

  if Set.of(named).size < named.size { fail error.bad_request("a member is named twice") }
  if not 1 <= household.members.size - @remove.size + @add.size <= max_members {
    fail error.bad_request("a household has 1 to {max_members} members")
  }
}

// Those who leave give up their beds, and so do those who now need the other kind.
fn change_members(coordinator: Coordinator, edit tx: Tx, household_id: Int, change: Change) {
  (places, members) = (access.places_for(coordinator), access.members_for(coordinator))
  tx.execute("delete from {places} where member_id = any({change.remove})")
  tx.execute("delete from {members} where id = any({change.remove})")
  for member in change.update {
    tx.execute("""
      delete from {places}
      where member_id = {member.id} and is_accessible <> {member.needs_accessible_bed}
      """)
    tx.must_change("""
      update {members} set name = {member.name}, needs_accessible_bed = {member.needs_accessible_bed}
      where id = {member.id}
      """)
  }

  households.add_members(coordinator, edit tx, household_id, change.add)
}

// ## Beds in the same shelter

// A household whose members have just changed, with the places that it had before that.
type Staying { reservation: Reservation, household: Household, old_places: List<Place> }

fn can_keep(member: Member, place: Place) -> Bool {
  place.member.id == member.id and place.bed.is_accessible == member.needs_accessible_bed
}

fn Staying.kept_places(self) -> List<Place> {
  @old_places.filter(place => @household.members.any(member => can_keep(member, place)))
}

// The part of the household that needs new beds.
fn Staying.waiting(self) -> Household {
  members =
    @household.members.filter(member => not @old_places.any(place => can_keep(member, place)))
  Household { ..@household, members }
}

fn give_missing_beds(coordinator: Coordinator, edit tx: Tx, staying: Staying, now: Now) {
  if staying.waiting().members.is_empty() { return }

  endings.expire_lapsed_by(edit tx, :in_shelter(staying.reservation.shelter_id), now)
  chosen =
    fit_around_the_rest(edit tx, staying, now) else place_again(coordinator, edit tx, staying, now)
  places.save(coordinator, edit tx, staying.reservation, chosen)
}

// A household that's too large to search keeps its beds, if those waiting fit around them.
fn fit_around_the_rest(edit tx: Tx, staying: Staying, now: Now) -> List<Place>? {
  if staying.household.members.size <= placement.max_searched { return none }

  nearest = try staying.nearest_space(vacancy_at_home(edit tx, staying.reservation, now))
  places.choose(edit tx, staying.waiting(), nearest)
}

// Those waiting try the rooms where someone keeps a bed, then those that the household had before,
// and then the whole shelter.
fn Staying.nearest_space(self, take vacancy: Vacancy) -> Vacancy? {
  need = @waiting().need()
  for near in [@kept_places(), @old_places] {
    nearby = only_rooms_of(near, vacancy)
    if nearby.refusal(need) is none { return nearby }
  }

  if vacancy.refusal(need) is none { vacancy } else { none }
}

// The other rooms stay in it with no free beds, since their occupants still use the toilets.
fn only_rooms_of(near: [Place], vacancy: Vacancy) -> Vacancy {
  room_ids = near.map(place => place.bed.room_id)
  rooms = vacancy.rooms.map(room => {
    if room_ids.has(room.id) { return room }
    RoomVacancy { ..room, free_accessible: 0, free_standard: 0 }
  })

  Vacancy { ..vacancy, rooms }
}

// Everyone gives up their bed, so that it counts as free.
fn place_again(coordinator: Coordinator, edit tx: Tx, staying: Staying, now: Now) -> List<Place> {
  places.give_up(coordinator, edit tx, staying.reservation)
  vacancy = vacancy_at_home(edit tx, staying.reservation, now)
  places.choose(edit tx, staying.household, vacancy, own: staying.kept_places())
}

// A shelter is never closed to those who are already there.
fn vacancy_at_home(edit tx: Tx, reservation: Reservation, now: Now) -> Vacancy {
  shelter = shelters.find(edit tx, reservation.shelter_id)
  Vacancy { ..vacancies.of_shelter(edit tx, shelter, now), is_closed: false }
}
