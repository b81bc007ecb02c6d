// Coordinators change or move a household that has places, without its giving them up. A change is
// one transaction, so the places that it frees are back as they were if it's then refused.
import error
import json { Json }
import sql { Row }
import server/db { Tx }
import server/http { Attempt }
import server/row_ids { Id }
import ./access { Bearer, Coordinator, Members }
import ./allotment { Allotment, Place }
import ./deadlines { Now }
import ./endings
import ./fields { Name }
import ./free_beds { Bed }
import ./households { Household, Member, NewMember, max_members }
import ./placement { RoomVacancy, Vacancy }
import ./places { Destination }
import ./reservations { Reservation, WithPlaces }
import ./shelters
import ./vacancies
import ./turns

pub fn add_routes(edit router: http.Router<Bearer>) {
  // A repeat shows the reservation as it is by then, as a hold's does.
  turns.change_and_show(
    edit router,
    "POST /reservations/:id/change",
    change_reservation,
    show_change,
  )
}

data Update is Json { id: Id<Members>, name: Name, needs_accessible_bed: Bool }

data Change is Json {
  add: List<NewMember> = [],
  remove: List<Id<Members>> = [],
  update: List<Update> = [],
  shelter_id: Int? = none,
}

// `too_late` isn't a failure, so that the expiry is saved, as it is by a late confirmation.
type Outcome = changed(Int) | too_late
Outcome is Json

fn change_reservation(
  coordinator: Coordinator,
  edit tx: Tx,
  id: Int,
  change: Change,
) -> (Outcome, Now) {
  now = endings.announce_and_expire(edit tx, :only(id))
  reservation = reservations.find(edit tx, id, now)
  match reservation.status {
    :held | :confirmed => {}
    :expired => return (:too_late, now)
    :released => fail reservations.already_released()
  }

  var household = households.find(edit tx, reservation.household_id)
  change.check(household)
  taken = taken_by(edit tx, reservation)
  change_members(coordinator, edit tx, reservation.household_id, change)
  household.members = households.members_of(edit tx, reservation.household_id)

  if change.shelter_id is some(shelter_id) and shelter_id != reservation.shelter_id {
    shelter = shelters.find(edit tx, shelter_id)
    to = Destination { vacancy: vacancies.ready_to_fill(edit tx, shelter, now), shelter }
    _ = places.move(coordinator, edit tx, reservation, household, to, free_beds.lowest)
  } else {
    find_beds(coordinator, edit tx, reservation, household, taken, now)
  }

  (:changed(id), now)
}

fn show_change(edit tx: Tx, outcome: Outcome, now: Now) -> Attempt<WithPlaces> {
  match outcome {
    :changed(id) => :passed(reservations.with_places(edit tx, id, now))
    :too_late => :refused(reservations.hold_expired())
  }
}

// ## Members

fn Change.check(self, household: Household) {
  named = @remove + @update.map(member => member.id)
  if not named.all(id => household.members.any(member => member.id == id)) {
    fail error.bad_request("a member who is named isn't in the household")
  }

  if Set.of(named).size < named.size { fail error.bad_request("a member is named twice") }
  if not 1 <= household.members.size - @remove.size + @add.size <= max_members {
    fail error.bad_request("a household has 1 to {max_members} members")
  }
}

// Those who leave give up their beds, and so do those who now need the other kind.
fn change_members(coordinator: Coordinator, edit tx: Tx, household_id: Int, change: Change) {
  (places, members) = (access.places_for(coordinator), access.members_for(coordinator))
  tx.execute("delete from {places} where member_id = any({change.remove})")
  tx.execute("delete from {members} where id = any({change.remove})")
  for member in change.update {
    tx.execute("""
      delete from {places}
      where member_id = {member.id} and is_accessible <> {member.needs_accessible_bed}
      """)
    tx.must_change("""
      update {members} set name = {member.name}, needs_accessible_bed = {member.needs_accessible_bed}
      where id = {member.id}
      """)
  }

  households.add_members(coordinator, edit tx, household_id, change.add)
}

// ## Beds

// If anyone has no bed, this places the household again in the shelter that it's in.
fn find_beds(
  coordinator: Coordinator,
  edit tx: Tx,
  reservation: Reservation,
  household: Household,
  taken: [Taken],
  now: Now,
) {
  own = household.members.filter_map(member => own_place(member, taken))
  if own.size == household.members.size { return }

  endings.expire_lapsed_by(edit tx, :in_shelter(reservation.shelter_id), now)
  if household.members.size > placement.max_searched {
    waiting = household.members.filter(member => own_place(member, taken) is none)
    vacancy = vacancy_at_home(edit tx, reservation, now)
    if fit_in(edit tx, Household { ..household, members: waiting }, vacancy, own, taken)
        is :placed(chosen) {
      return places.save(coordinator, edit tx, reservation, chosen)
    }
  }

  places.give_up(coordinator, edit tx, reservation)
  vacancy = vacancy_at_home(edit tx, reservation, now)
  chosen = places.choose(edit tx, household, vacancy, own)
  places.save(coordinator, edit tx, reservation, chosen)
}

// A household that's too large to search keeps its beds, if those waiting fit around them. They try
// the rooms where someone keeps a bed, then those that it had before, and then the whole shelter.
fn fit_in(
  edit tx: Tx,
  waiting: Household,
  vacancy: Vacancy,
  own: [Place],
  taken: [Taken],
) -> Allotment {
  for room_ids in [own.map(place => place.bed.room_id), taken.map(each => each.bed.room_id)] {
    nearby = vacancy.rooms.map(room => {
      if room_ids.has(room.id) {
        room
      } else {
        RoomVacancy { ..room, free_accessible: 0, free_standard: 0 }
      }
    })

    allotted = allotment.allot(
      waiting,
      Vacancy { ..vacancy, rooms: nearby },
      [],
      wanted => free_beds.lowest(edit tx, wanted),
    )
    if allotted is :placed(_) { return allotted }
  }

  allotment.allot(waiting, vacancy, [], wanted => free_beds.lowest(edit tx, wanted))
}

// A shelter is never closed to those who are already there.
fn vacancy_at_home(edit tx: Tx, reservation: Reservation, now: Now) -> Vacancy {
  shelter = shelters.find(edit tx, reservation.shelter_id)
  Vacancy { ..vacancies.of_shelter(edit tx, shelter, now), is_closed: false }
}

data Taken is Row { member_id: Id<Members>, bed: Bed }

fn taken_by(edit tx: Tx, reservation: Reservation) -> List<Taken> {
  tx.all<Taken>("""
    select member_id, bed_id as id, room_id, is_accessible from {access.places()}
    where reservation_id = {reservation.id}
    """)
}

// The place that a member had before a change, unless they now need a new one.
fn own_place(member: Member, taken: [Taken]) -> Place? {
  bed = try taken.first_where(each => each.member_id == member.id)?.bed
  if bed.is_accessible == member.needs_accessible_bed { Place { member, bed } } else { none }
}
