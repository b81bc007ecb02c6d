// Coordinators empty a closed shelter, by moving each of its households to the one that's best for
// it. That's one transaction, so nobody sees it half done.
import error
import json { Json }
import server/db { Tx }
import server/http
import ./access { Bearer, Coordinator }
import ./allotment { Place }
import ./endings
import ./free_beds { Bed, Wanted }
import ./households
import ./placement { Need }
import ./places { Destination }
import ./reservations { Reservation }
import ./shelters
import ./suitability { Preference }
import ./turns
import ./vacancies

pub fn add_routes(edit router: http.Router<Bearer>) {
  // Like the end of an exercise, this takes as long as there are places. Unlike a ranking, it can't
  // pause between shelters.
  router.with(http.Options { time_limit: 10m, cpu: 3s }, slow => {
    turns.change(edit slow, "POST /shelters/:id/empty", empty_shelter)
  })
}

data Moved is Json { reservation_id: Int, shelter_id: Int }
data Emptied is Json { moved: List<Moved> = [], stayed: List<Int> = [] }

// The other shelters only get fuller as this goes on, so a household that fits nowhere in its turn
// doesn't at the end either.
fn empty_shelter(coordinator: Coordinator, edit tx: Tx, id: Int) -> Emptied {
  if not shelters.find(edit tx, id).closed {
    fail error.conflict("a shelter has to be closed before it's emptied", code: "shelter_open")
  }

  now = endings.expire_lapsed(edit tx, :in_shelter(id))
  var candidates = vacancies.of_every_shelter(edit tx, now)
    .map(((shelter, vacancy)) => Candidate { to: Destination { shelter, vacancy } })
  var emptied = Emptied {}, entered = Set<Int>(), spares = Spares {}
  for reservation in in_moving_order(edit tx, id) {
    household = households.find(edit tx, reservation.household_id)
    best = first_choice(edit candidates, household.need()) else {
      emptied.stayed.push(reservation.id)
      continue
    }

    edit chosen = candidates[best]
    shelter_id = chosen.to.shelter.id.value
    if entered.add(shelter_id) {
      endings.expire_lapsed_by(edit tx, :in_shelter(shelter_id), now)
    }

    given = places.move(coordinator, edit tx, reservation, household, chosen.to, (same, wanted) => {
      spares.give(edit same, wanted)
    })

    chosen.count_as_taken(given)
    emptied.moved.push(Moved { reservation_id: reservation.id, shelter_id })
  }

  emptied
}

// First the households where someone needs an accessible bed, then the larger, and then by id.
fn in_moving_order(edit tx: Tx, shelter_id: Int) -> List<Reservation> {
  tx.all<Reservation>("""
    select reservation.* from {access.reservations()},
      lateral (
        select bool_or(member.needs_accessible_bed) as needs_access, count(*) as size
        from {access.members()} where member.household_id = reservation.household_id) household
    where reservation.shelter_id = {shelter_id} and {access.is_live}
    order by household.needs_access desc, household.size desc, reservation.id
    """)
}

// ## Where they could go

// A move only changes one shelter, so each remembers how it ranks for a need until one does. That's
// none if it would refuse.
type Candidate { to: Destination, known: Map<Need, Preference?> = Map() }

// Finds the shelter that a ranking would put first.
fn first_choice(edit candidates: List<Candidate>, need: Need) -> Int? {
  var offers = List<(Preference, Int)>()
  for at, edit candidate in candidates {
    if candidate.preference(need) is some(preference) { offers.push((preference, at)) }
  }

  offers.min()?.1
}

fn Candidate.preference(edit self, need: Need) -> Preference? {
  if @known.get(need) is some(preference) { return preference }
  preference = match suitability.judge(@to.shelter, @to.vacancy, need) {
    :suitable(offer) => some(offer.preference())
    :unsuitable(_) => none
  }

  @known[need] = preference
  preference
}

// This saves counting all of the shelter's beds again after each move.
fn Candidate.count_as_taken(edit self, given: [Place]) {
  @known.clear()
  for place in given {
    edit room = @to.vacancy.rooms.first_where(room => room.id == place.bed.room_id)
      else panic("a household's beds are in its shelter")
    room.occupants += 1
    if place.bed.is_accessible { room.free_accessible -= 1 } else { room.free_standard -= 1 }
  }
}

// ## Reading free beds ahead
// A read passes over all of a room's taken beds. So each also takes as many as have been given out
// so far, and a thousand households in one hall need about ten.

// The free beds that have been read and not yet given out, by room and kind. It's only true while
// no other bed in those rooms is taken or freed, and all that it has given out are saved.
type Spares { rooms: Map<(Int, Bool), Spare> = Map() }
type Spare { beds: Deque<Bed> = Deque(), given: Size = 0 }

fn Spares.give(edit self, edit tx: Tx, wanted: Wanted) -> List<Bed> {
  edit spare = @rooms.get_or_insert((wanted.room_id, wanted.is_accessible), Spare {})
  if spare.beds.size < wanted.count {
    with_extra = Wanted { ..wanted, count: wanted.count + spare.given }
    spare.beds = Deque.of(free_beds.lowest(edit tx, with_extra))
  }

  var beds = List<Bed>()
  while beds.size < wanted.count { beds.push(spare.beds.pop_front() else break) }
  spare.given += beds.size
  beds
}
