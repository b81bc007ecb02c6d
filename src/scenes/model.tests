// Runs generated steps on the server and on a plain model, which is written from SPEC.md and calls
// none of the server's code. The server may choose any beds that the model allows.
import server/scenarios { move_clock }
import ../placement
import ./desk { Desk, outcome, with_desk }

with scenarios

// ## The world
// Ids count from 1, in the order of these lists. Each shelter has toilets for five people, and
// each person needs 3.5 square meters.

data Room { shelter: Int, floor_area: Int, accessible: Size, standard: Size }
data Bed { id: Int, shelter: Int, room: Int, is_accessible: Bool }

const rooms: List<Room> = [
  Room { shelter: 1, floor_area: 7, accessible: 1, standard: 2 },
  Room { shelter: 1, floor_area: 10, accessible: 2, standard: 1 },
  Room { shelter: 2, floor_area: 99, accessible: 1, standard: 3 },
  Room { shelter: 2, floor_area: 99, accessible: 1, standard: 2 },
]

// How many of each household need an accessible bed, and how many don't.
const needs: List<(Size, Size)> = [(0, 1), (1, 0), (0, 2), (1, 2), (0, 3), (2, 1)]

fn all_beds() -> List<Bed> {
  var beds = List<Bed>()
  for at, room in rooms {
    for n in 0..room.accessible + room.standard {
      beds.push(Bed {
        id: beds.size + 1,
        shelter: room.shelter,
        room: at + 1,
        is_accessible: n < room.accessible,
      })
    }
  }

  beds
}

fn set_up(desk: Desk) {
  for name in ["School", "Church"] { _ = desk.add_shelter(name, toilets: 1) }
  for at, room in rooms {
    area = placement.SquareMeters.units(room.floor_area * 100)
    _ = desk.add_room(room.shelter, "Room {at}", area, room.accessible, room.standard)
  }

  for at, need in needs { _ = desk.add_household("Household {at}", need.0, need.1) }
}

// ## The model

data Booking { id: Int, household: Int, beds: List<Bed>, status: Text, minutes_left: Int }
type Model { bookings: List<Booking> = [] }

fn Booking.is_live(self) -> Bool { @status == "held" or @status == "confirmed" }

fn Model.allows(self, household: Int, shelter: Int, beds: [Bed]) -> Bool {
  (accessible, standard) = needs[household - 1]
  var used = @bookings.filter(booking => booking.is_live()).flat_map(booking => copy booking.beds)
  used.extend(beds)

  beds.all(bed => bed.shelter == shelter)
    and beds.count(bed => bed.is_accessible) == accessible
    and beds.size == accessible + standard
    and used.all(bed => used.count(other => other.id == bed.id) == 1)
    and used.all(
      bed => used.count(other => other.room == bed.room) * 7 <= rooms[bed.room - 1].floor_area * 2
    )
    and used.count(bed => bed.shelter == shelter) <= 5
}

// Tries every set of the shelter's beds.
fn Model.could_take(self, household: Int, shelter: Int) -> Bool {
  var choices: List<List<Bed>> = [[]]
  for bed in all_beds().filter(bed => bed.shelter == shelter) {
    choices.append(choices.filter(beds => beds.size < 3).map(beds => beds + [bed]))
  }

  choices.any(beds => @allows(household, shelter, beds))
}

fn Model.hold(edit self, desk: Desk, household: Int, shelter: Int) {
  could_take = @could_take(household, shelter)
  ranking = desk.coordinator.get("/households/{household}/shelters")
  expect ranking.json_at("suitable").contains("\"shelter_id\":{shelter}") == could_take

  reply = desk.hold(household, shelter)
  if @bookings.any(booking => booking.household == household and booking.is_live()) {
    expect outcome(reply) == "already_placed"
  } else if could_take {
    beds = List.filled_by(
      reply.int_at("places.size"),
      at => all_beds()[reply.int_at("places.{at}.bed_id") - 1],
    )
    expect @allows(household, shelter, beds)
    @bookings.push(Booking {
      id: reply.int_at("id"),
      household,
      beds,
      status: "held",
      minutes_left: 10,
    })
  } else {
    expect outcome(reply).starts_with("too_")
  }
}

// ## The steps

type Household = Int where 1 <= it <= 6
type Shelter = Int where 1 <= it <= 2
type Recent = Int where 1 <= it <= 3  // Counts back from the newest booking.
type Then = nothing | confirm(Recent) | release(Recent) | five_minutes_pass

// Each step tries a hold, so that the shelters fill up.
data Step { household: Household, shelter: Shelter, then: Then }

test "the server agrees with a plain model" (steps: [Step; 16]) {
  set_time_limit(120s)
  with_desk(desk => {
    set_up(desk)
    var model = Model {}
    for step in steps {
      model.hold(desk, step.household, step.shelter)
      match step.then {
        :nothing => {}
        :confirm(back) => if edit model.bookings.get(model.bookings.size - back) is some(booking) {
          expect desk.confirm(booking.id).status() == if booking.is_live() { 200 } else { 409 }
          if booking.is_live() { booking.status = "confirmed" }
        }
        :release(back) => if edit model.bookings.get(model.bookings.size - back) is some(booking) {
          expect desk.release(booking.id).status() == 200
          if booking.is_live() { booking.status = "released" }
        }
        :five_minutes_pass => {
          move_clock(5m)
          for edit booking in model.bookings {
            booking.minutes_left -= 5
            if booking.status == "held" and booking.minutes_left <= 0 { booking.status = "expired" }
          }
        }
      }

      listed = desk.observer.get("/reservations")
      expect listed.int_at("items.size") == model.bookings.size
      for at, booking in model.bookings {
        expect listed.text_at("items.{at}.status") == booking.status
      }
    }
  })
}
