// Takes the same steps on the server and on the plain model, and compares all that each then shows.
import json { Json }
import server/scenarios { Reply, move_clock }
import server/test_db
import ../placement { SquareMeters }
import ./desk { Change, Desk, moves_in, outcome, with_desk }
import ./model as plain { Exercise, Household, Member, Model, Room, Shelter }

with scenarios

// ## The world

// The accessible and the standard beds of each room.
const bed_counts: List<(Size, Size)> = [(1, 2), (2, 1), (1, 3), (1, 2), (1, 3), (0, 4)]

fn set_up(desk: Desk) -> Model {
  var model = Model {
    shelters: List.filled(3, Shelter { area_per_person: 350, toilets: 1, people_per_toilet: 5 }),
    rooms: [
      Room { shelter: 1, floor_area: 700 },
      Room { shelter: 1, floor_area: 1049 },
      Room { shelter: 2, floor_area: 9900 },
      Room { shelter: 2, floor_area: 9900 },
      Room { shelter: 3, floor_area: 1400 },
      Room { shelter: 2, floor_area: 9900 },
    ],
    exercises: [10, 5, 15].map(hold_minutes => Exercise { hold_minutes }),
    households: [(1, 0, 1), (2, 1, 0), (3, 0, 2), (1, 1, 2), (2, 0, 3), (3, 2, 1), (1, 1, 1)].map(
      ((exercise, accessible, standard)) => Household {
        exercise,
        needs: plain.needs_of(accessible, standard),
      }
    ),
  }

  // The desk has the first already.
  for exercise in model.exercises[1..] { _ = desk.in_new_exercise(exercise.hold_minutes * 60) }

  for id in 1..=model.shelters.size { _ = desk.add_shelter("Shelter {id}", toilets: 1) }
  for at, (accessible, standard) in bed_counts {
    room = model.rooms[at]
    area = SquareMeters.units(room.floor_area)
    id = desk.add_room(room.shelter, "Room {at}", area, accessible, standard)
    for n in 0..accessible + standard { _ = model.add_bed(id, is_accessible: n < accessible) }
  }

  for at, household in model.households {
    at_exercise = desk.in_exercise(household.exercise)
    accessible = household.needs.count(need => need)
    _ = at_exercise.add_household("Household {at}", accessible, household.needs.size - accessible)
  }

  model
}

// ## The actions

type HouseholdId = Int where 1 <= it <= 7
type ShelterId = Int where 1 <= it <= 3
type RoomId = Int where 1 <= it <= 6
type BedId = Int where 1 <= it <= 22
type ExerciseId = Int where 1 <= it <= 3
type Recent = Int where 1 <= it <= 3  // Counts back from the newest booking.
type Few = Int where 0 <= it <= 2
type Several = Int where 1 <= it <= 5

table Members     | accessible: Size | standard: Size {
  single          | 0                | 1
  wheelchair_user | 1                | 0
  couple          | 1                | 1
  family          | 0                | 3
  large_family    | 1                | 4
}

table Floor | hundredths: Int {
  for_none  | 349
  for_one   | 699
  for_two   | 700
  for_three | 1050
  for_all   | 9900
}

table Spacing | hundredths: Int {
  tight       | 175
  usual       | 350
  just_over   | 351
  wide        | 700
}

table Length | minutes: Int {
  five       | 5
  ten        | 10
  fifteen    | 15
  thirty     | 30
}

// What happens to one of a household's first members.
type Fate = stays | leaves | is_renamed | needs_the_other_kind
type One = Int where 0 <= it <= 1

data Edit { fates: [Fate; 2] = [:stays, :stays], accessible: One = 0, standard: Few = 0 }

type Action =
  | hold(HouseholdId, ShelterId)
  | confirm(Recent)
  | release(Recent)
  | change(Recent, Edit)
  | move(Recent, Edit, ShelterId)
  | five_minutes_pass
  | correct(HouseholdId, Members)
  | set_length(ExerciseId, Length)
  | end_exercise(ExerciseId)
  | set_toilets(ShelterId, Few, Several)
  | set_spacing(ShelterId, Spacing)
  | set_floor(RoomId, Floor)
  | add_bed(RoomId, Bool)
  | remove_bed(BedId)
  | set_closed(ShelterId, Bool)
  | empty(ShelterId)

fn recent_id(model: Model, back: Recent) -> Int {
  model.bookings.get(model.bookings.size - back)?.id else 999
}

// Takes the action on both, and returns the outcome that they agree on.
fn act(desk: Desk, edit model: Model, action: Action) -> Text {
  (reply, expected) = match action {
    :hold(household, shelter) => {
      held = desk.hold(household, shelter)
      id = if held.status() == 201 { held.int_at("id") } else { 0 }
      (held, model.hold(household, shelter, id, in_places(held, "bed_id")))
    }
    :confirm(back) => {
      id = recent_id(model, back)
      (desk.confirm(id), model.confirm(id))
    }
    :release(back) => {
      id = recent_id(model, back)
      (desk.release(id), model.release(id))
    }
    :change(back, wanted) => change(desk, edit model, recent_id(model, back), wanted, none)
    :move(back, wanted, to) => change(desk, edit model, recent_id(model, back), wanted, to)
    :five_minutes_pass => {
      move_clock(5m)
      model.pass_minutes(5)
      return "later"
    }
    :correct(id, size) => (
      desk.correct(id, size.accessible, size.standard),
      model.correct(id, size.accessible, size.standard),
    )
    :set_length(id, length) => (
      desk.in_exercise(id).set_hold_seconds(length.minutes * 60),
      model.set_hold_minutes(id, length.minutes),
    )
    :end_exercise(id) => (desk.in_exercise(id).end_exercise(), model.end_exercise(id))
    :set_toilets(id, toilets, people) => (
      set_limits(desk, id, "\"toilets\":{toilets},\"people_per_toilet\":{people}"),
      model.change_limits(changed => {
        changed.shelters[id - 1].toilets = toilets
        changed.shelters[id - 1].people_per_toilet = people
      }),
    )
    :set_spacing(id, area) => (
      set_limits(desk, id, "\"area_per_person\":{SquareMeters.units(area.hundredths)}"),
      model.change_limits(changed => changed.shelters[id - 1].area_per_person = area.hundredths),
    )
    :set_floor(id, area) => (
      desk.manager.patch("/rooms/{id}", "\{\"floor_area\":{SquareMeters.units(area.hundredths)}}"),
      model.change_limits(changed => changed.rooms[id - 1].floor_area = area.hundredths),
    )
    :add_bed(room, is_accessible) => {
      body = if is_accessible { `{"accessible_beds":1}` } else { `{"standard_beds":1}` }
      (desk.manager.post("/rooms/{room}/beds", body), model.add_bed(room, is_accessible))
    }
    :remove_bed(id) => (desk.manager.delete("/beds/{id}"), model.remove_bed(id))
    :set_closed(id, closed) => (
      desk.set_closed(id, closed),
      model.change_limits(changed => changed.shelters[id - 1].is_closed = closed),
    )
    :empty(id) => {
      reply = desk.empty(id)
      emptied = model.empty(id, booking => in_places(desk.reservation(booking), "bed_id"))
      if emptied is some(done) { expect moves_in(reply) == (done.moved, done.stayed) }
      (reply, if emptied is none { "shelter_open" } else { "200" })
    }
  }

  expect outcome(reply) == expected
  expected
}

// One field of each of a reservation's places. A refusal has none.
fn in_places(reply: Reply, field: Str) -> List<Int> {
  places = if reply.status() < 300 { reply.int_at("places.size") } else { 0 }
  List.filled_by(places, at => reply.int_at("places.{at}.{field}"))
}

fn change(desk: Desk, edit model: Model, id: Int, wanted: Edit, to: Int?) -> (Reply, Text) {
  before = desk.reservation(id)
  var change = Change { add: (wanted.accessible, wanted.standard), shelter_id: to }
  var members = List<Member>()
  for at, member_id in in_places(before, "member_id") {
    fate = wanted.fates.get(at) else :stays
    had_accessible = before.json_at("places.{at}.is_accessible") == "true"
    needs_accessible_bed = had_accessible != (fate == :needs_the_other_kind)
    if fate == :leaves {
      change.remove.push(member_id)
    } else {
      members.push(Member { was: at, needs_accessible_bed })
      if fate != :stays { change.update.push((member_id, needs_accessible_bed)) }
    }
  }

  for needs_accessible_bed in plain.needs_of(wanted.accessible, wanted.standard) {
    members.push(Member { was: none, needs_accessible_bed })
  }

  reply = desk.change(id, change)
  expected = model.change(id, members, to, in_places(reply, "bed_id"))
  (reply, expected)
}

fn set_limits(desk: Desk, shelter: Int, fields: Str) -> Reply {
  desk.manager.patch("/shelters/{shelter}", "\{\"limits\":\{{fields}}}")
}

// ## What the server should show

data RoomShown is Json {
  id: Int,
  floor_area: SquareMeters,
  occupants: Int,
  free_accessible: Int,
  free_standard: Int,
}

data Occupancy is Json { occupants: Int, free_places: Int, rooms: List<RoomShown> }

fn occupancy(model: Model, shelter: Int) -> Occupancy {
  free = model.free_beds(shelter)
  var rooms = List<RoomShown>()
  for at, room in model.rooms {
    if room.shelter != shelter { continue }
    id = at + 1
    rooms.push(RoomShown {
      id,
      floor_area: SquareMeters.units(room.floor_area),
      occupants: model.taken().count(bed => bed.room == id),
      free_accessible: free.count(bed => bed.room == id and bed.is_accessible),
      free_standard: free.count(bed => bed.room == id and not bed.is_accessible),
    })
  }

  occupants = rooms.sum(room => room.occupants)
  Occupancy { occupants, free_places: model.free_places(shelter), rooms }
}

data Offer is Json { shelter_id: Int, rooms: Int, places_left: Int }
data Refusal is Json { shelter_id: Int, reason: Text }
data Ranking is Json { suitable: List<Offer>, unsuitable: List<Refusal>, reservation_id: Int? }

fn ranking(model: Model, household: Int) -> Ranking {
  suitable = model.offers(household)
    .map(((shelter_id, rooms, places_left)) => Offer { shelter_id, rooms, places_left })
  var unsuitable = List<Refusal>()
  for shelter_id in 1..=model.shelters.size {
    if model.fit(household, shelter_id) is :refused(reason) {
      unsuitable.push(Refusal { shelter_id, reason })
    }
  }

  Ranking { suitable, unsuitable, reservation_id: model.live_booking(household) }
}

data Listed is Json { status: Text, held_at: Moment, expires_at: Moment }
data Listing is Json { items: List<Listed> }

fn compare(desk: Desk, model: Model, household: Int) {
  ranked = desk.observer.get("/households/{household}/shelters")
  if model.has_ended(household) {
    expect outcome(ranked) == "exercise_ended"
  } else {
    expect json.decode<Ranking>(ranked.body) == ranking(model, household)
  }

  for shelter in 1..=model.shelters.size {
    shown = desk.observer.get("/shelters/{shelter}/occupancy")
    expect json.decode<Occupancy>(shown.body) == occupancy(model, shelter)
  }

  listed = json.decode<Listing>(desk.observer.get("/reservations").body).items
  expect listed.map(item => (copy item.status, item.expires_at - item.held_at))
    == model.bookings.map(booking => (copy booking.status, 1m * booking.minutes_given))

  // Nobody is in another bed than the model has them in.
  saved = test_db.rows("""
    select bed_id from place join reservation on reservation.id = reservation_id
    where (status = 'confirmed' or expires_at > now()) order by reservation_id, member_id
    """)
  expect saved.map(row => copy row[0]) == model.taken().map(bed => some("{bed.id}"))
}

// ## The tests

// Each step tries a hold, so that the shelters fill up.
data Step { household: HouseholdId, shelter: ShelterId, then: Action, asks_for: HouseholdId }

test "the server agrees with a plain model" (steps: [Step; 16]) {
  set_time_limit(120s)
  with_desk(desk => {
    var model = set_up(desk)
    for step in steps {
      _ = act(desk, edit model, :hold(step.household, step.shelter))
      _ = act(desk, edit model, step.then)
      compare(desk, model, step.asks_for)
    }
  })
}

data Turn { household: HouseholdId, shelter: ShelterId, back: Recent, edits: [Edit; 2] }

// Few of the steps above change a household that has places, and nearly all of these do.
test "the server agrees with the model on who changes bed" (turns: [Turn; 8]) {
  set_time_limit(120s)
  with_desk(desk => {
    var model = set_up(desk)
    for shelter in 1..=3 { _ = act(desk, edit model, :set_toilets(shelter, 2, 5)) }
    for turn in turns {
      _ = act(desk, edit model, :hold(turn.household, turn.shelter))
      for wanted in turn.edits { _ = act(desk, edit model, :change(turn.back, wanted)) }
      compare(desk, model, turn.household)
    }
  })
}

test "the server agrees with the model on emptying, and leaves nobody who could be taken" (
  shelters: [ShelterId; 7],
  toilets: [Several; 3],
  closing: ShelterId,
) {
  set_time_limit(120s)
  with_desk(desk => {
    var model = set_up(desk)
    for at, people in toilets { _ = act(desk, edit model, :set_toilets(at + 1, 2, people)) }
    for at, shelter in shelters { _ = act(desk, edit model, :hold(at + 1, shelter)) }
    _ = act(desk, edit model, :set_closed(closing, true))
    _ = act(desk, edit model, :empty(closing))
    compare(desk, model, household: 1)

    left = desk.observer.get("/reservations?shelter_id={closing}")
    for at in 0..left.int_at("items.size") {
      household = left.int_at("items.{at}.household_id")
      expect desk.observer.get("/households/{household}/shelters").int_at("suitable.size") == 0
    }
  })
}

data Delay { household: HouseholdId, shelter: ShelterId, length: Length, is_time_passing: Bool }

// Few of the steps above change the length of an exercise that has holds, and all of these do.
test "the server agrees with the model on deadlines, as lengths change and time passes" (
  delays: [Delay; 8],
) {
  set_time_limit(120s)
  with_desk(desk => {
    var model = set_up(desk)
    for delay in delays {
      exercise = model.households[delay.household - 1].exercise
      _ = act(desk, edit model, :hold(delay.household, delay.shelter))
      if delay.is_time_passing { _ = act(desk, edit model, :five_minutes_pass) }
      _ = act(desk, edit model, :set_length(exercise, delay.length))
      compare(desk, model, delay.household)
    }
  })
}

// Generated steps may miss a rare outcome, so this has each of them.
const tour: List<(Action, Text)> = [
  (:hold(6, 3), "too_few_accessible_beds"),
  (:hold(5, 3), "held"),
  (:hold(5, 2), "already_placed"),
  (:hold(1, 3), "too_few_standard_beds"),
  (:hold(6, 1), "held"),
  (:hold(7, 1), "too_little_floor_space"),
  (:set_toilets(1, 1, 3), "200"),
  (:hold(7, 1), "too_little_floor_space"),  // The toilets are short too.
  (:hold(1, 1), "too_few_toilets"),
  (:set_toilets(1, 1, 2), "409"),
  (:set_floor(2, :for_two), "200"),
  (:set_spacing(1, :just_over), "409"),
  (:set_floor(5, :for_two), "409"),
  (:set_floor(5, :for_three), "200"),
  (:remove_bed(15), "bed_taken"),
  (:correct(5, :couple), "already_placed"),
  (:confirm(1), "confirmed"),
  (:five_minutes_pass, "later"),
  (:remove_bed(15), "204"),
  (:remove_bed(15), "404"),
  (:confirm(2), "hold_expired"),
  (:release(2), "expired"),
  (:add_bed(5, true), "201"),
  (:correct(5, :couple), "200"),
  (:hold(5, 3), "held"),
  (:release(1), "released"),
  (:confirm(1), "already_released"),
  (:hold(4, 2), "held"),
  (:set_length(1, :thirty), "200"),
  (:end_exercise(3), "200"),
  (:set_length(3, :thirty), "exercise_ended"),
  (:hold(6, 1), "exercise_ended"),
  (:correct(6, :single), "exercise_ended"),
  (:set_spacing(1, :wide), "200"),
  (:release(1), "released"),
  (:correct(4, :large_family), "200"),
  (:set_closed(2, true), "200"),
  (:hold(4, 2), "shelter_closed"),
  (:set_closed(2, false), "200"),
  (:hold(4, 2), "held"),  // It has to be split.
  (:change(1, Edit { standard: 1 }), "too_few_toilets"),
  (:change(1, Edit { fates: [:leaves, :needs_the_other_kind] }), "held"),
  (:change(1, Edit { fates: [:is_renamed, :leaves] }), "held"),
  (:move(1, Edit { standard: 1 }, 3), "too_little_floor_space"),
  (:move(1, Edit {}, 3), "held"),
  (:change(2, Edit {}), "already_released"),
  (:hold(1, 2), "held"),
  (:change(1, Edit { fates: [:leaves, :stays] }), "400"),
  (:empty(2), "shelter_open"),
  (:set_closed(2, true), "200"),
  (:empty(2), "200"),
]

test "the server agrees with the model on a tour of every outcome" {
  set_time_limit(120s)
  with_desk(desk => {
    var model = set_up(desk)
    for at, (action, expected) in tour {
      expect act(desk, edit model, action) == expected
      compare(desk, model, household: at % 7 + 1)
    }
  })
}
