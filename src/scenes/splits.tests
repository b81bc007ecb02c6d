// Households that no one room can take. A pair is the accessible and then the standard beds that a
// room has, or that a household is given in it.
import json { Json }
import server/scenarios
import ./desk { Desk, outcome, with_desk }

with scenarios

// Every room has ample floor.
fn Desk.add_rooms(self, shelter: Int, beds: [(Int, Int)]) {
  for at, (accessible, standard) in beds {
    _ = @add_room(shelter, "Room {at}", 1000, accessible, standard)
  }
}

fn Desk.shelter_of(self, name: Str, beds: [(Int, Int)]) -> Int {
  shelter = @add_shelter(name)
  @add_rooms(shelter, beds)
  shelter
}

data Place is Json { room_id: Int, is_accessible: Bool }
data Held is Json { places: List<Place> }

// Holds places for a household, and returns its beds in each of the shelter's rooms.
fn Desk.beds_given(self, household: Int, shelter: Int) -> List<(Int, Int)> {
  places = json.decode<Held>(@hold(household, shelter).body).places
  rooms = @observer.get("/shelters/{shelter}/rooms")
  List.filled_by(rooms.int_at("items.size"), at => {
    here = places.filter(place => place.room_id == rooms.int_at("items.{at}.id"))
    (here.count(place => place.is_accessible), here.count(place => not place.is_accessible))
  })
}

test "a household isn't scattered over wards whose beds it can't use, and the ranking agrees" {
  with_desk(desk => {
    wards = desk.shelter_of("A", List.filled(5, (10, 1)) + [(0, 5)])
    _ = desk.shelter_of("B", List.filled(3, (0, 2)))
    abbott = desk.add_household("Abbott", 0, 6)

    expect desk.observer.get("/households/{abbott}/shelters").json_at("suitable")
      == `[{"shelter_id":1,"name":"A","rooms":2,"places_left":44},`
        + `{"shelter_id":2,"name":"B","rooms":3,"places_left":0}]`
    expect desk.beds_given(abbott, wards) == [(0, 1), (0, 0), (0, 0), (0, 0), (0, 0), (0, 5)]
  })
}

test "a room that's needed for its accessible bed takes others too" {
  with_desk(desk => {
    school = desk.shelter_of("School", [(0, 4), (0, 3), (1, 1)])
    expect desk.beds_given(desk.add_household("Abbott", 1, 5), school) == [(0, 4), (0, 0), (1, 1)]
  })
}

test "the largest room is passed over if that saves a room" {
  with_desk(desk => {
    school = desk.shelter_of("School", [(2, 2), (3, 0), (0, 3)])
    expect desk.beds_given(desk.add_household("Abbott", 3, 3), school) == [(0, 0), (3, 0), (0, 3)]
  })
}

test "someone who needs an accessible bed isn't left alone beside an empty one" {
  with_desk(desk => {
    school = desk.shelter_of("School", [(0, 3), (1, 1)])
    expect desk.beds_given(desk.add_household("Abbott", 1, 3), school) == [(0, 2), (1, 1)]
  })
}

test "a household is still accepted if a member has to be alone" {
  with_desk(desk => {
    school = desk.shelter_of("School", [(0, 3), (1, 0)])
    expect desk.beds_given(desk.add_household("Abbott", 1, 3), school) == [(0, 3), (1, 0)]
  })
}

test "a split leaves the floor around an accessible bed, if that takes no more rooms" {
  with_desk(desk => {
    school = desk.add_shelter("School")
    _ = desk.add_room(school, "Ward", 10.5, accessible: 1, standard: 3)
    desk.add_rooms(school, [(0, 3), (0, 3)])

    expect desk.beds_given(desk.add_household("Abbott", 0, 6), school) == [(0, 0), (0, 3), (0, 3)]
    expect outcome(desk.try_hold_new("Baker", 1, 0, school)) == "held"
  })
}

test "a household isn't given an extra room to keep an accessible bed usable" {
  with_desk(desk => {
    school = desk.add_shelter("School")
    _ = desk.add_room(school, "Ward", 14, accessible: 1, standard: 4)
    desk.add_rooms(school, [(0, 2), (0, 2), (0, 2)])

    expect desk.beds_given(desk.add_household("Abbott", 0, 6), school)
      == [(0, 4), (0, 2), (0, 0), (0, 0)]
    expect outcome(desk.try_hold_new("Baker", 1, 0, school)) == "too_little_floor_space"
  })
}

test "a household of 30 isn't scattered over wards whose beds it can't use" {
  with_desk(desk => {
    wards = desk.shelter_of("Wards", List.filled(30, (40, 1)) + [(0, 15), (0, 15)])
    abbott = desk.add_household("Abbott", 0, 30)
    expect desk.observer.get("/households/{abbott}/shelters").int_at("suitable.0.rooms") == 2
    expect desk.beds_given(abbott, wards) == List.filled(30, (0, 0)) + [(0, 15), (0, 15)]
  })
}
