import server/scenarios { move_clock }
import ./desk { with_desk }

with scenarios

test "shelters are ranked by fewest rooms and then most places left, and the rest say why not" {
  with_desk(desk => {
    cabins = desk.add_shelter("Cabins")
    for at in 0..9 {
      _ = desk.add_room(cabins, "Cabin {at}", 7, accessible: 1, standard: 2)
    }

    _ = desk.add_hall("Church", accessible: 1, standard: 3)
    _ = desk.add_shelter("Empty")
    _ = desk.add_hall("School", accessible: 1, standard: 99)  // Its toilets serve 50.
    _ = desk.add_hall("Temple", accessible: 1, standard: 3)
    _ = desk.add_hall("Clinic", accessible: 9, standard: 1)

    ranking = desk.coordinator.get("/households/{desk.add_household("Abbott", 1, 2)}/shelters")
    expect ranking.json_at("suitable")
      == `[{"shelter_id":4,"name":"School","rooms":1,"places_left":47},`
        + `{"shelter_id":2,"name":"Church","rooms":1,"places_left":1},`
        + `{"shelter_id":5,"name":"Temple","rooms":1,"places_left":1},`
        + `{"shelter_id":1,"name":"Cabins","rooms":2,"places_left":15}]`
    expect ranking.json_at("unsuitable")
      == `[{"shelter_id":3,"name":"Empty","reason":"too_few_accessible_beds"},`
        + `{"shelter_id":6,"name":"Clinic","reason":"too_few_standard_beds"}]`
    expect desk.coordinator.get("/households/999/shelters").status() == 404
  })
}

test "the answer counts holds and confirmed places, until a hold expires" {
  with_desk(desk => {
    school = desk.add_hall("School", accessible: 0, standard: 6)
    abbott = desk.add_household("Abbott", 0, 2)
    held = desk.hold(abbott, school).int_at("id")
    _ = desk.confirm(desk.hold_new("Baker", 0, 2, school))
    path = "/households/{desk.add_household("Cruz", 0, 3)}/shelters"

    expect desk.coordinator.get(path).int_at("suitable.size") == 0
    expect desk.coordinator.get("/households/{abbott}/shelters").int_at("reservation_id") == held

    move_clock(10m)
    expect desk.coordinator.get(path).int_at("suitable.0.places_left") == 1
    expect not desk.coordinator.get("/households/{abbott}/shelters").contains("reservation_id")
  })
}
