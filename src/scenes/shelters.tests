import server/scenarios
import ./desk { with_desk }

with scenarios

test "a manager sets up a shelter with rooms and numbered beds" {
  with_desk(desk => {
    school = desk.add_shelter("School", toilets: 2)
    gym = desk.add_room(school, "Gym", 40.25, accessible: 1, standard: 2)
    _ = desk.add_room(desk.add_shelter("Church"), "Gym", 10, accessible: 0, standard: 7)
    expect desk.manager.post("/rooms/{gym}/beds", `{"accessible_beds":1}`).status() == 201

    expect desk.observer.get("/shelters").int_at("items.size") == 2
    expect desk.observer.get("/shelters/{school}").json_at("limits")
      == `{"area_per_person":3.50,"toilets":2,"people_per_toilet":5}`
    expect desk.observer.get("/shelters/{school}/rooms").json_at("items")
      == `[{"id":1,"shelter_id":1,"name":"Gym","floor_area":40.25,"accessible_beds":2,"standard_beds":2}]`

    beds = desk.observer.get("/rooms/{gym}/beds")
    for at, is_accessible in [true, false, false, true] {
      expect beds.int_at("items.{at}.number") == at + 1
      expect beds.json_at("items.{at}.is_accessible") == "{is_accessible}"
    }
  })
}

test "a shelter's limits have to make sense" {
  with_desk(desk => {
    for limits in [
      `{"area_per_person":0,"toilets":1,"people_per_toilet":20}`,
      `{"area_per_person":3.505,"toilets":1,"people_per_toilet":20}`,
      `{"area_per_person":3.5,"toilets":-1,"people_per_toilet":20}`,
      `{"area_per_person":3.5,"toilets":1,"people_per_toilet":0}`,
      `{"area_per_person":3.5,"toilets":1}`,
    ] {
      expect desk.manager.post("/shelters", `{"name":"School","limits":` + limits + "}").status()
        == 400
    }
  })
}

test "a name is used once, and a room needs a shelter" {
  with_desk(desk => {
    school = desk.add_shelter("School")
    twin = `{"name":"School","limits":{"area_per_person":1,"toilets":1,"people_per_toilet":1}}`
    expect desk.manager.post("/shelters", twin).text_at("code") == "name_taken"

    gym = `{"name":"Gym","floor_area":10}`
    expect desk.manager.post("/shelters/{school}/rooms", gym).status() == 201
    expect desk.manager.post("/shelters/{school}/rooms", gym).text_at("code") == "name_taken"
    expect desk.manager.post("/shelters/999/rooms", gym).status() == 404
    expect desk.manager.post("/rooms/999/beds", `{"standard_beds":1}`).status() == 404
  })
}

test "new beds are numbered on from the highest that's left, up to 5,000 of a kind at a time" {
  with_desk(desk => {
    _ = desk.add_hall("School", accessible: 0, standard: 4)
    for bed in [2, 4] { expect desk.manager.delete("/beds/{bed}").status() == 204 }
    added = desk.manager.post("/rooms/1/beds", `{"accessible_beds":1,"standard_beds":1}`)
    expect added.status() == 201
    expect desk.manager.post("/rooms/1/beds", `{"standard_beds":5001}`).status() == 400

    beds = desk.observer.get("/rooms/1/beds")
    expect beds.int_at("items.size") == 4
    for at, number in [1, 3, 4, 5] {
      expect beds.int_at("items.{at}.number") == number
      expect beds.json_at("items.{at}.is_accessible") == "{number == 4}"
    }
  })
}
