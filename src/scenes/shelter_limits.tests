// A manager changes a shelter's limits, its rooms and its beds.
import server/scenarios { Reply, move_clock }
import ./desk { Desk, outcome, with_desk }

with scenarios

// Each takes something from the two people in a room of 7 square meters, with beds 1 to 3.
table Cut           | refusal: Str {
  toilets           | "the shelter would have too few toilets"
  people_per_toilet | "the shelter would have too few toilets"
  area_per_person   | "a room would have too little floor space"
  floor_area        | "a room would have too little floor space"
  bed               | "reservation 1 has that bed"
}

fn make_cut(desk: Desk, cut: Cut) -> Reply {
  match cut {
    :toilets => desk.manager.patch("/shelters/1", `{"limits":{"toilets":0}}`)
    :people_per_toilet => desk.manager.patch("/shelters/1", `{"limits":{"people_per_toilet":1}}`)
    :area_per_person => desk.manager.patch("/shelters/1", `{"limits":{"area_per_person":3.51}}`)
    :floor_area => desk.manager.patch("/rooms/1", `{"floor_area":6.99}`)
    :bed => desk.manager.delete("/beds/1")
  }
}

test "a manager can't take away what a hold depends on, until it has expired" {
  cut = each(Cut.all)
  with_desk(desk => {
    school = desk.add_shelter("School", toilets: 1)
    _ = desk.add_room(school, "Office", 7, accessible: 0, standard: 3)
    _ = desk.hold_new("Abbott", 0, 2, school)
    expect desk.manager.delete("/beds/3").status() == 204

    refused = make_cut(desk, cut)
    expect refused.status() == 409 and refused.text_at("error").starts_with(cut.refusal)
    move_clock(10m)
    expect make_cut(desk, cut).status() == if cut == :bed { 204 } else { 200 }
    expect desk.observer.get("/shelters/{school}/occupancy").int_at("free_places")
      == if cut == :toilets { 0 } else { 1 }
  })
}

test "a change keeps the fields that it leaves out, and can make space" {
  with_desk(desk => {
    school = desk.add_shelter("School", toilets: 0)
    office = desk.add_room(school, "Office", 3.5, accessible: 0, standard: 2)

    changed = desk.manager.patch("/shelters/{school}", `{"limits":{"toilets":1}}`)
    expect changed.json_at("limits") == `{"area_per_person":3.50,"toilets":1,"people_per_toilet":5}`
    expect desk.manager.patch("/rooms/{office}", `{"floor_area":7}`).text_at("name") == "Office"
    expect outcome(desk.try_hold_new("Abbott", 0, 2, school)) == "held"
  })
}

test "a change is checked as a new shelter or room is" {
  with_desk(desk => {
    (school, church) = (desk.add_hall("School", 0, 1), desk.add_shelter("Church"))
    gym = desk.add_room(school, "Gym", 10, accessible: 0, standard: 0)
    expect outcome(desk.manager.patch("/shelters/{church}", `{"name":"School"}`)) == "name_taken"
    expect outcome(desk.manager.patch("/rooms/{gym}", `{"name":"Hall"}`)) == "name_taken"
    expect desk.manager.patch("/shelters/{church}", `{"limits":{"toilets":-1}}`).status() == 400
    expect desk.manager.patch("/rooms/{gym}", `{"floor_area":0}`).status() == 400
    expect desk.manager.delete("/beds/999").status() == 404
  })
}
