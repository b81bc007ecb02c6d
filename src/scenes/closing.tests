import server/scenarios
import ./desk { Change, Desk, open_desk, outcome, with_desk, with_upgrade }

with scenarios

fn Desk.free_places(self, shelter: Int) -> Int {
  @observer.get("/shelters/{shelter}/occupancy").int_at("free_places")
}

test "a closed shelter takes nobody new, and those who are there carry on" {
  with_desk(desk => {
    school = desk.add_hall("School", accessible: 0, standard: 5)
    abbott = desk.add_household("Abbott", 0, 2)
    held = desk.hold(abbott, school)
    id = held.int_at("id")
    expect desk.observer.get("/shelters/{school}").json_at("closed") == "false"

    expect desk.set_closed(school, true).json_at("closed") == "true"
    expect desk.observer.get("/shelters").json_at("items.0.closed") == "true"
    expect desk.free_places(school) == 0

    baker = desk.add_household("Baker", 0, 9)
    expect outcome(desk.hold(baker, school)) == "shelter_closed"
    expect outcome(desk.hold(abbott, school)) == "already_placed"
    expect desk.observer.get("/households/{baker}/shelters").text_at("unsuitable.0.reason")
      == "shelter_closed"
    expect desk.confirm(id).json_at("places") == held.json_at("places")
    expect desk.change(id, Change { add: (0, 1) }).int_at("places.size") == 3

    expect desk.set_closed(school, false).json_at("closed") == "false"
    expect desk.free_places(school) == 2
  })
}

test "only a manager closes a shelter, and another change leaves it closed" {
  with_desk(desk => {
    path = "/shelters/{desk.add_shelter("School")}"
    expect desk.coordinator.patch(path, `{"closed":true}`).status() == 403
    expect desk.manager.patch(path, `{"closed":null}`).status() == 400
    expect desk.manager.patch(path, `{"closed":true}`).status() == 200
    expect desk.manager.patch(path, `{"name":"College"}`).json_at("closed") == "true"
  })
}

test "a shelter from before they could be closed is open" {
  // `close_shelter` is step 18.
  with_upgrade(step: 18, ["insert into shelter values (1, 'School', 3.5, 1, 3)"], () => {
    expect open_desk().observer.get("/shelters/1").json_at("closed") == "false"
  })
}
