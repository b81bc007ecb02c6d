import server/scenarios { anonymous, move_clock }
import ./desk { admin, household_json, outcome, with_desk }

with scenarios

test "only a manager starts an exercise, and anyone who is signed in can read it" {
  with_desk(desk => {
    body = `{"name":"Fire"}`
    for other in [desk.coordinator, desk.observer, admin()] {
      expect other.post("/exercises", body).status() == 403
    }

    added = desk.manager.post("/exercises", body)
    expect added.status() == 201
    id = added.int_at("id")
    expect desk.observer.get("/exercises/{id}").int_at("hold_seconds") == 1800
    expect desk.observer.get("/exercises").text_at("items.1.name") == "Fire"
    expect desk.observer.get("/exercises/999").status() == 404
    expect anonymous().get("/exercises").status() == 401
  })
}

test "a hold lasts from a second to 30 days" {
  with_desk(desk => {
    for (seconds, status) in [(0, 400), (1, 201), (2_592_000, 201), (2_592_001, 400)] {
      body = "\{\"name\":\"Fire\",\"hold_seconds\":{seconds}}"
      expect desk.manager.post("/exercises", body).status() == status
    }
  })
}

test "ending an exercise frees its places, and leaves other exercises alone" {
  with_desk(desk => {
    school = desk.add_hall("School", 0, 9)
    fire = desk.in_new_exercise()
    lapsed = desk.hold_new("Abbott", 0, 1, desk.add_hall("Hut", 0, 1))
    move_clock(10m)
    held = desk.hold_new("Baker", 0, 2, school)
    confirmed = desk.confirm(desk.hold_new("Cruz", 0, 3, school)).int_at("id")
    other = fire.hold_new("Diaz", 0, 4, school)

    ended = desk.end_exercise()
    expect [lapsed, held, confirmed, other].map(id => desk.status_of(id))
      == ["expired", "released", "released", "held"]
    expect desk.occupants(school) == 4
    expect desk.end_exercise().text_at("ended_at") == ended.text_at("ended_at")
    expect desk.in_exercise(999).end_exercise().status() == 404
  })
}

test "an exercise that has ended takes no more households or holds" {
  with_desk(desk => {
    (school, abbott) = (desk.add_hall("School", 0, 9), desk.add_household("Abbott", 0, 1))
    _ = desk.end_exercise()

    for reply in [
      desk.hold(abbott, school),
      desk.coordinator.get("/households/{abbott}/shelters"),
      desk.coordinator.post("/exercises/{desk.exercise}/households", household_json("Baker", 0, 1)),
    ] {
      expect outcome(reply) == "exercise_ended"
    }
  })
}
