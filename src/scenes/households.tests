import json
import server/scenarios { move_clock }
import ./desk { household_json, outcome, with_desk }

with scenarios

test "a coordinator records a household, and an observer can find it" {
  with_desk(desk => {
    _ = desk.add_household("Abbott", accessible: 0, standard: 1)
    id = desk.add_household("Baker", accessible: 1, standard: 1)

    listed = desk.observer.get("/exercises/{desk.exercise}/households?reference=Baker")
    expect listed.int_at("items.size") == 1 and listed.int_at("items.0.id") == id
    expect desk.observer.get("/households/{id}").json_at("members")
      == `[{"id":2,"name":"Baker 1","needs_accessible_bed":false},`
        + `{"id":3,"name":"Baker 2","needs_accessible_bed":true}]`
  })
}

test "a reference is used once in each exercise" {
  with_desk(desk => {
    _ = desk.add_household("Abbott", accessible: 0, standard: 1)
    twin = household_json("Abbott", accessible: 0, standard: 2)
    expect desk.coordinator.post("/exercises/{desk.exercise}/households", twin).text_at("code")
      == "reference_taken"

    fire = desk.in_new_exercise().exercise
    expect desk.coordinator.post("/exercises/{fire}/households", twin).status() == 201
    expect desk.observer.get("/exercises/{fire}/households").int_at("items.size") == 1
    expect desk.coordinator.post("/exercises/999/households", twin).status() == 404
  })
}

test "a reference is compared exactly as it's written, and has 1 to 100 characters" {
  with_desk(desk => {
    path = "/exercises/{desk.exercise}/households"
    tries: List<(Text, Int)> = [
      ("H1", 201),
      ("h1", 201),
      ("H1 ", 201),
      ("H1", 409),
      ("x".repeat(100), 201),
      ("x".repeat(101), 400),
      (" ", 400),
    ]
    for (reference, status) in tries {
      // `household_json` would make the member's name too long as well.
      body = `{"members":[{"name":"Bo","needs_accessible_bed":false}],"reference":`
        + "{json.quote(reference)}}"
      expect desk.coordinator.post(path, body).status() == status
    }

    listed = desk.observer.get("{path}?reference=H1")
    expect listed.int_at("items.size") == 1 and listed.int_at("items.0.id") == 1
  })
}

test "a household has 1 to 200 members, and each one's need is stated" {
  with_desk(desk => {
    path = "/exercises/{desk.exercise}/households"
    for (size, status) in [(0, 400), (201, 400), (200, 201)] {
      expect desk.coordinator.post(path, household_json("Abbott", 0, size)).status() == status
    }

    unstated = `{"reference":"Baker","members":[{"name":"Bo"}]}`
    expect desk.coordinator.post(path, unstated).status() == 400
  })
}

test "a household's members can be corrected, but not while it has places" {
  with_desk(desk => {
    (school, abbott) = (desk.add_hall("School", 1, 2), desk.add_household("Abbott", 0, 2))
    path = "/households/{abbott}/members"
    correction = `{"members":[{"name":"Ada","needs_accessible_bed":true}]}`
    _ = desk.hold(abbott, school)
    expect outcome(desk.coordinator.put(path, correction)) == "already_placed"

    move_clock(10m)
    expect desk.coordinator.put(path, `{"members":[]}`).status() == 400
    expect desk.coordinator.put(path, correction).text_at("members.0.name") == "Ada"
    held = desk.hold(abbott, school)
    expect held.int_at("places.size") == 1 and held.json_at("places.0.is_accessible") == "true"

    _ = desk.end_exercise()
    expect outcome(desk.coordinator.put(path, correction)) == "exercise_ended"
  })
}
