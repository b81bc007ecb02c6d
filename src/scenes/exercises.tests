import server/scenarios { anonymous }
import ./desk { admin, with_desk }

with scenarios

test "only a manager starts an exercise, and anyone who is signed in can read it" {
  with_desk(desk => {
    body = `{"name":"Fire"}`
    for other in [desk.coordinator, desk.observer, admin()] {
      expect other.post("/exercises", body).status() == 403
    }

    id = desk.manager.post("/exercises", body).int_at("id")
    expect desk.observer.get("/exercises/{id}").int_at("hold_seconds") == 1800
    expect desk.observer.get("/exercises").text_at("items.1.name") == "Fire"
    expect desk.observer.get("/exercises/999").status() == 404
    expect anonymous().get("/exercises").status() == 401
  })
}

test "a hold lasts from a second to 30 days" {
  with_desk(desk => {
    for (seconds, status) in [(0, 400), (1, 201), (2_592_000, 201), (2_592_001, 400)] {
      body = "\{\"name\":\"Fire\",\"hold_seconds\":{seconds}}"
      expect desk.manager.post("/exercises", body).status() == status
    }
  })
}
