// A manager changes how long an exercise's holds last.
import server/scenarios { move_clock }
import server/test_db
import ./desk { Change, Desk, beds_in, outcome, with_desk }

with scenarios

fn with_exercise(hold_seconds: Int, scene: fn(Desk)) {
  with_desk(desk => scene(desk.in_new_exercise(hold_seconds)))
}

fn Desk.hold_seconds(self) -> Int {
  @observer.get("/exercises/{@exercise}").int_at("hold_seconds")
}

test "a longer length goes to a hold that was already made, and to the next" {
  with_exercise(1800, desk => {
    school = desk.add_hall("School", 0, 9)
    held = desk.try_hold_new("P", 0, 2, school)
    p = held.int_at("id")
    move_clock(1m)

    set = desk.set_hold_seconds(3600)
    expect set.status() == 200 and set.int_at("hold_seconds") == 3600
    expect desk.observer.get("/exercises/{desk.exercise}").body == set.body
    for field in ["id", "status", "held_at", "places"] {
      expect desk.reservation(p).json_at(field) == held.json_at(field)
    }

    q = desk.hold_new("Q", 0, 2, school)
    expect desk.length_of(p) == 3600s and desk.length_of(q) == 3600s

    before = [p, q].map(id => desk.reservation(id).body)
    move_clock(1m)
    expect desk.set_hold_seconds(3600).body == set.body
    expect [p, q].map(id => desk.reservation(id).body) == before
  })
}

test "a hold that was given more time keeps its beds past its old deadline, and can be confirmed" {
  with_exercise(3, desk => {
    (school, single) = (desk.add_hall("School", 0, 2), desk.add_household("Single", 0, 1))
    id = desk.hold_new("P", 0, 2, school)
    _ = desk.set_hold_seconds(60)

    move_clock(5s)
    expect desk.status_of(id) == "held"
    expect outcome(desk.hold(single, school)) == "too_few_standard_beds"
    confirmed = desk.confirm(id)
    expect confirmed.status() == 200 and outcome(confirmed) == "confirmed"
  })
}

test "a shorter length only affects later holds" {
  with_exercise(1800, desk => {
    school = desk.add_hall("School", 0, 9)
    p = desk.hold_new("P", 0, 2, school)
    _ = desk.set_hold_seconds(600)
    q = desk.hold_new("Q", 0, 2, school)
    expect desk.length_of(p) == 1800s and desk.length_of(q) == 600s

    _ = desk.set_hold_seconds(1200)
    expect desk.length_of(p) == 1800s and desk.length_of(q) == 1200s
  })
}

test "confirmed and released reservations keep their dates, and so do another exercise's holds" {
  with_exercise(1800, desk => {
    (school, second) = (desk.add_hall("School", 0, 9), desk.in_new_exercise(1800))
    ids = ["P", "Q", "R"].map(name => desk.hold_new(name, 0, 2, school))
    (p, q, r) = (ids[0], ids[1], ids[2])
    expect outcome(desk.confirm(q)) == "confirmed" and outcome(desk.release(r)) == "released"
    s = second.hold_new("S", 0, 2, school)
    before = [q, r, s].map(id => desk.reservation(id).body)

    _ = desk.set_hold_seconds(3600)
    expect desk.length_of(p) == 3600s
    expect [q, r, s].map(id => desk.reservation(id).body) == before
    expect second.hold_seconds() == 1800
  })
}

test "a hold gets the extra time after it has moved, and after its shelter has closed" {
  with_exercise(1800, desk => {
    (a, b) = (desk.add_hall("A", 0, 9), desk.add_hall("B", 0, 9))
    held = desk.try_hold_new("P", 0, 2, a)
    id = held.int_at("id")
    move_clock(1m)
    moved = desk.change(id, Change { shelter_id: b })
    _ = desk.set_closed(b, true)

    expect desk.set_hold_seconds(3600).status() == 200
    now = desk.reservation(id)
    expect now.int_at("shelter_id") == b and beds_in(now) == beds_in(moved)
    expect now.text_at("held_at") == held.text_at("held_at") and desk.length_of(id) == 3600s
  })
}

test "a hold that was given more time expires at its new deadline" {
  with_exercise(3, desk => {
    school = desk.add_hall("School", 0, 9)
    id = desk.hold_new("P", 0, 2, school)
    _ = desk.set_hold_seconds(6)

    move_clock(4s)
    expect desk.status_of(id) == "held"
    move_clock(2s)
    expect desk.occupants(school) == 0 and outcome(desk.confirm(id)) == "hold_expired"
  })
}

test "only a manager sets the length, within its limits, while the exercise is running" {
  with_exercise(1800, desk => {
    id = desk.hold_new("P", 0, 2, desk.add_hall("School", 0, 9))
    for seconds in [0, 2_592_001] { expect desk.set_hold_seconds(seconds).status() == 400 }
    for other in [desk.coordinator, desk.observer] {
      expect other.patch("/exercises/{desk.exercise}", `{"hold_seconds":3600}`).status() == 403
    }

    expect desk.hold_seconds() == 1800 and desk.length_of(id) == 1800s
    expect desk.set_hold_seconds(2_592_000).status() == 200 and desk.length_of(id) == 720h
    expect desk.set_hold_seconds(1).status() == 200 and desk.length_of(id) == 720h

    _ = desk.end_exercise()
    expect outcome(desk.set_hold_seconds(3600)) == "exercise_ended" and desk.hold_seconds() == 1
    expect desk.in_exercise(999).set_hold_seconds(3600).status() == 404
  })
}

test "a PATCH changes nothing but the length, and keeps it if it's left out" {
  with_desk(desk => {
    path = "/exercises/{desk.exercise}"
    before = desk.observer.get(path).body
    for body in [`{"hold_seconds":null}`, `{"hold_seconds":900,"name":"Fire"}`] {
      expect desk.manager.patch(path, body).status() == 400
    }

    expect desk.manager.patch(path, `{}`).body == before
  })
}

test "more time doesn't bring back a hold that has expired, even if its beds are still free" {
  with_desk(desk => {
    (school, abbott) = (desk.add_hall("School", 0, 2), desk.add_household("Abbott", 0, 2))
    lapsed = desk.hold(abbott, school).int_at("id")
    move_clock(5m)
    live = desk.hold_new("Baker", 0, 2, desk.add_hall("Church", 0, 2))
    move_clock(5m)
    before = desk.reservation(lapsed)
    expect outcome(before) == "expired"

    expect desk.set_hold_seconds(3600).status() == 200 and desk.length_of(live) == 3600s
    expect desk.reservation(lapsed).body == before.body and desk.occupants(school) == 0
    expect outcome(desk.confirm(lapsed)) == "hold_expired"
    expect outcome(desk.hold(abbott, school)) == "held"
  })
}

test "whatever fails, the exercise and all of its holds get the new length, or none does" {
  set_time_limit(120s)
  with_exercise(3600, desk => {
    school = desk.add_hall("School", 0, 9)
    for name in ["P", "Q"] { _ = desk.hold_new(name, 0, 2, school) }
    reply = simulate(() => desk.set_hold_seconds(7200))

    lengths = test_db.rows("""
      select hold_seconds, (expires_at - held_at)::text, count(*) from exercise, reservation
      where exercise.id = 2 group by 1, 2
      """)
    expect lengths == [["7200", "02:00:00", "2"]]
      or (lengths == [["3600", "01:00:00", "2"]] and reply.end is not :status(200))
  })
}
