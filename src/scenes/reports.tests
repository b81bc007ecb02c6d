import server/scenarios { Reply, move_clock }
import ./desk { outcome, with_desk }

with scenarios

fn ids(page: Reply) -> List<Int> {
  List.filled_by(page.int_at("items.size"), at => page.int_at("items.{at}.id"))
}

test "reservations are listed by exercise, shelter, household and status" {
  with_desk(desk => {
    (school, church) = (desk.add_hall("School", 0, 9), desk.add_hall("Church", 0, 9))
    fire = desk.in_new_exercise()
    abbott = desk.add_household("Abbott", 0, 1)
    released = desk.release(desk.hold(abbott, church).int_at("id")).int_at("id")
    confirmed = desk.confirm(desk.hold(abbott, school).int_at("id")).int_at("id")
    expired = desk.hold_new("Baker", 0, 1, school)
    move_clock(10m)
    held = fire.hold_new("Cruz", 0, 1, church)

    expect ids(desk.observer.get("/reservations")) == [released, confirmed, expired, held]
    expect ids(desk.observer.get("/reservations?exercise_id={fire.exercise}")) == [held]
    expect ids(desk.observer.get("/reservations?shelter_id={school}")) == [confirmed, expired]
    expect ids(desk.observer.get("/reservations?household_id={abbott}")) == [released, confirmed]
    expect ids(desk.observer.get("/reservations?status=held")) == [held]
    expect ids(desk.observer.get("/reservations?status=expired&shelter_id={school}")) == [expired]
    expect desk.observer.get("/reservations?status=lost").status() == 400
  })
}

test "a shelter's occupancy counts the households of every exercise" {
  with_desk(desk => {
    school = desk.add_shelter("School", toilets: 1)
    _ = desk.add_room(school, "Gym", 100, accessible: 2, standard: 9)
    fire = desk.in_new_exercise()
    _ = desk.hold_new("Abbott", 1, 1, school)
    _ = fire.hold_new("Baker", 0, 2, school)

    expect desk.observer.get("/shelters/{school}/occupancy").body
      == `{"occupants":4,"free_places":1,"rooms":[`
        + `{"id":1,"floor_area":100.00,"occupants":4,"free_accessible":1,"free_standard":6}]}`
    expect outcome(fire.try_hold_new("Cruz", 0, 2, school)) == "too_few_toilets"
  })
}

test "a list gives 100 items at a time, or fewer if that's its limit" {
  with_desk(desk => {
    _ = desk.add_hall("School", accessible: 0, standard: 101)
    first = desk.observer.get("/rooms/1/beds")
    second = desk.observer.get("/rooms/1/beds?after={first.text_at("next")}")
    expect ids(first).size == 100 and ids(second) == [101]
    expect second.int_at("items.0.number") == 101 and not second.body.contains("next")

    for limit in [2, 100] {
      expect ids(desk.observer.get("/rooms/1/beds?limit={limit}")).size == limit
    }

    for limit in [0, 101] {
      expect desk.observer.get("/rooms/1/beds?limit={limit}").status() == 400
    }
  })
}
