// Confirming and releasing a reservation, while nothing else is going on.
import server/scenarios { day, move_clock }
import ./desk { outcome, with_desk }

with scenarios

test "a household that's confirmed in time keeps its beds until it's released" {
  with_desk(desk => {
    school = desk.add_hall("School", accessible: 1, standard: 1)
    (abbott, baker) = (desk.add_household("Abbott", 1, 1), desk.add_household("Baker", 0, 1))
    held = desk.hold(abbott, school)
    id = held.int_at("id")

    move_clock(599s)
    confirmed = desk.confirm(id)
    expect outcome(confirmed) == "confirmed"
      and confirmed.json_at("places") == held.json_at("places")

    move_clock(day * 400)
    expect outcome(desk.hold(baker, school)) == "too_few_standard_beds"
    expect desk.confirm(id).body == confirmed.body

    released = desk.release(id)
    expect outcome(released) == "released" and released.int_at("places.size") == 0
    expect outcome(desk.hold(baker, school)) == "held"
  })
}

test "a late confirmation can't revive a hold, even if its beds are free and the clock goes back" {
  with_desk(desk => {
    id = desk.hold_new("Abbott", 0, 2, desk.add_hall("School", 0, 2))

    move_clock(600s)
    expect outcome(desk.confirm(id)) == "hold_expired"
    move_clock(-5m)
    expect outcome(desk.confirm(id)) == "hold_expired" and desk.status_of(id) == "expired"
  })
}

test "a released hold can't be confirmed, and releasing it again frees nobody else's places" {
  with_desk(desk => {
    (school, abbott) = (desk.add_hall("School", 0, 2), desk.add_household("Abbott", 0, 2))
    first = desk.hold(abbott, school).int_at("id")
    expect outcome(desk.release(first)) == "released"
    second = desk.hold(abbott, school).int_at("id")

    expect outcome(desk.confirm(first)) == "already_released"
    expect outcome(desk.release(first)) == "released" and desk.status_of(second) == "held"
    expect desk.confirm(999).status() == 404 and desk.release(999).status() == 404

    move_clock(10m)
    expect outcome(desk.release(second)) == "expired"
  })
}
