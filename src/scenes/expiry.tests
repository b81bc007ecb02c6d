import tasks
import server/scenarios { kill, move_clock, start }
import ./desk { hold, outcome, with_desk }
import ./stalls { keep, timed }

with scenarios

test "a hold keeps all of its places until its deadline, and then frees them all" {
  with_desk(desk => {
    school = desk.add_hall("School", accessible: 1, standard: 2)
    (single, baker) = (desk.add_household("Single", 0, 1), desk.add_household("Baker", 1, 2))
    id = desk.hold_new("Abbott", 1, 2, school)

    move_clock(599s)
    expect outcome(desk.reservation(id)) == "held"
    expect outcome(desk.hold(single, school)) == "too_few_standard_beds"

    move_clock(1s)
    shown = desk.reservation(id)
    expect outcome(shown) == "expired" and shown.int_at("places.size") == 0
    expect desk.hold(baker, school).int_at("places.size") == 3
    expect desk.reservation(id).body == shown.body
  })
}

test "a hold expires while the server is down, and its household can hold again elsewhere" {
  with_desk(desk => {
    (school, church) = (desk.add_hall("School", 0, 2), desk.add_hall("Church", 0, 2))
    abbott = desk.add_household("Abbott", 0, 2)
    expect outcome(desk.hold(abbott, school)) == "held"

    kill()
    move_clock(10m)
    start([])
    expect outcome(desk.hold(abbott, church)) == "held"
  })
}

test "a retry that comes after the deadline is told that its hold has expired" {
  with_desk(desk => {
    (school, abbott) = (desk.add_hall("School", 0, 2), desk.add_household("Abbott", 0, 2))
    client = desk.coordinator.with_header("idempotency-key", "k")
    id = hold(client, abbott, school).int_at("id")

    move_clock(10m)
    repeat = hold(client, abbott, school)
    expect repeat.int_at("id") == id and outcome(repeat) == "expired"
  })
}

test "a hold's time runs while it waits for its turn, so a short one comes back expired" {
  with_desk(desk => {
    school = desk.add_hall("School", 0, 2)
    abbott = desk.in_new_exercise(1).add_household("Abbott", 0, 2)
    (_, (held, _)) =
      tasks.all(() => keep(:turn, 2s), () => timed(after: 200ms, () => desk.hold(abbott, school)))
    expect held.status() == 201 and outcome(held) == "expired" and desk.occupants(school) == 0
  })
}
