// What a request gets when its idempotency key has been sent before.
import server/scenarios { move_clock }
import ./desk { Change, beds_in, outcome, with_desk }

with scenarios

test "a key stands for one coordinator's one hold, which a repeat shows as it is by then" {
  with_desk(desk => {
    school = desk.add_hall("School", 0, 4)
    (p, q) = (desk.add_household("P", 0, 2), desk.add_household("Q", 0, 2))
    first = desk.with_key("k").hold(p, school)
    expect first.status() == 201

    expect outcome(desk.with_key("k").hold(q, school)) == "key_reused"
    expect desk.observer.get("/reservations?household_id={q}").int_at("items.size") == 0

    other = desk.with_new_coordinator()
    second = other.with_key("k").hold(q, school)
    expect second.status() == 201 and second.int_at("household_id") == q
    expect second.int_at("id") != first.int_at("id")

    confirmed = desk.confirm(first.int_at("id"))
    repeat = desk.with_key("k").hold(p, school)
    expect repeat.status() == 201 and repeat.contains("x-already-done")
    expect outcome(repeat) == "confirmed" and repeat.body == confirmed.body
  })
}

test "a hold that's refused doesn't use up its key" {
  with_desk(desk => {
    school = desk.add_hall("School", 0, 4)
    _ = desk.confirm(desk.hold_new("P", 0, 2, school))
    (q, r) = (desk.hold_new("Q", 0, 2, school), desk.add_household("R", 0, 2))
    expect outcome(desk.with_key("j").hold(r, school)) == "too_few_standard_beds"

    _ = desk.release(q)
    held = desk.with_key("j").hold(r, school)
    expect held.status() == 201 and beds_in(held).map(bed => bed.2) == [3, 4]
  })
}

test "confirming and releasing ignore a key" {
  with_desk(desk => {
    school = desk.add_hall("School", 0, 4)
    (a, b) = (desk.hold_new("A", 0, 2, school), desk.hold_new("B", 0, 2, school))
    keyed = desk.with_key("k")

    replies = [keyed.confirm(a), keyed.confirm(b), keyed.release(a), keyed.release(b)]
    expect replies.map(reply => (reply.int_at("id"), outcome(reply)))
      == [(a, "confirmed"), (b, "confirmed"), (a, "released"), (b, "released")]
    expect replies.all(reply => reply.status() == 200 and not reply.contains("x-already-done"))
    expect outcome(keyed.confirm(a)) == "already_released"
  })
}

test "a change that's too late records the expiry, and its repeat is told the same" {
  with_desk(desk => {
    id = desk.hold_new("P", 0, 2, desk.add_hall("School", 0, 4))
    move_clock(10m)
    first = desk.with_key("k").change(id, Change { add: (0, 1) })
    move_clock(-5m)
    repeat = desk.with_key("k").change(id, Change { add: (0, 1) })

    expect outcome(first) == "hold_expired" and repeat.body == first.body
    expect first.contains("x-partly-done") and not repeat.contains("x-partly-done")
    expect outcome(desk.with_key("k").change(id, Change {})) == "key_reused"
    expect desk.status_of(id) == "expired"
  })
}
