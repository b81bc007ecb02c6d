// Changes to a household that has places. Ids count from 1, and `beds_in` gives each member's id,
// room and bed number.
import server/scenarios { move_clock }
import server/test_db
import ./desk { Change, beds_in, outcome, with_desk }

with scenarios

test "a confirmed household grows into the last bed, and keeps its beds when it's refused" {
  with_desk(desk => {
    id = desk.hold_new("Abbott", 0, 3, desk.add_hall("School", 0, 4))
    confirmed = desk.confirm(id)
    move_clock(1h)

    grown = desk.change(id, Change { add: (0, 1) })
    expect grown.status() == 200 and grown.int_at("id") == id and outcome(grown) == "confirmed"
    for date in ["held_at", "expires_at", "confirmed_at"] {
      expect grown.text_at(date) == confirmed.text_at(date)
    }

    expect beds_in(grown) == [(1, 1, 1), (2, 1, 2), (3, 1, 3), (4, 1, 4)]

    household = desk.observer.get("/households/1").body
    expect outcome(desk.change(id, Change { add: (0, 1) })) == "too_few_standard_beds"
    expect desk.reservation(id).body == grown.body
    expect desk.observer.get("/households/1").body == household

    // The refused change used up the id 5.
    swapped = desk.change(id, Change { add: (0, 1), remove: [2] })
    expect beds_in(swapped) == [(1, 1, 1), (3, 1, 3), (4, 1, 4), (6, 1, 2)]
    expect desk.change(id, Change { remove: [1, 3, 4, 6] }).status() == 400
  })
}

test "a household moves to a room that takes it all, and then stays there" {
  with_desk(desk => {
    school = desk.add_shelter("School")
    for at, beds in [2, 5] { _ = desk.add_room(school, "Room {at}", 100, 0, beds) }
    id = desk.hold_new("Abbott", 0, 2, school)
    expect beds_in(desk.reservation(id)) == [(1, 1, 1), (2, 1, 2)]

    expect beds_in(desk.change(id, Change { add: (0, 1) })) == [(1, 2, 1), (2, 2, 2), (3, 2, 3)]
    expect desk.observer.get("/shelters/{school}/occupancy").int_at("rooms.0.occupants") == 0
    expect beds_in(desk.change(id, Change { add: (0, 1), remove: [1, 2] }))
      == [(3, 2, 3), (4, 2, 1)]
  })
}

test "someone who comes to need an accessible bed takes company, and stays if that leaves" {
  with_desk(desk => {
    school = desk.add_shelter("School")
    _ = desk.add_room(school, "Office", 100, accessible: 0, standard: 3)
    _ = desk.add_room(school, "Ward", 100, accessible: 1, standard: 1)
    id = desk.hold_new("Abbott", 0, 3, school)

    expect beds_in(desk.change(id, Change { update: [(1, true)] }))
      == [(1, 2, 1), (2, 1, 2), (3, 2, 2)]
    expect beds_in(desk.change(id, Change { remove: [3] })) == [(1, 2, 1), (2, 1, 2)]

    // A new name needs no new bed, though one room would now do.
    expect beds_in(desk.change(id, Change { update: [(2, false)] })) == [(1, 2, 1), (2, 1, 2)]
    expect desk.observer.get("/households/1").text_at("members.1.name") == "Updated"
  })
}

test "a member gives up their floor to a newcomer who needs the accessible bed" {
  with_desk(desk => {
    school = desk.add_shelter("School")
    _ = desk.add_room(school, "Ward", 7, accessible: 1, standard: 2)
    id = desk.hold_new("Abbott", 0, 2, school)
    expect beds_in(desk.reservation(id)) == [(1, 1, 2), (2, 1, 3)]

    _ = desk.add_room(school, "Office", 100, accessible: 0, standard: 2)
    expect beds_in(desk.change(id, Change { add: (1, 0) })) == [(1, 1, 2), (2, 2, 1), (3, 1, 1)]
  })
}

test "a hold moves with its deadline, and stays where it is if it's refused" {
  with_desk(desk => {
    [a, b, c] = ["A", "B", "C"].map(name => desk.add_hall(name, 0, 4)) else panic("there are three")
    _ = desk.manager.patch("/shelters/{c}", `{"limits":{"toilets":1,"people_per_toilet":2}}`)
    id = desk.hold_new("Abbott", 0, 2, a)
    deadline = desk.reservation(id).text_at("expires_at")
    move_clock(5m)

    moved = desk.change(id, Change { shelter_id: b })
    expect moved.int_at("id") == id and moved.int_at("shelter_id") == b and outcome(moved) == "held"
    expect moved.text_at("expires_at") == deadline and beds_in(moved) == [(1, 2, 1), (2, 2, 2)]
    expect desk.occupants(a) == 0

    expect outcome(desk.change(id, Change { add: (0, 1), shelter_id: c })) == "too_few_toilets"
    expect desk.change(id, Change { shelter_id: 999 }).status() == 404
    expect desk.reservation(id).body == moved.body
    expect desk.observer.get("/households/1").int_at("members.size") == 2

    move_clock(5m)
    expect desk.occupants(b) == 0
    expect outcome(desk.change(id, Change { shelter_id: a })) == "hold_expired"
  })
}

test "a confirmed household moves out of a closed shelter, into a lapsed hold's beds, and not back" {
  with_desk(desk => {
    (school, church) = (desk.add_hall("School", 0, 3), desk.add_hall("Church", 0, 2))
    id = desk.hold_new("Abbott", 0, 3, school)
    confirmed_at = desk.confirm(id).text_at("confirmed_at")
    _ = desk.hold_new("Late", 0, 2, church)
    _ = desk.set_closed(school, true)
    move_clock(1h)

    stayed = desk.change(id, Change { remove: [1], shelter_id: school })
    expect beds_in(stayed) == [(2, 1, 2), (3, 1, 3)]

    moved = desk.change(id, Change { shelter_id: church })
    expect outcome(moved) == "confirmed" and moved.text_at("confirmed_at") == confirmed_at
    expect beds_in(moved) == [(2, 2, 1), (3, 2, 2)]
    expect outcome(desk.change(id, Change { shelter_id: school })) == "shelter_closed"
    expect outcome(desk.release(id)) == "released"
  })
}

test "a change names each member once, and leaves 1 to 200 of them" {
  with_desk(desk => {
    school = desk.add_shelter("School", toilets: 100)
    _ = desk.add_room(school, "Hall", 1000, accessible: 1, standard: 250)
    id = desk.hold_new("Abbott", 0, 3, school)
    _ = desk.hold_new("Baker", 0, 1, school)
    before = desk.reservation(id).body

    for change in [
      Change { remove: [1, 1] },
      Change { update: [(1, true), (1, true)] },
      Change { remove: [1], update: [(1, false)] },
      Change { remove: [4] },  // This is Baker's member.
      Change { update: [(4, false)] },
      Change { remove: [999] },
      Change { add: (0, 198) },
    ] {
      expect desk.change(id, change).status() == 400
    }

    path = "/reservations/{id}/change"
    expect desk.coordinator.post(path, `{"add":[{"name":"Cy"}]}`).status() == 400
    expect desk.coordinator.post(path, `{}`).body == before
    expect desk.manager.post(path, `{}`).status() == 403
    expect desk.observer.post(path, `{}`).status() == 403
    expect desk.change(999, Change {}).status() == 404
    expect desk.change(id, Change { add: (0, 200), remove: [1, 2, 3] }).int_at("places.size") == 200
  })
}

test "a reservation that has ended is refused as a confirmation is, even if the clock is set back" {
  with_desk(desk => {
    school = desk.add_hall("School", 0, 9)
    (late, gone) = (desk.hold_new("Late", 0, 1, school), desk.hold_new("Gone", 0, 1, school))
    _ = desk.release(gone)
    expect outcome(desk.change(gone, Change { add: (0, 1) })) == "already_released"
    unknown = Change { remove: [999_999], shelter_id: 999_999 }
    expect outcome(desk.change(gone, unknown)) == "already_released"

    move_clock(10m)
    refused = desk.change(late, Change { add: (0, 1) })
    expect outcome(refused) == "hold_expired"
    move_clock(-5m)
    expect desk.status_of(late) == "expired" and desk.occupants(school) == 0
    expect desk.confirm(late).body == refused.body
  })
}

test "a retry doesn't add anyone twice, and never calls an expired hold live" {
  with_desk(desk => {
    id = desk.hold_new("Abbott", 0, 2, desk.add_hall("School", 0, 9))
    retrying = desk.with_key("k")
    _ = simulate(only: [:lost_reply], () => retrying.change(id, Change { add: (0, 1) }))
    expect retrying.change(id, Change { add: (0, 1) }).int_at("places.size") == 3

    move_clock(10m)
    expect outcome(retrying.change(id, Change { add: (0, 1) })) == "expired"
  })
}

test "whatever fails during a change, the household has all of its new places or all of its old" {
  set_time_limit(120s)
  with_desk(desk => {
    (school, church) = (desk.add_hall("School", 0, 2), desk.add_hall("Church", 1, 2))
    id = desk.hold_new("Abbott", 0, 2, school)
    reply = simulate(() => desk.change(id, Change { add: (1, 0), remove: [1], shelter_id: church }))

    rows = test_db.rows("""
      select member.needs_accessible_bed::text, place.bed_id
      from member left join place on place.member_id = member.id order by member.id
      """)
    is_as_before = rows == [["false", "1"], ["false", "2"]]
    expect rows == [["false", "4"], ["true", "3"]]
      or (is_as_before and reply.end is not :status(200))
  })
}
