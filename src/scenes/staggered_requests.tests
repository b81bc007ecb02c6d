// Each test races two requests that depend on the same rows. Round by round, the second starts a
// little later, so that it meets the first at each of its statements.
import tasks
import server/scenarios { Reply, move_clock, wait }
import ./desk { Change, Desk, outcome, with_desk }

with scenarios

// `play` is given a new name, and how far the first request should lead the second. It returns how
// the round ended, and this lists each ending once. A test expects both of the endings that one
// request after the other would have, which also shows that the rounds span the moment that
// matters.
fn endings(play: fn(Str, Duration) -> Text) -> List<Text> {
  var seen = Set<Text>()
  for lead in -60..=120 by 2 { seen.add(play("Round {lead}", 1ms * lead)) }
  seen.keys().sorted()
}

fn overlap(
  lead: Duration,
  first: concurrent fn() -> Reply,
  second: concurrent fn() -> Reply,
) -> (Reply, Reply) {
  tasks.all(
    () => {
      if lead < 0s { wait(0s - lead) }
      first()
    },
    () => {
      if lead > 0s { wait(lead) }
      second()
    },
  )
}

// One field of each item in a reply's list.
fn column(reply: Reply, list: Str, field: Str) -> List<Text> {
  List.filled_by(reply.int_at("{list}.size"), at => reply.json_at("{list}.{at}.{field}"))
}

test "a hold that races a correction places the members that the household ends up with" {
  set_time_limit(120s)
  with_desk(desk => {
    seen = endings((name, lead) => {
      (hall, household) = (desk.add_hall(name, 1, 2), desk.add_household(name, 0, 2))
      (held, corrected) =
        overlap(lead, () => desk.hold(household, hall), () => desk.correct(household, 1, 2))

      now = desk.observer.get("/households/{household}")
      expect column(held, "places", "member_id") == column(now, "members", "id")
      expect column(held, "places", "is_accessible")
        == column(now, "members", "needs_accessible_bed")
      "{outcome(corrected)}, {outcome(held)} for {desk.occupants(hall)}"
    })

    expect seen == ["200, held for 3", "already_placed, held for 2"]
  })
}

test "a hold that races the removal of a bed never gets a bed that's gone" {
  set_time_limit(120s)
  spare = each(0, 1)
  with_desk(desk => {
    seen = endings((name, lead) => {
      (school, household) = (desk.add_shelter(name), desk.add_household(name, 0, 2))
      beds_path = "/rooms/{desk.add_room(school, "Hall", 99, 0, 2 + spare)}/beds"
      bed = desk.observer.get(beds_path).int_at("items.0.id")
      (held, removed) =
        overlap(lead, () => desk.hold(household, school), () => desk.manager.delete("/beds/{bed}"))

      left = column(desk.observer.get(beds_path), "items", "id")
      expect left.has("{bed}") == (removed.status() != 204)
      if held.status() == 201 { expect column(held, "places", "bed_id") == left[..2] }
      "{outcome(removed)}, {outcome(held)} for {desk.occupants(school)}"
    })

    if_removed = if spare == 1 { "204, held for 2" } else { "204, too_few_standard_beds for 0" }
    expect seen == [if_removed, "bed_taken, held for 2"]
  })
}

test "a hold that races a cut in a room's floor never leaves the room overfull" {
  set_time_limit(120s)
  with_desk(desk => {
    seen = endings((name, lead) => {
      (school, household) = (desk.add_shelter(name), desk.add_household(name, 0, 2))
      office = desk.add_room(school, "Office", 7, accessible: 0, standard: 2)
      (held, cut) = overlap(
        lead,
        () => desk.hold(household, school),
        () => desk.manager.patch("/rooms/{office}", `{"floor_area":6.99}`),
      )

      area = desk.observer.get("/shelters/{school}/rooms").json_at("items.0.floor_area")
      "{outcome(cut)}, {outcome(held)} for {desk.occupants(school)} on {area}"
    })

    expect seen == ["200, too_little_floor_space for 0 on 6.99", "409, held for 2 on 7.00"]
  })
}

// How a reservation that was raced for has ended up.
fn aftermath(desk: Desk, id: Int) -> Text {
  shown = desk.reservation(id)
  arrival = if shown.contains("confirmed_at") { "arrived" } else { "absent" }
  "{arrival} and {outcome(shown)}, leaving {desk.occupants(shown.int_at("shelter_id"))}"
}

test "a confirmation that races a release doesn't outlast it" {
  set_time_limit(120s)
  with_desk(desk => {
    seen = endings((name, lead) => {
      id = desk.hold_new(name, 0, 2, desk.add_hall(name, 0, 2))
      (confirmed, released) = overlap(lead, () => desk.confirm(id), () => desk.release(id))
      expect outcome(released) == "released"
      "{outcome(confirmed)}: {aftermath(desk, id)}"
    })

    expect seen == [
      "already_released: absent and released, leaving 0",
      "confirmed: arrived and released, leaving 0",
    ]
  })
}

test "a confirmation that races the end of its exercise doesn't outlast it" {
  set_time_limit(120s)
  with_desk(desk => {
    seen = endings((name, lead) => {
      drill = desk.in_new_exercise()
      id = drill.hold_new(name, 0, 2, desk.add_hall(name, 0, 2))
      (confirmed, ended) = overlap(lead, () => desk.confirm(id), () => drill.end_exercise())
      expect ended.status() == 200
      "{outcome(confirmed)}: {aftermath(desk, id)}"
    })

    expect seen == [
      "already_released: absent and released, leaving 0",
      "confirmed: arrived and released, leaving 0",
    ]
  })
}

test "a confirmation at the deadline either keeps its beds, or loses to a manager who removes one" {
  set_time_limit(120s)
  with_desk(desk => {
    seen = endings((name, lead) => {
      held = desk.try_hold_new(name, 0, 2, desk.add_hall(name, 0, 2))
      (id, bed) = (held.int_at("id"), held.int_at("places.0.bed_id"))
      move_clock(590s)
      (confirmed, removed) = overlap(
        lead,
        () => desk.confirm(id),
        () => {
          move_clock(20s)
          desk.manager.delete("/beds/{bed}")
        },
      )
      "{outcome(confirmed)}, {outcome(removed)}: {aftermath(desk, id)}"
    })

    expect seen == [
      "confirmed, bed_taken: arrived and confirmed, leaving 2",
      "hold_expired, 204: absent and expired, leaving 0",
    ]
  })
}

// In each round, the clock passes the deadline when the confirmation is a little further on its
// way.
test "a confirmation at the deadline and a new hold never both get the beds" {
  with_desk(desk => {
    var winners = Set<Text>()
    for round in 0..25 {
      hall = desk.add_hall("Hall {round}", accessible: 0, standard: 2)
      rival = desk.add_household("Rival {round}", 0, 2)
      id = desk.hold_new("First {round}", 0, 2, hall)
      move_clock(590s)

      (confirmation, rivals_hold) = tasks.all(
        () => outcome(desk.confirm(id)),
        () => {
          wait(2ms * round)
          move_clock(20s)
          outcome(desk.hold(rival, hall))
        },
      )
      if confirmation == "confirmed" {
        expect rivals_hold == "too_few_standard_beds" and desk.status_of(id) == "confirmed"
      } else {
        expect confirmation == "hold_expired" and rivals_hold == "held"
        expect desk.status_of(id) == "expired"
      }

      winners.add(confirmation)
    }

    expect winners.size == 2  // Otherwise the rounds have missed the moment that matters.
  })
}

test "a hold never gets the beds of a household that's being changed" {
  set_time_limit(120s)
  with_desk(desk => {
    seen = endings((name, lead) => {
      (hall, rival) = (desk.add_hall(name, 0, 3), desk.add_household("{name} rival", 0, 2))
      id = desk.hold_new(name, 0, 2, hall)
      (changed, held) =
        overlap(lead, () => desk.change(id, Change { add: (0, 1) }), () => desk.hold(rival, hall))
      "{outcome(changed)}, {outcome(held)}"
    })

    expect seen == ["held, too_few_standard_beds"]
  })
}

test "a move that races a hold gets all of its new beds, or keeps its old ones" {
  set_time_limit(120s)
  with_desk(desk => {
    seen = endings((name, lead) => {
      (from, to) = (desk.add_hall("{name} from", 0, 2), desk.add_hall("{name} to", 0, 2))
      id = desk.hold_new(name, 0, 2, from)
      rival = desk.add_household("{name} rival", 0, 1)
      (moved, held) =
        overlap(lead, () => desk.change(id, Change { shelter_id: to }), () => desk.hold(rival, to))
      "{outcome(moved)}, {outcome(held)}, {desk.occupants(from)} and {desk.occupants(to)}"
    })

    expect seen == ["held, too_few_standard_beds, 0 and 2", "too_few_standard_beds, held, 2 and 1"]
  })
}

test "a hold comes before a shelter is emptied or after, and never in the middle" {
  set_time_limit(120s)
  with_desk(desk => {
    seen = endings((name, lead) => {
      (from, to) = (desk.add_hall("{name} from", 0, 2), desk.add_hall("{name} to", 0, 2))
      for at in 0..2 { _ = desk.hold_new("{name} {at}", 0, 1, from) }
      _ = desk.set_closed(from, true)
      rival = desk.add_household("{name} rival", 0, 1)

      (emptied, held) = overlap(lead, () => desk.empty(from), () => desk.hold(rival, to))
      _ = desk.set_closed(to, true)
      "{emptied.int_at("moved.size")} moved, {outcome(held)}"
    })

    expect seen == ["1 moved, held", "2 moved, too_few_standard_beds"]
  })
}

test "a hold that races a new length never has less time than its exercise then gives" {
  set_time_limit(120s)
  seconds = each(300, 900)
  with_desk(desk => {
    seen = endings((name, lead) => {
      drill = desk.in_new_exercise()
      (hall, household) = (desk.add_hall(name, 0, 2), drill.add_household(name, 0, 2))
      (held, set) =
        overlap(lead, () => desk.hold(household, hall), () => drill.set_hold_seconds(seconds))
      expect set.status() == 200
      "{desk.length_of(held.int_at("id")).seconds()}"
    })

    expect seen.join(" or ") == if seconds == 300 { "300 or 600" } else { "900" }
  })
}

test "a confirmation that races a longer length keeps the dates that it was told" {
  set_time_limit(120s)
  with_desk(desk => {
    seen = endings((name, lead) => {
      drill = desk.in_new_exercise()
      id = drill.hold_new(name, 0, 2, desk.add_hall(name, 0, 2))
      (confirmed, set) = overlap(lead, () => desk.confirm(id), () => drill.set_hold_seconds(900))
      expect set.status() == 200 and desk.reservation(id).body == confirmed.body
      "{outcome(confirmed)} with {desk.length_of(id).seconds()}"
    })

    expect seen == ["confirmed with 600", "confirmed with 900"]
  })
}

test "more time at the deadline either keeps a hold's beds, or leaves it expired for good" {
  set_time_limit(120s)
  with_desk(desk => {
    seen = endings((name, lead) => {
      drill = desk.in_new_exercise()
      (hall, rival) = (desk.add_hall(name, 0, 2), desk.add_household(name, 0, 1))
      id = drill.hold_new(name, 0, 2, hall)
      move_clock(590s)
      (set, held) = overlap(
        lead,
        () => drill.set_hold_seconds(900),
        () => {
          move_clock(20s)
          desk.hold(rival, hall)
        },
      )
      expect set.status() == 200
      "{outcome(held)}: {aftermath(desk, id)}, with {desk.length_of(id).seconds()}"
    })

    expect seen == [
      "held: absent and expired, leaving 1, with 600",
      "too_few_standard_beds: absent and held, leaving 2, with 900",
    ]
  })
}
