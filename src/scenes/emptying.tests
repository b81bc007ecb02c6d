import tasks
import server/scenarios { move_clock, wait }
import server/test_db
import ./desk { Desk, beds_in, moves_in, outcome, with_desk }
import ./stalls { keep, timed }

with scenarios

test "only a coordinator empties a shelter, and only once it's closed" {
  with_desk(desk => {
    school = desk.add_hall("School", 0, 5)
    _ = desk.hold_new("Abbott", 0, 2, school)
    expect outcome(desk.empty(school)) == "shelter_open"
    expect desk.empty(999).status() == 404

    _ = desk.set_closed(school, true)
    for client in [desk.manager, desk.observer] {
      expect client.post("/shelters/{school}/empty", "").status() == 403
    }

    expect desk.empty(school).body == `{"moved":[],"stayed":[1]}`
  })
}

test "those who need accessible beds go first, then the larger, and the rest wait for more room" {
  with_desk(desk => {
    (a, b, c) = (desk.add_hall("A", 1, 7), desk.add_hall("B", 1, 2), desk.add_hall("C", 0, 3))
    (p, q) = (desk.hold_new("P", 0, 2, a), desk.hold_new("Q", 0, 3, a))
    (r, s) = (desk.hold_new("R", 1, 1, a), desk.hold_new("S", 0, 1, a))
    before = desk.confirm(p).body
    _ = desk.confirm(q)
    _ = desk.set_closed(a, true)

    expect moves_in(desk.empty(a)) == ([(r, b), (q, c), (s, b)], [p])
    expect desk.reservation(p).body == before
    expect [q, r, s].map(id => desk.status_of(id)) == ["confirmed", "held", "held"]
    expect [a, b, c].map(shelter => desk.occupants(shelter)) == [2, 3, 3]
    expect moves_in(desk.empty(a)) == ([], [p])

    _ = desk.manager.post("/rooms/3/beds", `{"standard_beds":2}`)
    expect moves_in(desk.empty(a)) == ([(p, c)], [])
  })
}

test "each household of every exercise is ranked as things then are, and a lapsed hold counts for nothing" {
  with_desk(desk => {
    (a, b, c) = (desk.add_hall("A", 0, 9), desk.add_hall("B", 0, 4), desk.add_hall("C", 0, 5))
    _ = desk.set_closed(desk.add_hall("Also closed", 0, 40), true)
    late = desk.hold_new("Late", 0, 3, a)
    _ = desk.hold_new("Also late", 0, 5, c)
    move_clock(5m)
    fire = desk.in_new_exercise()
    (p, q, r) =
      (desk.hold_new("P", 0, 2, a), fire.hold_new("Q", 0, 2, a), desk.hold_new("R", 0, 2, a))
    move_clock(5m)
    _ = desk.set_closed(a, true)

    expect moves_in(desk.empty(a)) == ([(p, c), (q, b), (r, c)], [])
    expect desk.status_of(late) == "expired" and desk.occupants(a) == 0
  })
}

test "a hold that lapses during an emptying is listed as moved, and is expired in its new shelter" {
  with_desk(desk => {
    (from, to) = (desk.add_hall("From", 0, 5), desk.add_hall("To", 0, 5))
    (p, q) = (desk.hold_new("P", 0, 2, from), desk.hold_new("Q", 0, 2, from))
    brief = desk.in_new_exercise(1).hold_new("Brief", 0, 1, from)
    _ = desk.set_closed(from, true)

    (_, (emptied, took)) =
      tasks.all(() => keep(:places(q), 2s), () => timed(after: 200ms, () => desk.empty(from)))
    expect took > 1s and moves_in(emptied) == ([(p, to), (q, to), (brief, to)], [])

    lapsed = desk.reservation(brief)
    expect outcome(lapsed) == "expired" and lapsed.int_at("shelter_id") == to
    expect beds_in(lapsed).is_empty() and desk.occupants(to) == 4
  })
}

// What has become of someone who was given a bed in the hall that the others move to.
type Earlier = stays | has_left | has_lapsed
type Extra = Int where 0 <= it <= 2

test "households get the lowest-numbered free beds in turn, whatever gaps there are" (
  earlier: [Earlier; 6],
  households: [(Bool, Extra); 6],
) {
  set_time_limit(120s)
  with_desk(desk => {
    (from, to) = (desk.add_hall("From", 6, 18), desk.add_hall("To", 8, 22))
    brief = desk.in_new_exercise(60)
    var taken = List<Int>(), leaving = List<Int>()
    for at, fate in earlier {
      own = if fate == :has_lapsed { brief } else { desk }
      need = if at < 2 { (1, 0) } else { (0, 1) }
      held = own.try_hold_new("Earlier {at}", need.0, need.1, to)
      if fate == :stays { taken.push(held.int_at("places.0.bed_number")) }
      if fate == :has_left { leaving.push(held.int_at("id")) }
    }

    for id in leaving { _ = desk.release(id) }
    for at, (needs_access, extra) in households {
      _ = desk.hold_new("H{at}", Int(needs_access), Int(not needs_access) + extra, from)
    }

    move_clock(1m)
    _ = desk.set_closed(from, true)
    (moved, stayed) = moves_in(desk.empty(from))
    expect stayed.is_empty()
    for (id, _) in moved {
      for (_, _, bed) in beds_in(desk.reservation(id)) {
        var lowest = if bed <= 8 { 1 } else { 9 }
        while taken.has(lowest) { lowest += 1 }
        expect bed == lowest
        taken.push(bed)
      }
    }
  })
}

// Reservations 1 to 3 are in shelter 1, which is closed, and shelter 2 has room for them.
fn Desk.close_with_three_inside(self) {
  (school, _) = (@add_hall("School", 0, 3), @add_hall("Church", 0, 3))
  for name in ["P", "Q", "R"] { _ = @hold_new(name, 0, 1, school) }
  _ = @set_closed(school, true)
}

test "nobody sees a shelter half emptied" {
  with_desk(desk => {
    desk.close_with_three_inside()
    (_, seen) = tasks.all(
      () => desk.empty(1),
      () => tasks.map_index(100, at => {
        wait(3ms * at)
        desk.occupants(1)
      }),
    )
    expect Set.of(seen).keys().sorted() == [0, 3]
  })
}

test "whatever fails while a shelter is emptied, everyone moves or nobody does" {
  set_time_limit(120s)
  with_desk(desk => {
    desk.close_with_three_inside()
    reply = simulate(() => desk.empty(1))
    places = test_db.rows("select shelter_id, count(*) from place group by shelter_id")
    expect places == [["2", "3"]] or (places == [["1", "3"]] and reply.end is not :status(200))
  })
}
