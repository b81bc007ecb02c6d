// A write that saves nothing says so, whether it's refused or gives up behind a slow one.
import tasks
import server/scenarios { Reply, wait }
import server/test_db
import ./desk { Desk, moves_in, outcome, with_desk }
import ./stalls { keep, timed }
import ./writes { Write }

with scenarios

fn gave_up(reply: Reply) -> Bool {
  reply.status() == 503 and reply.contains("retry-after") and not reply.contains("x-partly-done")
}

test "a confirmation that's refused isn't marked as partly done" {
  has_key = each(false, true)
  with_desk(desk => {
    id = desk.hold_new("Abbott", 0, 1, desk.add_hall("School", 0, 1))
    _ = desk.release(id)
    var client = copy desk.coordinator
    if has_key { client = client.with_header("idempotency-key", "k") }

    released = client.post("/reservations/{id}/confirm", "")
    missing = client.post("/reservations/999/confirm", "")
    expect not released.contains("x-partly-done") and not missing.contains("x-partly-done")
    expect outcome(released) == "already_released" and missing.status() == 404
  })
}

test "holds that give up behind a slow write aren't saved, and say so" {
  set_time_limit(120s)
  with_desk(desk => {
    crowd = stalls.crowd(desk, 20)
    (_, replies) = tasks.all(
      () => keep(:turn, 40s),
      () => tasks.map(
        crowd.households,
        id => timed(after: 1s, () => desk.hold(id, crowd.shelter)).0,
      ),
    )
    for reply in replies {
      expect reply.status() == 503 and reply.header("retry-after") != ""
    }

    expect desk.observer.get("/reservations").int_at("items.size") == 0
  })
}

// ## Behind an emptying

// Emptying `from` takes each of `moved` to `to`, and then `last`. The others are in a third
// shelter, where `lapsed` has expired.
data Evacuation { from: Int, to: Int, moved: List<Int>, last: Int, lapsed: Int, r: Int, s: Int }

fn Desk.evacuation(self, moved: Size) -> Evacuation {
  (from, to, third) = (@add_hall("From", 0, 30), @add_hall("To", 0, 40), @add_hall("Third", 0, 3))
  ids = List.filled_by(moved, at => @hold_new("P{at}", 0, 1, from))
  last = @hold_new("Last", 0, 1, from)
  (r, s) = (@hold_new("R", 0, 1, third), @hold_new("S", 0, 1, third))
  lapsed = @in_new_exercise(1).hold_new("Q", 0, 1, third)
  _ = @set_closed(from, true)
  wait(1s)
  Evacuation { from, to, moved: ids, last, lapsed, r, s }
}

fn Evacuation.empty_slowly(self, desk: Desk, how_long: Duration) {
  (_, (reply, _)) =
    tasks.all(() => keep(:places(@last), how_long), () => timed(200ms, () => desk.empty(@from)))
  expect moves_in(reply).0 == (@moved + [@last]).map(id => (id, @to))
}

// Five seconds into the emptying, this confirms one that has moved, `lapsed` and `r`, and releases
// `s`. It returns their replies in that order.
fn Evacuation.arrive(self, desk: Desk, emptying_takes: Duration) -> List<(Reply, Duration)> {
  (_, replies) = tasks.all(
    () => @empty_slowly(desk, emptying_takes),
    () => tasks.map([@moved[0], @lapsed, @r, @s], id => timed(after: 5s, () => if id == @s {
      desk.release(id)
    } else {
      desk.confirm(id)
    })),
  )
  replies
}

test "a confirmation that gives up behind an emptying isn't saved, and says so" {
  with_desk(desk => {
    all = desk.evacuation(moved: 1)
    replies = all.arrive(desk, emptying_takes: 40s)
    expect outcome(replies[2].0) == "confirmed" and replies[2].1 < 1s
    for (reply, took) in [replies[0], replies[1], replies[3]] {
      expect gave_up(reply) and 30s <= took < 31s
    }

    p = all.moved[0]
    expect [p, all.lapsed, all.r, all.s].map(id => desk.status_of(id))
      == ["held", "expired", "confirmed", "held"]
    expect desk.reservation(p).int_at("shelter_id") == all.to
    expect outcome(desk.confirm(p)) == "confirmed"
    expect outcome(desk.confirm(all.lapsed)) == "hold_expired"
  })
}

test "twenty confirmations that give up together each say so" {
  with_desk(desk => {
    all = desk.evacuation(moved: 20)
    (_, replies) = tasks.all(
      () => all.empty_slowly(desk, 40s),
      () => tasks.map(all.moved, id => timed(after: 5s, () => desk.confirm(id)).0),
    )
    expect replies.all(gave_up) and all.moved.all(id => desk.status_of(id) == "held")
  })
}

test "confirmations that wait for a shorter emptying are answered when it ends" {
  with_desk(desk => {
    all = desk.evacuation(moved: 1)
    replies = all.arrive(desk, emptying_takes: 10s)
    expect replies.map(((reply, _)) => outcome(reply))
      == ["confirmed", "hold_expired", "confirmed", "released"]
    expect replies.map(((_, took)) => 4s < took < 6s) == [true, true, false, true]

    (p, _) = replies[0]
    expect p.int_at("shelter_id") == all.to and p.int_at("places.0.room_id") == 2
  })
}

// ## Every kind of write

fn everything_saved() -> List<List<Text?>> {
  test_db.rows("""
    select account::text from account union all select exercise::text from exercise
    union all select shelter::text from shelter union all select room::text from room
    union all select bed::text from bed union all select household::text from household
    union all select member::text from member union all select reservation::text from reservation
    union all select place::text from place order by 1
    """)
}

// Sets up the desk, and returns each kind of write. Those for a reservation are also for one that
// has lapsed, is confirmed, is released or doesn't exist.
fn Desk.every_write(self) -> List<Write> {
  writes.set_up(self)
  hall = @add_hall("Annex", 0, 2)
  (confirmed, released) = (@hold_new("Evans", 0, 1, hall), @hold_new("Fox", 0, 1, hall))
  _ = (@confirm(confirmed), @release(released))
  others = writes.all
    .filter(write => write.path.starts_with("/reservations/2/"))
    .flat_map(write => {
      [1, confirmed, released, 999].map(id => Write {
        ..copy write,
        path: write.path.replace("2", "{id}"),
      })
    })

  writes.all + others
}

fn Desk.send(self, write: Write, key: Text?) -> Reply {
  sender = write.sender(self).with_timeout(11m)  // The slow routes have ten minutes.
  write.send(if key is some(text) { sender.with_header("idempotency-key", text) } else { sender })
}

// Alone, a write gives up in the database. In a crowd, most give up in the server's own line.
test "every kind of write that gives up has saved nothing, and says so" {
  set_time_limit(120s)
  (is_crowd, has_key) = (each(false, true), each(false, true))
  with_desk(desk => {
    all = desk.every_write()
    before = everything_saved()
    for group in all.chunks(if is_crowd { all.size } else { 1 }) {
      (_, replies) = tasks.all(
        () => keep(:reservations, 11m),
        () => tasks.map_index(group.size, at => {
          timed(after: 1s, () => desk.send(group[at], if has_key { "key {at}" } else { none })).0
        }),
      )
      for reply in replies { expect gave_up(reply) }
    }

    expect everything_saved() == before
  })
}

// Most are refused the second time, or once the exercise has ended, or for an id that's unknown.
test "no kind of refusal saves anything, or says that it may have, unless a hold has expired" {
  set_time_limit(120s)
  (has_ended, has_key) = (each(false, true), each(false, true))
  with_desk(desk => {
    all = desk.every_write()
    if has_ended { _ = desk.end_exercise() }
    unknown = all.map(write => Write { ..copy write, path: write.path.replace("/1", "/999") })

    // The exercise's end comes early in the list, and would decide all that follow.
    for at, write in (unknown + all + all).filter(write => write.path != "/exercises/1/end") {
      before = everything_saved()
      reply = desk.send(write, if has_key { "key {at}" } else { none })
      has_expired = outcome(reply) == "hold_expired"
      expect reply.contains("x-partly-done") == has_expired
      expect reply.status() < 400 or has_expired or everything_saved() == before
    }
  })
}
