// No write is refused, or made late, because other writes went on while it ran. A write can take
// seconds, as when it frees tens of thousands of places. A statement takes none of a scene's time,
// so these slow the database down instead.
import tasks
import server/scenarios { Reply, move_clock, set_peer, wait }
import ./desk { Desk, household_json, outcome, with_desk }
import ./stalls { wait_for_deadline }
import ./writes

with scenarios

// Sends a request to a slow database, while households arrive at three doors in an exercise that
// has nothing to do with it. Each of those has to be recorded too.
fn amid_traffic(desk: Desk, request: concurrent fn() -> Reply) -> Reply {
  path = "/exercises/{desk.in_new_exercise().exercise}/households"
  set_peer("sql", :slow(400ms))
  (reply, _) = tasks.all(
    () => {
      wait(10s)
      request()
    },
    () => tasks.map_index(3, door => {
      wait(1s * door)
      for at in 0..12 {
        body = household_json("Door {door}, arrival {at}", 0, 1)
        expect desk.coordinator.post(path, body).status() == 201
      }
    }),
  )
  reply
}

test "every kind of write gets through while others go on" {
  set_time_limit(120s)
  write = writes.all[each(0..writes.all.size)]
  with_desk(desk => {
    writes.set_up(desk)
    expect amid_traffic(desk, () => write.send(write.sender(desk))).status() < 300
  })
}

// Connecting to the slow database would take longer than the test leaves before a deadline.
fn open_connections(desk: Desk) {
  _ = tasks.map_index(8, _ => desk.observer.get("/exercises/{desk.exercise}"))
}

// On a connection that hasn't made one before, a confirmation takes ten round trips to read the
// clock, so this leaves no time to wait. Round by round, it's sent later into another write.
test "a confirmation that's a second early isn't made late by another write" {
  set_time_limit(120s)
  with_desk(desk => {
    open_connections(desk)
    for round in 0..12 {
      hall = desk.add_hall("Hall {round}", accessible: 0, standard: 1)
      held = desk.try_hold_new("First {round}", 0, 1, hall)
      move_clock(590s)

      set_peer("sql", :slow(80ms))
      (_, confirmation) = tasks.all(
        () => {
          wait_for_deadline(held, -1s - 60ms * round)
          desk.add_household("Other {round}", 0, 1)
        },
        () => {
          wait_for_deadline(held, -1s)
          outcome(desk.confirm(held.int_at("id")))
        },
      )
      set_peer("sql", :ok)
      expect confirmation == "confirmed"
    }
  })
}
