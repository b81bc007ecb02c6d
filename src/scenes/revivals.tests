// Whatever a write is doing to a hold as its deadline passes, every reply tells the same story.
import tasks
import server/scenarios { Reply, wait }
import ./desk { Change, Desk, outcome, with_desk }
import ./stalls { keep, let_commits_be_stopped, timed, wait_for_deadline }

with scenarios

// A hold of three seconds, which has the only bed in its hall. `rival` has no reservation.
data Hold { desk: Desk, held: Reply, id: Int, hall: Int, rival: Int }

fn Hold.new(desk: Desk, name: Str) -> Hold {
  drill = desk.in_new_exercise(3)
  (hall, rival) = (desk.add_hall(name, 0, 1), desk.add_household(name, 0, 1))
  held = drill.try_hold_new(name, 0, 1, hall)
  Hold { desk: drill, id: held.int_at("id"), held, hall, rival }
}

// Each write that a hold can only get before its deadline.
type Write = confirm | release | change | extend | end_exercise

fn Hold.send(self, write: Write) -> Reply {
  match write {
    :confirm => @desk.confirm(@id)
    :release => @desk.release(@id)
    :change =>
      @desk.change(@id, Change { add: (0, 1), remove: [@held.int_at("places.0.member_id")] })
    :extend => @desk.set_hold_seconds(3600)
    :end_exercise => @desk.end_exercise()
  }
}

// Each way to learn that a hold is over.
type Look = shown | listed | occupancy | ranking | rivals_hold

fn Hold.seems_over(self, look: Look) -> Bool {
  observer = @desk.observer
  match look {
    :shown => @desk.status_of(@id) == "expired"
    :listed =>
      observer.get("/reservations?shelter_id={@hall}&status=expired").int_at("items.size") == 1
    :occupancy => @desk.occupants(@hall) == 0
    :ranking => not observer.get("/households/{@held.int_at("household_id")}/shelters")
      .contains("reservation_id")
    :rivals_hold => @desk.hold(@rival, @hall).status() == 201
  }
}

// Checks that the write's reply and a look from just after the deadline both agree with how the
// hold has ended up, which it returns.
fn Hold.ending(self, write: Write, reply: Reply, look: Look, seemed_over: Bool) -> Text {
  last = @desk.reservation(@id)
  status = outcome(last)
  is_shown = look is :shown | :listed
  expect seemed_over == (status == "expired" or (status == "released" and not is_shown))
  expect (last.text_at("expires_at") != @held.text_at("expires_at")) == (status == "held")
  match write {
    :confirm => expect outcome(reply) == if status == "expired" { "hold_expired" } else { status }
    :release => expect outcome(reply) == status
    :change => expect status == "expired" and outcome(reply) is "held" | "hold_expired"
    :extend | :end_exercise => expect reply.status() == 200
  }

  status
}

test "no reply is contradicted by a write that's stuck as the deadline passes" {
  set_time_limit(120s)
  (write, has_had_turn) = (each(Write.all), each(false, true))
  with_desk(desk => {
    let_commits_be_stopped()
    for look in Look.all {
      hold = Hold(desk, look.name)
      wait_for_deadline(hold.held, -1s)
      (_, reply, seemed_over) = tasks.all(
        () => keep(if has_had_turn { :commit(hold.id) } else { :turn }, 2s),
        () => {
          wait(300ms)
          hold.send(write)
        },
        () => {
          wait_for_deadline(hold.held, 300ms)
          hold.seems_over(look)
        },
      )
      status = hold.ending(write, reply, look, seemed_over)

      // One that has had its turn in time isn't made late by being slow, or by a later write.
      if has_had_turn {
        expect if write == :change { outcome(reply) == "held" } else { status != "expired" }
      }
    }
  })
}

// Round by round, the deadline comes at each of the write's statements.
test "no read is contradicted by a write that's sent at the deadline" {
  set_time_limit(120s)
  write = each(Write.all)
  with_desk(desk => {
    var endings = Set<Text>()
    for lead in 0..=120 by 4 {
      hold = Hold(desk, "Round {lead}")
      (reply, seemed_over) = tasks.all(
        () => {
          wait_for_deadline(hold.held, 0s - 1ms * lead)
          hold.send(write)
        },
        () => {
          wait_for_deadline(hold.held, 0s)
          hold.seems_over(:shown)
        },
      )
      endings.add("{outcome(reply)}, {hold.ending(write, reply, :shown, seemed_over)}")
    }

    expect endings.size == 2  // Otherwise the rounds have missed the moment that matters.
  })
}

test "a hold that waited for its turn isn't refused for one that was read as expired meanwhile" {
  is_same_household = each(false, true)
  with_desk(desk => {
    hold = Hold(desk, "First")
    household = if is_same_household { hold.held.int_at("household_id") } else { hold.rival }
    wait_for_deadline(hold.held, -1s)
    (_, (second, _), (first, took)) = tasks.all(
      () => keep(:turn, 2s),
      () => timed(after: 300ms, () => desk.hold(household, hold.hall)),
      () => timed(after: 1300ms, () => desk.reservation(hold.id)),
    )
    expect outcome(first) == "expired" and took < 300ms and outcome(second) == "held"
  })
}
