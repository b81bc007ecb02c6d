// A household that arrives in time is confirmed, whatever slow write is going on elsewhere.
import tasks
import server/scenarios { wait }
import ./desk { admin, moves_in, outcome, with_desk }
import ./stalls { keep, let_commits_be_stopped, timed, wait_for_deadline }

with scenarios

type Slow = emptying | ending | extending

// What else fills the server meanwhile, with more requests than it has connections.
type Traffic = holds | arrivals_that_wait | reads_that_wait

test "a confirmation that's a second early succeeds at once, behind any slow write and any queue" {
  set_time_limit(120s)
  (slow, traffic) = (each(Slow.all), each(Traffic.all))
  with_desk(desk => {
    let_commits_be_stopped()
    crowd = stalls.crowd(desk, if traffic == :holds { 40 } else { 0 })
    (busy, shed) = (desk.in_new_exercise(3), desk.add_hall("Shed", 0, 1))
    stuck = busy.hold_new("Stuck", 0, 1, shed)
    _ = desk.set_closed(shed, true)

    // The emptying moves its household to this same hall, which is the emptiest.
    (drill, hall) = (desk.in_new_exercise(4), desk.add_hall("Hall", 0, 50))
    holds = List.filled_by(3, at => drill.try_hold_new("H{at}", 0, 1, hall))

    ((_, slow_reply), _, arrivals) = tasks.all(
      () => tasks.all(
        () => keep(:commit(stuck), 8s),
        () => {
          wait(200ms)
          match slow {
            :emptying => desk.empty(shed)
            :ending => busy.end_exercise()
            :extending => busy.set_hold_seconds(3600)
          }
        },
      ),
      () => {
        wait_for_deadline(holds[0], -1300ms)
        match traffic {
          :holds => crowd.hold_all(after: 0s)
          :arrivals_that_wait => _ = tasks.map_index(20, _ => desk.confirm(stuck))
          :reads_that_wait => _ = tasks.map_index(20, _ => desk.reservation(stuck))
        }
      },
      () => tasks.map(holds, held => {
        wait_for_deadline(held, -1s)
        timed(after: 0s, () => desk.confirm(held.int_at("id")))
      }),
    )

    expect slow_reply.status() == 200
    for at, (reply, took) in arrivals {
      expect outcome(reply) == "confirmed" and took < 1s
      expect reply.json_at("places") == holds[at].json_at("places")
      expect desk.reservation(reply.int_at("id")).body == reply.body
    }
  })
}

// Round by round, the confirmation is sent earlier. In every other, so is the emptying.
test "a confirmation at the deadline and an emptying never both get the beds" {
  set_time_limit(120s)
  with_desk(desk => {
    var endings = Set<Text>()
    for lead in 0..=100 by 5 {
      (from, to) = (desk.add_hall("From {lead}", 0, 2), desk.add_hall("To {lead}", 0, 2))
      q = desk.hold_new("Q {lead}", 0, 2, from)
      _ = (desk.confirm(q), desk.set_closed(from, true))
      drill = desk.in_new_exercise(2)
      p = drill.try_hold_new("P", 0, 2, to)

      (confirmed, emptied) = tasks.all(
        () => {
          wait_for_deadline(p, 0s - 1ms * lead)
          desk.confirm(p.int_at("id"))
        },
        () => {
          wait_for_deadline(p, if lead % 10 == 0 { 0s } else { -40ms })
          desk.empty(from)
        },
      )
      expect desk.status_of(q) == "confirmed" and desk.reservation(q).int_at("places.size") == 2
      endings.add("{outcome(confirmed)}, {moves_in(emptied).0.size} moved, {desk.occupants(to)}")
      _ = desk.set_closed(to, true)
    }

    expect endings.keys().sorted()
      == ["confirmed, 0 moved, 2", "hold_expired, 0 moved, 0", "hold_expired, 1 moved, 2"]
  })
}

test "a confirmation in a shelter that's being emptied moves with it, and spoils nothing" {
  is_before_its_move = each(false, true)
  with_desk(desk => {
    (from, to) = (desk.add_hall("From", 0, 3), desk.add_hall("To", 0, 3))
    ids = ["P", "Q", "R"].map(name => desk.hold_new(name, 0, 1, from))
    _ = desk.set_closed(from, true)
    id = if is_before_its_move { ids[2] } else { ids[0] }

    (_, (emptied, _), (confirmed, _)) = tasks.all(
      () => keep(:places(ids[1]), 2s),
      () => timed(after: 200ms, () => desk.empty(from)),
      () => timed(after: 1s, () => desk.confirm(id)),
    )
    expect moves_in(emptied).0 == ids.map(moved => (moved, to))
      and outcome(confirmed) == "confirmed"
    expect desk.status_of(id) == "confirmed" and desk.occupants(to) == 3
  })
}

test "the admin isn't told that a token is revoked while a confirmation could still be saved with it" {
  method = each("DELETE", "POST")
  with_desk(desk => {
    let_commits_be_stopped()
    id = desk.hold_new("Abbott", 0, 1, desk.add_hall("School", 0, 1))
    (_, (confirmed, _), status) = tasks.all(
      () => keep(:commit(id), 2s),
      () => timed(after: 200ms, () => desk.confirm(id)),
      () => {
        wait(1s)
        expect admin().call(method, "/accounts/2/token", "").status() < 300
        desk.status_of(id)
      },
    )
    expect outcome(confirmed) == "confirmed" and status == "confirmed"
  })
}
