// A write that has been saved is answered, whatever the writes after it do.
import tasks
import server/scenarios
import ./desk { admin, with_desk }
import ./stalls { keep, timed }
import ./writes

with scenarios

// The write waits a second for its turn, and the others line up behind it meanwhile.
test "no kind of write waits for its reply behind a slow one that came after it" {
  set_time_limit(120s)
  write = writes.all[each(0..writes.all.size)]
  with_desk(desk => {
    writes.set_up(desk)
    crowd = stalls.crowd(desk, 20)
    shed = desk.add_hall("Shed", 0, 1)
    moving = crowd.desk.hold_new("Moving", 0, 1, shed)
    _ = desk.set_closed(shed, true)

    ((reply, took), _, _) = tasks.all(
      () => timed(after: 200ms, () => write.send(write.sender(desk))),
      () => tasks.all(() => keep(:turn, 1200ms), () => keep(:places(moving), 8s)),
      () => tasks.all(
        () => timed(after: 400ms, () => desk.empty(shed)),
        () => crowd.hold_all(600ms),
      ),
    )
    expect reply.status() < 300 and took < 2s
  })
}

test "no kind of write is refused its reply because its token was revoked after it" {
  set_time_limit(120s)
  by_accounts = writes.all.filter(write => write.who != :admin)
  write = by_accounts[each(0..by_accounts.size)]
  with_desk(desk => {
    writes.set_up(desk)
    account = if write.who == :manager { 1 } else { 2 }
    crowd = stalls.crowd(desk.with_new_coordinator(), 20)
    ((reply, _), _, _) = tasks.all(
      () => timed(after: 200ms, () => write.send(write.sender(desk))),
      () => keep(:turn, 1200ms),
      () => tasks.all(
        () => timed(after: 400ms, () => admin().delete("/accounts/{account}/token")),
        () => crowd.hold_all(600ms),
      ),
    )
    expect reply.status() < 300
  })
}
