// Helpers that make a write slow. A statement takes none of a scene's time, so these lock what the
// write needs, from a connection of the scene's own.
import tasks
import time
import server/db
import server/scenarios { Reply, wait }
import server/test_db
import ../access
import ./desk { Desk }

// - `turn` stands in for a slow write that another copy of the server is making.
// - `reservations` stands in for one that has changed them all, so that a confirmation waits too.
// - `places` stops a write that moves or frees that reservation's, partway through its work.
// - `commit` stops a write that has changed that reservation, at the very end of its commit.
pub type Lock = turn | reservations | places(Int) | commit(Int)

// A scene has to call this before it keeps a `commit`.
pub fn let_commits_be_stopped() {
  with db.Pool = db.new_pool(), db.Db = test_db.of_scene() {
    _ = db.execute(db.unchecked("""
      create function stall() returns trigger language plpgsql
        as 'begin perform pg_advisory_xact_lock_shared(-new.id); return null; end'
      """))
    _ = db.execute(db.unchecked("""
      create constraint trigger stall after update on reservation initially deferred
        for each row execute function stall()
      """))
  }
}

pub fn keep(lock: Lock, how_long: Duration) {
  var database = test_db.of_scene()
  database.idle_transaction_timeout = none
  with db.Pool = db.new_pool(), db.Db = database {
    db.transaction_no_retry(tx => {
      match lock {
        :turn => access.take_turn(edit tx)
        :reservations => {
          access.take_turn(edit tx)
          _ = tx.execute_all<Int>(db.unchecked("select id from reservation for update"))
        }
        :places(id) => _ = tx.execute_all<Int>(
          db.unchecked("select bed_id from place where reservation_id = {id} for update")
        )
        :commit(id) => _ = tx.one<Int>("select 1 from pg_advisory_xact_lock({-id})")
      }

      wait(how_long)
    })
  }
}

// Sends a request after a while, and says how long its reply then took.
pub fn timed(after: Duration, request: fn() -> Reply) -> (Reply, Duration) {
  wait(after)
  start = Clock.monotonic()
  reply = request()
  (reply, Clock.monotonic() - start)
}

// Waits until `offset` after the deadline in a reply.
pub fn wait_for_deadline(held: Reply, offset: Duration) {
  deadline = time.parse(held.text_at("expires_at")) else panic("a deadline is a time")
  wait(max(deadline + offset - Clock.now(), 0s))
}

// Households that each have a bed waiting for them, in an exercise of their own.
pub data Crowd { desk: Desk, shelter: Int, households: List<Int> }

pub fn crowd(desk: Desk, size: Size) -> Crowd {
  own = desk.in_new_exercise()
  Crowd {
    shelter: own.add_hall("Crowd", 0, size + 5),  // An emptying may send others there too.
    households: List.filled_by(size, at => own.add_household("Crowd {at}", 0, 1)),
    desk: own,
  }
}

// Sends a hold for each of them at once, which is more than the server has connections for.
pub fn Crowd.hold_all(self, after: Duration) {
  wait(after)
  statuses = tasks.map_index(@households.size, at => @desk.hold(@households[at], @shelter).status())
  expect statuses.all(status => status == 201)
}
