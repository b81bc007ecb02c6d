// The routes that write. Each waits for its turn, unless it's a confirmation that needn't. It makes
// its reply before it commits, so no later write can delay that or spoil it.
import error
import json { Json }
import semaphore
import tasks
import type_parts
import server/db { Tx }
import server/http { Attempt, Input, Reply }
import server/kept_replies
import server/marks
import server/repeats
import server/row_ids
import server/verbs { Caller }
import ./access { Bearer, Coordinator, CoordinatorOutOfTurn }
import ./deadlines { Now }

pub type Router = http.Router<Bearer>

// A write that's waiting for the turn keeps a database connection. So only a few in each copy of
// the server do, and the rest wait here in order, which leaves connections for everything else.
pub locked port Line = semaphore.Semaphore

pub fn new_line() -> semaphore.Semaphore { semaphore.Semaphore.new(4) }

fn in_line(write: fn() -> http.Response fails error.Error | json.Error) -> http.Response {
  semaphore.with_permit(Line, write) catch tasks.CancelReason(_) {
    fail error.unavailable("it waited too long behind other writes")
  }
}

// A repeat gets the first reply.
pub fn change<W: Caller<Bearer>, A: record of Input, R: row_ids.Searchable + verbs.Outcome of db.Recorded>(
  edit router: Router,
  route: Route<W, A>,
  handler: pure fn(W, edit Tx, ..A) -> R fails error.Error | json.Error allowing marks.InTx,
  key: repeats.Use = :optional,
) {
  from handler

  add(edit router, route, call => {
    sent = repeats.key_sent(call, key)
    in_line(() => verbs.change_once<Router, W, A, R>(call, sent, key, (caller, tx) => {
      handler(caller, edit tx, ..call.inputs<A>())
    }))
  })
}

// Tries `at_once` without the turn, and only waits in line for `handler` if that returns none. It
// ignores idempotency keys.
pub fn confirmation<A: record of Input, R: row_ids.Searchable + Reply + Owned>(
  edit router: Router,
  route: Route<Coordinator, A>,
  at_once: pure fn(CoordinatorOutOfTurn, edit Tx, ..A) -> R? fails error.Error allowing marks.InTx,
  handler: pure fn(Coordinator, edit Tx, ..A) -> Attempt<R> fails error.Error allowing marks.InTx,
) {
  from at_once, handler

  add(edit router, route, call => {
    done = db.change(tx => {
      coordinator = access.admit_out_of_turn(edit tx, call.by)
      tx.record<db.NoNote>(())
      reply = at_once(coordinator, edit tx, ..call.inputs<A>())

      // After a commit, even of nothing, a failure would tell the caller that it may have been
      // saved.
      if reply is none { tx.rollback() }
      reply
    })

    if take done is some(reply) { return reply.respond() }
    in_line(
      () => verbs.change_once<Router, Coordinator, A, Attempt<R>>(
        call,
        none,
        :ignored,
        (caller, tx) => { handler(caller, edit tx, ..call.inputs<A>()) },
      )
    )
  })
}

// `handler` returns what `show` needs to make the reply. A repeat skips it, and is shown what it
// first returned as that is by then.
pub fn change_and_show<A: record of Input, K: Json + Owned, R: Reply + Owned>(
  edit router: Router,
  route: Route<Coordinator, A>,
  handler: pure fn(
    Coordinator,
    edit Tx,
    ..A,
  ) -> (K, Now) fails error.Error | json.Error allowing marks.InTx,
  show: pure fn(edit Tx, K, Now) -> R fails error.Error allowing marks.InTx,
) {
  from handler, show

  add(edit router, route, call => {
    sent = repeats.key_sent(call)
    in_line(() => {
      (reply, is_repeat) = db.change(tx => {
        caller = Coordinator.admit(call.verified(), (), edit tx)
        inputs = call.inputs<A>()
        tx.record<db.NoNote>(())
        match tx.claim_key(sent) {
          :first | :lapsed => {}
          :same(kept) => {
            (saved, now) = (recall<K>(edit tx, kept), deadlines.settle(edit tx))
            return (show(edit tx, saved, now), true)
          }
          :different(reused) => fail reused
          :running => fail repeats.still_running()
          :unsettled => fail repeats.unsettled()
        }

        (saved, now) = handler(caller, edit tx, ..inputs)
        remember(edit tx, json.encode(saved))
        (show(edit tx, saved, now), false)
      })

      if is_repeat { reply.respond().as_repeat() } else { reply.respond() }
    })
  })
}

// This is how the library's `change_then` keeps a result, so a key that it stored still works.
fn remember(edit tx: Tx, result: Str) {
  kept = http.json(200, result).any_repeat()
  kept_replies.keep(edit tx, :passed(kept), rank: 0, kept_replies.rows_shown(()))
}

fn recall<K: Json + Owned>(edit tx: Tx, kept: repeats.Kept) -> K {
  response = kept_replies.again<()>(edit tx, kept, rank: 0).to_response()
  json.decode<K>(response.bytes() else panic("what's kept has a body"))
}

// A caller in the wrong role is refused before their body is read, and without waiting in line.
fn add<W: Caller<Bearer>, A: record of Input>(
  edit router: Router,
  route: Route<W, A>,
  steps: concurrent fn(http.Call<W.By>) -> http.Response fails error.Error | json.Error,
) {
  from steps

  router.writes(
    route.planned,
    call => {
      W.enter(call.by, call.request)
      steps(call)
    },
    before_body: call => W.enter(call.by, call.request),
  )
}

// A method and a path, as in "POST /rooms/:id/beds", for a handler whose caller is W and whose
// inputs are A.
pub type Route<W: Caller<Bearer>, A> { planned: read http.Planned<http.Writes, W.By> }

pub Route<W: Caller<Bearer>, A: record of Input> is FromLiteral<()> {
  fn plan(pieces: [Str], _known: [type_parts.Nothing?]) -> http.Planned<http.Writes, W.By>
      fails type_parts.Refused {
    http.plan<http.Writes, Bearer, W.By>(pieces[0], W.checks, http.taken_by<A>)
  }

  fn fill(plan: http.Planned<http.Writes, W.By>, .._holes: ()) -> Route<W, A> {
    Route { planned: plan }
  }
}
