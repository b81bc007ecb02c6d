// Adds the routes that write. Use `change`, unless a repeat has to show the rows as they are by
// then.
//
// Each write runs by `in_turn`, and makes its reply before it commits, so no later write can delay
// that or spoil it. Only a confirmation tries to go without the turn first.
import error
import json { Json }
import semaphore
import tasks
import type_parts
import server/db { Tx }
import server/http { Attempt, Input, Reply }
import server/marks
import server/repeats
import server/row_ids
import server/verbs { Caller }
import ./access { Bearer, Coordinator, CoordinatorOutOfTurn }
import ./deadlines { Now }
import ./kept_results

pub type Router = http.Router<Bearer>

// A write that's waiting for the turn keeps a database connection. So only a few in each copy of
// the server do, and the rest wait here in order, which leaves connections for everything else.
pub locked port Line = semaphore.Semaphore

pub fn new_line() -> semaphore.Semaphore { semaphore.Semaphore.new(4) }

// Waits in line, begins a transaction and admits the caller, which takes the turn. If the request
// has a `key`, a repeat gets the first reply and skips `write`.
fn in_turn<W: Caller<Bearer>, A: record of Input, R: row_ids.Searchable + verbs.Outcome of db.Recorded>(
  call: http.Call<W.By>,
  key: repeats.Use,
  write: pure fn(W, edit Tx) -> R fails error.Error | json.Error allowing marks.InTx,
) -> http.Response {
  sent = repeats.key_sent(call, key)
  semaphore.with_permit(Line, () => {
    verbs.change_once<Router, W, A, R>(call, sent, key, write)
  }) catch tasks.CancelReason(_) {
    fail error.unavailable("it waited too long behind other writes")
  }
}

// A repeat gets the first reply.
pub fn change<W: Caller<Bearer>, A: record of Input, R: row_ids.Searchable + verbs.Outcome of db.Recorded>(
  edit router: Router,
  route: Route<W, A>,
  handler: pure fn(W, edit Tx, ..A) -> R fails error.Error | json.Error allowing marks.InTx,
  key: repeats.Use = :optional,
) {
  from handler

  add(edit router, route, call => {
    in_turn<W, A, R>(call, key, (caller, tx) => handler(caller, edit tx, ..call.inputs<A>()))
  })
}

// `handler` returns what `show` needs to make the reply. A repeat skips it, and is shown what it
// first returned as that is by then.
pub fn change_and_show<A: record of Input, K: Json + Owned, R: Reply + Owned>(
  edit router: Router,
  route: Route<Coordinator, A>,
  handler: pure fn(
    Coordinator,
    edit Tx,
    ..A,
  ) -> (K, Now) fails error.Error | json.Error allowing marks.InTx,
  show: pure fn(edit Tx, K, Now) -> R fails error.Error allowing marks.InTx,
) {
  from handler, show

  add(edit router, route, call => {
    // The key is kept with the handler's result, so `in_turn` mustn't keep the reply under it.
    key = repeats.key_sent(call)
    in_turn<Coordinator, A, http.Response>(call, :ignored, (coordinator, tx) => {
      inputs = call.inputs<A>()
      if kept_results.claim_key<K>(edit tx, key) is some(first) {
        now = deadlines.settle(edit tx)
        return show(edit tx, first, now).respond().as_repeat()
      }

      (saved, now) = handler(coordinator, edit tx, ..inputs)
      kept_results.keep(edit tx, saved)
      show(edit tx, saved, now).respond()
    })
  })
}

// Tries `at_once` without the turn, and only waits for that to run `handler` if it returns none. A
// confirmation is safe to repeat, and a stored reply could be out of date, so this ignores keys.
pub fn confirmation<A: record of Input, R: row_ids.Searchable + Reply + Owned>(
  edit router: Router,
  route: Route<Coordinator, A>,
  at_once: pure fn(CoordinatorOutOfTurn, edit Tx, ..A) -> R? fails error.Error allowing marks.InTx,
  handler: pure fn(Coordinator, edit Tx, ..A) -> Attempt<R> fails error.Error allowing marks.InTx,
) {
  from at_once, handler

  add(edit router, route, call => {
    done = try_out_of_turn<R>(call.by, (caller, tx) => at_once(caller, edit tx, ..call.inputs<A>()))
    if take done is some(reply) { return reply.respond() }

    in_turn<Coordinator, A, Attempt<R>>(call, :ignored, (caller, tx) => {
      handler(caller, edit tx, ..call.inputs<A>())
    })
  })
}

fn try_out_of_turn<R: Owned>(
  by: http.SignedIn<Bearer>,
  write: pure fn(CoordinatorOutOfTurn, edit Tx) -> R? fails error.Error allowing marks.InTx,
) -> R? {
  db.change(tx => {
    coordinator = access.admit_out_of_turn(edit tx, by)
    tx.record<db.NoNote>(())
    reply = write(coordinator, edit tx)

    // After a commit, even of nothing, a failure would tell the caller that it may have been saved.
    if reply is none { tx.rollback() }
    reply
  })
}

// A caller in the wrong role is refused before their body is read, and without waiting in line.
fn add<W: Caller<Bearer>, A: record of Input>(
  edit router: Router,
  route: Route<W, A>,
  steps: concurrent fn(http.Call<W.By>) -> http.Response fails error.Error | json.Error,
) {
  from steps

  router.writes(
    route.planned,
    call => {
      W.enter(call.by, call.request)
      steps(call)
    },
    before_body: call => W.enter(call.by, call.request),
  )
}

// A method and a path, as in "POST /rooms/:id/beds", for a handler whose caller is W and whose
// inputs are A.
pub type Route<W: Caller<Bearer>, A> { planned: read http.Planned<http.Writes, W.By> }

pub Route<W: Caller<Bearer>, A: record of Input> is FromLiteral<()> {
  fn plan(pieces: [Str], _known: [type_parts.Nothing?]) -> http.Planned<http.Writes, W.By>
      fails type_parts.Refused {
    http.plan<http.Writes, Bearer, W.By>(pieces[0], W.checks, http.taken_by<A>)
  }

  fn fill(plan: http.Planned<http.Writes, W.By>, .._holes: ()) -> Route<W, A> {
    Route { planned: plan }
  }
}
