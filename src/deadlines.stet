// Which holds have lapsed.
//
// A hold lapses at its deadline, by the database's clock. The clock alone can't say that it has,
// since a write that confirmed it in time may not have committed yet. So a write that could save a
// hold announces the deadline before it reads the clock, and whoever reads a later time waits for
// that write to end. Nobody waits unless a deadline passes during such a write.
import error
import semaphore
import serving
import sql
import tasks
import server/db { Tx }
import server/row
import ./access { Reservations }

// A time that's settled. Every write that saved a hold that was due by then has ended, and no other
// will. Only rows that are read afterward show that.
pub check Now { at: Moment }

pub type Lapsed {}

pub fn has_lapsed(now: Now) -> sql.Fragment<Lapsed> {
  "reservation.status = 'held' and reservation.expires_at <= {now.at}"
}

// Makes others wait for this transaction from the first of these holds' deadlines on.
pub fn announce(edit tx: Tx, reservations: sql.Rows<Reservations>) {
  tx.execute("""
    select announce_deadline(min(reservation.expires_at)) from {reservations}
    where reservation.status = 'held'
    """)
}

// For a write, which usually gets this from `endings.expire_lapsed`. A snapshot would go on showing
// the rows from before the wait.
pub fn settle(edit tx: Tx) -> Now {
  Now { at: row.required(tx.one<Moment>("select settled_time()")) }
}

// A read that's waiting keeps a database connection, so only a few do, as with `turns.Line`.
pub locked port Readers = semaphore.Semaphore

pub fn new_readers() -> semaphore.Semaphore { semaphore.Semaphore.new(4) }

// For a read, which `look` makes in one snapshot.
pub fn read<R: Owned>(
  look: readonly fn(edit Tx, Now) -> R fails error.Error allowing serving.Reads,
) -> R {
  from look

  // A read that's in no snapshot may share its round trip with a sign-in, and would hold that up.
  at = semaphore.with_permit(Readers, () => {
    db.snapshot(tx => tx.one<Moment>("select settled_time()"))
  }) catch tasks.CancelReason(_) {
    fail error.unavailable("it waited too long to learn whether a hold has expired")
  }

  now = Now { at: row.required(at) }
  db.snapshot(tx => look(edit tx, now))
}
