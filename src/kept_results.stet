// Keeps a write's result under its idempotency key, so that a repeat's reply can be made afresh.
// It's stored as the library's `change_then` would store it, so a key from that still works.
import json { Json }
import server/db { Tx }
import server/http
import server/kept_replies
import server/repeats

// Returns the first result if this request is a repeat. Otherwise its write has to call `keep`.
pub fn claim_key<K: Json + Owned>(edit tx: Tx, key: repeats.Key?) -> K? {
  kept = match tx.claim_key(key) {
    :first | :lapsed => return none
    :same(kept) => kept
    :different(reused) => fail reused
    :running => fail repeats.still_running()
    :unsettled => fail repeats.unsettled()
  }

  response = kept_replies.again<()>(edit tx, kept, rank: 0).to_response()
  json.decode<K>(response.bytes() else panic("what's kept has a body"))
}

pub fn keep<K: Json + Owned>(edit tx: Tx, result: K) {
  kept = http.json(200, json.encode(result)).any_repeat()
  kept_replies.keep(edit tx, :passed(kept), rank: 0, kept_replies.rows_shown(()))
}
