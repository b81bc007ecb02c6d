stet 55 sha384:26ddffcae810c9e652173bd82c143449b901fbec22662ef3d37be99e9c436ea6b13803723d2f2c6d0cbd96cded67af8a

// All that this program may access. If its code needs more, stet check says what to add.
limits src/main.stet
  may listen on ($HOST or 127.0.0.1):($PORT or 8080)
  may connect to $DATABASE_URL

  // One file says which rows a statement can reach. Plain SQL can reach any (stet doc POSTGRES).
  only src/access may use server/tables
  only src/endings may use src/access.reservations_to_end, src/access.places_to_free
  only src/turns may use src/access.admit_out_of_turn
  nobody may use db.unchecked

  // A handler can't get the time without recording the expiries that are due by then.
  only src/endings, src/turns may use src/deadlines.settle

  // A write waits in line and makes its reply in its own transaction, which these wouldn't.
  nobody may use verbs.Verbs.change, verbs.Verbs.change_then, verbs.Verbs.change_after, verbs.Verbs.write
