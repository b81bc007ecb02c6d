// The database refuses these writes by itself, so they're sent around the routes.
import sql
import server/db
import server/scenarios { move_clock }
import server/test_db
import ./desk { open_desk, outcome, with_server, with_upgrade }

with scenarios

// Shelter 1 has toilets for three. Its room 1 has floor for two, with the accessible bed 1 and the
// standard beds 2 to 4, and its room 2 has plenty of floor, with beds 5 to 7. Shelter 2 has bed 8.
// Household 1 holds beds 1 and 2. Household 2 is members 3 and 4, and household 3 is member 5.
const starting_rows: List<Sql> = [
  "insert into exercise values (1, 'Flood', 600)",
  "insert into shelter values (1, 'School', 3.5, 1, 3), (2, 'Church', 3.5, 1, 9)",
  "insert into room values (1, 1, 'Office', 7), (2, 1, 'Gym', 99), (3, 2, 'Nave', 99)",
  """
    insert into bed values (1, 1, 1, true), (2, 1, 2, false), (3, 1, 3, false), (4, 1, 4, false),
      (5, 2, 1, false), (6, 2, 2, false), (7, 2, 3, true), (8, 3, 1, false)
    """,
  "insert into household values (1, 1, 'Abbott'), (2, 1, 'Baker'), (3, 1, 'Cruz')",
  """
    insert into member values (1, 1, 'a', true), (2, 1, 'b', false), (3, 2, 'c', false),
      (4, 2, 'd', false), (5, 3, 'e', false)
    """,
  "insert into reservation values (1, 1, 1, 'held', now(), now() + interval '10 minutes')",
  "insert into place values (1, 1, 1, 1, 1, 1, true), (2, 2, 1, 1, 1, 1, false)",
]

// Sends the statements in one transaction, and returns why it was refused, if it was.
fn refusal_of(statements: [Sql]) -> Text? {
  with db.Pool = db.new_pool(), db.Db = test_db.of_scene() {
    db.transaction(tx => {
      for statement in statements { tx.execute(db.unchecked(copy statement)) }
    }) catch e {
      return e.operator_message()
    }
  }

  none
}

fn expect_refused(rule: Str, statements: [Sql]) {
  why = refusal_of(statements) else "it was accepted"
  expect why.contains(rule)
}

fn with_rows(scene: fn()) {
  with_server(() => {
    expect refusal_of(starting_rows) is none
    scene()
  })
}

fn hold(household: Int) -> Sql {
  "insert into reservation values (2, {household}, 1, 'held', now(), now() + interval '10 minutes')"
}

fn place(household: Int, member: Int, room: Int, bed: Int, is_accessible: Bool = false) -> Sql {
  "insert into place values ({bed}, {member}, 2, {household}, 1, {room}, {is_accessible})"
}

// The library makes a function for each of its rules.
test "the rules that are in force are those in schema/rules.stet" {
  with_server(() => {
    in_force = test_db.rows("""
      select substr(proname, 9) from pg_proc where starts_with(proname, 'st_rule_')
      union select tgname from pg_trigger where not tgisinternal and not starts_with(tgname, 'st_rule_')
      order by 1
      """)
    expect in_force.filter_map(row => copy row[0]) == [
      "deadline_only_extends_with_exercise",
      "exercise_stays_ended",
      "hold_only_ends_by_the_clock",
      "hold_starts_now",
      "move_changes_nothing_else",
      "no_hold_in_a_closed_shelter",
      "no_live_reservation_once_exercise_ends",
      "no_move_to_a_closed_shelter",
      "placed_whole_while_live",
      "reservation_is_never_deleted",
      "reservation_keeps_its_true_dates",
      "status_only_moves_on",
      "within_floor_space",
      "within_toilets",
    ]
  })
}

test "the database keeps a shelter within its beds, floor and toilets" {
  with_rows(() => {
    expect_refused("one_to_a_bed", [hold(3), place(3, member: 5, room: 1, bed: 2)])
    expect_refused("floor space", [hold(3), place(3, member: 5, room: 1, bed: 3)])
    expect_refused("toilets", [
      hold(2),
      place(2, member: 3, room: 2, bed: 5),
      place(2, member: 4, room: 2, bed: 6),
    ])
    expect refusal_of([hold(3), place(3, member: 5, room: 2, bed: 5)]) is none
  })
}

test "the database keeps a household whole, in one shelter" {
  with_rows(() => {
    expect_refused("placed_whole", [hold(2), place(2, member: 3, room: 2, bed: 5)])
    expect_refused("placed_whole", ["delete from place where member_id = 2"])
    expect_refused("placed_whole", ["insert into member values (6, 1, 'f', false)"])
    expect_refused("placed_whole", ["update reservation set status = 'released'"])
    expect_refused("placed_once", [hold(1)])
    expect_refused("place_in_shelter", [hold(3), place(3, member: 5, room: 3, bed: 8)])
    expect_refused("place_fits_member", [hold(3), place(3, member: 4, room: 2, bed: 5)])

    move_clock(10m)
    expect_refused("placed_whole", ["update reservation set status = 'expired'"])
  })
}

test "the database keeps an accessible bed for those who need one" {
  with_rows(() => {
    expect_refused("place_fits_bed", [hold(3), place(3, member: 5, room: 2, bed: 7)])
    expect_refused("place_fits_member", [
      hold(3),
      place(3, member: 5, room: 2, bed: 7, is_accessible: true),
    ])
    expect_refused("place_fits_member", ["update member set needs_accessible_bed = false"])
  })
}

test "the database lets nothing revive a hold, or extend it past what its exercise says" {
  with_rows(() => {
    expect_refused("in_time", [
      "update reservation set status = 'confirmed', confirmed_at = expires_at",
    ])
    expect_refused("has_a_time", ["update reservation set status = 'confirmed'"])
    expect_refused("only_extends", [
      "update reservation set expires_at = expires_at + interval '1 hour'",
    ])

    move_clock(10m)
    expect refusal_of(["update reservation set status = 'expired'", "delete from place"]) is none
    move_clock(-5m)
    places: Sql = "insert into place values (1, 1, 1, 1, 1, 1, true), (2, 2, 1, 1, 1, 1, false)"
    expect_refused("moves_on", ["update reservation set status = 'held'", copy places])
    expect_refused("true_dates", [
      "update reservation set status = 'confirmed', confirmed_at = now()",
      places,
    ])
  })
}

test "the database doesn't let a confirmed place expire" {
  with_rows(() => {
    expect refusal_of(["update reservation set status = 'confirmed', confirmed_at = now()"]) is none
    expect_refused("moves_on", ["update reservation set status = 'expired'", "delete from place"])
    move_clock(10m)
    expect_refused("moves_on", ["update reservation set status = 'expired'", "delete from place"])
    expect_refused("never_deleted", ["delete from place", "delete from reservation"])
  })
}

test "the database starts each hold now, for as long as its exercise says" {
  with_rows(() => {
    bed = place(3, member: 5, room: 2, bed: 5)
    wrong: List<Sql> = [
      "'held', now(), now() + interval '599 seconds', null",
      "'held', now(), now() + interval '601 seconds', null",
      "'held', now() - interval '1 second', now() + interval '10 minutes', null",
      "'held', now(), now() + interval '10 minutes', now()",
      "'confirmed', now(), now() + interval '10 minutes', now()",
    ]
    for values in wrong {
      expect_refused("starts_now", ["insert into reservation values (2, 3, 1, {values})", copy bed])
    }

    expect refusal_of([hold(3), bed]) is none
  })
}

test "the database doesn't let a hold expire early" {
  with_rows(() => {
    expiry: List<Sql> = ["update reservation set status = 'expired'", "delete from place"]
    expect_refused("by_the_clock", expiry)
    move_clock(599s)
    expect_refused("by_the_clock", expiry)
    move_clock(1s)
    expect refusal_of(expiry) is none
  })
}

test "the database refuses a late confirmation or release, whatever it's dated" {
  with_rows(() => {
    move_clock(10m)
    expect_refused("true_dates", [
      "update reservation set status = 'confirmed', confirmed_at = held_at",
    ])
    expect_refused("in_time", ["update reservation set status = 'confirmed', confirmed_at = now()"])
    expect_refused("by_the_clock", [
      "update reservation set status = 'released'",
      "delete from place",
    ])
  })
}

test "the database keeps a reservation's dates true" {
  with_rows(() => {
    move_clock(599s)
    expect_refused("true_dates", [
      "update reservation set status = 'confirmed', confirmed_at = held_at",
    ])
    expect_refused("true_dates", ["update reservation set confirmed_at = now()"])
    expect_refused("true_dates", ["update reservation set held_at = now()"])
    expect refusal_of(["update reservation set status = 'confirmed', confirmed_at = now()"]) is none

    move_clock(1h)
    expect_refused("true_dates", [
      "update reservation set status = 'released', confirmed_at = null",
      "delete from place",
    ])
    expect refusal_of(["update reservation set status = 'released'", "delete from place"]) is none
  })
}

test "the database leaves no live reservation in an exercise that has ended" {
  with_rows(() => {
    end: Sql = "update exercise set ended_at = now() where id = 1"
    expect_refused("no_live_reservation", [copy end])
    expect refusal_of(["update reservation set status = 'confirmed', confirmed_at = now()"]) is none
    expect_refused("no_live_reservation", [copy end])
    expect_refused("no_live_reservation", [
      "insert into exercise values (2, 'Fire', 600, now())",
      "update household set exercise_id = 2 where id = 1",
    ])

    expect refusal_of([end, "update reservation set status = 'released'", "delete from place"])
      is none
    expect_refused("no_live_reservation", [hold(3), place(3, member: 5, room: 2, bed: 5)])
    expect_refused("stays_ended", ["update exercise set ended_at = null"])
  })
}

test "the rules about clocks and exercises can be added to a database that's in use" {
  // These rows are an hour old, so the first hold has lapsed, with nothing recorded. Each statement
  // is committed by itself.
  old_rows: List<Sql> = [
    """
      with held as (
        insert into reservation values (1, 1, 1, 'held', now(), now() + interval '10 minutes'))
      insert into place values (1, 1, 1, 1, 1, 1, true), (2, 2, 1, 1, 1, 1, false)
      """,
    "insert into exercise values (9, 'Fire', 600, now())",
    "insert into household values (9, 9, 'Diaz')",
    "insert into reservation values (9, 9, 1, 'released', now(), now() + interval '10 minutes')",
    "select setval('exercise_id_seq', 9), setval('reservation_id_seq', 9)",
  ]

  // `hold_starts_now` is step 12, and the first six rows stop short of any reservation.
  with_upgrade(step: 12, starting_rows[..6] + old_rows, () => {
    desk = open_desk()
    expect outcome(desk.confirm(1)) == "hold_expired"
    expect outcome(desk.confirm(desk.hold(1, 1).int_at("id"))) == "confirmed"
    expect_refused("no_live_reservation", ["update exercise set ended_at = now() where id = 1"])
  })
}

test "the database lets nobody be held in a closed shelter" {
  with_rows(() => {
    expect refusal_of(["update shelter set closed = true where id = 1"]) is none
    expect_refused("closed_shelter", [hold(3), place(3, member: 5, room: 2, bed: 5)])
  })
}

// Household 3 has reservation 2, which this moves to shelter 2.
const move: List<Sql> = [
  "delete from place where reservation_id = 2",
  "update reservation set shelter_id = 2 where id = 2",
  "insert into place values (8, 5, 2, 3, 2, 3, false)",
]

test "the database lets a reservation move whole, to an open shelter, with nothing else changed" {
  with_rows(() => {
    confirmation: Sql =
      "update reservation set status = 'confirmed', confirmed_at = now() where id = 2"
    expect refusal_of([hold(3), place(3, member: 5, room: 2, bed: 5)]) is none
    expect_refused("nothing_else", [
      copy move[0],
      "update reservation set shelter_id = 2, status = 'released' where id = 2",
    ])
    expect refusal_of([copy confirmation]) is none

    move_clock(1m)
    expect_refused("place_of_reservation", move[1..2])
    expect_refused("placed_whole", move[..2])
    expect_refused("closed_shelter", ["update shelter set closed = true"] + move)
    expect_refused("true_dates", move + [confirmation])
    expect_refused("moves_on", move + ["update reservation set status = 'held' where id = 2"])
    expect_refused("nothing_else", [
      copy move[0],
      "delete from member where id = 4",
      "update reservation set household_id = 2 where id = 2",
      place(2, member: 3, room: 2, bed: 5),
    ])
    expect refusal_of(move) is none
  })
}

test "the database doesn't let a hold move once it has lapsed" {
  with_rows(() => {
    expect refusal_of([hold(3), place(3, member: 5, room: 2, bed: 5)]) is none
    move_clock(10m)
    expect_refused("by_the_clock", move)
  })
}

// Gives the exercise a new length, and reservation 1 the deadline that goes with it.
fn new_length(seconds: Int) -> List<Sql> {
  [
    "update exercise set hold_seconds = {seconds}",
    "update reservation set expires_at = held_at + interval '1 second' * {seconds} where id = 1",
  ]
}

test "the database only lets a deadline move later, to its exercise's length after it was held" {
  with_rows(() => {
    move_clock(1m)
    expect_refused("only_extends", new_length(599))
    expect_refused("only_extends", [copy new_length(900)[0], copy new_length(899)[1]])
    expect_refused("only_extends", [copy new_length(900)[0], copy new_length(901)[1]])
    expect_refused("only_extends", [
      "insert into exercise values (2, 'Fire', 900)",
      copy new_length(900)[1],
    ])
    expect refusal_of(new_length(900)) is none
    expect_refused("only_extends", new_length(600))
  })
}

test "the database gives no more time to a hold that has lapsed, or a confirmed or released one" {
  with_rows(() => {
    move_clock(10m)
    expect_refused("by_the_clock", new_length(900))

    move_clock(-5m)
    expect_refused("only_extends", [
      "update exercise set hold_seconds = 900",
      "update reservation set status = 'released', expires_at = held_at + interval '900 seconds'",
      "delete from place",
    ])
    expect refusal_of(["update reservation set status = 'confirmed', confirmed_at = now()"]) is none
    expect_refused("only_extends", new_length(900))
  })
}

test "the database doesn't let a move change a deadline" {
  with_rows(() => {
    expect refusal_of([hold(3), place(3, member: 5, room: 2, bed: 5)]) is none
    expect_refused("only_extends", [
      "update exercise set hold_seconds = 900",
      copy move[0],
      "update reservation set shelter_id = 2, expires_at = held_at + interval '900 seconds' where id = 2",
      copy move[2],
    ])
  })
}
