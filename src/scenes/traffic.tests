// No write is refused, or made late, because other writes went on while it ran. A write can take
// seconds, as when it frees tens of thousands of places. A statement takes none of a scene's time,
// so these slow the database down instead.
import tasks
import server/scenarios { Reply, move_clock, set_peer, wait }
import ./desk { Desk, add_exercise, admin, household_json, outcome, with_desk }

with scenarios

// The method, the path and the body of each kind of write, for the rows that `set_up` makes.
const admins_writes: List<(Text, Text, Text)> = [
  ("POST", "/accounts", `{"name":"eve","role":"observer"}`),
  ("POST", "/accounts/3/token", ""),
  ("DELETE", "/accounts/3/token", ""),
]

const managers_writes: List<(Text, Text, Text)> = [
  ("POST", "/exercises", `{"name":"Storm"}`),
  ("POST", "/exercises/1/end", ""),
  (
    "POST",
    "/shelters",
    `{"name":"Church","limits":{"area_per_person":4,"toilets":1,"people_per_toilet":9}}`,
  ),
  ("PATCH", "/shelters/1", `{"limits":{"toilets":1}}`),
  ("POST", "/shelters/1/rooms", `{"name":"Gym","floor_area":50,"standard_beds":2}`),
  ("PATCH", "/rooms/1", `{"floor_area":50}`),
  ("POST", "/rooms/1/beds", `{"standard_beds":1}`),
  ("DELETE", "/beds/1", ""),
]

const coordinators_writes: List<(Text, Text, Text)> = [
  (
    "POST",
    "/exercises/1/households",
    `{"reference":"Cruz","members":[{"name":"Cy","needs_accessible_bed":false}]}`,
  ),
  ("PUT", "/households/1/members", `{"members":[{"name":"Al","needs_accessible_bed":false}]}`),
  ("POST", "/reservations", `{"household_id":1,"shelter_id":1}`),
  ("POST", "/reservations/2/confirm", ""),
  ("POST", "/reservations/2/release", ""),
]

// Household 1's hold on beds 1 and 2 has lapsed, and reservation 2 is held.
fn set_up(desk: Desk) {
  school = desk.add_hall("School", accessible: 0, standard: 4)
  _ = desk.hold(desk.add_household("Abbott", 0, 2), school)
  move_clock(5m)
  _ = desk.hold(desk.add_household("Baker", 0, 2), school)
  move_clock(5m)
}

// Sends a request to a slow database, while households arrive at three doors in an exercise that
// has nothing to do with it. Each of those has to be recorded too.
fn amid_traffic(desk: Desk, request: concurrent fn() -> Reply) -> Reply {
  path = "/exercises/{add_exercise(desk.manager, "Fire")}/households"
  set_peer("sql", :slow(400ms))
  (reply, _) = tasks.all(
    () => {
      wait(10s)
      request()
    },
    () => tasks.map_index(3, door => {
      wait(1s * door)
      for at in 0..12 {
        body = household_json("Door {door}, arrival {at}", 0, 1)
        expect desk.coordinator.post(path, body).status() == 201
      }
    }),
  )
  reply
}

test "every kind of write gets through while others go on" {
  set_time_limit(120s)
  at = each(0..16)
  with_desk(desk => {
    set_up(desk)
    (method, path, body) = (admins_writes + managers_writes + coordinators_writes)[at]
    client = if at < 3 { admin() } else if at < 11 { desk.manager } else { desk.coordinator }
    expect amid_traffic(desk, () => client.call(method, path, body)).status() < 300
  })
}

// The confirmation's transaction begins in time, and ends late. Round by round, it's sent later
// into another write.
test "a confirmation that began in time isn't made late by another write" {
  set_time_limit(120s)
  with_desk(desk => {
    for round in 0..12 {
      hall = desk.add_hall("Hall {round}", accessible: 0, standard: 1)
      id = desk.hold(desk.add_household("First {round}", 0, 1), hall).int_at("id")
      lead = 250ms * round
      move_clock(598s - lead)

      set_peer("sql", :slow(400ms))
      (_, confirmation) = tasks.all(
        () => desk.add_household("Other {round}", 0, 1),
        () => {
          wait(lead)
          outcome(desk.confirm(id))
        },
      )
      set_peer("sql", :ok)
      expect confirmation == "confirmed"
    }
  })
}
