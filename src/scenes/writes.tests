// One request for each route that writes, for scenes that try them all.
import server/scenarios { Reply, TestClient, move_clock }
import ./desk { Desk, admin }

pub type Who = admin | manager | coordinator
pub data Write { who: Who, method: Text, path: Text, body: Text }

fn Write.new(who: Who, method: Str, path: Str, body: Str = `{}`) -> Write {
  Write { who, method, path, body }
}

const member: Str = `{"name":"Cy","needs_accessible_bed":false}`
const members: Text = "\"members\":[{member}]"
const limits: Str = `"limits":{"area_per_person":4,"toilets":1,"people_per_toilet":9}`

// Each of these succeeds after `set_up`.
pub const all: List<Write> = [
  Write(:admin, "POST", "/accounts", `{"name":"eve","role":"observer"}`),
  Write(:admin, "POST", "/accounts/3/token"),
  Write(:admin, "DELETE", "/accounts/3/token"),
  Write(:manager, "POST", "/exercises", `{"name":"Storm"}`),
  Write(:manager, "PATCH", "/exercises/1", `{"hold_seconds":900}`),
  Write(:manager, "POST", "/exercises/1/end"),
  Write(:manager, "POST", "/shelters", "\{\"name\":\"Church\",{limits}}"),
  Write(:manager, "PATCH", "/shelters/1", `{"limits":{"toilets":1}}`),
  Write(:manager, "POST", "/shelters/1/rooms", `{"name":"Gym","floor_area":50,"standard_beds":2}`),
  Write(:manager, "PATCH", "/rooms/1", `{"floor_area":50}`),
  Write(:manager, "POST", "/rooms/1/beds", `{"standard_beds":1}`),
  Write(:manager, "DELETE", "/beds/1"),
  Write(:coordinator, "POST", "/exercises/1/households", "\{\"reference\":\"Cruz\",{members}}"),
  Write(:coordinator, "PUT", "/households/1/members", "\{{members}}"),
  Write(:coordinator, "POST", "/reservations", `{"household_id":1,"shelter_id":1}`),
  Write(:coordinator, "POST", "/reservations/2/confirm"),
  Write(:coordinator, "POST", "/reservations/2/release"),
  Write(:coordinator, "POST", "/reservations/2/change", "\{\"add\":[{member}]}"),
  Write(:coordinator, "POST", "/shelters/2/empty"),
]

// Household 1's hold on beds 1 and 2 has lapsed, and reservation 2 is held. Shelter 2 is closed,
// with reservation 3 in it.
pub fn set_up(desk: Desk) {
  school = desk.add_hall("School", accessible: 0, standard: 4)
  _ = desk.hold_new("Abbott", 0, 2, school)
  move_clock(5m)
  _ = desk.hold_new("Baker", 0, 2, school)
  hut = desk.add_hall("Hut", accessible: 0, standard: 1)
  _ = desk.hold_new("Diaz", 0, 1, hut)
  _ = desk.set_closed(hut, true)
  move_clock(5m)
}

pub fn Write.sender(self, desk: Desk) -> TestClient {
  match @who {
    :admin => admin()
    :manager => copy desk.manager
    :coordinator => copy desk.coordinator
  }
}

pub fn Write.send(self, client: TestClient) -> Reply { client.call(@method, @path, @body) }
