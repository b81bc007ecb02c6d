// Helpers for scenes, which run the real server beside an empty database, on a simulated network
// and clock.
import json { Json }
import sql { Sql }
import server/db
import server/scenarios { Reply, TestClient, as_user }
import server/test_db
import ../database
import ../main
import ../placement { Area, Limits, Toilets }

const admin_token: Str = "the admin's token for tests"

pub fn with_server(scene: fn()) {
  test_db.run(main.main, database.Migrations.steps, settings: ["ADMIN_TOKEN={admin_token}"], scene)
}

// The database has only had the migrations before `step`, and the server runs the rest on `rows`.
pub fn with_upgrade(step: Size, rows: [Sql], scene: fn()) {
  steps = database.Migrations.steps[..step]
  test_db.run(main.main, steps, settings: ["ADMIN_TOKEN={admin_token}"], inserts: rows, scene)
}

pub fn with_token(name: Str, token: Str) -> TestClient {
  as_user(name).with_header("authorization", "Bearer {token}")
}

pub fn admin() -> TestClient { with_token("admin", admin_token) }

pub fn add_account(name: Str, role: Str) -> TestClient {
  body = json.object().put("name", name).put("role", role).finish()
  with_token(name, admin().post("/accounts", body).text_at("token"))
}

// A client in each role, and an exercise whose holds last ten minutes.
pub data Desk { manager: TestClient, coordinator: TestClient, observer: TestClient, exercise: Int }

pub fn open_desk() -> Desk {
  manager = add_account("mia", "manager")
  exercise = add_exercise(manager, "Flood")
  coordinator = add_account("cole", "coordinator")
  Desk { manager, coordinator, observer: add_account("obi", "observer"), exercise }
}

pub fn with_desk(scene: fn(Desk)) { with_server(() => scene(open_desk())) }

pub fn Desk.with_new_coordinator(self) -> Desk {
  Desk { ..copy self, coordinator: add_account("cy", "coordinator") }
}

// Its coordinator sends this idempotency key with every request.
pub fn Desk.with_key(self, key: Str) -> Desk {
  Desk { ..copy self, coordinator: @coordinator.with_header("idempotency-key", key) }
}

pub fn add_exercise(manager: TestClient, name: Str, hold_seconds: Int = 600) -> Int {
  body = json.object().put("name", name).put("hold_seconds", hold_seconds).finish()
  manager.post("/exercises", body).int_at("id")
}

pub fn Desk.in_exercise(self, exercise: Int) -> Desk { Desk { ..copy self, exercise } }

pub fn Desk.in_new_exercise(self, hold_seconds: Int = 600) -> Desk {
  @in_exercise(add_exercise(@manager, "Drill", hold_seconds))
}

pub fn Desk.end_exercise(self, body: Str = "") -> Reply {
  @manager.post("/exercises/{@exercise}/end", body)
}

pub fn Desk.set_hold_seconds(self, seconds: Int) -> Reply {
  @manager.patch("/exercises/{@exercise}", json.object().put("hold_seconds", seconds).finish())
}

// Each person needs 3.5 square meters, and a toilet serves five.
pub fn Desk.add_shelter(self, name: Str, toilets: Toilets = 10) -> Int {
  limits = Limits { area_per_person: 3.5, toilets, people_per_toilet: 5 }
  body = json.object().put("name", name).put("limits", limits).finish()
  @manager.post("/shelters", body).int_at("id")
}

pub fn Desk.add_room(
  self,
  shelter: Int,
  name: Str,
  area: Area,
  accessible: Int,
  standard: Int,
) -> Int {
  body = json.object()
    .put("name", name)
    .put("floor_area", area)
    .put("accessible_beds", accessible)
    .put("standard_beds", standard)
    .finish()
  @manager.post("/shelters/{shelter}/rooms", body).int_at("id")
}

data Member is Json { name: Text, needs_accessible_bed: Bool }

// Those who need an accessible bed come last, so that the order of the beds doesn't match by luck.
fn members(reference: Str, accessible: Size, standard: Size) -> List<Member> {
  List.filled_by(standard + accessible, at => {
    Member { name: "{reference} {at + 1}", needs_accessible_bed: at >= standard }
  })
}

pub fn household_json(reference: Str, accessible: Size, standard: Size) -> Text {
  json.object()
    .put("reference", reference)
    .put("members", members(reference, accessible, standard))
    .finish()
}

pub fn Desk.correct(self, household: Int, accessible: Size, standard: Size) -> Reply {
  body = json.object().put("members", members("Corrected", accessible, standard)).finish()
  @coordinator.put("/households/{household}/members", body)
}

pub fn Desk.add_household(self, reference: Str, accessible: Size, standard: Size) -> Int {
  body = household_json(reference, accessible, standard)
  @coordinator.post("/exercises/{@exercise}/households", body).int_at("id")
}

// A shelter with one room, in which only the beds are short.
pub fn Desk.add_hall(self, name: Str, accessible: Int, standard: Int) -> Int {
  shelter = @add_shelter(name)
  _ = @add_room(shelter, "Hall", 1000, accessible, standard)
  shelter
}

pub fn Desk.set_closed(self, shelter: Int, closed: Bool) -> Reply {
  @manager.patch("/shelters/{shelter}", json.object().put("closed", closed).finish())
}

pub fn Desk.occupants(self, shelter: Int) -> Int {
  @observer.get("/shelters/{shelter}/occupancy").int_at("occupants")
}

pub fn hold(client: TestClient, household: Int, shelter: Int) -> Reply {
  body = json.object().put("household_id", household).put("shelter_id", shelter).finish()
  client.post("/reservations", body)
}

pub fn Desk.hold(self, household: Int, shelter: Int) -> Reply {
  hold(@coordinator, household, shelter)
}

// Records a household, and asks to hold places for it.
pub fn Desk.try_hold_new(self, name: Str, accessible: Size, standard: Size, shelter: Int) -> Reply {
  @hold(@add_household(name, accessible, standard), shelter)
}

// The same, for a hold that has to succeed. It returns the reservation's id.
pub fn Desk.hold_new(self, name: Str, accessible: Size, standard: Size, shelter: Int) -> Int {
  @try_hold_new(name, accessible, standard, shelter).int_at("id")
}

data Outcome is Json { status: Text? = none, code: Text? = none }

// A reservation's status, the code of a refusal, or else the HTTP status.
pub fn outcome(reply: Reply) -> Text {
  said = json.try_decode<Outcome>(reply.body) else Outcome {}
  word = if reply.status() == 409 { said.code } else { said.status }
  word else "{reply.status()}"
}

pub fn Desk.confirm(self, reservation: Int) -> Reply {
  @coordinator.post("/reservations/{reservation}/confirm", "")
}

pub fn Desk.release(self, reservation: Int) -> Reply {
  @coordinator.post("/reservations/{reservation}/release", "")
}

data Update is Json { id: Int, name: Text, needs_accessible_bed: Bool }

// `add` is how many newcomers need each kind of bed, and `update` is a member's id and new need.
pub data Change {
  add: (Size, Size) = (0, 0),
  remove: List<Int> = [],
  update: List<(Int, Bool)> = [],
  shelter_id: Int? = none,
}

pub fn Change.body(self) -> Text {
  updates = @update.map(((id, needs_accessible_bed)) => Update {
    id,
    name: "Updated",
    needs_accessible_bed,
  })

  json.object()
    .put("add", members("Added", @add.0, @add.1))
    .put("remove", @remove)
    .put("update", updates)
    .put("shelter_id", @shelter_id)
    .finish()
}

pub fn Desk.change(self, reservation: Int, change: Change) -> Reply {
  @coordinator.post("/reservations/{reservation}/change", change.body())
}

pub fn Desk.empty(self, shelter: Int) -> Reply {
  @coordinator.post("/shelters/{shelter}/empty", "")
}

data Moved is Json { reservation_id: Int, shelter_id: Int }
data Emptied is Json { moved: List<Moved>, stayed: List<Int> }

// Each reservation that moved, with its new shelter, and those that stayed.
pub fn moves_in(reply: Reply) -> (List<(Int, Int)>, List<Int>) {
  emptied = json.decode<Emptied>(reply.body)
  (emptied.moved.map(moved => (moved.reservation_id, moved.shelter_id)), emptied.stayed)
}

pub fn Desk.reservation(self, id: Int) -> Reply { @observer.get("/reservations/{id}") }

data Dates is Json { held_at: Moment, expires_at: Moment }

// How long after a reservation was held its deadline is.
pub fn Desk.length_of(self, reservation: Int) -> Duration {
  dates = json.decode<Dates>(@reservation(reservation).body)
  dates.expires_at - dates.held_at
}

// The member, the room and the bed's number, for each of a reservation's places.
pub fn beds_in(reply: Reply) -> List<(Int, Int, Int)> {
  List.filled_by(
    reply.int_at("places.size"),
    at => (
      reply.int_at("places.{at}.member_id"),
      reply.int_at("places.{at}.room_id"),
      reply.int_at("places.{at}.bed_number"),
    ),
  )
}

pub fn Desk.status_of(self, reservation: Int) -> Text {
  @reservation(reservation).text_at("status")
}
