// These find the routes by themselves, so they cover any that are added later.
import server/access_test { Customer }
import server/request_search
import server/scenarios
import ./desk { Change, Desk, add_account, add_exercise, admin, with_server }

with scenarios

const managers_routes: Text = "/exercises /exercises/:id /exercises/:id/end "
  + "/shelters /shelters/:id /shelters/:id/rooms /rooms/* /beds/*"

const coordinators_routes: Str =
  "/exercises/:id/households /households/* /reservations/* /shelters/:id/empty"

// Everyone works at one desk, so a "customer" is just a team with one person in each role.
// The search can't replay a change that names members, since their ids are in a list.
fn set_up_team(name: Str, names_members: Bool) -> Customer {
  manager = add_account("{name} manager", "manager")
  coordinator = add_account("{name} coordinator", "coordinator")
  observer = add_account("{name} observer", "observer")
  desk = Desk { manager, coordinator, observer, exercise: add_exercise(manager, name) }

  hall = desk.add_shelter("{name} hall", toilets: 4)
  _ = desk.add_room(hall, "{name} room", 70, accessible: 9, standard: 9)
  _ = desk.confirm(desk.hold_new("{name} arrived", 1, 1, hall))
  coming = desk.hold_new("{name} coming", 0, 1, hall)
  _ = desk.change(coming, Change { add: (0, 1), shelter_id: hall })
  _ = desk.set_hold_seconds(900)
  if names_members {
    changing = desk.try_hold_new("{name} changing", 0, 4, hall)
    ids = [0, 1, 2, 3].map(at => changing.int_at("places.{at}.member_id"))
    change = Change { remove: [ids[0], ids[1]], update: [(ids[2], true), (ids[3], false)] }
    expect desk.change(changing.int_at("id"), change).status() == 200
  }

  waiting = desk.add_household("{name} waiting", 0, 1)
  _ = desk.release(desk.hold(waiting, hall).int_at("id"))

  hut = desk.add_hall("{name} hut", 0, 1)
  _ = desk.hold_new("{name} moving", 0, 1, hut)
  _ = desk.set_closed(hut, true)
  _ = desk.empty(hut)

  Customer {
    people: [manager, coordinator, observer],
    staff: [admin()],
    staff_only: ["/accounts/*"],
    refused: [
      (observer, "POST PUT PATCH DELETE /*"),
      (admin(), "POST PUT PATCH DELETE /* except /accounts/*"),
      (manager, "POST PUT PATCH DELETE /* except {managers_routes}"),
      (coordinator, "POST PUT PATCH DELETE /* except {coordinators_routes}"),
    ],
  }
}

test "each role is refused every write that isn't its job" {
  set_time_limit(5m)
  access_test.run(with_server, name => set_up_team(name, names_members: true), [:shared("/*")])
}

test "no sequence of requests gets a 500" (seed: request_search.Seed) {
  set_time_limit(5m)
  request_search.run(
    with_server,
    seed,
    name => set_up_team(name, names_members: false),
    requests: 300,
  )
}
