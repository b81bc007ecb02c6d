// Requests that are sent at the same moment, and compete for the same rows. Each `simulate` runs
// many times, with the server's tasks in a different order.
import tasks
import server/scenarios
import server/test_db
import ./desk { Change, Desk, add_account, beds_in, hold, outcome, with_desk }

with scenarios

// Three coordinators each try to place a couple, in a shelter that can take five people.
fn compete(desk: Desk, shelter: Int, reason: Str) {
  names = ["Abbott", "Baker", "Cruz"]
  coordinators = names.map(name => add_account(name, "coordinator"))
  households = names.map(name => desk.add_household(name, accessible: 0, standard: 2))

  outcomes = simulate(only: [], () => {
    tasks.map_index(3, i => outcome(hold(coordinators[i], households[i], shelter)))
  })

  expect outcomes.sorted() == ["held", "held", copy reason]
  expect test_db.rows("select count(*) from place") == [["4"]]
}

test "coordinators compete for the last beds" {
  with_desk(desk => compete(desk, desk.add_hall("School", 0, 5), "too_few_standard_beds"))
}

test "coordinators compete for the last of the floor" {
  with_desk(desk => {
    school = desk.add_shelter("School")
    _ = desk.add_room(school, "Hall", 17.5, accessible: 0, standard: 9)
    compete(desk, school, "too_little_floor_space")
  })
}

test "coordinators compete for the last of the toilets" {
  with_desk(desk => {
    school = desk.add_shelter("School", toilets: 1)
    for name in ["Art", "Gym", "Music"] { _ = desk.add_room(school, name, 99, 0, 2) }
    compete(desk, school, "too_few_toilets")
  })
}

test "two coordinators send one household to different shelters" {
  with_desk(desk => {
    shelters = [desk.add_hall("School", 0, 5), desk.add_hall("Church", 0, 5)]
    abbott = desk.add_household("Abbott", 0, 2)

    outcomes =
      simulate(only: [], () => tasks.map_index(2, i => outcome(desk.hold(abbott, shelters[i]))))
    expect outcomes.sorted() == ["already_placed", "held"]
  })
}

test "a manager closes the toilets while a coordinator holds places" {
  with_desk(desk => {
    (school, abbott) = (desk.add_hall("School", 0, 5), desk.add_household("Abbott", 0, 2))
    (change, held) = simulate(
      only: [],
      () => tasks.all(
        () => desk.manager.patch("/shelters/{school}", `{"limits":{"toilets":0}}`).status(),
        () => outcome(desk.hold(abbott, school)),
      ),
    )
    expect (change, held) == (200, "too_few_toilets") or (change, held) == (409, "held")
  })
}

test "a hold that's made as its exercise ends doesn't outlast it" {
  with_desk(desk => {
    (school, abbott) = (desk.add_hall("School", 0, 5), desk.add_household("Abbott", 0, 2))
    (ending, held) = simulate(
      only: [],
      () => tasks.all(() => desk.end_exercise().status(), () => desk.hold(abbott, school)),
    )
    expect ending == 200 and (held.status() == 201 or outcome(held) == "exercise_ended")
    expect test_db.rows("select count(*) from place") == [["0"]]
  })
}

test "two households grow into the last bed, and the one that's refused keeps its own" {
  with_desk(desk => {
    school = desk.add_hall("School", 0, 5)
    held = ["Abbott", "Baker"].map(name => desk.try_hold_new(name, 0, 2, school))
    outcomes = simulate(only: [], () => {
      tasks.map_index(2, i => outcome(desk.change(held[i].int_at("id"), Change { add: (0, 1) })))
    })

    expect outcomes.sorted() == ["held", "too_few_standard_beds"]
    for i, before in held {
      now = beds_in(desk.reservation(before.int_at("id")))
      expect now[..2] == beds_in(before) and now.size == if outcomes[i] == "held" { 3 } else { 2 }
      expect desk.observer.get("/households/{i + 1}").int_at("members.size") == now.size
    }
  })
}

test "three managers set lengths at once, and a hold keeps the longest" {
  with_desk(desk => {
    id = desk.hold_new("Abbott", 0, 2, desk.add_hall("School", 0, 2))
    lengths = [300, 1200, 900]
    set = simulate(only: [], () => {
      tasks.map_index(3, i => desk.set_hold_seconds(lengths[i]).int_at("hold_seconds"))
    })

    expect set == lengths and desk.length_of(id) == 1200s
  })
}
