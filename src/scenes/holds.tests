import server/scenarios
import server/test_db
import ./desk { hold, outcome, with_desk }

with scenarios

test "a hold gives each member a bed of their kind, for as long as the exercise says" {
  with_desk(desk => {
    school = desk.add_hall("School", accessible: 2, standard: 2)
    held = desk.try_hold_new("Abbott", accessible: 1, standard: 1, school)
    expect held.status() == 201 and outcome(held) == "held"
    expect held.json_at("places")
      == `[{"member_id":1,"room_id":1,"bed_id":3,"bed_number":3,"is_accessible":false},`
        + `{"member_id":2,"room_id":1,"bed_id":1,"bed_number":1,"is_accessible":true}]`
    expect desk.observer.get("/reservations/{held.int_at("id")}").body == held.body
    expect test_db.rows("select (expires_at - held_at)::text from reservation") == [["00:10:00"]]
  })
}

test "a household that doesn't fit is refused with the reason, and takes nothing" {
  with_desk(desk => {
    (floor, toilets) = (desk.add_shelter("Small"), desk.add_shelter("Dry", toilets: 1))
    _ = desk.add_room(floor, "Hall", 20.99, accessible: 1, standard: 9)
    _ = desk.add_room(toilets, "Hall", 1000, accessible: 1, standard: 9)
    abbott = desk.add_household("Abbott", accessible: 1, standard: 5)

    expect outcome(desk.hold(abbott, desk.add_hall("Stairs", 0, 9))) == "too_few_accessible_beds"
    expect outcome(desk.hold(abbott, desk.add_hall("Clinic", 9, 4))) == "too_few_standard_beds"
    expect outcome(desk.hold(abbott, floor)) == "too_little_floor_space"
    expect outcome(desk.hold(abbott, toilets)) == "too_few_toilets"
    expect desk.hold(abbott, 999).status() == 404 and desk.hold(999, floor).status() == 404
    expect test_db.rows("select id from reservation").is_empty()

    expect outcome(desk.try_hold_new("Baker", 1, 4, floor)) == "held"
    expect outcome(desk.try_hold_new("Cruz", 1, 4, toilets)) == "held"
  })
}

test "a household is spread over rooms if it has to be, but has only one shelter" {
  with_desk(desk => {
    school = desk.add_shelter("School")
    for name in ["Art", "Music"] {
      _ = desk.add_room(school, name, 7, accessible: 0, standard: 5)
    }

    abbott = desk.add_household("Abbott", accessible: 0, standard: 3)

    held = desk.hold(abbott, school)
    expect [0, 1, 2].map(at => held.int_at("places.{at}.room_id")) == [1, 1, 2]
    expect outcome(desk.hold(abbott, desk.add_hall("Church", 0, 9))) == "already_placed"
  })
}

test "a retry doesn't hold twice, even if a reply is lost" {
  with_desk(desk => {
    (school, abbott) = (desk.add_hall("School", 0, 9), desk.add_household("Abbott", 0, 2))
    client = desk.coordinator.with_header("idempotency-key", "k")
    _ = simulate(only: [:lost_reply], () => hold(client, abbott, school))
    expect hold(client, abbott, school).status() == 201
    expect test_db.rows("select count(*) from place") == [["2"]]
  })
}

test "whatever fails during a hold, the household is placed whole or not at all" {
  set_time_limit(120s)
  with_desk(desk => {
    (school, abbott) = (desk.add_hall("School", 1, 9), desk.add_household("Abbott", 1, 2))
    reply = simulate(() => desk.hold(abbott, school))

    counts = test_db.rows("select (select count(*) from reservation), (select count(*) from place)")
    expect counts == [["1", "3"]] or (counts == [["0", "0"]] and reply.end is not :status(201))
  })
}
