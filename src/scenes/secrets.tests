// Only the admin may learn anything about the accounts, and only those who are signed in anything
// at all. `two_worlds` calls every route with and without the secret, and compares the replies.
import server/scenarios { anonymous, checkpoint, count_writes_containing }
import server/two_worlds
import ./desk { add_account, admin, household_json, open_desk, with_server, with_token }

with scenarios

test "no role can tell that the admin has added an account" {
  set_time_limit(5m)
  two_worlds.run(with_server, worlds => {
    desk = open_desk()
    _ = worlds.secretly(
      owner: admin(),
      outsiders: [desk.manager, desk.coordinator, desk.observer, anonymous()],
      () => admin().post("/accounts", `{"name":"Quentin","role":"observer"}`),
    )

    // `two_worlds` can't make up a correction, a hold or an emptying that works.
    school = desk.add_hall("School", 0, 1)
    _ = desk.correct(desk.add_household("Baker", 0, 1), 0, 2)
    _ = desk.hold_new("Abbott", 0, 1, school)
    _ = desk.set_closed(school, true)
    _ = desk.empty(school)
  })
}

test "someone who isn't signed in can't tell that a household was recorded" {
  set_time_limit(5m)
  two_worlds.run(with_server, worlds => {
    desk = open_desk()
    former = add_account("fay", "coordinator")
    expect admin().delete("/accounts/4/token").status() == 204
    path = "/exercises/{desk.exercise}/households"
    _ = worlds.secretly(
      owner: desk.coordinator,
      outsiders: [anonymous(), former],
      () => desk.coordinator.post(path, household_json("Abbott", 1, 1)),
    )
  })
}

test "a token is never stored, logged or listed, even for a request that may be retried" {
  with_server(() => {
    since = checkpoint()
    retrying = admin().with_header("idempotency-key", "k")
    body = `{"name":"Quentin","role":"observer"}`
    first = retrying.post("/accounts", body).text_at("token")
    _ = retrying.post("/accounts", body)
    second = retrying.post("/accounts/1/token", "").text_at("token")

    expect count_writes_containing("Quentin") > 0  // So a token would be seen too.
    for token in [first, second] {
      _ = with_token("quentin", token).get("/accounts")
      expect count_writes_containing(token) == 0 and since.places_reached(token).is_empty()
      expect not admin().get("/accounts").contains(token)
    }
  })
}
