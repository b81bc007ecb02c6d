import tasks
import server/scenarios { anonymous, wait }
import ./desk { Desk, add_account, admin, with_desk, with_server, with_token }
import ./writes

with scenarios

test "only the admin adds accounts" {
  with_server(() => {
    body = `{"name":"eve","role":"manager"}`
    for role in ["manager", "coordinator", "observer"] {
      expect add_account(role, role).post("/accounts", body).status() == 403
    }

    expect anonymous().post("/accounts", body).status() == 401
    expect with_token("eve", "a token that was never issued").post("/accounts", body).status()
      == 401
    expect admin().post("/accounts", body).status() == 201
  })
}

test "an account has a name and one of the three roles" {
  with_server(() => {
    expect admin().post("/accounts", `{"name":"eve","role":"admin"}`).status() == 400
    expect admin().post("/accounts", `{"name":"eve"}`).status() == 400
    expect admin().post("/accounts", `{"name":" ","role":"observer"}`).status() == 400
  })
}

// A known caller who isn't the admin gets 403 here, and an unknown one gets 401.
test "a token stops working once it's replaced or revoked" {
  with_server(() => {
    first = add_account("ann", "coordinator")
    id = admin().get("/accounts").int_at("items.0.id")
    expect first.post("/accounts/{id}/token", "").status() == 403

    second = with_token("ann", admin().post("/accounts/{id}/token", "").text_at("token"))
    expect first.get("/accounts").status() == 401 and second.get("/accounts").status() == 403

    expect admin().delete("/accounts/{id}/token").status() == 204
    expect second.get("/accounts").status() == 401
    expect admin().delete("/accounts/999/token").status() == 404
  })
}

test "a manager who is revoked while sending a request can't end an exercise with it" {
  with_desk(desk => {
    id = desk.hold_new("Abbott", 0, 2, desk.add_hall("School", 0, 2))
    slow = Desk { ..copy desk, manager: desk.manager.with_slow_body(2s) }
    (ending, _) = tasks.all(
      () => slow.end_exercise(body: `{}`),
      () => {
        wait(500ms)
        expect admin().delete("/accounts/1/token").status() == 204
        expect desk.manager.get("/exercises").status() == 401
      },
    )
    expect ending.status() == 401 and desk.status_of(id) == "held"
  })
}

test "no write is saved once the admin has been told that its token is revoked or replaced" {
  set_time_limit(120s)
  by_accounts = writes.all.filter(write => write.who != :admin)
  (write, method) = (by_accounts[each(0..by_accounts.size)], each("DELETE", "POST"))
  with_desk(desk => {
    writes.set_up(desk)
    account = if write.who == :manager { 1 } else { 2 }
    (reply, _) = tasks.all(
      () => write.send(write.sender(desk).with_slow_body(2s)),
      () => {
        wait(500ms)
        expect admin().call(method, "/accounts/{account}/token", "").status() < 300
      },
    )
    expect reply.status() == 401
  })
}

test "a retry with an account's new token doesn't repeat what its old one did" {
  with_desk(desk => {
    add = `{"name":"Storm"}`
    first = desk.manager.with_header("idempotency-key", "k").post("/exercises", add)
    renewed = with_token("mia", admin().post("/accounts/1/token", "").text_at("token"))
    expect renewed.with_header("idempotency-key", "k").post("/exercises", add).body == first.body
  })
}

test "a caller in the wrong role is refused before their body is read" {
  with_desk(desk => {
    id = desk.hold_new("Abbott", 0, 1, desk.add_hall("School", 0, 1))
    callers = [desk.observer, desk.manager, desk.coordinator, anonymous()]
    for path in ["/reservations", "/reservations/{id}/change"] {
      expect callers.map(caller => caller.post(path, `{`).status()) == [403, 403, 400, 401]
    }
  })
}

test "the health check needs no token, and the admin's is good for reading" {
  with_desk(desk => {
    expect anonymous().get("/healthz").status() == 200
    expect anonymous().get("/shelters").status() == 401
    expect admin().get("/shelters/{desk.add_shelter("School")}").text_at("name") == "School"
  })
}
