import tasks
import server/scenarios { Reply, anonymous, fill_in_path, served_routes, wait }
import ./scenes { add_to_office, new_member, sign_in, whip, with_server }

with scenarios

test "the whip adds an account for the office" {
  with_server(() => {
    body = `{"name":"Sam","role":"staff"}`
    expect whip().post("/accounts", body).int_at("id") == 2
    expect anonymous().post("/accounts", body).status() == 401
    expect whip().post("/accounts", `{"name":" ","role":"staff"}`).status() == 400
    expect whip().post("/accounts", `{"name":"Ann","role":"member"}`).status() == 400
  })
}

test "staff can't manage accounts" {
  with_server(() => {
    sam = add_to_office("Sam", "staff")
    expect sam.get("/accounts").status() == 403
    expect sam.post("/accounts", `{"name":"Sam","role":"whip"}`).status() == 403
    expect sam.post("/accounts/1/token", "").status() == 403
    expect sam.delete("/accounts/1/token").status() == 403
  })
}

test "a token stops working once it's replaced or revoked" {
  with_server(() => {
    first = add_to_office("Wyn", "whip")
    expect first.get("/accounts").json_at("items.1") == `{"id":2,"name":"Wyn","role":"whip"}`

    second = sign_in("Wyn again", 2)
    expect first.get("/accounts").status() == 401 and second.get("/accounts").status() == 200

    expect whip().delete("/accounts/2/token").status() == 204
    expect second.get("/accounts").status() == 401
    expect whip().post("/accounts/9/token", "").status() == 404
  })
}

test "a whip who is being dismissed can't give themselves a new token" {
  with_server(() => {
    wyn = add_to_office("Wyn", "whip")
    (renewed, revoked) = tasks.all(
      () => wyn.with_slow_body(400ms).post("/accounts/2/token", "\{}").status(),
      () => {
        wait(100ms)
        whip().delete("/accounts/2/token").status()
      },
    )
    expect (renewed, revoked) == (401, 204)
  })
}

type Ending = revoked | replaced

fn Ending.send(self, id: Int) -> Reply {
  match self {
    :revoked => whip().delete("/accounts/{id}/token")
    :replaced => whip().post("/accounts/{id}/token", "")
  }
}

// The caller is checked before the inputs are read, so one body does for every route.
test "no route serves a caller whose token ended while their request was arriving" {
  ending = each(Ending.all)
  with_server(() => {
    _ = add_to_office("Wyn", "whip")
    var served = List<Text>()
    for (method, pattern) in served_routes().filter(route => route.1 != "/healthz") {
      wyn = sign_in("Wyn", 2).with_slow_body(400ms)
      (reply, _) = tasks.all(
        () => wyn.call(method, fill_in_path(pattern, ["2"])[0], "\{}"),
        () => {
          wait(100ms)
          expect ending.send(2).status() == if ending is :revoked { 204 } else { 201 }
        },
      )
      if reply.status() != 401 { served.push("{method} {pattern}") }
    }

    expect served == []
  })
}

test "the admin's token is a setting, so the API refuses to revoke or replace it" {
  with_server(() => {
    wyn = add_to_office("Wyn", "whip")
    for reply in [wyn.delete("/accounts/1/token"), wyn.post("/accounts/1/token", "")] {
      expect reply.status() == 409 and reply.text_at("code") == "admin_token"
    }
  })
}

test "an account's token stops working exactly when the whip is told that it has" {
  (ending, id) = (each(Ending.all), each(1..=4))
  with_server(() => {
    holders = [
      whip(),
      add_to_office("Wyn", "whip"),
      add_to_office("Sam", "staff"),
      sign_in("Ann", new_member("Ann")),
    ]
    is_ended = ending.send(id).status() < 300
    for at, holder in holders {
      expect holder.get("/posts").status() == if is_ended and at + 1 == id { 401 } else { 200 }
    }
  })
}
