import server/scenarios { anonymous }
import ./scenes { whip, with_server }

with scenarios

test "the whip adds an account for the office" {
  with_server(() => {
    body = `{"name":"Sam","role":"staff"}`
    expect whip().post("/accounts", body).int_at("id") == 2
    expect anonymous().post("/accounts", body).status() == 401
    expect whip().post("/accounts", `{"name":" ","role":"staff"}`).status() == 400
    expect whip().post("/accounts", `{"name":"Ann","role":"member"}`).status() == 400
  })
}
