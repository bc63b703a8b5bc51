import server/scenarios { anonymous }
import ./scenes { new_member, add_to_office, sign_in, with_server }

with scenarios

test "staff enter and change members, and members only read them" {
  with_server(() => {
    sam = add_to_office("Sam", "staff")
    id = sam.post("/members", `{"name":"An","workload_limit":2}`).int_at("id")
    expect sam.patch("/members/{id}", `{"name":"Ann"}`).status() == 204
    expect sam.patch("/members/{id}", `{"workload_limit":0}`).status() == 204

    ann = sign_in("Ann", id)
    expect ann.get("/members").json_at("items") == `[{"id":3,"name":"Ann","workload_limit":0}]`
    expect ann.patch("/members/{id}", `{"workload_limit":9}`).status() == 403
    expect ann.post("/members", `{"name":"Bo","workload_limit":2}`).status() == 403
    expect anonymous().get("/members").status() == 401
  })
}

test "only a member can be changed, and only to a limit that's in range" {
  with_server(() => {
    (sam, ann) = (add_to_office("Sam", "staff"), new_member("Ann"))
    expect sam.patch("/members/1", `{"name":"Not the whip"}`).status() == 404
    for limit in ["-1", "31", "null"] {
      expect sam.patch("/members/{ann}", "\{\"workload_limit\":{limit}}").status() == 400
    }
  })
}
