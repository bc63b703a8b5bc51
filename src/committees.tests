import server/scenarios
import ./scenes { new_committee, new_member, sign_in, whip, with_server }

with scenarios

test "staff enter and change committees, and members only read them" {
  with_server(() => {
    finance = new_committee("Finance", places: 3)
    tax = new_committee("Tax", places: 2, parent_id: finance)
    expect whip().patch("/committees/{tax}", `{"substitute_places":4}`).status() == 204
    expect whip().patch("/committees/9", `{"places":4}`).status() == 404

    ann = sign_in("Ann", new_member("Ann"))
    expect ann.get("/committees").json_at("items.1")
      == `{"id":2,"name":"Tax","parent_id":1,"places":2,"substitute_places":4}`
    expect ann.patch("/committees/{tax}", `{"places":9}`).status() == 403
    expect ann.post("/committees", `{"name":"Mine","places":1}`).status() == 403
  })
}

test "a subcommittee's parent is a full committee, and never changes" {
  with_server(() => {
    tax = new_committee("Tax", places: 2, parent_id: new_committee("Finance", places: 3))
    expect whip().post("/committees", `{"name":"VAT","places":1,"parent_id":2}`).text_at("code")
      == "nested_subcommittee"
    expect whip().post("/committees", `{"name":"VAT","places":1,"parent_id":9}`).text_at("code")
      == "unknown_committee"
    expect whip().patch("/committees/{tax}", `{"parent_id":null}`).status() == 400
  })
}
