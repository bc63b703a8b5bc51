import server/scenarios
import ./scenes { ann, bo, posts_of, sign_in, tax, with_chamber }

with scenarios

test "a member reads the arrangement, by committee or by member" {
  with_chamber(() => {
    client = sign_in("Bo", bo)
    expect client.get("/posts").int_at("items.size") == 5
    expect client.get("/posts?committee_id={tax}").json_at("items")
      == `[{"committee_id":2,"member_id":2,"kind":"member"}]`
    expect posts_of(ann) == ["chair of 1", "member of 1", "member of 2"]

    next = client.get("/posts?limit=4").text_at("next")
    expect client.get("/posts?after={next}").int_at("items.size") == 1
  })
}
