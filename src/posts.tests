import server/scenarios
import ./scenes {
  ann, bo, di, finance, health, posts_of, refusal_of, set_by_hand, sign_in, tax, whip, with_chamber,
  with_changed_chamber,
}

with scenarios

test "a member reads the arrangement, by committee or by member" {
  with_chamber(() => {
    client = sign_in("Bo", bo)
    expect client.get("/posts").int_at("items.size") == 5
    expect client.get("/posts?committee_id={tax}").json_at("items")
      == `[{"committee_id":2,"member_id":2,"kind":"member"}]`
    expect posts_of(ann) == ["chair of 1", "member of 1", "member of 2"]

    next = client.get("/posts?limit=4").text_at("next")
    expect client.get("/posts?after={next}").int_at("items.size") == 1
  })
}

const di_substitutes_on_finance: Sql = "insert into post values (1, 5, 'substitute')"

test "a limit can't be lowered past what's published" {
  with_changed_chamber(di_substitutes_on_finance, () => {
    expect whip().patch("/committees/{finance}", `{"places":1}`).status() == 409
    expect whip().patch("/committees/{finance}", `{"substitute_places":0}`).status() == 409
    expect set_by_hand(ann, 2).status() == 409
    expect whip().patch("/committees/{health}", `{"places":1}`).status() == 204
    expect set_by_hand(di, 1).status() == 204

    // Neither a chair nor a substitute takes up a member's place.
    expect whip().patch("/committees/{finance}", `{"places":2}`).status() == 204
  })
}

test "the database refuses a write that breaks a rule, whoever sends it" {
  with_changed_chamber(di_substitutes_on_finance, () => {
    expect refusal_of("insert into post values (3, 3, 'member'), (3, 5, 'member')")
      .contains("fewer places")
    expect refusal_of("insert into post values (1, 4, 'substitute')").contains("fewer places")
    expect refusal_of("insert into post values (1, 3, 'chair')").contains("one_chair")
    expect refusal_of("insert into post values (1, 5, 'member')").contains("one_place_each")
    expect refusal_of("insert into post values (3, 2, 'member')").contains("workload limit")
    expect refusal_of("insert into post values (3, 3, 'chair')").contains("chair_sits_on_committee")
    expect refusal_of("insert into post values (2, 5, 'member')").contains("sits_on_parent")
    expect refusal_of("delete from post where committee_id = 1 and member_id = 2")
      .contains("sits_on_parent")
    expect refusal_of("delete from post where member_id = 2 and kind = 'member'")
      .contains("chair_sits_on_committee")
    expect refusal_of("delete from post where member_id = 2") == "accepted"
  })
}
