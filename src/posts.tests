import server/scenarios
import ./scenes { posts_of, refusal_of, sign_in, whip, with_rows }

with scenarios

// Member 2 chairs Finance and sits on its subcommittee, Tax. Member 3 is a substitute on Finance.
const rows: Sql = """
  insert into account (name, role) values ('Ann', 'member'), ('Bo', 'member'), ('Cy', 'member');
  insert into member values (2, 3), (3, 3), (4, 3);
  insert into committee (name, parent_id, places, substitute_places)
  values ('Finance', null, 2, 1), ('Tax', 1, 2, 1), ('Health', null, 1, 1);
  insert into post values
    (1, 2, 'member'), (1, 2, 'chair'), (2, 2, 'member'), (1, 3, 'substitute')
  """

test "a member reads the arrangement, by committee or by member" {
  with_rows(rows, () => {
    bo = sign_in("Bo", 3)
    expect bo.get("/posts").int_at("items.size") == 4
    expect bo.get("/posts?committee_id=2").json_at("items")
      == `[{"committee_id":2,"member_id":2,"kind":"member"}]`
    expect posts_of(2) == ["chair of 1", "member of 1", "member of 2"]

    next = bo.get("/posts?limit=3").text_at("next")
    expect bo.get("/posts?after={next}").int_at("items.size") == 1
  })
}

test "a limit can't be lowered past what's published" {
  with_rows(rows, () => {
    expect whip().patch("/committees/1", `{"places":0}`).status() == 409
    expect whip().patch("/committees/1", `{"substitute_places":0}`).status() == 409
    expect whip().patch("/members/2", `{"workload_limit":2}`).status() == 409
    expect whip().patch("/committees/1", `{"places":1}`).status() == 204
    expect whip().patch("/members/3", `{"workload_limit":1}`).status() == 204
  })
}

test "the database refuses a write that breaks a rule, whoever sends it" {
  with_rows(rows, () => {
    expect refusal_of("insert into post values (3, 3, 'member'), (3, 4, 'member')")
      .contains("fewer places")
    expect refusal_of("insert into post values (1, 4, 'substitute')").contains("fewer places")
    expect refusal_of("insert into post values (1, 4, 'member'), (1, 4, 'chair')")
      .contains("one_chair")
    expect refusal_of("insert into post values (1, 3, 'member')").contains("one_place_each")
    expect refusal_of("insert into post values (3, 2, 'member')").contains("workload limit")
    expect refusal_of("insert into post values (3, 4, 'chair')").contains("chair_sits_on_committee")
    expect refusal_of("insert into post values (2, 3, 'member')").contains("sits_on_parent")
    expect refusal_of("delete from post where committee_id = 1 and member_id = 2")
      .contains("sits_on_parent")
    expect refusal_of("delete from post where member_id = 2 and kind = 'member'")
      .contains("chair_sits_on_committee")
    expect refusal_of("delete from post where member_id = 2") == "accepted"
  })
}
