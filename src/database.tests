// The rules about drafts, notices and committees that no route should be able to break.
import server/scenarios
import ./scenes { appoint, di, draft_of, health, new_draft, refusal_of, send_publish, with_chamber }

with scenarios

fn refusal_of_publishing(told: [Int]) -> Text {
  refusal_of("""
    with closed as (update draft set status = 'published' where id = 1)
    insert into notice (draft_id, member_id, changes)
    select 1, id, '\{}' from member where id = any({told})
    """)
}

test "a draft is published along with a notice for each member, and neither comes alone" {
  with_chamber(() => {
    _ = new_draft()
    expect refusal_of_publishing([]).contains("publication_tells_everyone")
    expect refusal_of_publishing([2, 3, 4]).contains("publication_tells_everyone")
    expect refusal_of("insert into notice (draft_id, member_id, changes) values (1, 2, '\{}')")
      .contains("notice_is_of_publication")
    expect refusal_of_publishing([2, 3, 4, 5]) == "accepted"
  })
}

test "only a publication overtakes a draft, and neither of the two is ever reopened" {
  with_chamber(() => {
    (winner, rival) = (draft_of([appoint(di, health)]), draft_of([appoint(di, health)]))
    expect refusal_of("update draft set status = 'overtaken', overtaken_by = 1 where id = 2")
      .contains("overtaken_by_publication")

    expect send_publish(winner).json_at("overtaken") == "[{rival}]"
    for id in [winner, rival] {
      expect refusal_of("update draft set status = 'open', overtaken_by = null where id = {id}")
        .contains("closed_draft_is_final")
    }
  })
}

test "a subcommittee never has one of its own" {
  with_chamber(() => {
    expect refusal_of("""
      insert into committee (name, parent_id, places, substitute_places) values ('VAT', 2, 1, 0)
      """)
      .contains("parent_is_full_committee")

    // Nobody is left on Finance, so only its subcommittee stands in the way.
    expect refusal_of("delete from post") == "accepted"
    expect refusal_of("update committee set parent_id = 3 where id = 1")
      .contains("parent_is_full_committee")
    expect refusal_of("update committee set parent_id = 1 where id = 3") == "accepted"
  })
}

test "a draft can't be added as published, with nobody told" {
  with_chamber(() => {
    expect refusal_of("insert into draft (title, author_id, status) values ('New', 1, 'published')")
      != "accepted"
  })
}
