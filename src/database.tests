// The rules that the database keeps, which no route should be able to break.
import sql
import server/scenarios
import server/test_db
import ./drafts { Status }
import ./scenes {
  ann, appoint, cy, di, draft_of, finance, health, new_draft, refusal_of, release, send_publish,
  set_by_hand, whip, with_chamber, with_changed_chamber,
}

with scenarios

const di_substitutes_on_finance: Sql = "insert into post values (1, 5, 'substitute')"

test "a limit can't be lowered past what's published" {
  with_changed_chamber(di_substitutes_on_finance, () => {
    expect whip().patch("/committees/{finance}", `{"places":1}`).status() == 409
    expect whip().patch("/committees/{finance}", `{"substitute_places":0}`).status() == 409
    expect set_by_hand(ann, 2).status() == 409
    expect whip().patch("/committees/{health}", `{"places":1}`).status() == 204
    expect set_by_hand(di, 1).status() == 204

    // Neither a chair nor a substitute takes up a member's place.
    expect whip().patch("/committees/{finance}", `{"places":2}`).status() == 204
  })
}

test "the database refuses a write that breaks a rule, whoever sends it" {
  with_changed_chamber(di_substitutes_on_finance, () => {
    expect refusal_of("insert into post values (3, 3, 'member'), (3, 5, 'member')")
      .contains("fewer places")
    expect refusal_of("insert into post values (1, 4, 'substitute')").contains("fewer places")
    expect refusal_of("insert into post values (1, 3, 'chair')").contains("one_chair")
    expect refusal_of("insert into post values (1, 5, 'member')").contains("one_place_each")
    expect refusal_of("insert into post values (3, 2, 'member')").contains("workload limit")
    expect refusal_of("insert into post values (3, 3, 'chair')").contains("chair_sits_on_committee")
    expect refusal_of("insert into post values (2, 5, 'member')").contains("sits_on_parent")
    expect refusal_of("delete from post where committee_id = 1 and member_id = 2")
      .contains("sits_on_parent")
    expect refusal_of("delete from post where member_id = 2 and kind = 'member'")
      .contains("chair_sits_on_committee")
    expect refusal_of("delete from post where member_id = 2") == "accepted"
  })
}

fn refusal_of_publishing(told: [Int], named: [Int] = [1, 2, 3]) -> Text {
  refusal_of("""
    with closed as (update draft set status = 'published' where id = 1),
      kept as (insert into notice_name select 1, id, name from committee where id = any({named}))
    insert into notice (draft_id, member_id, changes)
    select 1, id, '\{}' from member where id = any({told})
    """)
}

test "a draft is published along with a notice for each member, and neither comes alone" {
  with_chamber(() => {
    _ = new_draft()
    expect refusal_of_publishing([]).contains("publication_tells_everyone")
    expect refusal_of_publishing([2, 3, 4]).contains("publication_tells_everyone")
    expect refusal_of("insert into notice (draft_id, member_id, changes) values (1, 2, '\{}')")
      .contains("notice_is_of_publication")
    expect refusal_of_publishing([2, 3, 4, 5]) == "accepted"
  })
}

test "a draft is published only along with every committee's name" {
  with_chamber(() => {
    _ = new_draft()
    expect refusal_of_publishing([2, 3, 4, 5], named: []).contains("publication_keeps_names")
    expect refusal_of_publishing([2, 3, 4, 5], named: [1, 3]).contains("publication_keeps_names")
  })
}

test "a draft is published only along with its releases' limits, and no other move has one" {
  with_chamber(() => {
    _ = draft_of([release(di, limit: 1), release(cy), appoint(di, health)])
    expect refusal_of("update move set workload_limit = 1 where id = 3")
      .contains("only_a_release_has_a_limit")

    expect refusal_of_publishing([2, 3, 4, 5]).contains("publication_sets_limits")
    expect refusal_of("update member set workload_limit = 1 where id = {di}") == "accepted"
    expect refusal_of_publishing([2, 3, 4, 5]) == "accepted"
  })
}

test "only a publication overtakes a draft, and neither of the two is ever reopened" {
  with_chamber(() => {
    (winner, rival) = (draft_of([appoint(di, health)]), draft_of([appoint(di, health)]))
    expect refusal_of("update draft set status = 'overtaken', overtaken_by = 1 where id = 2")
      .contains("overtaken_by_publication")

    expect send_publish(winner).json_at("overtaken") == "[{rival}]"
    for id in [winner, rival] {
      expect refusal_of("update draft set status = 'open', overtaken_by = null where id = {id}")
        .contains("closed_draft_is_final")
    }
  })
}

test "a notice and the names that it uses are never changed or deleted" {
  with_chamber(() => {
    expect send_publish(draft_of([appoint(di, health)])).status() == 200
    expect refusal_of("update notice set changes = '\{}'").contains("notice_is_final")
    expect refusal_of("delete from notice where id = 1").contains("notice_is_kept")
    expect refusal_of("update notice_name set name = 'Farming'").contains("notice_name_is_final")
    expect refusal_of("delete from notice_name").contains("notice_name_is_kept")
  })
}

test "a subcommittee never has one of its own" {
  with_chamber(() => {
    expect refusal_of("""
      insert into committee (name, parent_id, places, substitute_places) values ('VAT', 2, 1, 0)
      """)
      .contains("parent_is_full_committee")

    // Nobody is left on Finance, so only its subcommittee stands in the way.
    expect refusal_of("delete from post") == "accepted"
    expect refusal_of("update committee set parent_id = 3 where id = 1")
      .contains("parent_is_full_committee")
    expect refusal_of("update committee set parent_id = 1 where id = 3") == "accepted"
  })
}

test "a draft can't be added as published, with nobody told" {
  with_chamber(() => {
    expect refusal_of("insert into draft (title, author_id, status) values ('New', 1, 'published')")
      != "accepted"
  })
}

type Way = inserted | updated

// Gives draft 3 that status, and sends those members a notice of it, in one transaction.
fn Way.statement(self, status: Status, by: Int?, told: [Int]) -> sql.Statement {
  match self {
    :inserted => """
      with added as (
        insert into draft (id, title, author_id, status, overtaken_by)
        values (3, 'New', 1, {status}, {by}))
      insert into notice (draft_id, member_id, changes)
      select 3, id, '\{}' from member where id = any({told})
      """
    :updated => """
      with changed as (update draft set status = {status}, overtaken_by = {by} where id = 3),
        kept as (insert into notice_name select 3, id, name from committee where {status} = 'published')
      insert into notice (draft_id, member_id, changes)
      select 3, id, '\{}' from member where id = any({told})
      """
  }
}

const unsound_drafts: Sql = """
  select id from draft
  where ((select count(*) from notice where draft_id = draft.id)
      <> case status when 'published' then 4 else 0 end
    or overtaken_by in (select id from draft where status <> 'published'))
  """

test "however a draft gets its status, its notices and whatever overtook it bear that out" {
  (way, status) = (each(Way.all), each(Status.all))
  by: Int? = each(none, 1, 2, 3)
  told: List<Int> = each([], [2, 3, 4], [2, 3, 4, 5])
  with_chamber(() => {
    expect send_publish(draft_of([appoint(di, health)])).status() == 200
    expect new_draft() == 2
    if way is :updated { expect new_draft() == 3 }

    _ = refusal_of(way.statement(status, by, told))
    expect test_db.rows(unsound_drafts).size == 0
  })
}
