// A database that an older version wrote still opens, and its rows mean what they did.
import sql
import server/db { Schema }
import server/scenarios
import server/test_db
import ./database
import ./main
import ./scenes {
  ann, finance, moves_of, notices_of, rename_committee, send_publish, tax, whip, with_token,
  workload_limits,
}

with scenarios

// These are named after steps in database.stet, and each says how many steps come before it.
table Migration             | earlier_steps: Int {
  admin_has_no_stored_token | 21
  add_move_workload_limit   | 23
  create_notice_name        | 25
}

// The rows are added before that migration. The server runs it, and the later ones, as it starts.
fn with_old_rows(before: Migration, rows: Sql, scene: fn()) {
  steps = database.Migrations.steps[..before.earlier_steps]
  test_db.run(main.main, steps, settings: scenes.settings, inserts: [rows], scene)
}

test "an upgrade ends a token that was stored for the admin, and no other" {
  with_old_rows(
    before: :admin_has_no_stored_token,
    """
      update account set token_hash = sha256('the-admins-second-token');
      insert into account (name, role, token_hash) values ('Wyn', 'whip', sha256('wyns-own-token'))
      """,
    () => {
      expect with_token("admin", "the-admins-second-token").get("/accounts").status() == 401
      expect with_token("Wyn", "wyns-own-token").get("/accounts").status() == 200
      expect whip().get("/accounts").status() == 200
    },
  )
}

test "a notice and a release from before there were such limits are as they were" {
  with_old_rows(
    before: :add_move_workload_limit,
    """
      insert into account (name, role) values ('Ann', 'member');
      insert into member values (2, 3);
      insert into committee (name, places, substitute_places) values ('Finance', 1, 0);
      insert into post values (1, 2, 'member');
      insert into draft (title, author_id) values ('Published', 1), ('Open', 1);
      insert into move (draft_id, action, member_id) values (2, 'release', 2);
      with closed as (update draft set status = 'published' where id = 1)
      insert into notice (draft_id, member_id, changes)
      values (1, 2, '\{"gained":[\{"committee_id":1,"member_id":2,"kind":"member"}],"lost":[]}')
      """,
    () => {
      expect moves_of(2).json_at("items") == `[{"id":1,"action":"release","member_id":2}]`
      expect send_publish(2, revision: 0).status() == 200
      expect workload_limits() == [3]
      expect notices_of(ann) == [
        ("You are no longer a member of Finance.", none),
        ("You are now a member of Finance.", none),
      ]
    },
  )
}

test "a notice from before names were kept has the wording that it had at the upgrade" {
  with_old_rows(
    before: :create_notice_name,
    """
      insert into account (name, role) values ('Ann', 'member');
      insert into member values (2, 3);
      insert into committee (name, parent_id, places, substitute_places)
      values ('Finance', null, 1, 0), ('Audit', 1, 1, 0);
      insert into draft (title, author_id) values ('First', 1), ('Second', 1);
      with closed as (update draft set status = 'published')
      insert into notice (draft_id, member_id, changes) values
        (1, 2, '\{"gained":[\{"committee_id":1,"member_id":2,"kind":"member"},
          \{"committee_id":1,"member_id":2,"kind":"chair"}],"lost":[]}'),
        (2, 2, '\{"gained":[],
          "lost":[\{"post":\{"committee_id":2,"member_id":2,"kind":"member"},"reason":"removed"}]}');
      update committee set name = 'Farming' where id = 1
      """,
    () => {
      told: List<(Text, Int?)> = [
        ("You are no longer a member of Audit, a subcommittee of Farming.", none),
        ("You are now a member of Farming. You are now the chair of Farming.", none),
      ]
      expect notices_of(ann) == told
      rename_committee(finance, "Fisheries")
      rename_committee(tax, "Nets")
      expect notices_of(ann) == told
    },
  )
}
