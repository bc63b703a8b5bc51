// Helpers for tests that run the real server beside an empty database, on a simulated network and
// clock.
import json
import sql
import server/db { Schema }
import server/scenarios { Reply, TestClient, as_user }
import server/test_db
import ./database
import ./main

const admin_token: Str = "the-admin-token-for-tests"

pub const settings: [Str] = ["ADMIN_TOKEN={admin_token}"]

pub fn with_server(scene: fn()) {
  test_db.run(main.main, database.Migrations.steps, settings: settings, scene)
}

pub fn with_rows(rows: [Sql], scene: fn()) {
  test_db.run(main.main, database.Migrations.steps, settings: settings, inserts: rows, scene)
}

// The ids of the members and committees in the chambers below.
pub const ann = 2
pub const bo = 3
pub const cy = 4
pub const di = 5
pub const finance = 1
pub const tax = 2
pub const health = 3

const people: Sql = """
  insert into account (name, role) select unnest(array['Ann', 'Bo', 'Cy', 'Di']), 'member';
  insert into member values (2, 3), (3, 3), (4, 3), (5, 3)
  """

const committees_and_posts: Sql = """
  insert into committee (name, parent_id, places, substitute_places)
  values ('Finance', null, 2, 1), ('Tax', 1, 2, 1), ('Health', null, 2, 1);
  insert into post
  values (1, 2, 'member'), (1, 2, 'chair'), (2, 2, 'member'), (1, 3, 'member'), (3, 4, 'member')
  """

// Ann chairs Finance and sits on its subcommittee, Tax. Bo fills Finance's other place, Cy sits on
// Health, and Di has no post. Each committee has two places and one for a substitute, and each
// member may hold three posts.
pub fn with_chamber(scene: fn()) { with_rows([people, committees_and_posts], scene) }

// The same, once `changes` have been made to its rows.
pub fn with_changed_chamber(changes: Sql, scene: fn()) {
  with_rows([people, committees_and_posts, changes], scene)
}

// It has the same members. Finance and Health have one place each, and there's no Tax. Draft 1,
// with moves 1 to 3, has made Ann a member and the chair of Finance, put Bo on Health, and sent
// everyone a notice. Cy would like Finance.
pub fn with_small_chamber(scene: fn()) {
  rows: Sql = """
    insert into committee (id, name, places, substitute_places)
    values (1, 'Finance', 1, 0), (3, 'Health', 1, 0);
    alter sequence committee_id_seq restart with 4;
    insert into preference values (4, 1, 1)
    """
  with_rows([people, rows], () => {
    opening = [appoint(ann, finance), appoint(ann, finance, "chair"), appoint(bo, health)]
    expect send_publish(draft_of(opening)).status() == 200
    scene()
  })
}

pub fn with_token(name: Str, token: Str) -> TestClient {
  as_user(name).with_header("authorization", "Bearer {token}")
}

pub fn whip() -> TestClient { with_token("whip", admin_token) }

pub fn sign_in(name: Str, id: Int) -> TestClient {
  with_token(name, whip().post("/accounts/{id}/token", "").text_at("token"))
}

pub fn add_to_office(name: Str, role: Str) -> TestClient {
  body = json.object().put("name", name).put("role", role).finish()
  sign_in(name, whip().post("/accounts", body).int_at("id"))
}

pub fn new_member(name: Str, workload_limit: Int = 5) -> Int {
  body = json.object().put("name", name).put("workload_limit", workload_limit).finish()
  whip().post("/members", body).int_at("id")
}

// It has one place for a substitute.
pub fn new_committee(name: Str, places: Int, parent_id: Int? = none) -> Int {
  body = json.object().put("name", name).put("parent_id", parent_id).put("places", places)
  whip().post("/committees", body.put("substitute_places", 1).finish()).int_at("id")
}

pub fn rename_committee(committee_id: Int, name: Str) {
  body = json.object().put("name", name).finish()
  expect whip().patch("/committees/{committee_id}", body).status() == 204
}

// Each item of a list in the reply, as a reply of its own, so that it's read in the same way.
pub fn items_of(reply: Reply, list: Str = "items") -> List<Reply> {
  List.filled_by(reply.int_at("{list}.size"), at => {
    Reply { end: reply.end, body: reply.json_at("{list}.{at}") }
  })
}

// A member's published posts, each as in "chair of 1".
pub fn posts_of(member_id: Int) -> List<Text> {
  items_of(whip().get("/posts?member_id={member_id}"))
    .map(post => "{post.text_at("kind")} of {post.int_at("committee_id")}")
}

// The text of each of a member's notices, newest first, and its limit if it has that field.
pub fn notices_of(member_id: Int) -> List<(Text, Int?)> {
  items_of(whip().get("/notices?member_id={member_id}")).map(notice => {
    has_limit = notice.contains(`"workload_limit"`)
    limit: Int? = if has_limit { notice.int_at("workload_limit") } else { none }
    (notice.text_at("text"), limit)
  })
}

// Every member's workload limit, in the order that they were entered.
pub fn workload_limits() -> List<Int> {
  items_of(whip().get("/members")).map(member => member.int_at("workload_limit"))
}

pub fn set_by_hand(member_id: Int, limit: Int) -> Reply {
  whip().patch("/members/{member_id}", "\{\"workload_limit\":{limit}}")
}

pub fn new_draft() -> Int {
  whip().post("/drafts", `{"title":"A secret plan"}`).int_at("id")
}

fn post_move(action: Str, member_id: Int, committee_id: Int, kind: Str) -> Text {
  json.object()
    .put("action", action)
    .put("member_id", member_id)
    .put("committee_id", committee_id)
    .put("kind", kind)
    .finish()
}

pub fn appoint(member_id: Int, committee_id: Int, kind: Str = "member") -> Text {
  post_move("appoint", member_id, committee_id, kind)
}

pub fn remove(member_id: Int, committee_id: Int, kind: Str = "member") -> Text {
  post_move("remove", member_id, committee_id, kind)
}

pub fn release(member_id: Int, limit: Int? = none) -> Text {
  move = json.object().put("action", "release").put("member_id", member_id)
  if limit is some(number) { move.put("workload_limit", number).finish() } else { move.finish() }
}

pub fn stage(draft: Int, moves: [Text]) -> Reply {
  whip().post("/drafts/{draft}/moves", "\{\"moves\":[{moves.join(",")}]}")
}

// A new draft, whose revision is 1.
pub fn draft_of(moves: [Text]) -> Int {
  draft = new_draft()
  expect stage(draft, moves).status() == 200
  draft
}

pub fn copy_of(draft: Int) -> Reply {
  whip().post("/drafts", json.object().put("title", "Again").put("copy_of", draft).finish())
}

pub fn review_of(draft: Int) -> Reply { whip().get("/drafts/{draft}/review") }

pub fn revision_of(draft: Int) -> Int { whip().get("/drafts/{draft}").int_at("revision") }

pub fn status_of(draft: Int) -> Text { whip().get("/drafts/{draft}").text_at("status") }

pub fn moves_of(draft: Int) -> Reply { whip().get("/drafts/{draft}/moves") }

pub fn send_publish(draft: Int, revision: Int = 1) -> Reply {
  whip().post("/drafts/{draft}/publish", json.object().put("revision", revision).finish())
}

// `options` is more of the body's fields, as in `"preview":true`.
pub fn send_fill(draft: Int, revision: Int = 1, options: Str = "") -> Reply {
  comma = if options.is_empty() { "" } else { "," }
  whip().post("/drafts/{draft}/fill", "\{\"revision\":{revision}{comma}{options}}")
}

pub fn prefer(member_id: Int, committee_ids: [Int]) -> Reply {
  body = json.object().put("committee_ids", committee_ids).finish()
  whip().put("/members/{member_id}/preferences", body)
}

// Sends a statement straight to the database, as no route would.
pub fn refusal_of(statement: sql.Statement) -> Text {
  with db.Pool = db.new_pool(), db.Db = test_db.of_scene() {
    _ = db.execute(statement) catch e { return e.operator_message() }
  }

  "accepted"
}

// ## Writes that may be cut short

// What a write does to the database. `query` gives one text, which is `before` until the write is
// saved and `after` from then on. `refusal` is the code that a repeat then gets.
pub data Effect { query: Sql, before: Text, after: Text, refusal: Text }

// It's one statement, since a write whose client was cut off goes on, and may commit between two.
pub fn Effect.saved_state(self) -> Text {
  copy test_db.rows(@query)[0][0] else panic("the query gives a text")
}

// Checks that the write that got `reply` was saved whole or not at all, and that after `retry` it's
// been saved once. Returns the retry's reply.
pub fn Effect.check_whole_and_once(self, reply: Reply, retry: fn() -> Reply) -> Reply {
  state = @saved_state()
  expect state == @after or state == @before and reply.end is not :status(200)

  // The first try may also commit between that statement and the retry.
  again = retry()
  expect again.status() == 200 and state == @before
    or again.status() == 409 and again.text_at("code") == @refusal
  expect @saved_state() == @after
  again
}
