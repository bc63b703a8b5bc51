// The published arrangement, which everyone may read.
import server/db { Page, Tx }
import server/http
import server/verbs { Verbs }
import ./access { Bearer, User }
import ./api { Paging }
import ./chamber { Arrangement, Post }
import ./queries

pub fn add_routes(edit router: http.Router<Bearer>) { router.read("GET /posts", list_posts) }

pub const list = queries.filtered_list<Filter>("GET /posts")

data Filter is http.Query { committee_id: Int? = none, member_id: Int? = none }

fn list_posts(_: User, filter: Filter, paging: Paging) -> Page<Post> {
  var rows = access.posts()
  if filter.committee_id is some(id) { rows = rows.where("committee_id = {id}") }
  if filter.member_id is some(id) { rows = rows.where("member_id = {id}") }
  db.page<Post>(rows, "committee_id, member_id, kind", paging.page())
}

pub fn load(edit tx: Tx) -> Arrangement {
  Set.of(tx.all<Post>("select * from {access.posts()} order by committee_id, member_id, kind"))
}
