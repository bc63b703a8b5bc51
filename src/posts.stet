// The published arrangement, which everyone may read.
import server/db { Page }
import server/http { SignedIn }
import server/verbs { Verbs }
import ./access
import ./accounts { Paging }
import ./chamber { Post }

pub fn add_routes(edit router: http.Router<Text>) { router.read("GET /posts", list_posts) }

data Filter is http.Query { committee_id: Int? = none, member_id: Int? = none }

fn list_posts(_: SignedIn<Text>, filter: Filter, paging: Paging) -> Page<Post> {
  var rows = access.posts()
  if filter.committee_id is some(id) { rows = rows.where("committee_id = {id}") }
  if filter.member_id is some(id) { rows = rows.where("member_id = {id}") }
  db.page<Post>(rows, "committee_id, member_id, kind", paging.page())
}
