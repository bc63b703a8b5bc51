// Refuses a query that has a name which its route doesn't take. The library would ignore that name,
// and so do something other than what was asked.
import error
import url
import server/http
import ./access { Bearer }

// A list's names are the fields of its handler's `Paging` and `Filter`.
table names_taken_by(route: Str) -> List<Text> {
  "GET /accounts"         => ["after", "limit"]
  "GET /members"          => ["after", "limit"]
  "GET /committees"       => ["after", "limit"]
  "GET /drafts/:id/moves" => ["after", "limit"]
  "GET /drafts"           => ["after", "limit", "status"]
  "GET /notices"          => ["after", "limit", "member_id", "draft_id"]
  "GET /posts"            => ["after", "limit", "member_id", "committee_id"]
  else                    => []
}

// Every request but the health check comes through here.
pub data KnownNamesOnly {}

pub KnownNamesOnly is http.Order<Bearer> {
  fn answer(
    self,
    edit arrived: http.Arrived<Bearer>,
    steps: http.OrderSteps<Bearer>,
  ) -> http.Response {
    arrived.require_path()
    route = arrived.require_route()
    arrived.require_caller()

    // A HEAD is served by the route for GET.
    method = if route.method == "HEAD" { "GET" } else { route.method }
    require_known_names("{method} {arrived.pattern(route)}", arrived.request().target())
    arrived.run(steps, route)
  }
}

fn require_known_names(route: Str, target: Str) {
  query = target.cut('?').1 else return
  taken = names_taken_by(route)
  if url.parse_query(query).first_where(param => not taken.has(param.name)) is some(unknown) {
    fail error.with_field(
      error.bad_request("this route doesn't take that name in its query"),
      unknown.name,
    )
  }
}
