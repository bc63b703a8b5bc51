// Refuses a query that has a name which its route doesn't take. The library would ignore that name,
// and so do something other than what was asked.
import error
import format
import url
import server/http
import ./access { Bearer }
import ./api { Paging }

// A route that gives a list, and the names that its query may have. Other routes take none.
pub type ListRoute { route: Text, names: List<Text> }

// For a route whose handler takes a `Paging`.
pub fn list(route: Str) -> ListRoute { ListRoute { route, names: names_in<Paging>() } }

// For one whose handler takes an F as well.
pub fn filtered_list<F: http.Query>(route: Str) -> ListRoute {
  ListRoute { route, names: names_in<Paging>() + names_in<F>() }
}

fn names_in<Q: http.Query>() -> List<Text> {
  format.names_of<Q, http.InQuery>().map(name => copy name)
}

// Every request but the health check comes through here.
pub data KnownNamesOnly { lists: List<ListRoute> }

pub KnownNamesOnly is http.Order<Bearer> {
  fn answer(
    self,
    edit arrived: http.Arrived<Bearer>,
    steps: http.OrderSteps<Bearer>,
  ) -> http.Response {
    arrived.require_path()
    route = arrived.require_route()
    arrived.require_caller()

    // A HEAD is served by the route for GET.
    method = if route.method == "HEAD" { "GET" } else { route.method }
    @require_known_names("{method} {arrived.pattern(route)}", arrived.request().target())
    arrived.run(steps, route)
  }
}

fn KnownNamesOnly.require_known_names(self, route: Str, target: Str) {
  query = target.cut('?').1 else return
  taken = @lists.first_where(listed => listed.route == route)?.names else []
  if url.parse_query(query).first_where(param => not taken.has(param.name)) is some(unknown) {
    fail error.with_field(
      error.bad_request("this route doesn't take that name in its query"),
      unknown.name,
    )
  }
}
