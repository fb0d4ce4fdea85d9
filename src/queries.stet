// Refuses a name in a query that the route doesn't take, which the library would ignore.
import error
import url
import server/http { Order }

// The fields of each route's `http.Query`. A route that isn't listed takes none.
fn names_taken(method: Str, pattern: Str) -> List<Str> {
  if method is not "GET" | "HEAD" { return [] }
  match pattern {
    "/shows" | "/shows/:show/pieces" | "/shows/:show/pending/pieces" => ["from", "limit"]
    "/shows/:show/saving" | "/shows/:show/pending/saving" => ["scene"]
    "/shows/:show/pending" => ["drop"]
    else => []
  }
}

// The usual order, with a check of the names after sign-in. It never looks at a show, so it tells
// an outsider nothing.
pub data NamesFirst {}

pub NamesFirst is Order<Text> {
  fn answer(self, edit arrived: http.Arrived<Text>, steps: http.OrderSteps<Text>) -> http.Response {
    arrived.require_path()
    route = arrived.require_route()
    if unknown_name(route.method, arrived.pattern(route), arrived.request().target())
        is some(name) {
      arrived.require_caller()
      fail error.with_field(error.bad_request("isn't a known field", code: "unknown_name"), name)
    }

    arrived.run(steps, route)
  }
}

fn unknown_name(method: Str, pattern: Str, target: Str) -> Text? {
  if pattern != "/shows" and not pattern.starts_with("/shows/") { return none }
  query = try target.cut('?').1
  taken = names_taken(method, pattern)
  url.parse_query(query).map(param => param.name).first_where(name => not taken.has(name))
}
