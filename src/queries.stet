// Refuses a query name that a route doesn't take. The server library would ignore it, and so do
// something other than what was asked.
import error
import url
import server/http

// These are the fields of the `http.Query` records that each route's handler reads. The library
// answers HEAD on a GET route that saves nothing.
table names_taken(method: Str, pattern: Str) -> [Str] {
  "POST"          | "/files"           => ["name", "instant"]
  "GET" or "HEAD" | "/files"           => ["cursor", "limit"]
  "GET"           | "/bill"            => ["from", "through"]
  "GET"           | "/bill/files"      => ["from", "through", "cursor", "limit"]
  "GET"           | "/bill/files/:id"  => ["from", "through"]
  "GET" or "HEAD" | "/hindsight/files" => ["cursor", "limit"]
  "POST"          | "/replay/files"    => ["cursor", "limit"]
  _               | _                  => []
}

fn first_unknown_name(target: Str, taken: [Str]) -> Text? {
  (_, query) = target.cut('?')
  url.parse_query(try query).first_where(param => not taken.has(param.name))?.name
}

// The usual order of refusals, with this one between a stranger's 401 and the route. The health
// check doesn't come through here.
pub data KnownNamesOnly {}

pub KnownNamesOnly is http.Order<Text> {
  fn answer(self, edit arrived: http.Arrived<Text>, steps: http.OrderSteps<Text>) -> http.Response {
    arrived.require_path()
    route = arrived.require_route()
    arrived.require_caller()

    taken = names_taken(route.method, arrived.pattern(route))
    if first_unknown_name(arrived.request().target(), taken) is some(name) {
      fail error.with_field(error.bad_request("isn't a known field", code: "unknown_name"), name)
    }

    arrived.run(steps, route)
  }
}
