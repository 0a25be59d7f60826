// Which query parameters each route takes. The server library would ignore any other, so that a
// request which was meant for a snapshot could be carried out on the file.
import error
import url
import server/http

// A route that isn't listed takes none.
fn taken_by(route: Str) -> List<Text> {
  match route {
    "GET /files" => ["from", "limit"]
    "GET /files/:id/bytes" => ["snapshot"]
    "GET /files/:id/stretches" => ["from", "limit", "snapshot"]
    "GET /files/:id/changes" => ["since", "from", "limit"]
    else => []
  }
}

// The usual order of refusals, with one more before any handler runs.
pub data KnownOnly {}

pub KnownOnly is http.Order<Text> {
  fn answer(self, edit arrived: http.Arrived<Text>, steps: http.OrderSteps<Text>) -> http.Response {
    arrived.require_path()
    route = arrived.require_route()
    if arrived.request().target().cut('?').1 is some(query) {
      method = if route.method == "HEAD" { "GET" } else { route.method }
      taken = taken_by("{method} {arrived.pattern(route)}")
      if not url.parse_query(query).all(it => taken.has(it.name)) {
        arrived.require_caller()

        // It isn't named, since a mistyped one may have a secret in its name too.
        fail error.bad_request(
          "The query has a parameter that this route doesn't take.",
          code: "unknown_parameter",
        )
      }
    }

    arrived.run(steps, route)
  }
}
