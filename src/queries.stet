// Reads a query string strictly. The library ignores a name that it doesn't know, so a mistyped
// filter would widen a request without a word.
import error
import format
import url
import server/http { Later, Request }

const names_in<T: http.Query>: List<Str> = format.names_of<T, http.InQuery>()

// Names are checked first, so that a mistyped one is named, and not the one that it stood for.
pub fn read_strictly<T: http.Query + http.Input>(request: Request, query: Later<T>) -> T {
  (_, sent) = request.target().cut('?')
  for parameter in url.parse_query(sent else "") {
    if not names_in<T>.has(parameter.name) {
      refusal = error.bad_request("isn't a known parameter", code: "unknown_name")
      fail error.with_field(refusal, parameter.name)
    }
  }

  query.read()
}
