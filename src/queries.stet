// The library ignores a query's unknown names, so a misspelled one would get its default.
import error
import format
import url
import server/http { Request }

const names_taken<T: http.Query>: List<Str> = format.names_of<T, http.InQuery>()

// Fails, as a body's unknown field does, at the first name in the query that `T` has no field for.
pub fn refuse_unknown<T: http.Query>(request: Request, _query: T) {
  (_, query) = request.target().cut('?')
  for param in url.parse_query(query else "") {
    if not names_taken<T>.has(param.name) {
      fail error.with_field(
        error.bad_request("isn't a known field", code: "unknown_name"),
        param.name,
      )
    }
  }
}
