// The checks on a query that the library doesn't make.
import error
import format
import url
import server/http { Request }
import ./evidence { Chance, million }
import ./forecast { Rates }

const names_taken<T: http.Query>: List<Str> = format.names_of<T, http.InQuery>()

// Fails, as a body's unknown field does, at the first name in the query that `T` has no field for.
// The library would ignore it, so a misspelled one would get its default.
pub fn refuse_unknown<T: http.Query>(request: Request, _query: T) {
  (_, query) = request.target().cut('?')
  for param in url.parse_query(query else "") {
    if not names_taken<T>.has(param.name) {
      fail error.with_field(
        error.bad_request("isn't a known field", code: "unknown_name"),
        param.name,
      )
    }
  }
}

// A query's own `where` can't say which field to change, so its rates are checked here.
pub fn checked_rates(baseline: Chance, lift: Chance) -> Rates {
  if baseline + lift > million {
    refusal = error.bad_request("baseline and lift can't add up to more than 1000000")
    fail error.with_field(refusal, "lift")
  }

  Rates { baseline, lift }
}
