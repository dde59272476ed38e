// The library refuses an unknown name in a body, but ignores one in a query. A route that did so
// would answer another question than the one that was asked.
import error
import format
import url
import server/http

// An input that refuses any query field which isn't one of A's or B's. Put it before those two, so
// that its refusal comes first.
pub type Only<A, B = NoFields> {}

pub data NoFields is http.Query {}

const fields_of<T: http.Query>: List<Str> = format.names_of<T, http.InQuery>()

pub Only<A: http.Query, B: http.Query> is http.Input {
  source = :request
  fn read(request: http.Request, _name: Str) -> Only<A, B> {
    (_, query) = request.target().cut('?')
    for field in url.parse_query(query else "") {
      if not fields_of<A>.has(field.name) and not fields_of<B>.has(field.name) {
        unknown = error.bad_request("isn't a known field", code: "unknown_name")
        fail error.with_field(unknown, field.name)
      }
    }

    Only {}
  }
}
