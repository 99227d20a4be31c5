// Refuses a query name that a route doesn't take, which the library would skip.
import error
import format
import url
import server/http

// Each GET route's handler takes this as its first input, so it's read once the caller is admitted.
// A and B are the records that the handler reads from the query.
pub data Only<A, B = NoMore> {}
pub data NoMore is http.Query {}

const names_in<Q: http.Query>: List<Str> = format.names_of<Q, http.InQuery>()

pub Only<A: http.Query, B: http.Query> is http.Input {
  source = :request
  fn read(request: http.Request, _name: Str) -> Only<A, B> {
    (_, query) = request.target().cut('?')
    for param in url.parse_query(query else "") {
      if not names_in<A>.has(param.name) and not names_in<B>.has(param.name) {
        fail error.with_field(error.bad_request("This route takes no such query."), param.name)
      }
    }

    Only {}
  }
}
