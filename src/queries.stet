// Refuses a query name that a route doesn't take. The server library would skip it, and the reply
// would then be for other scores than those that were meant.
import error
import url
import server/http { Request }

// Fails with 400 at the first name that isn't one of these. A route that calls it takes its query
// and any number in its path as an `http.Later`, or the library's refusals of those would come
// first.
pub fn require_only(request: Request, names: [Str]) {
  query = request.target().cut('?').1 else return
  unknown = url.parse_query(query).first_where(param => not names.has(param.name)) else return
  fail error.with_field(
    error.new_with_cause(400, "isn't a query name that this route takes", :invalid),
    unknown.name,
  )
}
