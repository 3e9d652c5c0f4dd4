// Checks the names in a request's query string.
import error
import url
import server/http

// The library ignores a parameter that no input reads, so a misspelt filter would list everything.
pub fn refuse_others(request: http.Request, taken: [Str]) {
  query = request.target().cut('?').1 else return
  for parameter in url.parse_query(query) {
    if not taken.has(parameter.name) {
      fail error.with_field(error.bad_request("isn't a parameter of this route"), parameter.name)
    }
  }
}
