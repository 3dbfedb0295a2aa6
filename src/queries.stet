// An `http.Query` ignores unknown names, so a misspelled parameter passes for its default.
import error
import format
import url
import server/http

// An input that refuses any query parameter that isn't a field of T. A handler takes it ahead of
// its T, so that a misspelled name is reported, and not the field that it leaves missing.
pub type OnlyFieldsOf<T> {}

const fields_of<T: http.Query>: List<Str> = format.names_of<T, http.InQuery>()

pub OnlyFieldsOf<T: http.Query> is http.Input {
  source = :query
  fn read(request: http.Request, _name: Str) -> OnlyFieldsOf<T> {
    (_, query) = request.target().cut('?')
    for param in url.parse_query(query else "") {
      if not fields_of<T>.has(param.name) {
        fail error.with_field(error.bad_request("isn't a parameter of this route"), param.name)
      }
    }

    OnlyFieldsOf {}
  }
}
