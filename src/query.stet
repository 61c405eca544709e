// Reads a query string whole. The library skips any name that it doesn't know, so it would answer
// ?form=2026-06-01 with the results for all nights.
import error
import format
import url
import server/http

// A handler's input for a query that may have T's fields, and no other names.
pub data Only<T> { value: T }

const names_in<T: http.Query>: List<Str> = format.names_of<T, http.InQuery>()

pub Only<T: http.Query + Owned + http.Input> is http.Input {
  source = :query

  fn read(request: http.Request, _name: Str) -> Only<T> {
    (_, query) = request.target().cut('?')
    if first_unknown(query else "", names_in<T>) is some(name) {
      refusal = error.bad_request("isn't a known parameter", code: "unknown_name")
      fail error.with_field(refusal, name)
    }

    Only { value: request.any_sent().read<T>() }
  }
}

fn first_unknown(query: Str, known: [Str]) -> Text? {
  for param in url.parse_query(query) {
    if not known.has(param.name) and not is_stray(param) { return param.name }
  }

  none
}

// As at the end of ?from=2026-06-01&?, which asks for nothing more.
fn is_stray(param: url.Param) -> Bool {
  param.name.starts_with("?") and param.name.trim_chars("?").is_empty() and param.value.is_empty()
}
