// The library ignores any part of a request that a handler doesn't ask for. These refuse it
// instead, since its sender meant something by it.
import error
import format
import json { Json }
import url
import server/http
import server/owned { Wanted }
import ./refusals

data NoFields is Json {}

// For a write that takes no body. Fails with 400 unless it's empty or `{}`.
pub fn check_no_body(body: http.Body) {
  if body.bytes.is_empty() { return }
  _ = json.decode_strict<NoFields>(body.bytes) catch _ {
    fail error.bad_request("This request takes no body.", code: "unexpected_body")
  }
}

pub data NoFilter {}
pub NoFilter is http.Query

const names_in<Fields: http.Query>: List<Str> = format.names_of<Fields, http.InQuery>()

// For a list. Fails with 400 if the query has an empty filter, or a name that's neither one of
// Filter's fields nor for paging.
pub fn check_query<Filter: http.Query>(request: http.Request) {
  query = request.target().cut('?').1 else return
  for param in url.parse_query(query) {
    if names_in<Wanted<100>>.has(param.name) { continue }
    if not names_in<Filter>.has(param.name) { fail refusals.unknown_filter(param.name) }
    if param.value.is_empty() { fail refusals.empty_filter(param.name) }
  }
}
