// Every list reads and checks its query here, before its handler runs.
import format
import url
import server/db { PageRequest }
import server/http
import server/owned { Wanted }
import server/verbs
import ./access { Bearer, Person }
import ./refusals

// Anyone with a token, who has asked for a page of a list. Filter has an optional field for each of
// that list's filters.
pub check Lister<Filter> { pub readonly filter: Filter, pub readonly wanted: PageRequest }

pub data NoFilter {}
pub NoFilter is http.Query

// Reads `after` and `limit`.
type Paging = Wanted<100>

pub data Asked<Filter> { filter: Filter, paging: Paging, request: http.Request }

pub Lister<Filter: http.Query + http.Input + Copy + Owned> is verbs.Caller<Bearer> {
  checks = []
  fn admit(take _by: Person, given: Asked<Filter>, edit _db: verbs.NoDatabase) -> Lister<Filter> {
    check_names<Filter>(given.request)
    Lister { filter: given.filter, wanted: given.paging.page() }
  }
}

const names_in<Fields: http.Query>: List<Str> = format.names_of<Fields, http.InQuery>()

// The library would ignore an empty filter or an unknown name, and so list everything. This fails
// with 400 instead.
fn check_names<Filter: http.Query>(request: http.Request) {
  query = request.target().cut('?').1 else return
  for param in url.parse_query(query) {
    if names_in<Paging>.has(param.name) { continue }
    if not names_in<Filter>.has(param.name) { fail refusals.unknown_filter(param.name) }
    if param.value.is_empty() { fail refusals.empty_filter(param.name) }
  }
}
