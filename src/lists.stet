// The library skips a name in the query that it doesn't know, and reads an empty value as none. A
// list would then have rows that its caller meant to leave out, so each gets its page from here.
import error
import format
import url
import server/db
import server/http
import server/owned

// Any record that's read from the query has this, so its filters are named only by its fields.
pub trait Filters { const names: List<Str> }

pub every http.Query is Filters {
  names = format.names_of<Self, http.InQuery>()
}

// For a list that has no filters.
pub fn page_wanted<most>(request: http.Request, paging: owned.Wanted<most>) -> db.PageRequest {
  check_query(request, filters: [])
  paging.page()
}

// The list's filters are the fields of the record that its handler reads from the query.
pub fn filtered_page_wanted<most, Filter: Filters>(
  request: http.Request,
  paging: owned.Wanted<most>,
  _: Filter,
) -> db.PageRequest {
  check_query(request, filters: Filter.names)
  paging.page()
}

// Fails with 400 if the query has anything but the paging and these filters, each with a value.
fn check_query(request: http.Request, filters: [Str]) {
  (_, query) = request.target().cut('?')
  for sent in url.parse_query(query else "") {
    if sent.name is "after" | "limit" { continue }
    if not filters.has(sent.name) {
      fail error.with_field(error.bad_request("isn't a filter of this list"), sent.name)
    }

    if sent.value.is_empty() {
      fail error.with_field(error.bad_request("can't be empty"), sent.name)
    }
  }
}
