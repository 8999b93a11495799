// The library skips a name in the query that it doesn't know, and reads an empty value as none. A
// list would then have rows that its caller meant to leave out, so each gets its page from here.
import error
import url
import server/db
import server/http
import server/owned

// Fails with 400 if the query has anything but the paging and these filters, each with a value.
pub fn page_wanted<most>(
  request: http.Request,
  paging: owned.Wanted<most>,
  filters: [Str] = [],
) -> db.PageRequest {
  (_, query) = request.target().cut('?')
  for sent in url.parse_query(query else "") {
    if sent.name is "after" | "limit" { continue }
    if not filters.has(sent.name) {
      fail error.with_field(error.bad_request("isn't a filter of this list"), sent.name)
    }

    if sent.value.is_empty() {
      fail error.with_field(error.bad_request("can't be empty"), sent.name)
    }
  }

  paging.page()
}
