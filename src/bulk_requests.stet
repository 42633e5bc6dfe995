// Vets a request that acts on every volunteer unless it's filtered.
import error
import json { Json }
import url
import server/http

data NoFields is Json {}

// The library skips a filter that's unknown or blank, and the request would then act on
// everyone's hours.
pub fn check_nothing_is_ignored(action: Literal, request: http.Request, body: http.Body) {
  (_, query) = request.target().cut('?')
  for param in url.parse_query(query else "") {
    if param.name is not "volunteer_id" | "employer_id" {
      fail error.with_field(
        error.bad_request("isn't a filter. Use volunteer_id or employer_id."),
        param.name,
      )
    }

    if param.value.is_blank() {
      fail error.with_field(error.bad_request("can't be blank"), param.name)
    }
  }

  if body.bytes.is_empty() { return }
  _ = json.decode_strict<NoFields>(body.bytes) catch _ {
    fail error.bad_request("A {action}'s body has to be empty or \{}. Filters go in the query.")
  }
}
