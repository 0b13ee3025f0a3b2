// Reads a list that a server sends a page at a time. Both servers do it the same way.
import error
import json { Json }
import web

// Every call only reads, so one that fails can simply be made again.
pub fn client(url: Url, take auth: web.Auth? = none) -> web.Client {
  web.Client { site: web.site(url), auth, timeout: 30s, retry: web.Retry {} }
}

// Passes each page to `handle`, which returns the cursor of the next. Fails unless it reaches the
// last page, since half of a list would give a wrong answer.
pub fn read_all<Page: Json + Owned>(
  api: web.Client,
  path: fn(Str) -> Url,
  handle: fn(take Page) -> Text? fails error.Error,
) {
  var cursor = "", used = Set<Text>()
  while used.add(cursor) {
    response = api.request(path(cursor), web.Request { decompress: true })

    // A lenient reader would take a count of seconds for a time, and misplace it in silence.
    page = json.decode_strict<Page>(response.full_body(), ignores_unknown_names: true) catch e {
      fail error.other("a page isn't valid: {e}")
    }

    cursor = handle(page) else return
    if cursor.is_empty() { return }
  }

  fail error.other("the pages go round in a circle")
}
