// Reads a list that a server sends a page at a time. Both servers do it the same way.
import error
import json { Json }
import web

const max_page_mib = 16

// `setting` is the name under which the user gave the server's address, for errors to point to.
pub type Server { client: web.Client, setting: Literal }

// Every call only reads, so one that fails can simply be made again.
pub fn Server.new(setting: Literal, url: Url, take auth: web.Auth? = none) -> Server {
  Server {
    client: web.Client { site: web.site(url), auth, timeout: 30s, retry: web.Retry {} },
    setting,
  }
}

// Passes each page to `handle`, which returns the cursor of the next. Fails unless it reaches the
// last page, within any `max_pages`, since half of a list would give a wrong answer.
pub fn read_all<Page: Json + Owned>(
  server: Server,
  max_pages: Size?,
  path: fn(Str) -> Url,
  handle: fn(take Page) -> Text? fails error.Error,
) {
  // No page that failed is skipped, and the last one that was read said that there are no more.
  claim if succeeds { fetch never failed }
  claim if succeeds { last follow<Page> returned none }
  claim if max_pages is some(limit) { web.Client.send.calls.size <= limit }

  var cursor = "", used = Set<Text>()
  loop {
    invariant web.Client.send.calls.size == used.size

    if max_pages is some(limit) and used.size >= limit {
      fail error.other("there are too many pages, since the limit is {limit.with_commas()}")
    }

    if not used.add(cursor) { fail error.other("the pages go round in a circle") }

    body = fetch(server, path(cursor))
    page = decode<Page>(body) catch e { fail error.other("a page isn't valid: {e}") }
    cursor = follow(page, handle) else return
  }
}

// Half of a surrogate pair, as when a server cuts an emoji in two, is read as U+FFFD. All else is
// strict, since a lenient reader would take a count of seconds for a time, and misplace it.
fn decode<Page: Json + Owned>(body: [u8]) -> Page {
  if not json.has_lone_surrogate(body) {
    return json.decode_strict<Page>(body, ignores_unknown_names: true)
  }

  // make_strict would also mend comments, trailing commas and NaN, so those are refused first.
  _ = json.parse(body)
  json.decode_strict<Page>(json.make_strict(body, :null), ignores_unknown_names: true)
}

// Returns the cursor of the next page, or none after the last.
fn follow<Page: Owned>(take page: Page, handle: fn(take Page) -> Text? fails error.Error) -> Text? {
  next = try handle(page)
  if next.is_empty() { none } else { next }
}

// Returns a page's body. A 2xx other than 200 may be valid JSON and still not be the whole answer.
fn fetch(server: Server, path: Url) -> List<u8> {
  claim if succeeds {
    last web.Client.send returned :response(response)
      and response.status == 200
      and response.header("content-range") is none
      and not response.truncated
      and result == response.body
  }

  // A body that's too long is cut, and refused below, or the library would log its own setting.
  call = web.Request { decompress: true, max_body: max_page_mib << 20, truncate_body: true }
  answer = server.client.send(path, call)
  if answer.status() is some(status) and status is 301 | 302 | 303 | 307 | 308 {
    fail error.other(
      "the server answered with a redirect (status {status}), so correct {server.setting}"
    )
  }

  if answer is :too_large(200..=299, :headers) { fail error.other("a page's headers are too long") }

  response = answer.require_success(call)
  if response.truncated { fail error.other("a page is over {max_page_mib} MiB") }
  if response.status != 200 {
    fail error.other("a page came with status {response.status}, so it may not be whole")
  }

  if response.header("content-range") is not none {
    fail error.other("a page came with a Content-Range, so it may not be whole")
  }

  response.body
}
