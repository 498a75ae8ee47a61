// What the two services have in common: how they're called, and how their lists come in pages.
import json { Json }
import system
import web

// How many calls are made to a service at once.
pub const max_calls = 4

// `setting` is the variable that gave the service's address.
pub type Client { http: web.Client, setting: Text }

// Every call only reads, so one that fails can be made again.
pub fn client(url: Url, setting: Str) -> Client {
  retry = web.Retry { max_attempts: 3, statuses: [429, 500, 502, 503, 504] }
  Client { http: web.Client { site: web.site(url), timeout: 30s, retry }, setting }
}

// A reply that's well formed, but can't be right.
pub data BadReply { message: Text }

BadReply is Shown {
  fn text(self) -> LogLine { system.unquoted_line(@message) }
}

// This is web.Client's `get_json`, but for its message about a redirect, which is for programmers.
// Ours leaves out both addresses, since either may hold a key.
fn Client.get_json<Page: Json + Owned>(self, path: Url) -> Page {
  headers = [("accept", "application/json")]
  call = web.Request { headers, decompress: true, allow_close_delimited: true }
  answer = @http.send(path, call)
  if answer.status() is some(status) and status is 301 | 302 | 303 | 307 | 308 {
    fail BadReply {
      message: "it answered {status}, a redirect, which isn't followed. Check {@setting}",
    }
  }

  answer.require_success(call).parse_json<Page>()
}

// A service that filters its rows may send empty pages. But after this many in a row with nothing
// new, it's taken to be one that offers another page forever.
const max_idle_pages = 100

// Fetches a list's pages in order. `next_of` returns the token of the page after this one, if any,
// and `keys_of` returns what tells each of its rows from the list's others.
pub fn all_pages<Page: Json + Owned>(
  api: Client,
  path: Url,
  next_of: fn(Page) -> Text?,
  keys_of: fn(Page) -> List<Text>,
) -> List<Page> {
  var pages = List<Page>(), tokens = Set<Text>(), keys = Set<Text>(), idle_pages = 0
  pages.push(api.get_json<Page>(path))
  while next_of(pages[pages.size - 1]) is some(token) {
    if tokens.has(token) { fail BadReply { message: "its pages go round in a circle" } }
    tokens.add(token)

    known = keys.size
    keys.extend(keys_of(pages[pages.size - 1]))
    idle_pages = if keys.size > known { 0 } else { idle_pages + 1 }
    if idle_pages > max_idle_pages {
      fail BadReply { message: "its pages go on and on, with nothing new in them" }
    }

    pages.push(api.get_json<Page>("{path}&page={token}"))
  }

  pages
}
