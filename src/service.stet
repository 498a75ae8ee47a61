// What the two services have in common: how they're called, and how their lists come in pages.
import json { Json }
import system
import web

// How many calls are made to a service at once.
pub const max_calls = 4

// Every call only reads, so one that fails can be made again.
pub fn client(url: Url) -> web.Client {
  retry = web.Retry { max_attempts: 3, statuses: [429, 500, 502, 503, 504] }
  web.Client { site: web.site(url), timeout: 30s, retry }
}

// A reply that's well formed, but can't be right.
pub data BadReply { message: Text }

BadReply is Shown {
  fn text(self) -> LogLine { system.unquoted_line(@message) }
}

// Fetches a list's pages in order. `next_of` returns the token of the page after this one, if any.
pub fn all_pages<Page: Json + Owned>(
  api: web.Client,
  path: Url,
  next_of: fn(Page) -> Text?,
) -> List<Page> {
  var pages = List<Page>(), seen = Set<Text>()
  pages.push(api.get_json<Page>(path))
  while next_of(pages[pages.size - 1]) is some(token) {
    if seen.has(token) { fail BadReply { message: "its pages go round in a circle" } }
    seen.add(token)
    pages.push(api.get_json<Page>("{path}&page={token}"))
  }

  pages
}
