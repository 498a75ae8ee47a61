import error
import web

// Fetches a release from a service that sends these pages.
fn fetched(pages: [Str]) -> Release {
  with Http = web.FakeHttp { replies: pages.map(page => web.reply(200, page)) } {
    at("https://stats.example").release("homes", 2015)
  }
}

fn page_of(rows: Str, next: Str = "null", date: Str = "2015-01-01") -> Text {
  `{"boundaries_on":"` + date + `","figures":[` + rows + `],"next":` + next + "\}"
}

test "only a count that isn't withheld is published" {
  rows = [
    `{"code":"A","count":0}`,
    `{"code":"B","withheld":true}`,
    `{"code":"C","count":0,"withheld":true}`,
    `{"code":"D","count":null}`,
    `{"code":"E"}`,
    `{"code":"F","count":251.0,"withheld":false}`,
  ]
  expect fetched([page_of(rows.join(","))]).figures.values()
    == [:published(0), :withheld, :withheld, :missing, :missing, :published(251)]
}

test "a withheld figure may have a placeholder that isn't a count" {
  row = `{"code":"A","withheld":true,"count":` + each("-1", `"x"`) + "\}"
  expect fetched([page_of(row)]).figures["A"] is :withheld
}

test "whatever stands in for a withheld count, the page is read" (number: Int, words: Text) {
  scalar = each("{number}", "{number}.5", "{number}e99", json.quote(words), "true", "null")
  count = `"count":` + each(scalar, "[{scalar}]", "\{\"below\":{scalar}\}")
  fields = each(`"withheld":true,` + count, count + `,"withheld":true`)
  rows = `{"code":"A",` + fields + `},{"code":"B","count":7}`
  expect fetched([page_of(rows)]).figures.values() == [:withheld, :published(7)]
}

test "no field that isn't known gets through, unless its figure is withheld" (
  drawn: Text,
  value: json.Sample,
  count: Count?,
  withheld: Bool?,
  position: u8,
) {
  var fields: List<Text> = [`"code":"A"`]
  if count is some(number) { fields.push("\"count\":{number}") }
  if withheld is some(flag) { fields.push("\"withheld\":{flag}") }

  name = each(drawn, "", "rest", "Count", "withheld ")
  if ["code", "count", "withheld"].has(name) { return }
  fields.insert(position % (fields.size + 1), "{json.quote(name)}:{value.tree().json()}")
  page = page_of(`{"code":"B","count":7},{` + fields.join(",") + "\}")
  if withheld == true {
    expect fetched([page]).figures.values() == [:published(7), :withheld]
  } else {
    message = "the figure for A has the unknown field \"{name}\""
    expect fetched([page]) fails BadReply { message }
  }
}

test "an unknown field is named even if it's escaped, or its value or the count is odd" {
  deep = "[".repeat(500) + "]".repeat(500)
  fields = each(Text(`"x":{"a":1,"a":2}`), `"\u0078":1`, `"x":` + deep, `"count":"n/a","x":1`)
  message = `the figure for A has the unknown field "x"`
  expect fetched([page_of(`{"code":"A",` + fields + "\}")]) fails BadReply { message }
  expect fetched([page_of(`{"code":"A","withheld":true,` + fields + "\}")]).figures["A"]
    is :withheld
}

test "a figure can't have the same field twice" {
  fields = each(`"count":1,"count":2`, `"x":1,"x":2`, `"withheld":true,"x":1,"x":2`)
  expect fetched([page_of(`{"code":"A",` + fields + "\}")]) fails error.Error { .. }
}

test "every page is read, and names are escaped" {
  var http = web.FakeHttp {
    replies: [
      web.reply(200, page_of(`{"code":"A","count":1}`, next: `"a&b"`)),
      web.reply(200, page_of(`{"code":"B","count":2}`)),
    ],
  }

  with Http = edit http {
    expect at("https://stats.example").release("new homes", 2015).figures.keys() == ["A", "B"]
  }

  expect http.sent[1].url == "https://stats.example/figures?series=new%20homes&year=2015&page=a%26b"
}

test "a count has to be a whole number that isn't negative" {
  (count, reason) = each(
    ("-1", "must be at least 0"),
    ("2.5", "must be a whole number"),
    (`"x"`, "must be a whole number"),
    ("9223372036854775808", "is out of range"),
  )
  message = "the count for A {reason}"
  expect fetched([page_of(`{"code":"A","count":` + count + "\}")]) fails BadReply { message }
}

test "pages that don't fit together are refused" {
  row = `{"code":"A","count":1}`
  first = page_of(row, next: `"2"`)
  expect fetched([first, page_of(row)]) fails BadReply { message: "it lists A twice" }
  expect fetched([first, page_of("", next: `"2"`)]) fails BadReply {
    message: "its pages go round in a circle",
  }

  expect fetched([first, page_of("", date: "2016-01-01")]) fails BadReply {
    message: "its pages are on the boundaries of different dates",
  }
}

test "a service that always offers another page is given up on" {
  empty_pages = List.filled_by(1000, i => page_of("", next: "\"{i + 1}\""))
  pages = [page_of(`{"code":"A","count":1}`, next: `"0"`)] + empty_pages
  expect fetched(pages.map(page => page[..])) fails BadReply {
    message: "its pages go on and on, with nothing new in them",
  }
}
