// The statistics service, which publishes each year of a series on the boundaries of some date.
import json { Json, RawJson }
import time { Date }
import ./figures { Count, Figure, Release }
import ./register { Code }
import ./service { BadReply }

pub type Statistics { api: service.Client }

pub fn at(url: Url) -> Statistics { Statistics { api: service.client(url, "STATISTICS_URL") } }

// A withheld figure may have any placeholder for its count, such as 0, -1 or "x". So a count is
// only read once its figure is known not to be withheld.
data Row { code: Code, count: RawJson? = none, withheld: Bool = false, others: json.Unknown }
data Page is Json { boundaries_on: Date, figures: List<Row>, next: Text? = none }

data Others is Json { fields: json.Unknown }

// A json.Unknown only gives up its names by being written out.
fn first_name(fields: json.Unknown) -> Text {
  json.decode<Map<Text, RawJson>>(json.encode(Others { fields })).keys()[0]
}

fn Row.figure(self) -> Figure {
  claim if @withheld { succeeds and result is :withheld }

  // **An unknown flag never becomes a number.** It may mean that the count isn't a real one.
  claim if succeeds and not @withheld { @others == json.Unknown.empty() }
  claim if succeeds and not @withheld {
    if @count is some(raw) and raw.decode<Count?>() returns some(count) {
      result == :published(count)
    } else {
      result is :missing
    }
  }

  if @withheld { return :withheld }
  if @others != json.Unknown.empty() {
    name = first_name(@others)
    fail BadReply { message: "the figure for {@code} has the unknown field \"{name}\"" }
  }

  raw = @count else return :missing
  count = raw.decode<Count?>() catch e {
    fail BadReply { message: "the count for {@code} {e.reason}" }
  }

  :published(count else return :missing)
}

spec fn has_rows(figures: Map<Code, Figure>, rows: [Row]) -> Bool {
  every row in rows {
    row.figure() returns figure and figures.get(row.code) == figure
  }
}

pub fn Statistics.release(self, series: Str, year: Int) -> Release {
  // A year that the service doesn't have never passes for one that it has.
  claim if succeeds { not result.figures.is_empty() }
  claim if succeeds { result.series == series and result.year == year }

  // The release has each row's own figure under its code, on its page's date, and nothing else.
  claim if succeeds {
    any service.all_pages<Page> returned fetched {
      (every page in fetched {
        page.boundaries_on == result.boundaries_on and has_rows(result.figures, page.figures)
      }) and result.figures.size == fetched.sum(page => page.figures.size)
    }
  }

  pages = service.all_pages<Page>(
    @api,
    "/figures?series={series}&year={year}",
    page => page.next,
    page => page.figures.map(row => Text(row.code)),
  )
  boundaries_on = pages[0].boundaries_on
  var figures = Map<Code, Figure>()
  for at, page in pages {
    invariant figures.size == pages[..at].sum(done => done.figures.size)

    if page.boundaries_on != boundaries_on {
      fail BadReply { message: "its pages are on the boundaries of different dates" }
    }

    for i, row in page.figures {
      invariant every done in pages[..at] { has_rows(figures, done.figures) }
      invariant has_rows(figures, page.figures[..i])
      invariant figures.size == pages[..at].sum(done => done.figures.size) + i

      if figures.has(row.code) { fail BadReply { message: "it lists {row.code} twice" } }
      figures[row.code] = row.figure()
    }
  }

  if figures.is_empty() { fail BadReply { message: "it lists none" } }
  Release { series, year, boundaries_on, figures }
}
