// The statistics service, which publishes each year of a series on the boundaries of some date.
import json { Json }
import time { Date }
import web
import ./figures { Count, Figure, Release }
import ./register { Code }
import ./service { BadReply }

pub type Statistics { api: web.Client }

pub fn at(url: Url) -> Statistics { Statistics { api: service.client(url) } }

data Row { code: Code, count: Count? = none, withheld: Bool = false }
data Page is Json { boundaries_on: Date, figures: List<Row>, next: Text? = none }

fn Row.figure(self) -> Figure {
  // Some publishers put a placeholder, such as 0, in the count of a withheld figure.
  claim if @withheld { result is :withheld }
  claim if result is :published(count) { @count == count }

  if @withheld { :withheld } else if @count is some(count) { :published(count) } else { :missing }
}

pub fn Statistics.release(self, series: Str, year: Int) -> Release {
  pages = service.all_pages<Page>(@api, "/figures?series={series}&year={year}", page => page.next)
  boundaries_on = pages[0].boundaries_on
  var figures = Map<Code, Figure>()
  for page in pages {
    if page.boundaries_on != boundaries_on {
      fail BadReply { message: "its pages are on the boundaries of different dates" }
    }

    for row in page.figures {
      if figures.has(row.code) { fail BadReply { message: "it lists {row.code} twice" } }
      figures[row.code] = row.figure()
    }
  }

  Release { series, year, boundaries_on, figures }
}
