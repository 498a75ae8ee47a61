// Tests the paging through each of the three calls that use it.
import ./geography
import ./helpers { new_year }
import ./statistics

type Call = figures | districts | changes

// Each page lists the districts with these numbers. All but the last offer another page.
fn serving(pages: [List<Int>]) -> web.FakeHttp {
  replies = List.filled_by(pages.size, i => {
    // The rows and the page have the fields for all three calls, and each skips the others'. A
    // figure only does so if it's withheld.
    rows = pages[i].map(
      n => "\{\"code\":\"D{n}\",\"withheld\":true,\"name\":\"\","
        + "\"date\":\"2016-01-01\",\"from\":\"A\",\"to\":\"D{n}\"\}"
    )
    lists = Call.all.map(call => "\"{call.name}\":[{rows.join(",")}]")
    next = if i + 1 < pages.size { "\"{i + 1}\"" } else { "null" }
    web.reply(200, "\{\"boundaries_on\":\"2015-01-01\",{lists.join(",")},\"next\":{next}\}")
  })

  web.FakeHttp { replies }
}

// Makes the call, and says how many rows it got.
fn Call.row_count(self) -> Int {
  match self {
    :figures => statistics.at("https://stats.example").release("homes", 2015).figures.size
    :districts => geography.at("https://geo.example").districts(new_year(2015)).size
    :changes => geography.at("https://geo.example").transfers(new_year(2015), new_year(2017)).size
  }
}

type Number = Int where 0 <= it <= 3
type Page = List<Number> where it.size <= 3
type Pages = List<Page> where 1 <= it.size <= 4

test "a list that has stopped growing is given up on" (call: Call, cycle: Pages) {
  var http = serving(List.filled_by(600, i => cycle[i % cycle.size].map(n => Int(n))))
  with Http = edit http { expect call.row_count() fails BadReply { .. } }

  // At most four pages have something new, and then a hundred may have nothing.
  expect http.sent.size <= 105
}

test "a list that keeps growing is read to its end, even past empty pages" {
  (row_count, gap) = each((1000, 0), (3, 100))
  pages = List.filled_by(row_count, n => n).flat_map(n => [[n]] + List.filled(gap, List<Int>()))
  with Http = serving(pages) { expect each(Call.all).row_count() == row_count }
}
