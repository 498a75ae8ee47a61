// Tests paging and the statuses of replies, through each of the three calls.
import ./geography
import ./helpers { new_year }
import ./statistics

type Call = figures | districts | changes

// Each page lists the districts with these numbers. All but the last offer another page.
fn serving(pages: [List<Int>]) -> web.FakeHttp {
  replies = List.filled_by(pages.size, i => {
    // The rows and the page have the fields for all three calls, and each skips the others'. A
    // figure only does so if it's withheld.
    rows = pages[i].map(
      n => "\{\"code\":\"D{n}\",\"withheld\":true,\"name\":\"\","
        + "\"date\":\"2016-01-01\",\"from\":\"A\",\"to\":\"D{n}\"\}"
    )
    lists = Call.all.map(call => "\"{call.name}\":[{rows.join(",")}]")
    next = if i + 1 < pages.size { "\"{i + 1}\"" } else { "null" }
    web.reply(200, "\{\"boundaries_on\":\"2015-01-01\",{lists.join(",")},\"next\":{next}\}")
  })

  web.FakeHttp { replies }
}

// Makes the call, and says how many rows it got.
fn Call.row_count(self) -> Int {
  match self {
    :figures =>
      statistics.at("https://stats.example/?key=secret").release("homes", 2015).figures.size
    :districts => geography.at("https://geo.example/?key=secret").districts(new_year(2015)).size
    :changes =>
      geography.at("https://geo.example/?key=secret").transfers(new_year(2015), new_year(2017)).size
  }
}

type Number = Int where 0 <= it <= 3
type Page = List<Number> where it.size <= 3
type Pages = List<Page> where 1 <= it.size <= 4

test "a list that has stopped growing is given up on" (call: Call, cycle: Pages) {
  var http = serving(List.filled_by(600, i => cycle[i % cycle.size].map(n => Int(n))))
  with Http = edit http { expect call.row_count() fails BadReply { .. } }

  // At most four pages have something new, and then a hundred may have nothing.
  expect http.sent.size <= 105
}

test "a list that keeps growing is read to its end, even past empty pages" {
  (row_count, gap) = each((1000, 0), (3, 100))
  pages = List.filled_by(row_count, n => n).flat_map(n => [[n]] + List.filled(gap, List<Int>()))
  with Http = serving(pages) { expect each(Call.all).row_count() == row_count }
}

test "every call asks for JSON" {
  var http = serving([[1], [2]])
  with Http = edit http { expect each(Call.all).row_count() == 2 }
  expect http.sent.all(request => request.header("accept") == "application/json")
}

// ## Statuses

// The message for a call whose first page is followed by this answer, or that gets it at once.
fn Call.complaint(self, answer: web.SendResult, is_first: Bool) -> Text {
  var replies = List.filled(3, answer)
  if not is_first { replies.insert(0, serving([[1], [2]]).replies[0]) }
  with Http = web.FakeHttp { replies } {
    _ = @row_count() catch e { return "{e}" }
  }

  panic("the call should have failed")
}

test "no status is blamed on a setting that the user doesn't have" {
  (call, is_first) = (each(Call.all), each(true, false))
  setting = if call is :figures { "STATISTICS_URL" } else { "GEOGRAPHY_URL" }
  for status in List.filled_by(300, i => u16(300 + i)) {
    for answer in [
      web.reply(status, "secret", [("location", "https://me:secret@new.example/?key=secret")]),
      :truncated(status, :ended_early),
      :too_large(status, :body),
    ] {
      message = call.complaint(answer, is_first)
      if status is 301 | 302 | 303 | 307 | 308 {
        expect message == "it answered {status}, a redirect, which isn't followed. Check {setting}"
      } else {
        expect not ["Request.", "_URL", "secret"].any(word => message.contains(word))
      }
    }
  }
}
