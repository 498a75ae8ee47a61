import ./areas
import ./figures { Count, Figure, Source }
import ./helpers { history, new_year }

// A district's total for years that have these figures.
fn total_of(years: [Figure]) -> Total {
  layout = areas.lay_out(history("A", []), new_year(2015), :group)
  totals.pool(years.map(figure => totals.add_up(layout, [Source { district: 0, figure }])[0]))
}

fn period(count: Count, base: Count) -> Period {
  Period { count: total_of([:published(count)]), base: total_of([:published(base)]) }
}

fn shown(hundredths: Integer?) -> Text { hundredths?.decimal() else "none" }

// The change per 1,000 and the percent, both in hundredths.
fn trend(before: Period, after: Period) -> Text {
  "{shown(change(before, after, 1000))} {shown(percent(before, after))}"
}

test "a change comes from the counts, and not from rounded rates" {
  // The rates are 333.33 and 666.67.
  expect trend(period(1, 3), period(2, 3)) == "33333 10000"

  // Both rates round to 0.00.
  expect trend(period(1, 900_000), period(2, 900_000)) == "0 10000"
}

test "a half goes away from zero" {
  expect trend(period(2, 200_000), period(1, 200_000)) == "-1 -5000"
  expect trend(period(1, 200_000), period(2, 200_000)) == "1 10000"
  expect trend(period(20_000, 1000), period(19_999, 1000)) == "-100 -1"
  expect trend(period(20_000, 1000), period(20_001, 1000)) == "100 1"
}

test "a rate of 0 before has a change, but no percent" {
  expect trend(period(0, 100), period(5, 100)) == "5000 none"
  expect trend(period(5, 100), period(0, 100)) == "-5000 -10000"
}

test "there's no change or percent without both rates" {
  whole = period(5, 100)
  gap = total_of([:published(5), each(:withheld, :missing)])
  rateless = each(period(5, 0), Period { ..whole, count: gap }, Period { ..whole, base: gap })
  expect trend(rateless, whole) == "none none" and trend(whole, rateless) == "none none"
}

test "the largest counts and bases don't overflow" {
  huge = total_of(List.filled(4, Figure.published(Int.max_value())))
  one = total_of([:published(1)])
  expect trend(Period { count: one, base: huge }, Period { count: huge, base: one })
    == "3689348814741910322800000 13611294676837538535583505245477200199830000"
}

// ## What's still certain

// The bounds per 1,000, in hundredths, for counts that are each out of 1,000.
fn certain(before: [Figure], after: [Figure], withheld_max: WithheldMax?) -> Text {
  base = total_of([:published(1000)])
  found = bounds(
    Period { count: total_of(before), base },
    Period { count: total_of(after), base },
    1000,
    withheld_max,
  )
  "{shown(found.low)} {shown(found.high)} {found.direction.name}"
}

test "without a limit, an unpublished count is only known to be 0 or more" {
  gap = each(Figure.withheld, Figure.missing)
  expect certain([:published(3)], [:published(4), gap], none) == "100 none up"
  expect certain([:published(3)], [:published(3), gap], none) == "0 none unknown"
  expect certain([:published(4), gap], [:published(3)], none) == "none -100 down"
  expect certain([gap], [gap], none) == "none none unknown"
}

test "the limit is allowed for each withheld count" {
  expect certain([:withheld, :withheld], [:published(9)], 4) == "100 900 up"
  expect certain([:withheld, :withheld], [:published(8)], 4) == "0 800 unknown"
  expect certain([:published(9)], [:withheld, :withheld], 4) == "-900 -100 down"
  expect certain([:withheld], [:withheld], 4) == "-400 400 unknown"
}

test "the limit says nothing of a count that's missing" {
  expect certain([:withheld, :missing], [:published(9)], 4) == "none 900 unknown"
  expect certain([:published(9)], [:missing, :withheld], 4) == "-900 none unknown"
}

test "nothing is certain without both bases" {
  whole = period(5, 100)
  baseless = Period { ..whole, base: total_of(each([:published(0)], [:published(100), :withheld])) }
  nothing = Bounds { low: none, high: none, direction: :unknown }
  expect bounds(baseless, whole, 1000, 4) == nothing and bounds(whole, baseless, 1000, 4) == nothing
}

test "a change too small to show still has its direction" {
  expect bounds(period(1, 300_000), period(1, 300_001), 1000, none).direction == :down
  expect bounds(period(1, 300_001), period(1, 300_000), 1000, none).direction == :up
  expect bounds(period(1, 3), period(2, 6), 1000, none).direction == :same
}
