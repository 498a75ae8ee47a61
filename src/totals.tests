import ./figures { Figure }
import ./helpers { history, new_year }

// A and B merge, and C stays. So the areas are C and M.
fn totals_of(a: Figure, b: Figure, c: Figure) -> List<Total> {
  layout = areas.lay_out(history("A B C", ["2016 A M", "2016 B M"]), new_year(2016), :group)
  add_up(layout, [
    Source { district: 0, figure: a },
    Source { district: 1, figure: b },
    Source { district: 2, figure: c },
  ])
}

test "merged districts are added together" {
  totals = totals_of(:published(3), :published(4), :published(0))
  expect totals[0].count() == 0 and totals[1].count() == 7
}

test "a gap makes its own area incomplete, and no other" {
  gap = each(Figure.withheld, Figure.missing)
  totals = totals_of(:published(3), gap, :published(5))
  expect totals[0].count() == 5 and totals[1].count() is none
  expect totals[1].known == 3 and totals[1].gaps == [Source { district: 1, figure: gap }]
}

test "the largest counts don't overflow" {
  most = Figure.published(Int.max_value())
  merged = totals_of(most, most, most)[1]
  expect merged.count() == i128(Int.max_value()) * 2
  expect rate(merged, merged, u32.max_value()) == i128(u32.max_value()) * 100
}

test "a rate is rounded to the nearest hundredth" {
  expect rate(Total { known: 1 }, Total { known: 3 }, 1000) == 33_333
  expect rate(Total { known: 2 }, Total { known: 3 }, 1000) == 66_667
  expect rate(Total { known: 1 }, Total { known: 200 }, 1) == 1
  expect rate(Total { known: 0 }, Total { known: 5 }, 1000) == 0
}

test "there's no rate without both counts, or with a base of zero" {
  incomplete = totals_of(:published(3), :withheld, :published(5))[1]
  expect rate(incomplete, Total { known: 10 }, 1000) is none
  expect rate(Total { known: 10 }, incomplete, 1000) is none
  expect rate(Total { known: 10 }, Total { known: 0 }, 1000) is none
}

// A gives land to B with this weight. So the areas are A and B.
fn estimates_of(a: Figure, b: Figure, kept: Str, given: Str) -> List<Total> {
  register = history("A B", ["2016 A A {kept}", "2016 A B {given}", "2016 B B"])
  layout = areas.lay_out(register, new_year(2016), :estimate)
  add_up(layout, [Source { district: 0, figure: a }, Source { district: 1, figure: b }])
}

test "shares of a count are added to whole ones, and marked" {
  totals = estimates_of(:published(11), :published(100), "0.7", "0.3")
  expect totals.map(total => total.count()) == [8, 103]
  expect totals.all(total => total.estimated_from == [0])
}

test "a withheld figure reaches every area that has some of its land, whatever the weight" {
  (kept, given) = each(("0.7", "0.3"), ("1", "0"))
  expect estimates_of(:withheld, :published(100), kept, given).all(total => total.count() is none)
}

// A splits into thirds, and B stays. So the areas are B, P, Q and R.
fn chosen_of(a: Figure, b: Figure, chosen: Str) -> Total {
  register = history("A B", ["2016 A P 0.333", "2016 A Q 0.333", "2016 A R 0.333"])
  chosen_together(
    areas.lay_out(register, new_year(2016), :estimate),
    [Source { district: 0, figure: a }, Source { district: 1, figure: b }],
    ["B", "P", "Q", "R"].map(code => chosen.contains(code)),
  )
}

test "some of a split's pieces add up as they were rounded, and are an estimate" {
  // The pieces are 4, 3 and 3, so rounding two thirds of 10 afresh would give 7 for any two.
  (chosen, count) = each(("P Q", 7), ("Q R", 6), ("B R", 103))
  total = chosen_of(:published(10), :published(100), chosen)
  expect total.count() == i128(count) and total.estimated_from == [0]
}

test "a split whose pieces are all chosen counts whole, whatever is withheld elsewhere" {
  total = chosen_of(:published(10), :withheld, "P Q R")
  expect total.count() == 10 and total.estimated_from.is_empty()
}

test "an unpublished figure is one gap, however many of its pieces are chosen" {
  gap = each(Figure.withheld, Figure.missing)
  total = chosen_of(gap, :published(100), each("B P", "B P Q", "B P Q R"))
  expect total.known == 100 and total.gaps == [Source { district: 0, figure: gap }]
}

test "a period adds up its years, and keeps their estimates" {
  estimate = estimates_of(:published(11), :published(100), "0.7", "0.3")[0]
  period = pool([Total { known: 5 }, estimate, Total { known: 0 }])
  expect period.count() == 13 and period.estimated_from == [0]
}

test "a period's second count is rounded once, and a half goes up" {
  (weights, years, counts) = each(
    (("0.9", "0.1"), 4, (0, 0)),
    (("0.9", "0.1"), 5, (0, 1)),
    (("0.4", "0.6"), 10, (10, 6)),
    (("0.500000001", "0.499999999"), 1, (0, 0)),
  )
  year = estimates_of(:published(1), :published(0), weights.0, weights.1)[1]
  period = pool(List.filled(years, year))
  expect (Int(period.known), Int(period.second_count())) == counts
}

test "three sixths are a half, though a share can't hold a sixth exactly" {
  lines = List.filled_by(6, i => "2016 A P{i} 0.167")
  layout = areas.lay_out(history("A", lines.map(line => line[..])), new_year(2016), :estimate)
  sixths = add_up(layout, [Source { district: 0, figure: :published(3) }])
  expect sixths.map(total => total.second_count()) == [1, 1, 1, 1, 1, 1]
}

test "the largest counts' unrounded shares don't overflow" {
  most = Figure.published(Int.max_value())
  period = pool(List.filled(10_000, estimates_of(most, most, "0.5", "0.5")[1]))
  expect period.second_count() == i128(Int.max_value()) * 15_000
}

test "the chosen districts' second count adds up their unrounded shares" {
  total = chosen_of(:published(10), :withheld, "B Q R")
  expect total.known == 6 and total.second_count() == 7
}

test "a period has no count if any of its years has none" {
  var years = List.filled(3, Total { known: 5 })
  years[each(0..3)] = totals_of(:published(3), each(:withheld, :missing), :published(5))[1]
  expect pool(years).count() is none
}
