import ./helpers { history, new_year }

fn release_on(year: Int, figures: [(Code, Figure)]) -> Release {
  Release {
    series: "homes",
    year: 2015,
    boundaries_on: new_year(year),
    figures: Map.of_pairs(figures),
  }
}

test "a reused code's figure goes to the district of the release's date, whatever its year" {
  register = history("A", ["2016 A B", "2017 B A"])
  expect join(register, release_on(2015, [("A", :published(5))]))
    == [Source { district: 0, figure: :published(5) }]
  expect join(register, release_on(2017, [("A", :published(5))]))
    == [Source { district: 2, figure: :published(5) }]
  expect join(register, release_on(2016, [("A", :published(5))])) fails UnknownDistrict {
    code: "A",
    ..,
  }
}

test "zero, withheld and missing are three different things" {
  sources = join(history("A B C", []), release_on(2015, [("C", :published(0)), ("B", :withheld)]))
  expect sources.map(source => source.figure) == [:missing, :withheld, :published(0)]
}
