// Published figures, and how they're joined to the register's districts.
import time { Date }
import ./register { Code, Register }

pub type Count = Int where it >= 0

// A figure is `missing` if the publisher said nothing about its district.
pub type Figure = published(Count) | withheld | missing

// One year of one series. Its codes are those of `boundaries_on`, which needn't be in that year,
// since publishers often put old figures on newer boundaries.
pub data Release { series: Text, year: Int, boundaries_on: Date, figures: Map<Code, Figure> }

// A figure, and the position in the register of the district that it describes.
pub data Source { district: Size, figure: Figure }

pub data UnknownDistrict { series: Text, year: Int, code: Text, date: Date }

pub fn UnknownDistrict.message(self) -> Text {
  "{@series} for {@year} has a figure for {@code}, but no district had that code on {@date}"
}

// What a figure adds to the sum of all that's published.
pub spec fn published_amount(figure: Figure) -> Int {
  if figure is :published(count) { count } else { 0 }
}

spec fn has_source(sources: [Source], district: Int) -> Bool {
  any source in sources { source.district == district }
}

// Returns a source for each district that existed on the release's date, in the register's order.
pub fn join(register: Register, release: Release) -> List<Source> {
  // **Code and date.** Each source is a district of that date, with the figure for its own code.
  claim if succeeds {
    every source in result {
      source.district < register.districts.size
        and register.districts[source.district].exists_on(release.boundaries_on)
        and source.figure
          == (release.figures.get(register.districts[source.district].code) else :missing)
    }
  }

  // A district that the release leaves out still has a source, so it can't pass for a zero.
  claim if succeeds {
    every _, id in register.codes_on(release.boundaries_on) { has_source(result, id) }
  }

  // No published count is dropped, or used twice.
  claim if succeeds {
    result.sum(source => published_amount(source.figure))
      == release.figures.values().sum(figure => published_amount(figure))
  }

  date = release.boundaries_on
  ids = register.codes_on(date)
  var sources = List<Source>()
  for code, figure in release.figures {
    district = ids.get(code)
      else fail UnknownDistrict { series: release.series, year: release.year, code, date }
    sources.push(Source { district, figure })
  }

  for code, district in ids {
    invariant every done, id in ids {
      if release.figures.has(done) or not _rest.has(done) { has_source(sources, id) }
    }

    if not release.figures.has(code) { sources.push(Source { district, figure: :missing }) }
  }

  sources.sort_by(source => source.district)
  sources
}
