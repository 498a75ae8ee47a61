// Writes the table that compares two periods, with a row for each area, or for each district.
import big { Integer }
import csv
import ./areas
import ./figures
import ./register { Register }
import ./report { Status, Style, Year, number_cells }
import ./totals { Scale, Total }
import ./trends { Period, WithheldMax }

const area_header = "area,name,districts,"
  + "count_before,base_before,rate_before,count_after,base_after,rate_after,"
  + "change,percent,change_low,change_high,direction,status,footnote\n"

// A group's counts are repeated for each of its districts, so these columns say whose they are.
const district_header = "district,name,area,"
  + "area_count_before,area_base_before,rate_before,area_count_after,area_base_after,rate_after,"
  + "change,percent,change_low,change_high,direction,status,footnote\n"

// A row's totals for each of the table's years.
data History { counts: List<Total>, bases: List<Total> }

// The first half of `years` is the period before, and the second half is the period after.
pub fn csv_table(
  register: Register,
  years: [Year],
  style: Style,
  withheld_max: WithheldMax?,
  has_total: Bool = false,
) -> Text {
  require years.size >= 2 and years.size % 2 == 0

  // Each row is worked out from one area's own totals, or the chosen districts' or the country's,
  // as the user asked.
  claim before row_ending(_, used_years, history, _, scale, limit) {
    layout = areas.lay_out(register, style.map_date, style.method)
    is_chosen = chosen_areas(register, layout, style)
    used_years.size == years.size
      and scale == style.scale
      and limit == withheld_max
      and history.counts.size == years.size
      and history.bases.size == years.size
      and ((any a in 0..layout.areas.size {
        every y, year in years {
          figures.join(register, year.counts) returns count_sources
            and figures.join(register, year.bases) returns base_sources
            and totals.is_total_of(history.counts[y], layout, count_sources, a)
            and totals.is_total_of(history.bases[y], layout, base_sources, a)
        }
      })
        or (has_total and style.only is not none and every y, year in years {
          figures.join(register, year.counts) returns count_sources
            and figures.join(register, year.bases) returns base_sources
            and totals.is_chosen_total(history.counts[y], layout, count_sources, is_chosen)
            and totals.is_chosen_total(history.bases[y], layout, base_sources, is_chosen)
        })
        or (has_total and every y, year in years {
          figures.join(register, year.counts) returns count_sources
            and figures.join(register, year.bases) returns base_sources
            and totals.is_country_total(history.counts[y], count_sources)
            and totals.is_country_total(history.bases[y], base_sources)
        }))
  }

  layout = areas.lay_out(register, style.map_date, style.method)
  counts = years.map(year => totals.add_up(layout, figures.join(register, year.counts)))
  bases = years.map(year => totals.add_up(layout, figures.join(register, year.bases)))

  var out: Text = if style.by_district { district_header } else { area_header }
  for a, area in layout.areas {
    history = History { counts: counts.map(year => year[a]), bases: bases.map(year => year[a]) }
    ending =
      row_ending(register, years, history, report.group_notes(area), style.scale, withheld_max)
    for heading in report.kept_headings(register, area, style) {
      out.add("{text_cells(heading)},{ending}\n")
    }
  }

  if has_total and style.only is not none {
    is_chosen = chosen_areas(register, layout, style)
    chosen = History {
      counts: years.map(
        year => totals.chosen_together(layout, figures.join(register, year.counts), is_chosen)
      ),
      bases: years.map(
        year => totals.chosen_together(layout, figures.join(register, year.bases), is_chosen)
      ),
    }

    prove every y, year in years {
      figures.join(register, year.counts) returns sources
        and totals.is_chosen_total(chosen.counts[y], layout, sources, is_chosen)
    }

    prove every y, year in years {
      figures.join(register, year.bases) returns sources
        and totals.is_chosen_total(chosen.bases[y], layout, sources, is_chosen)
    }

    notes = unchosen_notes(register, layout.areas, style)
    ending = row_ending(register, years, chosen, notes, style.scale, withheld_max)
    out.add("chosen districts,Chosen districts,,{ending}\n")
  }

  if has_total {
    // Adding up the areas would allow for a shared withheld figure once in each of them.
    country = History {
      counts: years.map(year => totals.whole_country(figures.join(register, year.counts))),
      bases: years.map(year => totals.whole_country(figures.join(register, year.bases))),
    }

    ending = row_ending(register, years, country, [], style.scale, withheld_max)
    out.add("all districts,All districts,,{ending}\n")
  }

  out
}

// Says for each area whether it has a chosen district.
fn chosen_areas(register: Register, layout: areas.Layout, style: Style) -> List<Bool> {
  claim result.size == layout.areas.size
  claim every a, area in layout.areas { result[a] == style.keeps_area(register, area) }

  layout.areas.map(area => style.keeps_area(register, area))
}

// A row's CSV, from its first count to its footnote, which begins with `first_notes`.
fn row_ending(
  register: Register,
  years: [Year],
  history: History,
  first_notes: List<Text>,
  scale: Scale,
  withheld_max: WithheldMax?,
) -> Text {
  // The periods are the two halves of the history, in order.
  claim before period_cells(first, second, used_scale, limit) {
    first == history.period(0, years.size / 2)
      and second == history.period(years.size / 2, years.size)
      and used_scale == scale
      and limit == withheld_max
  }

  before = history.period(0, years.size / 2)
  after = history.period(years.size / 2, years.size)
  numbers = period_cells(before, after, scale, withheld_max)
  sentences = first_notes
    + yearly_notes(register, years, history)
    + zero_notes(years[0].bases.series, before, after)
    + limit_notes(years[0].counts.series, before, after, scale, withheld_max)
  footnote = if sentences.is_empty() { "" } else { text_cells([sentences.join(" ")]) }
  "{numbers.join(",")},{footnote}"
}

// Names come from another server, so a spreadsheet mustn't run one as a formula. Our own numbers
// don't go through this writer, since it would put quotes around a negative one.
fn text_cells(cells: [Text]) -> Text {
  var out = csv.Writer.for_people(',', line_ending: :lf)
  for cell in cells { out.write_cell(cell) }
  out.take_text().trim_suffix("\n")
}

// ## Numbers

fn History.period(self, start: Size, end: Size) -> Period {
  require start <= end <= @counts.size and end <= @bases.size
  claim result.count == totals.pool(@counts[start..end])
  claim result.base == totals.pool(@bases[start..end])

  Period { count: totals.pool(@counts[start..end]), base: totals.pool(@bases[start..end]) }
}

// The cells from `count_before` to `status`.
fn period_cells(
  before: Period,
  after: Period,
  scale: Scale,
  withheld_max: WithheldMax?,
) -> List<Text> {
  spec earlier = number_cells(before.count, before.base, scale)
  spec later = number_cells(after.count, after.base, scale)
  spec certain = trends.bounds(before, after, scale, withheld_max)

  // Each number is in its own column, and the limit has no part in the first eight.
  claim result.size == 12
  claim result[0] == earlier.count and result[1] == earlier.base and result[2] == earlier.rate
  claim result[3] == later.count and result[4] == later.base and result[5] == later.rate
  claim shows(result[6], trends.change(before, after, scale))
  claim shows(result[7], trends.percent(before, after))
  claim shows(result[8], certain.low) and shows(result[9], certain.high)
  claim result[10] == certain.direction.name
  claim if earlier.status is :incomplete or later.status is :incomplete {
    result[11] == "incomplete"
  } else if earlier.status is :estimated or later.status is :estimated {
    result[11] == "estimated"
  } else {
    result[11] == "exact"
  }

  first = number_cells(before.count, before.base, scale)
  second = number_cells(after.count, after.base, scale)
  bounds = trends.bounds(before, after, scale, withheld_max)
  [
    first.count,
    first.base,
    first.rate,
    second.count,
    second.base,
    second.rate,
    hundredths_cell(trends.change(before, after, scale)),
    hundredths_cell(trends.percent(before, after)),
    hundredths_cell(bounds.low),
    hundredths_cell(bounds.high),
    bounds.direction.name,
    overall_status(first.status, second.status).name,
  ]
}

table overall_status(before: Status, after: Status) -> Status {
  :incomplete | _           => :incomplete
  _           | :incomplete => :incomplete
  :exact      | :exact      => :exact
  _           | _           => :estimated
}

spec fn shows(cell: Str, hundredths: Integer?) -> Bool {
  if hundredths is some(number) { cell == fixed_point_text(number.value(), 2) } else { cell == "" }
}

// `decimal.text` won't do, since a percent may not fit in 128 bits.
fn hundredths_cell(hundredths: Integer?) -> Text {
  claim shows(result, hundredths)

  number = hundredths else return ""
  parts = number.magnitude.div_rem(big.Nat.from_u64(100)) else panic("100 isn't 0")
  sign = if number.negative { "-" } else { "" }
  fraction = parts.remainder.to_u64() else panic("it's below 100")
  "{sign}{parts.quotient.decimal()}.{fraction.zero_pad(2)}"
}

// ## The footnote

// Each different sentence about a year's figures, earliest first, after all the years that have it.
fn yearly_notes(register: Register, years: [Year], history: History) -> List<Text> {
  var years_of = Map<Text, List<Int>>()
  for y, year in years {
    sentences = report.source_notes(register, year.counts.series, history.counts[y])
      + report.source_notes(register, year.bases.series, history.bases[y])
    for sentence in sentences {
      // A series that's its own base gives each sentence twice.
      edit listed = years_of.get_or_insert(sentence, [])
      if listed.last() != year.counts.year { listed.push(year.counts.year) }
    }
  }

  years_of.map((sentence, listed) => "{listed.map(year => "{year}").join(", ")}: {sentence}")
}

fn zero_notes(base_series: Str, before: Period, after: Period) -> List<Text> {
  var sentences = List<Text>()
  if before.base.count() == 0 {
    sentences.push("No rate before, as the {base_series} figure is 0.")
  }

  if after.base.count() == 0 {
    sentences.push("No rate after, as the {base_series} figure is 0.")
  }

  if before.count.count() == 0 and before.base.count() is some(base) and base > 0 {
    sentences.push("No percent, as the rate before is 0.")
  }

  sentences
}

// The low rests on the limit if there's a gap before, and the high does if there's one after.
fn limit_notes(
  series: Str,
  before: Period,
  after: Period,
  scale: Scale,
  withheld_max: WithheldMax?,
) -> List<Text> {
  limit = withheld_max else return []
  bounds = trends.bounds(before, after, scale, limit)
  sets_low = bounds.low is not none and before.count.count() is none
  sets_high = bounds.high is not none and after.count.count() is none
  if not sets_low and not sets_high { return [] }
  ["The range of the change takes each withheld {series} figure to be at most {limit}."]
}

// Names the districts that weren't chosen, but are in a group with one that was.
fn unchosen_notes(register: Register, all_areas: [areas.Area], style: Style) -> List<Text> {
  added = all_areas
    .filter(area => style.keeps_area(register, area))
    .flat_map(area => area.districts.filter(id => not style.keeps(register.districts[id].code)))
  if added.is_empty() { return [] }
  ["Also includes {report.district_list(register, added)}, to cover the same land every year."]
}
