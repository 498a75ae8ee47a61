// Writes the table that compares two periods, with a row for each area, or for each district.
import big { Integer }
import csv
import ./areas { Area, Layout }
import ./figures
import ./register { Register }
import ./report { Status, Style, Year, number_cells }
import ./tally { Scope, Tally }
import ./totals { Scale, Total }
import ./trends { Period, WithheldMax }

fn columns(style: Style) -> List<Text> {
  style.heading_columns()
    + [style.total_column("count_before"), style.total_column("base_before"), "rate_before"]
    + [style.total_column("count_after"), style.total_column("base_after"), "rate_after"]
    + ["change", "percent", "change_low", "change_high", "direction", "status", "footnote"]
}

// A row's totals for each of the table's years.
data RowTotals { counts: List<Total>, bases: List<Total> }

// The first half of `years` is the period before, and the second half is the period after.
pub fn csv_table(
  register: Register,
  years: [Year],
  style: Style,
  withheld_max: WithheldMax?,
  has_total: Bool = false,
) -> Text {
  require years.size >= 2 and years.size % 2 == 0

  // Each row is worked out from the figures for its own land, which the user asked for.
  claim before row_ending(_, used_years, row, _, scale, limit) {
    layout = areas.lay_out(register, style.map_date, style.method)
    used_years.size == years.size
      and scale == style.scale
      and limit == withheld_max
      and row.counts.size == years.size
      and row.bases.size == years.size
      and any scope in tally.scopes_of(register, layout, style, has_total) {
        every y, year in years {
          figures.join(register, year.counts) returns count_sources
            and figures.join(register, year.bases) returns base_sources
            and tally.is_total_for(scope, row.counts[y], layout, count_sources)
            and tally.is_total_for(scope, row.bases[y], layout, base_sources)
        }
      }
  }

  Tally { layout, scopes, counts, bases } = Tally(register, years, style, has_total)
  var out = "{text_cells(columns(style))}\n"
  for s, scope in scopes {
    row = RowTotals { counts: counts.map(year => year[s]), bases: bases.map(year => year[s]) }
    notes = scope_notes(register, layout, style, scope)
    ending = row_ending(register, years, row, notes, style.scale, withheld_max)
    for heading in headings(register, layout, style, scope) {
      out.add("{text_cells(heading)},{ending}\n")
    }
  }

  out
}

// The scope gets a row for each of these.
fn headings(register: Register, layout: Layout, style: Style, scope: Scope) -> List<[Text; 3]> {
  match scope {
    :area(a) => report.kept_headings(register, layout.areas[a], style)
    :chosen(_) => [["chosen districts", "Chosen districts", ""]]
    :country => [["all districts", "All districts", ""]]
  }
}

// A row's CSV, from its first count to its footnote, which begins with `first_notes`.
fn row_ending(
  register: Register,
  years: [Year],
  row: RowTotals,
  first_notes: List<Text>,
  scale: Scale,
  withheld_max: WithheldMax?,
) -> Text {
  // The periods are the two halves of the years, in order.
  claim before period_cells(first, second, used_scale, limit) {
    first == row.period(0, years.size / 2)
      and second == row.period(years.size / 2, years.size)
      and used_scale == scale
      and limit == withheld_max
  }

  before = row.period(0, years.size / 2)
  after = row.period(years.size / 2, years.size)
  numbers = period_cells(before, after, scale, withheld_max)
  sentences = first_notes
    + yearly_notes(register, years, row)
    + zero_notes(years[0].bases.series, before, after)
    + limit_notes(years[0].counts.series, before, after, scale, withheld_max)
  footnote = if sentences.is_empty() { "" } else { text_cells([sentences.join(" ")]) }
  "{numbers.join(",")},{footnote}"
}

// Names come from another server, so a spreadsheet mustn't run one as a formula. Our own numbers
// don't go through this writer, since it would put quotes around a negative one.
fn text_cells(cells: [Text]) -> Text {
  var out = csv.Writer.for_people(',', line_ending: :lf)
  for cell in cells { out.write_cell(cell) }
  out.take_text().trim_suffix("\n")
}

// ## Numbers

fn RowTotals.period(self, start: Size, end: Size) -> Period {
  require start <= end <= @counts.size and end <= @bases.size
  claim result.count == totals.pool(@counts[start..end])
  claim result.base == totals.pool(@bases[start..end])

  Period { count: totals.pool(@counts[start..end]), base: totals.pool(@bases[start..end]) }
}

// The cells from `count_before` to `status`.
fn period_cells(
  before: Period,
  after: Period,
  scale: Scale,
  withheld_max: WithheldMax?,
) -> List<Text> {
  spec earlier = number_cells(before.count, before.base, scale)
  spec later = number_cells(after.count, after.base, scale)
  spec certain = trends.bounds(before, after, scale, withheld_max)

  // Each number is in its own column, and the limit has no part in the first eight.
  claim result.size == 12
  claim result[0] == earlier.count and result[1] == earlier.base and result[2] == earlier.rate
  claim result[3] == later.count and result[4] == later.base and result[5] == later.rate
  claim shows(result[6], trends.change(before, after, scale))
  claim shows(result[7], trends.percent(before, after))
  claim shows(result[8], certain.low) and shows(result[9], certain.high)
  claim result[10] == certain.direction.name
  claim if earlier.status is :incomplete or later.status is :incomplete {
    result[11] == "incomplete"
  } else if earlier.status is :estimated or later.status is :estimated {
    result[11] == "estimated"
  } else {
    result[11] == "exact"
  }

  first = number_cells(before.count, before.base, scale)
  second = number_cells(after.count, after.base, scale)
  bounds = trends.bounds(before, after, scale, withheld_max)
  [
    first.count,
    first.base,
    first.rate,
    second.count,
    second.base,
    second.rate,
    hundredths_cell(trends.change(before, after, scale)),
    hundredths_cell(trends.percent(before, after)),
    hundredths_cell(bounds.low),
    hundredths_cell(bounds.high),
    bounds.direction.name,
    overall_status(first.status, second.status).name,
  ]
}

table overall_status(before: Status, after: Status) -> Status {
  :incomplete | _           => :incomplete
  _           | :incomplete => :incomplete
  :exact      | :exact      => :exact
  _           | _           => :estimated
}

spec fn shows(cell: Str, hundredths: Integer?) -> Bool {
  if hundredths is some(number) { cell == fixed_point_text(number.value(), 2) } else { cell == "" }
}

// `decimal.text` won't do, since a percent may not fit in 128 bits.
fn hundredths_cell(hundredths: Integer?) -> Text {
  claim shows(result, hundredths)

  number = hundredths else return ""
  parts = number.magnitude.div_rem(big.Nat.from_u64(100)) else panic("100 isn't 0")
  sign = if number.negative { "-" } else { "" }
  fraction = parts.remainder.to_u64() else panic("it's below 100")
  "{sign}{parts.quotient.decimal()}.{fraction.zero_pad(2)}"
}

// ## The footnote

// The sentences that begin the scope's footnote.
fn scope_notes(register: Register, layout: Layout, style: Style, scope: Scope) -> List<Text> {
  match scope {
    :area(a) => report.group_notes(layout.areas[a])
    :chosen(_) => unchosen_notes(register, layout.areas, style)
    :country => []
  }
}

// Names the districts that weren't chosen, but are in a group with one that was.
fn unchosen_notes(register: Register, all_areas: [Area], style: Style) -> List<Text> {
  added = all_areas
    .filter(area => style.keeps_area(register, area))
    .flat_map(area => area.districts.filter(id => not style.keeps(register.districts[id].code)))
  if added.is_empty() { return [] }
  ["Also includes {report.district_list(register, added)}, to cover the same land every year."]
}

// Each different sentence about a year's figures, earliest first, after all the years that have it.
fn yearly_notes(register: Register, years: [Year], row: RowTotals) -> List<Text> {
  var years_of = Map<Text, List<Int>>()
  for y, year in years {
    sentences = report.source_notes(register, year.counts.series, row.counts[y])
      + report.source_notes(register, year.bases.series, row.bases[y])
    for sentence in sentences {
      // A series that's its own base gives each sentence twice.
      edit listed = years_of.get_or_insert(sentence, [])
      if listed.last() != year.counts.year { listed.push(year.counts.year) }
    }
  }

  years_of.map((sentence, listed) => "{listed.map(year => "{year}").join(", ")}: {sentence}")
}

fn zero_notes(base_series: Str, before: Period, after: Period) -> List<Text> {
  var sentences = List<Text>()
  if before.base.count() == 0 {
    sentences.push("No rate before, as the {base_series} figure is 0.")
  }

  if after.base.count() == 0 {
    sentences.push("No rate after, as the {base_series} figure is 0.")
  }

  if before.count.count() == 0 and before.base.count() is some(base) and base > 0 {
    sentences.push("No percent, as the rate before is 0.")
  }

  sentences
}

// The low rests on the limit if there's a gap before, and the high does if there's one after.
fn limit_notes(
  series: Str,
  before: Period,
  after: Period,
  scale: Scale,
  withheld_max: WithheldMax?,
) -> List<Text> {
  limit = withheld_max else return []
  bounds = trends.bounds(before, after, scale, limit)
  sets_low = bounds.low is not none and before.count.count() is none
  sets_high = bounds.high is not none and after.count.count() is none
  if not sets_low and not sets_high { return [] }
  ["The range of the change takes each withheld {series} figure to be at most {limit}."]
}
