// Writes the table, with a row for each year of each area, or of each district.
import csv
import decimal
import time { Date }
import ./areas { Area, Method }
import ./figures { Figure, Release }
import ./register { Register }
import ./totals { Scale, Total }

// A year's counts, and what their rates are relative to.
pub data Year { counts: Release, bases: Release }

pub data Style {
  map_date: Date,
  method: Method,
  scale: Scale,
  by_district: Bool = false,
  only: Set<Text>? = none,  // the codes on `map_date` whose rows are kept, or none for all
}

fn Style.keeps(self, code: Str) -> Bool { @only?.has(code) else true }

// A group can't be divided, so one chosen district keeps all of it.
pub fn Style.keeps_area(self, register: Register, area: Area) -> Bool {
  claim if @only is some(codes) {
    result == any id in area.districts {
      id < register.districts.size and codes.has(register.districts[id].code)
    }
  }

  area.districts.any(id => @keeps(register.districts[id].code))
}

const area_columns: List<Text> = [
  "area", "name", "districts", "year", "count", "base", "rate", "status", "footnote",
]

// A group's counts are repeated for each of its districts, so these columns say whose they are.
const district_columns: List<Text> = [
  "district", "name", "area", "year", "area_count", "area_base", "rate", "status", "footnote",
]

// A name or a footnote lists this many districts, and counts the rest.
const max_listed = 4

pub fn csv_table(register: Register, years: [Year], style: Style) -> Text {
  // **Nothing is estimated unless it's asked for.**
  claim if style.method is :group {
    every number_cells returned cells { cells.status is not :estimated }
  }

  // A row's count and base are the totals for its own area and year.
  claim before year_cells(_, area, year, count, base, scale) {
    layout = areas.lay_out(register, style.map_date, style.method)
    scale == style.scale
      and figures.join(register, year.counts) returns count_sources
      and figures.join(register, year.bases) returns base_sources
      and any a in 0..layout.areas.size {
        layout.areas[a] == area
          and totals.is_total_of(count, layout, count_sources, a)
          and totals.is_total_of(base, layout, base_sources, a)
      }
  }

  layout = areas.lay_out(register, style.map_date, style.method)
  counts = years.map(year => totals.add_up(layout, figures.join(register, year.counts)))
  bases = years.map(year => totals.add_up(layout, figures.join(register, year.bases)))

  // Names come from another server, so a spreadsheet mustn't run one as a formula.
  var out = csv.Writer.for_people(',', line_ending: :lf)
  out.write_row(if style.by_district { district_columns } else { area_columns })
  for a, area in layout.areas {
    yearly = List.filled_by(
      years.size,
      y => year_cells(register, area, years[y], counts[y][a], bases[y][a], style.scale),
    )
    for heading in kept_headings(register, area, style) {
      for cells in yearly {
        for cell in heading { out.write_cell(cell) }
        for cell in cells { out.write_cell(cell) }
        out.end_row()
      }
    }
  }

  out.take_text()
}

// The headings of those of an area's rows that the table keeps.
pub fn kept_headings(register: Register, area: Area, style: Style) -> List<[Text; 3]> {
  spec usual = headings(register, area, style.by_district)

  // **Without a choice, every row is kept.** With one, just those that have a chosen district are.
  claim if style.only is none and area.districts.size > 0 { result == usual }
  claim if style.only is some(codes) {
    if style.by_district {
      result == usual.filter(heading => codes.has(heading[0]))
    } else if style.keeps_area(register, area) {
      result == usual
    } else {
      result.is_empty()
    }
  }

  all = headings(register, area, style.by_district)
  if style.by_district { return all.filter(heading => style.keeps(heading[0])) }
  if style.keeps_area(register, area) { all } else { [] }
}

// The cells that begin an area's rows: one set for the area, or one for each of its districts.
fn headings(register: Register, area: Area, by_district: Bool) -> List<[Text; 3]> {
  codes = area.districts.map(id => register.districts[id].code)
  names = area.districts.map(id => register.districts[id].name)

  // A group's id has a space in it, so a map can't mistake it for the code of a single district.
  area_id: Text = if codes.size == 1 { codes[0] } else { "group {codes[0]}" }
  if by_district {
    return List.filled_by(codes.size, i => [codes[i], names[i], area_id])
  }

  [[area_id, short_list(names), codes.join(" ")]]
}

fn year_cells(
  register: Register,
  area: Area,
  year: Year,
  count: Total,
  base: Total,
  scale: Scale,
) -> List<Text> {
  // Each number is in its own column, and the rate is the count's to the base.
  claim result.size == 6 and result[0] == "{year.counts.year}"
  claim result[1] == number_cells(count, base, scale).count
  claim result[2] == number_cells(count, base, scale).base
  claim result[3] == number_cells(count, base, scale).rate
  claim result[4] == number_cells(count, base, scale).status.name

  numbers = number_cells(count, base, scale)
  note = footnote(register, area, year, count, base)
  ["{year.counts.year}", numbers.count, numbers.base, numbers.rate, numbers.status.name, note]
}

pub type Status = exact | estimated | incomplete

pub data NumberCells { count: Text, base: Text, rate: Text, status: Status }

pub fn number_cells(count: Total, base: Total, scale: Scale) -> NumberCells {
  claim if count.gaps.is_empty() { result.count == decimal.text(count.known, 0) }
  claim if base.gaps.is_empty() { result.base == decimal.text(base.known, 0) }
  claim if totals.rate(count, base, scale) is some(rate) {
    result.rate == decimal.text(rate, 2)
  } else {
    result.rate == ""
  }

  // **Withheld is never zero.** A total with a gap shows no number, and nor does its rate.
  claim if not count.gaps.is_empty() { result.count == "" and result.rate == "" }
  claim if not base.gaps.is_empty() { result.base == "" and result.rate == "" }
  claim (result.status is :incomplete) == (count.gaps.size + base.gaps.size > 0)

  // **Estimates say so,** and nothing else does.
  claim if result.status is not :incomplete {
    (result.status is :estimated) == (count.estimated_from.size + base.estimated_from.size > 0)
  }

  NumberCells {
    count: number_cell(count.count(), 0),
    base: number_cell(base.count(), 0),
    rate: number_cell(totals.rate(count, base, scale), totals.rate_places),
    status: status_of(count, base),
  }
}

fn status_of(count: Total, base: Total) -> Status {
  if count.count() is none or base.count() is none { return :incomplete }
  if count.estimated_from.is_empty() and base.estimated_from.is_empty() {
    :exact
  } else {
    :estimated
  }
}

fn number_cell(units: i128?, places: decimal.Places) -> Text {
  decimal.text(units else return "", places)
}

fn footnote(register: Register, area: Area, year: Year, count: Total, base: Total) -> Text {
  var sentences = group_notes(area)
  sentences.append(total_notes(register, year.counts.series, count))
  sentences.append(total_notes(register, year.bases.series, base))
  if base.count() == 0 {
    sentences.push("No rate, as the {year.bases.series} figure is 0.")
  }

  sentences.join(" ")
}

pub fn group_notes(area: Area) -> List<Text> {
  if area.districts.size <= 1 { return [] }
  ["Combines {area.districts.size} districts, to cover the same land every year."]
}

// Names the districts that weren't chosen, but are in a group with one that was.
pub fn unchosen_notes(register: Register, all_areas: [Area], style: Style) -> List<Text> {
  added = all_areas
    .filter(area => style.keeps_area(register, area))
    .flat_map(area => area.districts.filter(id => not style.keeps(register.districts[id].code)))
  if added.is_empty() { return [] }
  ["Also includes {district_list(register, added)}, to cover the same land every year."]
}

fn total_notes(register: Register, series: Str, total: Total) -> List<Text> {
  var sentences = source_notes(register, series, total)
  if total.count() is none and total.has_published_part {
    sentences.push("The published parts add up to {total.known}.")
  }

  sentences
}

// Says which of a year's figures were withheld, unpublished or estimated.
pub fn source_notes(register: Register, series: Str, total: Total) -> List<Text> {
  var sentences = List<Text>()
  for (figure, words) in [(Figure.withheld, "withheld"), (Figure.missing, "not published")] {
    gaps = total.gaps.filter(source => source.figure == figure).map(source => source.district)
    if not gaps.is_empty() {
      sentences.push("The {series} figure was {words} for {district_list(register, gaps)}.")
    }
  }

  if not total.estimated_from.is_empty() {
    origins = district_list(register, total.estimated_from)
    sentences.push("The {series} figure is estimated from {origins}, by published weights.")
  }

  sentences
}

fn district_list(register: Register, ids: [Size]) -> Text {
  short_list(ids.map(id => "{register.districts[id].name} ({register.districts[id].code})"))
}

// Such as "A, B and C", or "A, B, C and 2 others".
fn short_list(names: [Text]) -> Text {
  require not names.is_empty()

  if names.size == 1 { return names[0] }
  shown = min(names.size, max_listed) - 1
  last = if names.size <= max_listed { names[shown] } else { "{names.size - shown} others" }
  "{names[..shown].join(", ")} and {last}"
}
