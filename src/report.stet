// What the yearly table and the comparison share: their inputs, and the headings, numbers and notes
// that their rows are made of.
import decimal
import time { Date }
import ./areas { Area, Method }
import ./figures { Figure, Release }
import ./register { Register }
import ./totals { Scale, Total }

// A year's counts, and what their rates are relative to.
pub data Year { counts: Release, bases: Release }

pub data Style {
  map_date: Date,
  method: Method,
  scale: Scale,
  by_district: Bool = false,
  only: Set<Text>? = none,  // the codes on `map_date` whose rows are kept, or none for all
}

pub fn Style.keeps(self, code: Str) -> Bool { @only?.has(code) else true }

// A group can't be divided, so one chosen district keeps all of it.
pub fn Style.keeps_area(self, register: Register, area: Area) -> Bool {
  claim if @only is some(codes) {
    result == any id in area.districts {
      id < register.districts.size and codes.has(register.districts[id].code)
    }
  }

  area.districts.any(id => @keeps(register.districts[id].code))
}

// The names of the three columns that a row's heading fills.
pub fn Style.heading_columns(self) -> List<Text> {
  if @by_district { ["district", "name", "area"] } else { ["area", "name", "districts"] }
}

// Names a column of counts or bases. By district, a group's are repeated for each of its districts,
// so the name says whose they are.
pub fn Style.total_column(self, name: Str) -> Text {
  if @by_district { "area_{name}" } else { name }
}

// The headings of those of an area's rows that the table keeps.
pub fn kept_headings(register: Register, area: Area, style: Style) -> List<[Text; 3]> {
  spec usual = headings(register, area, style.by_district)

  // **Without a choice, every row is kept.** With one, just those that have a chosen district are.
  claim if style.only is none and area.districts.size > 0 { result == usual }
  claim if style.only is some(codes) {
    if style.by_district {
      result == usual.filter(heading => codes.has(heading[0]))
    } else if style.keeps_area(register, area) {
      result == usual
    } else {
      result.is_empty()
    }
  }

  all = headings(register, area, style.by_district)
  if style.by_district { return all.filter(heading => style.keeps(heading[0])) }
  if style.keeps_area(register, area) { all } else { [] }
}

// The cells that begin an area's rows: one set for the area, or one for each of its districts.
fn headings(register: Register, area: Area, by_district: Bool) -> List<[Text; 3]> {
  codes = area.districts.map(id => register.districts[id].code)
  names = area.districts.map(id => register.districts[id].name)

  // A group's id has a space in it, so a map can't mistake it for the code of a single district.
  area_id: Text = if codes.size == 1 { codes[0] } else { "group {codes[0]}" }
  if by_district {
    return List.filled_by(codes.size, i => [codes[i], names[i], area_id])
  }

  [[area_id, short_list(names), codes.join(" ")]]
}

pub type Status = exact | estimated | incomplete

pub data NumberCells { count: Text, base: Text, rate: Text, status: Status }

pub fn number_cells(count: Total, base: Total, scale: Scale) -> NumberCells {
  claim if count.gaps.is_empty() { result.count == decimal.text(count.known, 0) }
  claim if base.gaps.is_empty() { result.base == decimal.text(base.known, 0) }
  claim if totals.rate(count, base, scale) is some(rate) {
    result.rate == decimal.text(rate, 2)
  } else {
    result.rate == ""
  }

  // **Withheld is never zero.** A total with a gap shows no number, and nor does its rate.
  claim if not count.gaps.is_empty() { result.count == "" and result.rate == "" }
  claim if not base.gaps.is_empty() { result.base == "" and result.rate == "" }
  claim (result.status is :incomplete) == (count.gaps.size + base.gaps.size > 0)

  // **Estimates say so,** and nothing else does.
  claim if result.status is not :incomplete {
    (result.status is :estimated) == (count.estimated_from.size + base.estimated_from.size > 0)
  }

  NumberCells {
    count: number_cell(count.count(), places: 0),
    base: number_cell(base.count(), places: 0),
    rate: number_cell(totals.rate(count, base, scale), places: 2),  // A rate is in hundredths.
    status: status_of(count, base),
  }
}

fn status_of(count: Total, base: Total) -> Status {
  if count.count() is none or base.count() is none { return :incomplete }
  if count.estimated_from.is_empty() and base.estimated_from.is_empty() {
    :exact
  } else {
    :estimated
  }
}

fn number_cell(units: i128?, places: decimal.Places) -> Text {
  decimal.text(units else return "", places)
}

pub fn group_notes(area: Area) -> List<Text> {
  if area.districts.size <= 1 { return [] }
  ["Combines {area.districts.size} districts, to cover the same land every year."]
}

// Says which of a year's figures were withheld, unpublished or estimated.
pub fn source_notes(register: Register, series: Str, total: Total) -> List<Text> {
  var sentences = List<Text>()
  for (figure, words) in [(Figure.withheld, "withheld"), (Figure.missing, "not published")] {
    gaps = total.gaps.filter(source => source.figure == figure).map(source => source.district)
    if not gaps.is_empty() {
      sentences.push("The {series} figure was {words} for {district_list(register, gaps)}.")
    }
  }

  if not total.estimated_from.is_empty() {
    origins = district_list(register, total.estimated_from)
    sentences.push("The {series} figure is estimated from {origins}, by published weights.")
  }

  sentences
}

pub fn district_list(register: Register, ids: [Size]) -> Text {
  short_list(ids.map(id => "{register.districts[id].name} ({register.districts[id].code})"))
}

// A list names up to this many districts. Of more, it names one fewer, and counts the rest.
const max_listed = 4

// Such as "A, B and C", or "A, B, C and 2 others".
fn short_list(names: [Text]) -> Text {
  require not names.is_empty()

  if names.size == 1 { return names[0] }
  shown = min(names.size, max_listed) - 1
  last = if names.size <= max_listed { names[shown] } else { "{names.size - shown} others" }
  "{names[..shown].join(", ")} and {last}"
}
