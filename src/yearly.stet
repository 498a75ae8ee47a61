// Writes the yearly table, with a row for each year of each area, or of each district.
import csv
import ./areas { Area }
import ./figures
import ./register { Register }
import ./report { Style, Year, number_cells }
import ./tally { Tally }
import ./totals { Scale, Total }

fn columns(style: Style) -> List<Text> {
  style.heading_columns()
    + ["year", style.total_column("count"), style.total_column("base"), "rate"]
    + ["status", "footnote"]
}

pub fn csv_table(register: Register, years: [Year], style: Style) -> Text {
  // **Nothing is estimated unless it's asked for.**
  claim if style.method is :group {
    every number_cells returned cells { cells.status is not :estimated }
  }

  // A row's count and base are the totals for its own area and year.
  claim before year_cells(_, area, year, count, base, scale) {
    layout = areas.lay_out(register, style.map_date, style.method)
    scale == style.scale
      and figures.join(register, year.counts) returns count_sources
      and figures.join(register, year.bases) returns base_sources
      and any a in 0..layout.areas.size {
        layout.areas[a] == area
          and totals.is_total_of(count, layout, count_sources, a)
          and totals.is_total_of(base, layout, base_sources, a)
      }
  }

  Tally { layout, counts, bases, .. } = Tally(register, years, style, has_total: false)

  // Names come from another server, so a spreadsheet mustn't run one as a formula.
  var out = csv.Writer.for_people(',', line_ending: :lf)
  out.write_row(columns(style))
  for a, area in layout.areas {
    yearly = List.filled_by(
      years.size,
      y => year_cells(register, area, years[y], counts[y][a], bases[y][a], style.scale),
    )
    for heading in report.kept_headings(register, area, style) {
      for cells in yearly {
        for cell in heading { out.write_cell(cell) }
        for cell in cells { out.write_cell(cell) }
        out.end_row()
      }
    }
  }

  out.take_text()
}

fn year_cells(
  register: Register,
  area: Area,
  year: Year,
  count: Total,
  base: Total,
  scale: Scale,
) -> List<Text> {
  // Each number is in its own column, and the rate is the count's to the base.
  claim result.size == 6 and result[0] == "{year.counts.year}"
  claim result[1] == number_cells(count, base, scale).count
  claim result[2] == number_cells(count, base, scale).base
  claim result[3] == number_cells(count, base, scale).rate
  claim result[4] == number_cells(count, base, scale).status.name

  numbers = number_cells(count, base, scale)
  note = footnote(register, area, year, count, base)
  ["{year.counts.year}", numbers.count, numbers.base, numbers.rate, numbers.status.name, note]
}

fn footnote(register: Register, area: Area, year: Year, count: Total, base: Total) -> Text {
  var sentences = report.group_notes(area)
  sentences.append(total_notes(register, year.counts.series, count))
  sentences.append(total_notes(register, year.bases.series, base))
  if base.count() == 0 {
    sentences.push("No rate, as the {year.bases.series} figure is 0.")
  }

  sentences.join(" ")
}

fn total_notes(register: Register, series: Str, total: Total) -> List<Text> {
  var sentences = report.source_notes(register, series, total)
  if total.count() is none and total.has_published_part {
    sentences.push("The published parts add up to {total.known}.")
  }

  sentences
}
