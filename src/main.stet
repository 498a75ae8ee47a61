// oldfigures SERIES --from YEAR --to YEAR [OPTIONS]
//
// Writes a table of a series' counts and rates, for areas that are the same land in every year.
// STATISTICS_URL and GEOGRAPHY_URL say where the two services are.
import cli
import error
import io
import settings
import system
import tasks
import time { Date }
import ./areas { Method }
import ./boundaries
import ./comparison
import ./failure { Failure }
import ./figures { Release }
import ./geography { Geography }
import ./register { Register }
import ./renamings { Renaming }
import ./report
import ./service
import ./statistics { Statistics }
import ./totals { Scale }
import ./trends { WithheldMax }
import ./yearly

// Writes a CSV table of yearly counts and rates, for areas that stay comparable as districts
// change. With --compare, each area has one row, which compares two periods.
data Options {
  series: Series,              // what to count, such as homes
  from: time.Year,             // the first year
  to: time.Year,               // the last year
  per: Series = "population",  // the series that rates are relative to
  scale: Scale = 1000,         // a rate is for this many of that series (1 to 4294967295)
  map_date: Date?,             // the date of your map's boundaries (default: the figures' latest)
  estimate: Bool,              // share out split districts by published weights, and don't group
  by_district: Bool,           // give each district of the map a row, with its area's figures
  only: List<CodeList>,        // keep only the rows for these districts of the map, as in D2,D3
  compare: PeriodLength?,      // compare the first N years with the last N
  withheld_max: WithheldMax?,  // with --compare: no withheld count is above M
  total: Bool,                 // with --compare: add rows for --only's districts and the country
  out: cli.File?,              // where to save the table (default: print it)
}
  where from <= to, "--from is after --to",
    2 * (compare else 0) <= to - from + 1, "--compare: the two periods would overlap",
    withheld_max is none or compare is not none, "--withheld-max needs --compare",
    not total or compare is not none, "--total needs --compare"

type Series = Text where not it.is_empty(), "can't be empty"
type PeriodLength = Int where it >= 1

type CodeList = Text
  where it.split(',').all(register.is_code), "must be codes separated by commas, with no spaces"

// `with_rule` has to know these two by name.
const compare_flag = "--compare"
const withheld_max_flag = "--withheld-max"

Options is cli.Cli {
  series as "SERIES",
  from as "--from YEAR",
  to as "--to YEAR",
  per as "--per SERIES",
  map_date as "--map-date DATE",
  only as "--only CODES",
  compare as "{compare_flag} N",
  withheld_max as "{withheld_max_flag} M",
  out as "-o --out FILE"
}

fn Options.chosen_codes(self) -> Set<Text>? {
  if @only.is_empty() { return none }
  Set.of(@only.join(",").split(',').map(code => Text(code)))
}

// `cli` only says "is out of range" of a number that's too long for an Int, so this gives the rule.
fn with_rule(take refusal: cli.Error) -> cli.Error {
  if refusal.reason is not :invalid { return refusal }
  rule: LogLine = match "{refusal.name}" {
    main.compare_flag => "must be at least 1, and the two periods can't overlap"
    main.withheld_max_flag => "must be from 1 to {trends.largest_limit}"
    else => return refusal
  }

  cli.invalid("oldfigures", "{refusal.name}: {rule}")
}

fn connect() -> (Statistics, Geography) {
  statistics_url =
    settings.url("STATISTICS_URL") else fail error.bad_request("STATISTICS_URL isn't set")
  geography_url =
    settings.url("GEOGRAPHY_URL") else fail error.bad_request("GEOGRAPHY_URL isn't set")
  (statistics.at(statistics_url), geography.at(geography_url))
}

fn fetch_release(publisher: Statistics, series: Str, year: Int) -> Release {
  publisher.release(series, year) catch e {
    fail Failure(:not_fetched, "can't get {series} for {year} from the statistics service: {e}")
  }
}

// A comparison leaves out the years between its two periods.
fn years_used(options: Options) -> List<Int> {
  claim if options.compare is some(length) {
    result.size == 2 * length and every i in 0..length {
      result[i] == options.from + i and result[length + i] == options.to - length + 1 + i
    }
  }

  years = List.filled_by(options.to - options.from + 1, i => options.from + i)
  length = options.compare else return years
  years[..length] + years[years.size - length..]
}

fn fetch_years(publisher: Statistics, options: Options) -> List<report.Year> {
  years = years_used(options)
  tasks.map(years, max_tasks: service.max_calls, year => report.Year {
    counts: fetch_release(publisher, options.series, year),
    bases: fetch_release(publisher, options.per, year),
  })
}

// Fails at the first code that no district has on the map's date.
fn check_chosen(history: Register, codes: Set<Text>, map_date: Date) {
  claim succeeds == every code in codes {
    any district in history.districts { district.code == code and district.exists_on(map_date) }
  }

  on_map = history.codes_on(map_date)
  for code in codes {
    if not on_map.has(code) {
      fail Failure(
        :unknown_code,
        "--only: no district has the code {system.unquoted_line(code)} on {map_date}",
      )
    }
  }
}

// Line breaks and control characters in a name are escaped, so each warning is one line.
fn warn(renaming: Renaming) {
  Log.line("oldfigures: {system.unquoted_line(renaming.message())}")
}

fn make_table(
  history: Register,
  years: [report.Year],
  style: report.Style,
  options: Options,
) -> Text {
  // The table is the kind that was asked for, and is made from just what this was given.
  claim before yearly.csv_table(used_history, used_years, used_style) {
    options.compare is none
      and used_history == history
      and identical(used_years, years)
      and used_style == style
  }

  claim before comparison.csv_table(used_history, used_years, used_style, withheld_max, has_total) {
    options.compare is not none
      and used_history == history
      and identical(used_years, years)
      and used_style == style
      and withheld_max == options.withheld_max
      and has_total == options.total
  }

  claim if succeeds {
    (any yearly.csv_table returned text { text == result })
      or any comparison.csv_table returned text { text == result }
  }

  if options.compare is none { return yearly.csv_table(history, years, style) }
  comparison.csv_table(history, years, style, options.withheld_max, options.total)
}

// The table is the only file that's touched.
claim never uses files except [io.save_or_print]

fn run(options: Options) {
  // **No table after an error.** Nothing is written until the whole table is ready.
  claim before io.save_or_print(_, _) {
    fetch_years returned _ and boundaries.fetch returned _ and make_table returned _
  }

  claim if succeeds { io.save_or_print returned _ }
  claim never uses Stdout except [io.save_or_print]

  // **No renaming passes in silence.** Each gets its warning, once the table is written.
  claim before warn(_) { io.save_or_print returned _ }
  claim if succeeds {
    any boundaries.fetch returned fetched {
      every renaming in fetched.1 { warn(renaming) called }
    }
  }

  // Estimates are made just when they're asked for, and rates have the scale that was. The register
  // was fetched for the map's date, and for that of every release, and no others.
  claim before make_table(history, years, style, chosen) {
    identical(chosen, options)
      and (style.method is :estimate) == options.estimate
      and style.scale == options.scale
      and any boundaries.fetch(_, dates, map_date) returned fetched {
        fetched.0 == history
          and map_date == style.map_date
          and (if options.map_date is some(asked) {
            map_date == asked
          } else {
            dates.max() == map_date
          })
          and (every year in years {
            dates.has(year.counts.boundaries_on) and dates.has(year.bases.boundaries_on)
          })
          and every date in dates {
            any year in years {
              date == year.counts.boundaries_on or date == year.bases.boundaries_on
            }
          }
      }
  }

  // The codes are those that were asked for, and each is on the map.
  claim before make_table(history, _, style, _) {
    identical(style.only, options.chosen_codes())
      and (style.only is none) == options.only.is_empty()
      and if style.only is some(codes) { check_chosen(history, codes, style.map_date) returned _ }
  }

  (publisher, surveyor) = connect() catch e { fail Failure(:bad_setting, "{e}") }

  years = fetch_years(publisher, options)
  dates = years.map(year => year.counts.boundaries_on) + years.map(year => year.bases.boundaries_on)
  map_date = options.map_date else dates.max() else panic("there's at least one year")
  (history, renamed) = boundaries.fetch(surveyor, dates, map_date)
  only = options.chosen_codes()
  if only is some(codes) { check_chosen(history, codes, map_date) }

  method: Method = if options.estimate { :estimate } else { :group }
  style = report.Style {
    map_date,
    method,
    scale: options.scale,
    by_district: options.by_district,
    only,
  }

  text = make_table(history, years, style, options) catch e {
    fail Failure(:contradiction, system.unquoted_line(e.message()))
  }

  io.save_or_print(options.out?.path(), add => add(text)) catch e {
    fail Failure(:not_written, "can't write the table: {e}")
  }

  for at, renaming in renamed {
    invariant every done in renamed[..at] { warn(done) called }

    warn(renaming)
  }

  Log.line("oldfigures: the table is for a map of the districts on {map_date}")
}

fn main() -> u8 {
  options = cli.read<Options>("oldfigures") catch e { return cli.report(with_rule(e)) }
  run(options) catch e {
    return io.report(e.cause.exit_code, "oldfigures: {e.message}")
  }

  0
}
