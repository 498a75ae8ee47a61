// Checks the whole command against a model that knows what the program can't: the plots of land
// that the districts are made of, and how many homes were built on each. Fake services publish what
// an agency would, so the program has to choose its own dates, and fetch its own register.
import csv
import server/scenarios { CommandResult, FakeResponse, PeerRequest, Peers }
import ./areas { Method }
import ./fakes

with scenarios

// There are few codes, so that they're often reused.
type Letter = a | b | c | d | e | f
type Era = Int where 0 <= it <= 3  // which begins on 1 January of 2015 + it
type Series = homes | people

// A plot usually keeps its code from the era before. It has a number for each of five years.
data Plot { first_code: Letter, moves: List<(Era, Letter)>, homes: [u8; 5], people: [u8; 5] }

// How one year of a series is published: on which era's boundaries, and without whose figures.
data Edition { era: Era, withheld: Letter? = none, left_out: Letter? = none }

data Year { homes: Edition, people: Edition }
type Years = List<Year> where 1 <= it.size <= 5

const first_year = 2020

data World {
  plots: [Plot; 6],
  years: Years,
  asked_era: Era?,                    // which --map-date names
  unweighted: Era?,                   // whose changes have no weights
  undated: [Era?; 2] = [none, none],  // whose districts have no year in their names
}

fn first_day(era: Int) -> Text { "{2015 + era}-01-01" }

fn Plot.code(self, era: Int) -> Text {
  if era == 0 { return @first_code.name }
  if @moves.first_items(2).first_where(move => move.0 == era) is some(move) { return move.1.name }
  @code(era - 1)
}

fn amount(land: [Plot], series: Series, year: Int) -> Int {
  land.sum(
    plot => Int((if series is :homes { plot.homes } else { plot.people })[year - first_year])
  )
}

fn World.codes(self, era: Int) -> List<Text> {
  Set.of(@plots.map(plot => plot.code(era))).keys().sorted()
}

fn World.district(self, era: Int, code: Str) -> List<Plot> {
  @plots.filter(plot => plot.code(era) == code)
}

// Whether a code has just the same plots in the next era.
fn World.keeps_its_land(self, era: Int, code: Str) -> Bool {
  @plots.all(plot => (plot.code(era) == code) == (plot.code(era + 1) == code))
}

// The fraction of a district's plots that have the code `to` in the next era.
fn World.weight(self, era: Int, from: Str, to: Str) -> F64 {
  land = @district(era, from)
  F64(land.count(plot => plot.code(era + 1) == to)) / F64(land.size)
}

fn World.edition(self, series: Series, year: Int) -> Edition {
  editions = @years[year - first_year]
  if series is :homes { editions.homes } else { editions.people }
}

// ## What the services publish

// A district is usually renamed each year, so that a name shows which date's list it came from.
fn World.name_of(self, code: Str, era: Int) -> Text {
  if @undated.has(era) { "Old {code}" } else { "{code} of {2015 + era}" }
}

fn World.districts_page(self, codes: [Text], era: Int) -> Text {
  fakes.districts_page(codes.map(code => (code, @name_of(code, era))))
}

fn World.changes_page(self, after: Str, through: Str) -> Text {
  var rows = List<Text>()
  for era in 0..3 {
    date = first_day(era + 1)
    if not after < date <= through { continue }
    for from in @codes(era) {
      if @keeps_its_land(era, from) { continue }
      for to in @codes(era + 1).filter(code => @weight(era, from, code) > 0.0) {
        weight: Text = if @unweighted == era { "" } else { "{@weight(era, from, to)}" }
        rows.push("{date} {from} {to} {weight}")
      }
    }
  }

  fakes.changes_page(rows.reversed())
}

fn World.figures_page(self, series: Series, year: Int) -> Text {
  edition = @edition(series, year)
  var rows = List<Text>()
  for code in @codes(edition.era) {
    if edition.left_out?.name == code { continue }
    count = amount(@district(edition.era, code), series, year)
    is_withheld = edition.withheld?.name == code
    rows.push(if is_withheld { fakes.withheld(code) } else { fakes.published(code, count) })
  }

  // An empty list would be a year that isn't published, so a world's only district just has no
  // count.
  if rows.is_empty() { rows.push(fakes.figure_with(@codes(edition.era)[0], [])) }

  fakes.figures_page(first_day(edition.era), rows)
}

// In the era `stray`, the list of districts has one that no change accounts for.
shared type Agency { world: World, stray: Era? }

Agency is Peers {
  fn respond(edit self, request: PeerRequest) -> FakeResponse {
    query = request.query
    body = match (request.peer, request.route) {
      ("statistics", ["GET", "figures"]) => {
        series = Series.from_name(query["series"]) else panic("that's a series")
        @world.figures_page(series, query["year"].to_int() else panic("that's a year"))
      }
      ("geography", ["GET", "districts"]) => {
        era = [1, 2, 3].count(later => first_day(later) <= query["on"])
        var codes = @world.codes(era)
        if @stray == era { codes.push("z") }
        @world.districts_page(codes, era)
      }
      ("geography", ["GET", "changes"]) => @world.changes_page(query["after"], query["through"])
      else => return FakeResponse { status: 404 }
    }

    FakeResponse { body }
  }
}

fn Method.flag(self) -> Text {
  if self is :estimate { "--estimate" } else { "" }
}

fn World.run(self, flags: Str, stray: Era? = none) -> CommandResult {
  var command = "homes --per people --from {first_year} --to {first_year + @years.size - 1} {flags}"
  if @asked_era is some(era) { command.add(" --map-date {first_day(era)}") }
  with Peers = Agency { world: self, stray } { fakes.run_once(command) }
}

data Row {
  name: Text,
  districts: Text,
  year: Int,
  count: Int?,
  base: Int?,
  rate: F64?,
  status: Text,
  footnote: Text?,
}

Row is csv.Csv

fn Row.total(self, series: Series) -> Int? {
  if series is :homes { @count } else { @base }
}

fn World.rows(self, method: Method) -> List<Row> {
  run = @run(method.flag())
  expect run.exit_code == 0 and run.stderr.ends_with("districts on {first_day(@map_era())}\n")
  csv.decode<Row>(run.stdout, ',')
}

// ## What's true

fn World.year_numbers(self) -> List<Int> { List.filled_by(@years.size, i => first_year + i) }

fn World.figure_eras(self) -> List<Int> {
  @years.map(year => Int(year.homes.era)) + @years.map(year => Int(year.people.era))
}

fn World.map_era(self) -> Int {
  @asked_era else @figure_eras().max() else panic("there's a year")
}

// Changes before the first era that's used, or after the last, don't matter to the table.
fn World.eras_that_matter(self) -> List<Int> {
  used = @figure_eras() + [@map_era()]
  [0, 1, 2, 3].filter(era => used.any(other => other <= era) and used.any(other => other >= era))
}

fn World.land_of(self, row: Row) -> List<Plot> {
  @plots.filter(plot => row.districts.words().has(plot.code(@map_era())))
}

fn World.has_gap(self, land: [Plot], series: Series, year: Int) -> Bool {
  edition = @edition(series, year)
  land.any(
    plot => [edition.withheld, edition.left_out].any(gap => gap?.name == plot.code(edition.era))
  )
}

// Two plots can't be told apart if they were ever in the same district.
fn World.groups(self) -> List<Text> {
  eras = @eras_that_matter()
  var groups = List<Text>()
  for start in @plots {
    var land: List<Plot> = [start]
    for _ in @plots {
      land =
        @plots.filter(plot => land.any(other => eras.any(era => plot.code(era) == other.code(era))))
    }

    groups.push_unique(Set.of(land.map(plot => plot.code(@map_era()))).keys().sorted().join(" "))
  }

  groups.sorted()
}

// The unrounded fraction of a district that the weights send to a district of the last era.
fn World.reach(self, era: Int, from: Str, target: Str) -> F64 {
  if era == 3 {
    return if from == target { 1.0 } else { 0.0 }
  }

  var total = 0.0
  for to in @codes(era + 1) {
    total += @weight(era, from, to) * @reach(era + 1, to, target)
  }

  total
}

// An era is a calendar year. If nothing uses it, its names are those of its last day.
fn World.checked_on(self, era: Int) -> Text {
  if @figure_eras().has(era) or @map_era() == era { first_day(era) } else { "{2015 + era}-12-31" }
}

// A line for each code whose name changes from one era to the next, while its land doesn't.
fn World.warnings(self) -> List<Text> {
  var lines = List<Text>()
  for letter in Letter.all {
    code = letter.name
    for to in @eras_that_matter()[1..] {
      from = to - 1
      is_steady = @keeps_its_land(from, code)
      if @codes(from).has(code) and is_steady and @name_of(code, from) != @name_of(code, to) {
        lines.push(
          "oldfigures: check {code}: it is {@name_of(code, from)} on {@checked_on(from)} "
            + "and {@name_of(code, to)} on {@checked_on(to)}, with no change recorded"
        )
      }
    }
  }

  lines
}

// ## Tests

// Each of the areas has to have a row for each year, in order, with its name on the map's date.
fn World.expect_areas(self, rows: [Row], areas: [Text]) {
  expect rows.map(row => (row.districts, row.year))
    == areas.flat_map(area => @year_numbers().map(year => (area, year)))
  for row in rows {
    expect row.name.starts_with(@name_of(row.districts.cut(' ').0, @map_era()))
  }
}

fn expect_own_rate(row: Row) {
  if row.count is some(count) and row.base is some(base) and base > 0 {
    expect row.rate is some(rate) and (rate - F64(count) * 1000.0 / F64(base)).abs() < 0.005001
  } else {
    expect row.rate is none
  }
}

test "groups are the smallest comparable ones, and have the true counts" (world: World) {
  rows = world.rows(:group)
  world.expect_areas(rows, world.groups())
  for row in rows {
    land = world.land_of(row)
    for series in Series.all {
      if world.has_gap(land, series, row.year) {
        expect row.total(series) is none
      } else {
        expect row.total(series) == amount(land, series, row.year)
      }
    }

    expect row.status == if row.count is none or row.base is none { "incomplete" } else { "exact" }
    expect_own_rate(row)
  }
}

test "estimates cover the map and add up, and what isn't marked is true" (world: World) {
  rows = world.rows(:estimate)
  areas = rows.filter(row => row.year == first_year).map(row => row.districts)
  world.expect_areas(rows, areas)
  expect areas.flat_map(area => area.words().map(code => Text(code))).sorted()
    == world.codes(world.map_era())

  for year in world.year_numbers() {
    for series in Series.all.filter(series => not world.has_gap(world.plots, series, year)) {
      totals = rows.filter(row => row.year == year).filter_map(row => row.total(series))
      expect totals.size == areas.size and totals.sum() == amount(world.plots, series, year)
    }
  }

  for row in rows {
    land = world.land_of(row)
    for series in Series.all {
      if world.has_gap(land, series, row.year) { expect row.total(series) is none }
      if row.status == "exact" { expect row.total(series) == amount(land, series, row.year) }
    }

    expect (row.status == "incomplete") == (row.count is none or row.base is none)
    expect row.status == "exact" or row.footnote is not none
    expect_own_rate(row)
  }
}

test "each source adds less than one to an estimate's rounding" (any_world: World) {
  world = World { ..any_world, asked_era: 3, unweighted: none }
  rows = world.rows(:estimate)
  world.expect_areas(rows, world.codes(3))
  for row in rows {
    var has_split_source = false
    for series in Series.all {
      era = world.edition(series, row.year).era
      var low = 0.0, high = 0.0, has_gap = false, is_estimate = false
      for code in world.codes(era) {
        reach = world.reach(era, code, row.districts)
        if reach == 0.0 { continue }
        land = world.district(era, code)
        if world.has_gap(land, series, row.year) {
          has_gap = true
          continue
        }

        // Published weights have nine places, so a share that's nearly whole is taken to be whole.
        if reach < 0.9999 { is_estimate = true }
        share = F64(amount(land, series, row.year)) * reach
        low += (share + 0.0001).floor()
        high += (share - 0.0001).ceil()
      }

      expect (row.total(series) is none) == has_gap
      if row.total(series) is some(total) { expect low <= F64(total) <= high }

      // An incomplete row's status doesn't show its estimates, so its footnote has to.
      expect (row.footnote else "").contains("The {series.name} figure is estimated") == is_estimate
      if is_estimate { has_split_source = true }
    }

    if row.status != "incomplete" { expect (row.status == "estimated") == has_split_source }
  }
}

test "with --by-district, each district has its own name and its area's rows" (world: World) {
  flag = each(Method.all).flag()
  var expected = List<List<Text>>()
  by_area = csv.rows(world.run(flag).stdout, ',')[1..]
  for rows in by_area.chunks(world.years.size) {
    for code in rows[0][2].words() {
      for row in rows {
        heading: List<Text> = [code, world.name_of(code, world.map_era()), row[0]]
        expected.push(heading + row[3..])
      }
    }
  }

  expect csv.rows(world.run("{flag} --by-district").stdout, ',')[1..] == expected
}

test "each new name with no change recorded gets a warning, and nothing else does" (world: World) {
  run = world.run(each(Method.all).flag())
  map_line = "oldfigures: the table is for a map of the districts on {first_day(world.map_era())}\n"
  expect run.exit_code == 0
  expect run.stderr == (world.warnings() + [map_line]).join("\n")
}

// ## The choice of dates

// Nothing changes but the districts' names, and the homes of `a` are always withheld.
fn quiet_world(eras: [(Era, Era)], asked_era: Era?) -> World {
  plot = Plot { first_code: :a, moves: [], homes: [1; 5], people: [9; 5] }
  years = eras.map(((homes, people)) => Year {
    homes: Edition { era: homes, withheld: :a },
    people: Edition { era: people },
  })

  World { plots: [plot; 6], years, asked_era, unweighted: none }
}

test "the list of districts is checked in every year from the first date to the last, and no other" {
  asked_era = Era.of(each(-1..4))  // This is none for -1.
  world = quiet_world(
    each([(0, 3), (2, 1)], [(3, 1), (0, 0)], [(1, 2), (1, 1)], [(0, 3), (3, 0)]),
    asked_era,
  )
  stray = Era(each(0..4))
  run = world.run("", stray)
  if world.eras_that_matter().has(stray) {
    expect run.exit_code == 1 and run.stdout == "" and run.stderr.contains("doesn't add up: z is")
  } else {
    expect run == world.run("") and run.exit_code == 0
  }
}

test "a district that was renamed has its name of the map's date" {
  era = Era(each(0..4))
  world = quiet_world([(0, 2), (2, 0)], era)
  for row in world.rows(each(Method.all)) {
    expect row.name == world.name_of("a", era)
    expect row.footnote == "The homes figure was withheld for {world.name_of("a", era)} (a)."
  }
}

test "a district that isn't on the map has its name of the figures' last date" {
  quiet = quiet_world([(1, 0)], 3)
  plot = Plot { ..quiet.plots[0], moves: [(3, :b)] }
  expect World { ..quiet, plots: [plot; 6] }.rows(:group).map(row => row.footnote)
    == ["The homes figure was withheld for a of 2016 (a)."]
}

// ## Comparing two periods

data ComparedRow {
  districts: Text?,
  count_before: Int?,
  base_before: Int?,
  rate_before: F64?,
  count_after: Int?,
  base_after: Int?,
  rate_after: F64?,
  change: F64?,
  percent: F64?,
  change_low: F64?,
  change_high: F64?,
  direction: Text,
  status: Text,
}

ComparedRow is csv.Csv

// The periods are as long as they can be, so an odd number of years leaves one between them.
fn World.compare(self, flags: Str) -> CommandResult {
  run = @run("--compare {@years.size / 2} {flags}")
  expect run.exit_code == 0
  run
}

// A blank base leaves little to check, so most years get all of theirs.
fn World.for_comparing(self, years: [Year; 5], count: Int, year_with_gaps: Int) -> World {
  World {
    ..self,
    years: List.filled_by(count, y => {
      people = if y == year_with_gaps {
        years[y].people
      } else {
        Edition { era: years[y].people.era }
      }

      Year { ..years[y], people }
    }),
  }
}

type YearCount = Int where 2 <= it <= 5

fn sum_unless_blank(cells: [Int?]) -> Int? {
  if cells.has(none) { none } else { cells.filter_map(cell => cell).sum() }
}

fn per_thousand(count: Int?, base: Int?) -> F64? {
  if base == 0 { none } else { F64(try count) * 1000.0 / F64(try base) }
}

fn less(after: F64?, before: F64?) -> F64? { (try after) - (try before) }

fn expect_rounded(cell: F64?, truth: F64?) {
  if truth is some(exact) {
    expect cell is some(shown) and (shown - exact).abs() < 0.005001
  } else {
    expect cell is none
  }
}

// The least that a year's count could be, by the yearly table.
fn Row.least(self) -> Int {
  if @count is some(count) { return count }
  about_homes = (@footnote else "").cut_text("The people figure").0
  parts = about_homes.cut_text("add up to ").1 else return 0
  parts.cut('.').0.to_int() else panic("that's a count")
}

// The most that these rows' gaps could add. An edition withholds only one figure, however many of
// the rows need it.
fn room_in_gaps(rows: [Row], limit: Int?) -> Int? {
  if rows.any(row => (row.footnote else "").contains("The homes figure was not published")) {
    return none
  }

  years_with_gaps = Set.of(rows.filter(row => row.count is none).map(row => row.year))
  if years_with_gaps.is_empty() { 0 } else { (try limit) * years_with_gaps.size }
}

// Shares are worked out to 27 places here, which is nine more than the program has.
const one_home: i128 = 1_000_000_000_000_000_000_000_000_000

// How much of a district the published weights send to a row's area, out of `one_home`.
fn World.unrounded_share(self, era: Int, from: Str, row: Row) -> i128 {
  if era >= @map_era() {
    return if @land_of(row).any(plot => plot.code(era) == from) { one_home } else { 0 }
  }

  var sent: i128 = 0, total: i128 = 0
  for to in @codes(era + 1) {
    billionths = (@weight(era, from, to) * 1e9).round().to_int() else panic("that's a weight")
    if billionths > 0 { sent += @unrounded_share(era + 1, to, row) * billionths }
    total += billionths
  }

  sent / total
}

// These rows' unrounded shares of the published homes, added up and rounded once.
fn World.second_count(self, rows: [Row]) -> Int {
  var sum: i128 = 0
  for row in rows {
    era = @edition(:homes, row.year).era
    for code in @codes(era) {
      land = @district(era, code)
      if @has_gap(land, :homes, row.year) { continue }
      sum += @unrounded_share(era, code, row) * amount(land, :homes, row.year)
    }
  }

  // A half goes up, and so does a sum that's within a trillionth of one.
  Int((sum + one_home / 2 + one_home / 1_000_000_000_000) / one_home)
}

// The least and the most that a period's rate could be by either count, with its gaps on top.
fn World.rate_range(self, rows: [Row], base: Int?, limit: Int?) -> (F64?, F64?) {
  first = rows.sum(row => row.least())
  second = @second_count(rows)
  most = room_in_gaps(rows, limit).map(room => max(first, second) + room)
  (per_thousand(min(first, second), base), per_thousand(most, base))
}

// `before` and `after` are the yearly rows that the row covers.
fn World.expect_range(self, row: ComparedRow, before: [Row], after: [Row], limit: Int?) {
  (least_before, most_before) = @rate_range(before, row.base_before, limit)
  (least_after, most_after) = @rate_range(after, row.base_after, limit)
  low = less(least_after, most_before)
  high = less(most_after, least_before)
  expect_rounded(row.change_low, low)
  expect_rounded(row.change_high, high)
  expect (row.direction == "up") == (low is some(least) and least > 0.0)
  expect (row.direction == "down") == (high is some(most) and most < 0.0)
  expect (row.direction == "same") == (low == 0.0 and high == 0.0)
}

test "a comparison follows from the yearly table and the weights" (
  any_world: World,
  years: [Year; 5],
  count: YearCount,
  year_with_gaps: u8,
  method: Method,
  has_limit: Bool,
) {
  world = any_world.for_comparing(years, count, year_with_gaps % 16)
  limit: Int? = if has_limit { 7 } else { none }
  run = world.compare(method.flag() + (if has_limit { " --withheld-max 7" } else { "" }))
  rows = csv.decode<ComparedRow>(run.stdout, ',')

  // The figures of a year between the periods have no say in the areas, the map or the warnings.
  length = count / 2
  var used = copy world
  if count % 2 == 1 { used.years[length] = used.years[0] }
  expect run.stderr == used.run("").stderr

  yearly = used.rows(method)
  expect rows.size * count == yearly.size
  for a, row in rows {
    own = yearly[a * count..(a + 1) * count]
    (before, after) = (own[..length], own[count - length..])
    expect row.districts == own[0].districts
    expect row.count_before == sum_unless_blank(before.map(year => year.count))
    expect row.base_before == sum_unless_blank(before.map(year => year.base))
    expect row.count_after == sum_unless_blank(after.map(year => year.count))
    expect row.base_after == sum_unless_blank(after.map(year => year.base))

    rate_before = per_thousand(row.count_before, row.base_before)
    rate_after = per_thousand(row.count_after, row.base_after)
    change = less(rate_after, rate_before)
    expect_rounded(row.rate_before, rate_before)
    expect_rounded(row.rate_after, rate_after)
    expect_rounded(row.change, change)
    if change is some(rise) and rate_before is some(rate) and rate > 0.0 {
      expect_rounded(row.percent, rise / rate * 100.0)
    } else {
      expect row.percent is none
    }

    used.expect_range(row, before, after, limit)

    statuses = (before + after).map(year => year.status)
    expect ["incomplete", "estimated", "exact"].first_where(status => statuses.has(status))
      == row.status
  }
}

test "publishing every count bears out the bounds and directions" (
  any_world: World,
  years: [Year; 5],
  count: YearCount,
  method: Method,
) {
  world = any_world.for_comparing(years, count, year_with_gaps: -1)
  var published = copy world, limit = 1
  for y, year in world.years {
    published.years[y].homes = Edition { era: year.homes.era }
    code = year.homes.withheld else continue
    limit = max(limit, amount(world.district(year.homes.era, code.name), :homes, first_year + y))
  }

  flags = "--total {method.flag()}"
  stated = csv.decode<ComparedRow>(world.compare("{flags} --withheld-max {limit}").stdout, ',')
  truths = csv.decode<ComparedRow>(published.compare(flags).stdout, ',')
  expect stated.map(row => row.districts) == truths.map(row => row.districts)
  for a, row in stated {
    if row.change_low is some(low) { expect truths[a].change is some(change) and low <= change }
    if row.change_high is some(high) { expect truths[a].change is some(change) and change <= high }
    expect row.direction == "unknown" or row.direction == truths[a].direction
  }

  country = truths[truths.size - 1]
  homes = world.year_numbers().map(year => amount(world.plots, :homes, year))
  expect country.count_before == homes.first_items(count / 2).sum()
  expect country.count_after == homes.last_items(count / 2).sum() and country.status == "exact"
}

// ## Keeping only some districts

// Each pick chooses the map's district that has that plot, so codes repeat and are in any order.
type Pick = Int where 0 <= it <= 5
type Picks = List<Pick> where 1 <= it.size <= 4

fn World.picked_codes(self, picks: Picks) -> List<Text> {
  picks.map(pick => @plots[pick].code(@map_era()))
}

test "--only keeps just the chosen districts' rows, unchanged, and every warning" (
  world: World,
  picks: Picks,
  method: Method,
  by_district: Bool,
  is_compared: Bool,
) {
  var flags = method.flag()
  if by_district { flags.add(" --by-district") }
  var used = copy world
  if is_compared and world.years.size > 1 {
    flags.add(" --compare 1")
    used.years = [world.years[0], world.years[world.years.size - 1]]  // These set the map's date.
  }

  codes = used.picked_codes(picks)
  whole = world.run(flags)
  lines = whole.stdout.lines()
  var kept = ""
  for i, row in csv.rows(whole.stdout, ',') {
    districts = row[if by_district { 0 } else { 2 }]
    if i == 0 or districts.words().any(code => codes.has(code)) { kept.add("{lines[i]}\n") }
  }

  expect world.run("{flags} --only {codes.join(",")}")
    == CommandResult { stdout: kept, stderr: whole.stderr }
}

test "a code that's only used between the periods can't be chosen" {
  quiet = quiet_world([(0, 0), (0, 1), (0, 0)], none)
  world = World { ..quiet, plots: [Plot { ..quiet.plots[0], moves: [(1, :c)] }; 6] }
  stderr = "oldfigures: --only: no district has the code c on 2015-01-01\n"
  expect world.run("--only c").exit_code == 0
  expect world.run("--only c --compare 1") == CommandResult { exit_code: 2, stderr }
}

test "the chosen districts add up their areas, and allow for a withheld figure once" (
  any_world: World,
  years: [Year; 5],
  count: YearCount,
  year_with_gaps: u8,
  picks: Picks,
  method: Method,
) {
  var world = any_world.for_comparing(years, count, year_with_gaps % 16)
  length = count / 2
  if count % 2 == 1 { world.years[length] = world.years[0] }  // So both tables have the same areas.

  flags = "--only {world.picked_codes(picks).join(",")} {method.flag()}"
  yearly = csv.decode<Row>(world.run(flags).stdout, ',')
  rows = csv.decode<ComparedRow>(world.compare("{flags} --total --withheld-max 7").stdout, ',')
  expect (rows.size - 2) * count == yearly.size

  chosen = rows[rows.size - 2]
  before = yearly.filter(row => row.year < first_year + length)
  after = yearly.filter(row => row.year >= first_year + count - length)
  expect chosen.count_before == sum_unless_blank(before.map(row => row.count))
  expect chosen.base_before == sum_unless_blank(before.map(row => row.base))
  expect chosen.count_after == sum_unless_blank(after.map(row => row.count))
  expect chosen.base_after == sum_unless_blank(after.map(row => row.base))
  world.expect_range(chosen, before, after, 7)

  expect (chosen.status == "incomplete") == (before + after).any(row => row.status == "incomplete")
  if (before + after).all(row => row.status == "exact") { expect chosen.status == "exact" }
  if chosen.status == "exact" {
    expect chosen.count_before == before.sum(row => amount(world.land_of(row), :homes, row.year))
    expect chosen.count_after == after.sum(row => amount(world.land_of(row), :homes, row.year))
  }
}

test "if every district is chosen, their row only begins differently from the country's" (
  any_world: World,
  years: [Year; 5],
  count: YearCount,
  year_with_gaps: u8,
  method: Method,
) {
  var world = any_world.for_comparing(years, count, year_with_gaps % 16)
  world.asked_era = Era(world.map_era())
  flags = "--total --withheld-max 7 {method.flag()}"
  whole = world.compare(flags).stdout
  (others, some(ending)) =
    whole.cut_text("all districts,All districts,,") else panic("there's a total")
  expect world.compare("{flags} --only {world.codes(world.map_era()).join(",")}").stdout
    == "{others}chosen districts,Chosen districts,,{ending}all districts,All districts,,{ending}"
}
