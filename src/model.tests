// Checks whole tables against a model that knows what the program can't: the plots of land that
// the districts are made of, and how many homes were built on each.
import csv
import ./areas { Method }
import ./figures { Figure, Release }
import ./helpers { new_year }
import ./register { Code, Fraction, Transfer, Weight }
import ./report

// There are few codes, so that they're often reused.
type Letter = a | b | c | d | e | f
type Era = Int where 0 <= it <= 3  // which begins on 1 January of 2015 + it

// A plot usually keeps its code from the era before.
data Plot { first_code: Letter, moves: List<(Era, Letter)>, homes: u8, people: u8 }

data World {
  plots: [Plot; 6],
  homes_era: Era,  // whose boundaries each series is published on
  people_era: Era,
  map_era: Era,
  withheld: Letter?,  // whose homes are withheld
  unweighted: Era?,   // whose changes have no weights
}

fn Plot.code(self, era: Int) -> Text {
  if era == 0 { return @first_code.name }
  if @moves.first_items(2).first_where(move => move.0 == era) is some(move) { return move.1.name }
  @code(era - 1)
}

fn World.codes(self, era: Int) -> List<Text> {
  Set.of(@plots.map(plot => plot.code(era))).keys().sorted()
}

// The fraction of a district's plots that have the code `to` in the next era.
fn World.weight(self, era: Int, from: Str, to: Str) -> F64 {
  land = @plots.filter(plot => plot.code(era) == from)
  F64(land.count(plot => plot.code(era + 1) == to)) / F64(land.size)
}

// ## What the services would publish

fn World.transfers(self) -> List<Transfer> {
  var transfers = List<Transfer>()
  for era in 0..3 {
    for from in @codes(era) {
      if @plots.all(plot => (plot.code(era) == from) == (plot.code(era + 1) == from)) { continue }
      for to in @codes(era + 1).filter(code => @weight(era, from, code) > 0.0) {
        share = Fraction.from_float(@weight(era, from, to), :half_even) else panic("it's finite")
        weight: Weight? = if @unweighted == era { none } else { Weight(share) }
        transfers.push(Transfer { date: new_year(2016 + era), from, to, weight })
      }
    }
  }

  transfers.reversed()
}

fn World.release(self, series: Str, era: Int) -> Release {
  var figures = Map<Code, Figure>()
  for code in @codes(era) {
    land = @plots.filter(plot => plot.code(era) == code)
    count = land.sum(plot => Int(if series == "homes" { plot.homes } else { plot.people }))
    is_withheld = series == "homes" and @withheld?.name == code
    figures[code] = if is_withheld { :withheld } else { :published(count) }
  }

  Release { series, year: 2020, boundaries_on: new_year(2015 + era), figures }
}

data Row { districts: Text, count: Int?, base: Int, rate: F64?, status: Text, footnote: Text? }
Row is csv.Csv

fn World.rows(self, method: Method) -> List<Row> {
  var first = Set<Code>()
  for code in @codes(0) { first.add(code) }
  history = register.replay(new_year(2015), first, @transfers())
  year = report.Year {
    counts: @release("homes", @homes_era),
    bases: @release("people", @people_era),
  }

  style = report.Style { map_date: new_year(2015 + @map_era), method, scale: 1000 }
  csv.decode<Row>(report.csv_table(history, [year], style), ',')
}

// ## What's true

fn World.land_of(self, row: Row) -> List<Plot> {
  @plots.filter(plot => row.districts.words().has(plot.code(@map_era)))
}

fn World.is_withheld(self, plot: Plot) -> Bool { @withheld?.name == plot.code(@homes_era) }

// Two plots can't be told apart if they were ever in the same district.
fn World.groups(self) -> List<Text> {
  var groups = List<Text>()
  for start in @plots {
    var land: List<Plot> = [start]
    for _ in @plots {
      land = @plots.filter(
        plot => land.any(other => [0, 1, 2, 3].any(era => plot.code(era) == other.code(era)))
      )
    }

    groups.push_unique(Set.of(land.map(plot => plot.code(@map_era))).keys().sorted().join(" "))
  }

  groups.sorted()
}

// The unrounded fraction of a district that the weights send to a district of the last era.
fn World.reach(self, era: Int, from: Str, target: Str) -> F64 {
  if era == 3 {
    return if from == target { 1.0 } else { 0.0 }
  }

  var total = 0.0
  for to in @codes(era + 1) {
    total += @weight(era, from, to) * @reach(era + 1, to, target)
  }

  total
}

// ## Tests

test "groups are the smallest comparable ones, and have the true counts" (world: World) {
  rows = world.rows(:group)
  expect rows.map(row => row.districts) == world.groups()
  for row in rows {
    land = world.land_of(row)
    expect row.base == land.sum(plot => Int(plot.people))
    if land.any(plot => world.is_withheld(plot)) {
      expect row.status == "incomplete" and row.count is none and row.rate is none
    } else {
      expect row.status == "exact" and row.count == land.sum(plot => Int(plot.homes))
    }
  }
}

test "estimates cover the map and add up, and what isn't marked is true" (world: World) {
  rows = world.rows(:estimate)
  expect rows.flat_map(row => row.districts.words().map(code => Text(code))).sorted()
    == world.codes(world.map_era)
  expect rows.sum(row => row.base) == world.plots.sum(plot => Int(plot.people))
  for row in rows {
    land = world.land_of(row)
    if land.any(plot => world.is_withheld(plot)) {
      expect row.status == "incomplete" and row.count is none
    }

    if row.status == "exact" {
      expect row.count == land.sum(plot => Int(plot.homes))
      expect row.base == land.sum(plot => Int(plot.people))
    } else {
      expect row.footnote is not none
    }

    if row.count is some(count) and row.base > 0 {
      expect row.rate is some(rate)
        and (rate - F64(count) * 1000.0 / F64(row.base)).abs() < 0.005001
    } else {
      expect row.rate is none
    }
  }
}

test "each source adds less than one to an estimate's rounding" (any_world: World) {
  world = World { ..any_world, map_era: 3, unweighted: none }
  rows = world.rows(:estimate)
  expect rows.map(row => row.districts) == world.codes(3)
  for row in rows {
    var low = 0.0, high = 0.0
    for code in world.codes(world.people_era) {
      land = world.plots.filter(plot => plot.code(world.people_era) == code)
      people = F64(land.sum(plot => Int(plot.people)))
      share = people * world.reach(world.people_era, code, row.districts)

      // Published weights have nine places, so a share that's nearly whole is taken to be whole.
      low += (share + 0.0001).floor()
      high += (share - 0.0001).ceil()
    }

    expect low <= F64(row.base) <= high
  }
}
