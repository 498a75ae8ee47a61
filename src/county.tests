// These tests run the whole command on counties that are written out in full. Each has figures for
// every year, on the boundaries of that year's last day.
import csv
import server/scenarios { CommandResult, FakeResponse, PeerRequest, Peers }
import ./fakes

with scenarios

data Place {
  code: Text,
  name: Text,
  homes: Int = 101,
  people: Int = 1000,
  withheld: Text? = none,            // the series that withholds its figure
  left_out: List<Text> = [],         // the series that don't list it, or "districts"
  written: Map<Text, Text> = Map(),  // for a series, its figure's fields after the code, as JSON
}

// `changes` are written as `fakes.changes_page` reads them.
data County {
  earlier: List<Place>,
  later: List<Place>,
  later_from: Text = "2016",  // the first year that has the later places
  changes: List<Text> = [],
  years: Text = "--from 2015 --to 2016",
}

// The places that a series lists for a year, or that the list of "districts" does.
fn County.places(self, list: Str, year: Str) -> List<Place> {
  (if year < @later_from { @earlier } else { @later }).filter(place => not place.left_out.has(list))
}

fn Place.figure(self, series: Str) -> Text {
  if @written.get(series) is some(fields) { return fakes.figure_with(@code, [fields]) }
  if @withheld == series { return fakes.withheld(@code) }
  fakes.published(@code, if series == "homes" { @homes } else { @people })
}

shared type Services { county: County }

Services is Peers {
  fn respond(edit self, request: PeerRequest) -> FakeResponse {
    query = request.query
    body = match request.route {
      ["GET", "figures"] => {
        (series, year) = (query["series"], query["year"])
        figures = @county.places(series, year).map(place => place.figure(series))
        fakes.figures_page("{year}-12-31", figures)
      }
      ["GET", "districts"] => {
        places = @county.places("districts", query["on"][..4])
        fakes.districts_page(places.map(place => (place.code, place.name)))
      }
      ["GET", "changes"] => fakes.changes_page(@county.changes)
      else => return FakeResponse { status: 404 }
    }

    FakeResponse { body }
  }
}

fn County.run(self, flags: Str = "") -> CommandResult {
  with Peers = Services { county: self } { fakes.run_once("homes {@years} {flags}") }
}

// The cells of the table's rows for 2015.
fn County.first_rows(self, flags: Str = "") -> List<List<Text>> {
  run = @run(flags)
  expect run.exit_code == 0
  csv.rows(run.stdout, ',').filter(row => row[3] == "2015")
}

// Each row's area, and then its cells from `count_before` to `status`.
fn County.compared(self, flags: Str, length: Int = 1) -> List<Text> {
  run = @run("--compare {length} {flags}")
  expect run.exit_code == 0
  csv.rows(run.stdout, ',')[1..].map(row => "{row[0]}  {row[3..15].join(",")}")
}

fn place_with(code: Str, homes: Int, people: Int) -> Place {
  Place { code, name: code, homes, people }
}

// The only district builds 5 homes in 2015, and 3 in each later year.
fn ash_alone(name: Str = "Ash") -> County {
  ash = Place { code: "A", name, homes: 5 }
  County { earlier: [ash], later: [Place { ..ash, homes: 3 }] }
}

// ## Weights

// Ash (A) splits into P1, P2 and so on, with a piece for each of these weights.
fn split_by(weights: Str) -> County {
  var county = County { earlier: [Place { code: "A", name: "Ash" }], later: [] }
  for i, weight in weights.words().list() {
    county.later.push(Place { code: "P{i + 1}", name: "Piece {i + 1}" })
    county.changes.push("2016-04-01 A P{i + 1} {weight}")
  }

  county
}

test "a split is refused if rounding can't explain its total, or that's 0" {
  (weights, total) = each(
    (Text("0.612 0.371"), "0.983"),
    ("0.49 0.49", "0.98"),
    ("0.51 0.51", "1.02"),
    ("0.333 0.333 0.332", "0.998"),
    ("0.13 ".repeat(7) + "0.14", "1.05"),
    ("0 ".repeat(200), "0"),
  )
  stderr = "oldfigures: the register of boundary changes doesn't add up: "
    + "the weights for A on 2016-04-01 add up to {total}, not 1\n"
  expect split_by(weights).run(each("", "--estimate")) == CommandResult { exit_code: 1, stderr }
}

test "a split is accepted if rounding explains its total" {
  weights = each(
    "0.13 0.88",
    "0.5 0.49",
    "0.99 0.0051",
    "0.333 0.333 0.333",
    "0.33333334 0.33333334 0.33333334",
  )
  expect split_by(weights).run(each("", "--estimate")).exit_code == 0
}

test "eighths that are rounded to 0.13 are grouped, or shared out" {
  county = split_by("0.13 ".repeat(8))
  expect county.first_rows().map(row => row[0]) == ["group P1"]
  expect county.first_rows("--estimate").map(row => "{row[0]}={row[4]}").join(" ")
    == "P1=13 P2=13 P3=13 P4=13 P5=13 P6=12 P7=12 P8=12"
}

// ## Names that change with no change recorded

const map_line = "oldfigures: the table is for a map of the districts on 2016-12-31\n"

// Ash and Birch exchange their codes.
fn swapped(changes: List<Text>) -> County {
  County {
    earlier: [
      Place { code: "A", name: "Ash", homes: 100 },
      Place { code: "B", name: "Birch", homes: 10 },
    ],
    later: [
      Place { code: "B", name: "Ash", homes: 100 },
      Place { code: "A", name: "Birch", homes: 10 },
    ],
    changes,
  }
}

test "a swap that isn't recorded keeps its table, and gets a warning for each code" {
  stdout = """
    area,name,districts,year,count,base,rate,status,footnote
    A,Birch,A,2015,100,1000,100.00,exact,
    A,Birch,A,2016,10,1000,10.00,exact,
    B,Ash,B,2015,10,1000,10.00,exact,
    B,Ash,B,2016,100,1000,100.00,exact,

    """
  stderr = """
    oldfigures: check A: it is Ash on 2015-12-31 and Birch on 2016-12-31, with no change recorded
    oldfigures: check B: it is Birch on 2015-12-31 and Ash on 2016-12-31, with no change recorded
    {map_line}
    """
  expect swapped([]).run(each("", "--estimate")) == CommandResult { stdout, stderr }

  // A change on the first date was over before that date's list was made.
  expect swapped(["2015-12-31 A B", "2015-12-31 B A"]).run() == CommandResult { stdout, stderr }
}

test "a swap that's recorded gets no warning" {
  expect swapped(["2016-12-31 A B", "2016-12-31 B A"]).run().stderr == map_line
}

test "a change in one year doesn't hide a swap in another that has no figures" {
  county = County {
    ..swapped(["2017-01-01 A A", "2017-01-01 B B"]),
    later_from: "2020",
    years: each(
      "--from 2015 --to 2024 --compare 2",
      "--from 2015 --to 2016 --map-date 2024-12-31",
      "--from 2015 --to 2024",
    ),
  }

  run = county.run()
  expect run.exit_code == 0 and run.stderr == """
    oldfigures: check A: it is Ash on 2019-12-31 and Birch on 2020-12-31, with no change recorded
    oldfigures: check B: it is Birch on 2019-12-31 and Ash on 2020-12-31, with no change recorded
    oldfigures: the table is for a map of the districts on 2024-12-31

    """
}

test "a swap between the periods keeps its table" {
  county = County {
    ..swapped(["2017-01-01 A A", "2017-01-01 B B"]),
    later_from: "2020",
    years: "--from 2015 --to 2024",
  }

  expect county.compared("", length: 2) == [
    "A  200,2000,100.00,20,2000,10.00,-90.00,-90.00,-90.00,-90.00,down,exact",
    "B  20,2000,10.00,200,2000,100.00,90.00,900.00,90.00,90.00,up,exact",
  ]
}

test "a comparison gets the same warnings" {
  expect swapped([]).run("--compare 1").stderr == swapped([]).run().stderr
}

test "there are no warnings without a table" {
  run = swapped([]).run("--out nowhere/new.csv")
  expect run.exit_code == 4 and not run.stderr.contains("check")
}

test "a warning is one whole line, whatever is in a name" {
  long = "Ash ".repeat(2000)
  (name, shown) = each(
    (long, long),
    ("ash", "ash"),
    ("Ash ", "Ash "),
    ("", ""),
    (`Åsh "Vale"`, `Åsh "Vale"`),
    ("Ash\r\nVale", `Ash\x0d\x0aVale`),
    ("Ash\u{2028}\u{85}\u{1b}[2J", `Ash\xe2\x80\xa8\xc2\x85\x1b[2J`),
  )
  county = County {
    earlier: [Place { code: "A", name: "Ash" }],
    later: [Place { code: "A", name }],
  }

  expect county.run().stderr
    == "oldfigures: check A: it is Ash on 2015-12-31 and {shown} on 2016-12-31, "
      + "with no change recorded\n{map_line}"
}

// ## Pieces that rejoin

// Ash (A) splits into B and C without weights, B goes to D, and D splits into Elm and Fir.
const ash_to_elm_and_fir = County {
  earlier: [Place { code: "A", name: "Ash" }],
  later: [Place { code: "E", name: "Elm" }, Place { code: "F", name: "Fir" }],
  changes: [
    "2016-02-01 A B", "2016-02-01 A C", "2016-03-01 B D", "2016-04-01 D E 0.6",
    "2016-04-01 D F 0.4",
  ],
}

test "a split without weights is estimated once its pieces have rejoined" {
  var county = ash_to_elm_and_fir
  county.changes.push("2016-03-01 C D")
  footnote = "The homes figure is estimated from Ash (A), by published weights. "
    + "The population figure is estimated from Ash (A), by published weights."
  expect county.first_rows("--estimate").map(row => row.join("|")) == [
    "E|Elm|E|2015|61|600|101.67|estimated|{footnote}",
    "F|Fir|F|2015|40|400|100.00|estimated|{footnote}",
  ]
  expect county.first_rows().map(row => row[0]) == ["group E"]
}

test "a split without weights is a group while one piece stays apart" {
  var county = ash_to_elm_and_fir
  county.later.push(Place { code: "C", name: "Cedar" })
  expect county.first_rows("--estimate").map(row => "{row[0]}: {row[2]}") == ["group C: C E F"]
}

// ## Comparing two periods

test "a comparison copes with halves, zeros and gaps" {
  county = County {
    earlier: [
      place_with("A", 2, 200_000),
      place_with("B", 1, 300_000),
      place_with("C", 1, 3),
      place_with("D", 0, 100),
      place_with("E", 5, 0),
      Place { ..place_with("F", 1, 1000), withheld: "homes" },
      place_with("G", 3, 1000),
      Place { ..place_with("H", 3, 1000), withheld: "population" },
    ],
    later: [
      place_with("A", 1, 200_000),
      place_with("B", 1, 300_001),
      place_with("C", 2, 6),
      place_with("D", 5, 100),
      place_with("E", 5, 100),
      place_with("F", 4, 1000),
      Place { ..place_with("G", 1, 1000), left_out: ["homes"] },
      place_with("H", 900, 1000),
    ],
  }

  expect county.compared("--withheld-max 4") == [
    "A  2,200000,0.01,1,200000,0.01,-0.01,-50.00,-0.01,-0.01,down,exact",
    "B  1,300000,0.00,1,300001,0.00,0.00,0.00,0.00,0.00,down,exact",
    "C  1,3,333.33,2,6,333.33,0.00,0.00,0.00,0.00,same,exact",
    "D  0,100,0.00,5,100,50.00,50.00,,50.00,50.00,up,exact",
    "E  5,0,,5,100,50.00,,,,,unknown,exact",
    "F  ,1000,,4,1000,4.00,,,0.00,4.00,unknown,incomplete",
    "G  3,1000,3.00,,1000,,,,-3.00,,unknown,incomplete",
    "H  3,,,900,1000,900.00,,,,,unknown,incomplete",
  ]
}

test "each piece of a split allows for all of a withheld figure, but the country does so once" {
  county = County {
    earlier: [Place { code: "A", name: "Ash", withheld: "homes" }],
    later: [place_with("E", 6, 600), place_with("F", 2, 400)],
    changes: ["2016-04-01 A E 0.6", "2016-04-01 A F 0.4"],
  }

  expect county.compared("--withheld-max 4 --estimate --total") == [
    "E  ,600,,6,600,10.00,,,3.33,10.00,up,incomplete",
    "F  ,400,,2,400,5.00,,,-5.00,5.00,unknown,incomplete",
    "all districts  ,1000,,8,1000,8.00,,,4.00,8.00,up,incomplete",
  ]
}

test "small shares that all round down don't make a rise" {
  var county = County {
    earlier: [],
    later: [place_with("N", 4, 1000)],
    later_from: "2020",
    years: "--from 2015 --to 2024",
  }

  for code in List.filled_by(10, i => "D{i}") {
    county.earlier.push(place_with(code, 40, 10_000))
    county.later.push(place_with(code, 40, 9900))
    county.changes.append(["2020-01-01 {code} {code} 0.99", "2020-01-01 {code} N 0.01"])
  }

  expect county.compared("--estimate --total --only D0,N", length: 5) == [
    "D0  200,49500,4.04,200,49500,4.04,0.00,0.00,0.00,0.04,unknown,estimated",
    "N  0,5000,0.00,20,5000,4.00,4.00,,0.00,4.00,unknown,estimated",
    "chosen districts  200,54500,3.67,220,54500,4.04,0.37,10.00,0.04,0.37,up,estimated",
    "all districts  2000,500000,4.00,2020,500000,4.04,0.04,1.00,0.04,0.04,up,exact",
  ]
}

// ## Choosing districts

test "a code is matched as it's published, and one with a comma can't be chosen" {
  places: List<Place> = [place_with("-Å", 1, 10), place_with("A,B", 2, 10)]
  county = County { earlier: places, later: places }
  expect county.first_rows("--only=-Å").map(row => row[0]) == ["'-Å"]
  stderr = "oldfigures: --only: no district has the code A on 2016-12-31\n"
  expect county.run("--only A,B") == CommandResult { exit_code: 2, stderr }
}

test "the chosen pieces of a split allow for its withheld figure once" {
  county = County {
    earlier: [Place { code: "A", name: "Ash", withheld: "homes" }],
    later: [place_with("E", 6, 300), place_with("F", 2, 200), place_with("G", 1, 500)],
    changes: ["2016-04-01 A E 0.3", "2016-04-01 A F 0.2", "2016-04-01 A G 0.5"],
  }

  expect county.compared("--withheld-max 4 --estimate --total --only F,E") == [
    "E  ,300,,6,300,20.00,,,6.67,20.00,up,incomplete",
    "F  ,200,,2,200,10.00,,,-10.00,10.00,unknown,incomplete",
    "chosen districts  ,500,,8,500,16.00,,,8.00,16.00,up,incomplete",
    "all districts  ,1000,,9,1000,9.00,,,5.00,9.00,up,incomplete",
  ]
}

// The cells of the row `chosen districts`.
fn County.chosen_row(self, flags: Str) -> List<Text> {
  rows = csv.rows(@run("--compare 1 --total {flags}").stdout, ',')
  row = rows[rows.size - 2]
  expect row[..3] == ["chosen districts", "Chosen districts", ""]
  row
}

test "the chosen districts are an estimate just if a piece is left out, even one of weight 0" {
  county = split_by("0.6 0.4 0")
  footnote = "2015: The homes figure is estimated from Ash (A), by published weights. "
    + "2015: The population figure is estimated from Ash (A), by published weights."
  expect county.chosen_row("--estimate --only P1,P2")[14..] == ["estimated", footnote]
  expect county.chosen_row("--estimate --only P1,P2,P3")[14..] == ["exact", ""]
}

test "part of a group brings in the rest, and the footnote names those districts" {
  county = split_by("0.1 0.1 0.2 0.2 0.2 0.2")
  whole = county.chosen_row("--only P1,P2,P3,P4,P5,P6")
  expect whole[3..].join(",") == "101,1000,101.00,606,6000,101.00,0.00,0.00,0.00,0.00,same,exact,"

  (codes, added) = each(
    ("P1,P2,P3,P5,P6", "Piece 4 (P4)"),
    ("P2", "Piece 1 (P1), Piece 3 (P3), Piece 4 (P4) and 2 others"),
  )
  row = county.chosen_row("--only {codes} {each("", "--by-district")}")
  expect row[..15] == whole[..15]
  expect row[15] == "Also includes {added}, to cover the same land every year."
}

// Ash and Birch each split in two, with no weights.
const two_groups = County {
  earlier: [
    Place { code: "A", name: "Ash", homes: 30, people: 20_000 },
    Place { code: "B", name: "Birch", homes: 50, people: 20_000 },
    Place { code: "C", name: "Cedar", homes: 20, people: 10_000 },
  ],
  later: [
    Place { code: "A1", name: "Ash North", homes: 25, people: 10_000 },
    Place { code: "A2", name: "Ash South", homes: 15, people: 10_000 },
    Place { code: "B1", name: "Birch North", homes: 30, people: 10_000 },
    Place { code: "B2", name: "Birch South", homes: 30, people: 10_000 },
    Place { code: "C", name: "Cedar", homes: 14, people: 10_000 },
  ],
  later_from: "2020",
  changes: ["2020-01-01 A A1", "2020-01-01 A A2", "2020-01-01 B B1", "2020-01-01 B B2"],
  years: "--from 2019 --to 2020",
}

test "the footnote doesn't name a group that has no chosen district" {
  flags = each("--only A1,C", "--only A1 --only C", "--only A1,C --by-district")
  expect two_groups.chosen_row(flags)[15]
    == "Also includes Ash South (A2), to cover the same land every year."
}

test "a second --only adds to the first" {
  expect two_groups.compared("--total --only A1 --only C") == [
    "group A1  30,20000,1.50,40,20000,2.00,0.50,33.33,0.50,0.50,up,exact",
    "C  20,10000,2.00,14,10000,1.40,-0.60,-30.00,-0.60,-0.60,down,exact",
    "chosen districts  50,30000,1.67,54,30000,1.80,0.13,8.00,0.13,0.13,up,exact",
    "all districts  100,50000,2.00,114,50000,2.28,0.28,14.00,0.28,0.28,up,exact",
  ]

  stderr = "oldfigures: --only: no district has the code Z on 2020-12-31\n"
  expect two_groups.run("--compare 1 --total --only Z --only C,Y")
    == CommandResult { exit_code: 2, stderr }
}

// ## Figures with other fields

// Ash builds 100 homes in 2015, and one of its figures for 2016 has these fields after its code.
fn ash_with(series: Str, fields: Str) -> County {
  ash = Place { code: "A", name: "Ash", homes: 100, people: 10_000 }
  County { earlier: [ash], later: [Place { ..ash, written: Map.of_pairs([(series, fields)]) }] }
}

test "a figure with a flag that isn't known is refused" {
  series = each("homes", "population")
  (fields, flag) = each(
    (`"suppressed":true`, "suppressed"),
    (`"Withheld":true`, "Withheld"),
    (`"name":"Ash"`, "name"),
    (`"suppressed":true,"withheld":false`, "suppressed"),
  )
  stderr = "oldfigures: can't get {series} for 2016 from the statistics service: "
    + "the figure for A has the unknown field \"{flag}\"\n"
  expect ash_with(series, `"count":0,` + fields).run("--compare 1")
    == CommandResult { exit_code: 3, stderr }
}

test "a withheld figure may have other fields" {
  expect ash_with("homes", `"count":0,"withheld":true,"reason":"small"`).compared("")
    == ["A  100,10000,10.00,,10000,,,,-10.00,,unknown,incomplete"]
}

test "of two unknown fields, the first is named" {
  stderr = "oldfigures: can't get homes for 2016 from the statistics service: "
    + "the figure for A has the unknown field \"note\"\n"
  expect ash_with("homes", `"note":"x","count":0,"flag":1`).run()
    == CommandResult { exit_code: 3, stderr }
}

// ## Which contradiction is reported

test "a stray district is reported on a date that's used, before one that's skipped" {
  var county = County { ..ash_alone(), years: "--from 2015 --to 2017" }
  county.later.push(Place { code: "Z", name: "Stray", left_out: ["homes", "population"] })
  stderr = "oldfigures: the register of boundary changes doesn't add up: "
    + "Z is listed on 2017-12-31, but by the recorded changes it didn't exist then\n"
  expect county.run("--compare 1") == CommandResult { exit_code: 1, stderr }
}

test "a stray count is reported before any stray base, but after an unknown --only code" {
  var county = ash_alone()
  county.earlier.push(Place { code: "P", name: "Stray", left_out: ["districts", "homes"] })
  county.later.push(Place { code: "H", name: "Stray", left_out: ["districts", "population"] })
  stray = "oldfigures: homes for 2016 has a figure for H, "
    + "but no district had that code on 2016-12-31\n"
  expect county.run(each("", "--compare 1 --total"))
    == CommandResult { exit_code: 1, stderr: stray }

  unknown = "oldfigures: --only: no district has the code Z on 2016-12-31\n"
  expect county.run("--only Z") == CommandResult { exit_code: 2, stderr: unknown }
}

// ## Quoting

test "after a name that's a formula, the yearly table quotes every cell, and a comparison doesn't" {
  county = ash_alone("=Ash")
  expect county.run().stdout.lines()[1..] == [
    `A,"'=Ash","A","2015","5","1000","5.00","exact",""`,
    `A,"'=Ash","A","2016","3","1000","3.00","exact",""`,
  ]
  expect county.run("--compare 1").stdout.lines()[1..]
    == [`A,"'=Ash","A",5,1000,5.00,3,1000,3.00,-2.00,-40.00,-2.00,-2.00,down,exact,`]
}
