// These tests run the real main against two fake services, on a simulated machine.
import server/scenarios {
  Behavior, CommandResult, FakeResponse, PeerRequest, Peers, checkpoint, peer_address, read_file,
  run_command, set_peer_behavior,
}
import ./fakes { changes_page, districts_page, figures_page, published, with_services, withheld }

with scenarios

// ## The fake services
//
// In 2016, Ash (A) and Birch (B) merge into Moor (M), and Cedar (C) splits into East and West. East
// takes over the code A. Every year's population is published on the boundaries of 2016.

shared type Services {}

Services is Peers {
  fn respond(edit self, request: PeerRequest) -> FakeResponse { usual_response(request) }
}

with Peers = Services {}

fn usual_response(request: PeerRequest) -> FakeResponse {
  query = request.query
  body = match (request.peer, request.route) {
    ("statistics", ["GET", "figures"]) => figures_of(query["series"], query["year"])
    ("geography", ["GET", "districts"]) => districts_on(query["on"])
    ("geography", ["GET", "changes"]) => changes_on(query.get("page"))
    else => none
  }

  FakeResponse { body: body else return FakeResponse { status: 404 } }
}

fn figures_of(series: Str, year: Str) -> Text? {
  match (series, year) {
    ("homes", "2015") =>
      figures_page("2015-01-01", [published("A", 10), published("B", 20), published("C", 7)])
    ("homes", "2016") =>
      figures_page("2016-01-01", [published("M", 40), published("A", 6), withheld("W")])
    ("population", _) =>
      figures_page("2016-01-01", [published("M", 4000), published("A", 600), published("W", 400)])
    else => none
  }
}

fn districts_on(date: Str) -> Text {
  if date < "2016-01-01" {
    districts_page([("A", "Ash"), ("B", "Birch"), ("C", "Cedar")])
  } else {
    districts_page([("M", "Moor"), ("A", "East"), ("W", "West")])
  }
}

fn changes_on(page: Str?) -> Text {
  if page is none {
    changes_page(["2016-01-01 C W 0.4", "2016-01-01 A M"], next: "2")
  } else {
    changes_page(["2016-01-01 B M", "2016-01-01 C A 0.6"])
  }
}

const both_years = "homes --from 2015 --to 2016"

// Runs the usual command, which has to fail with this code and leave the old table alone. Returns
// its last message.
fn refusal(exit_code: Int) -> Text {
  run = run_command("{both_years} --out old.csv")
  expect run.exit_code == exit_code and run.stdout == "" and read_file("old.csv") == "old"
  run.stderr.lines().last() else ""
}

// ## Options and settings

test "wrong options and missing settings are refused" {
  scenarios.run(main, autostart: false, () => {
    expect run_command(both_years)
      == CommandResult { exit_code: 2, stderr: "oldfigures: STATISTICS_URL isn't set\n" }
    for (arguments, complaint) in [
      ("homes --from 2016 --to 2015", "--from is after --to"),
      ("homes --from 2015 --to 2016 --scale 0", "--scale"),
      ("homes --from 2015 --to 2016 --map-date 2015-02-30", "--map-date"),
    ] {
      run = run_command(arguments)
      expect run.exit_code == 2 and run.stderr.contains(complaint)
    }
  })
}

test "both services have to be named" {
  variables: [Str] = ["STATISTICS_URL={peer_address("statistics")}"]
  scenarios.run(main, autostart: false, settings: variables, () => {
    expect run_command(both_years)
      == CommandResult { exit_code: 2, stderr: "oldfigures: GEOGRAPHY_URL isn't set\n" }
  })
}

test "an option is refused in its own words, before the addresses are read" {
  (arguments, complaint) = each(
    ("--total", "--total needs --compare"),
    (
      "--compare 99999999999999999999",
      "--compare: must be at least 1, and the two periods can't overlap",
    ),
    ("--compare two", "--compare has to be an integer"),
    (
      "--compare 2 --withheld-max 99999999999999999999",
      "--withheld-max: must be from 1 to 4294967295",
    ),
    ("--scale 99999999999999999999", "--scale is out of range"),
    ("--per ''", "--per: can't be empty"),
  )
  scenarios.run(main, autostart: false, () => {
    expect run_command("homes --from 2015 --to 2024 {arguments}")
      == CommandResult { exit_code: 2, stderr: "oldfigures: {complaint} (see --help)\n" }
  })
}

test "each number's option accepts just the range that it names" (drawn: Int) {
  (others, option, complaint, low, high) = each(
    (both_years, "--scale", "--scale: must be from", 1, 4294967295),
    (
      "homes --from 1 --to 2 --compare 1",
      "--withheld-max",
      "--withheld-max: must be from",
      1,
      4294967295,
    ),
    ("homes --to 9999", "--from", "--from must be", 0, 9999),
    ("homes --from 0", "--to", "--to must be", 0, 9999),
  )
  scenarios.run(main, autostart: false, () => {
    for number in [drawn, -1, low - 1, low, high, high + 1] {
      // A run that gets past its options stops at the missing address.
      reason = if low <= number <= high {
        "STATISTICS_URL isn't set"
      } else {
        "{complaint} {low} to {high} (see --help)"
      }

      expect run_command("{others} {option}={number}")
        == CommandResult { exit_code: 2, stderr: "oldfigures: {reason}\n" }
    }
  })
}

test "a comparison's wrong options are refused before any call" {
  with_services(() => {
    since = checkpoint()
    for (arguments, complaint) in [
      ("--to 2024 --compare 0", "at least 1"),
      ("--to 2024 --compare -1", "at least 1"),
      ("--to 2015 --compare 1", "would overlap"),
      ("--to 2023 --compare 5", "would overlap"),
      ("--to 2024 --compare 9223372036854775807", "would overlap"),
      ("--to 2024 --compare 99999999999999999999", "overlap"),
      ("--to 2014 --compare 1", "--from is after --to"),
      ("--to 2024 --compare 5 --withheld-max 0", "1 to 4294967295"),
      ("--to 2024 --compare 5 --withheld-max 99999999999999999999", "1 to 4294967295"),
      ("--to 2024 --withheld-max 4", "--withheld-max needs --compare"),
      ("--to 2024 --total", "--total needs --compare"),
    ] {
      run = run_command("homes --from 2015 {arguments}")
      expect run.exit_code == 2 and run.stdout == "" and run.stderr.contains(complaint)
    }

    expect since.outgoing_calls("GET /figures").is_empty()
  })
}

test "the two periods may meet" {
  scenarios.run(main, autostart: false, () => {
    expect run_command("homes --from 2015 --to 2024 --compare 5 --withheld-max 4294967295 --total")
      == CommandResult { exit_code: 2, stderr: "oldfigures: STATISTICS_URL isn't set\n" }
  })
}

test "a list with an empty code or a space is refused before any call" {
  with_services(() => {
    since = checkpoint()
    stderr = "oldfigures: --only: must be codes separated by commas, with no spaces (see --help)\n"
    for codes in ["", ",", "D2,,D3", "D2,", ",D2", "D2, D3", "D2 D3", " ", "D2\tD3"] {
      expect run_command("homes --from 2015 --to 2024 --only '{codes}'")
        == CommandResult { exit_code: 2, stderr }
    }

    expect since.outgoing_calls("GET /figures").is_empty()
  })
}

test "the list is read before the addresses, and may repeat a code" {
  scenarios.run(main, autostart: false, () => {
    expect run_command("{both_years} --only D2,,D3").stderr.contains("separated by commas")
    expect run_command("homes --from 2015 --to 2024 --compare 2 --total --only D4,D4")
      == CommandResult { exit_code: 2, stderr: "oldfigures: STATISTICS_URL isn't set\n" }
  })
}

test "each of several lists is checked, but of any other option the last is used" {
  (arguments, complaint) = each(
    ("--only D1,,D2 --only D3", "separated by commas"),
    ("--only '' --only D3", "separated by commas"),
    ("--only D3 --only 'D1, D2' --only D4", "separated by commas"),
    ("--only D1 --only D2,D1 --scale=0 --scale=100", "STATISTICS_URL"),
  )
  scenarios.run(main, autostart: false, () => {
    run = run_command("homes --from 2015 --to 2024 {arguments}")
    expect run.exit_code == 2 and run.stdout == "" and run.stderr.contains(complaint)
  })
}

// ## Tables

const grouped_table = """
  area,name,districts,year,count,base,rate,status,footnote
  group A,East and West,A W,2015,7,1000,7.00,exact,"Combines 2 districts, to cover the same land every year."
  group A,East and West,A W,2016,,1000,,incomplete,"Combines 2 districts, to cover the same land every year. The homes figure was withheld for West (W). The published parts add up to 6."
  M,Moor,M,2015,30,4000,7.50,exact,
  M,Moor,M,2016,40,4000,10.00,exact,

  """

test "it prints or saves a table of comparable areas" {
  with_services(() => {
    stderr = "oldfigures: the table is for a map of the districts on 2016-01-01\n"
    expect run_command(both_years) == CommandResult { stdout: grouped_table, stderr }
    expect run_command("{both_years} --out old.csv") == CommandResult { stderr }
    expect read_file("old.csv") == grouped_table
  })
}

test "it estimates when it's asked to" {
  with_services(() => {
    expect run_command("{both_years} --estimate").stdout == """
      area,name,districts,year,count,base,rate,status,footnote
      A,East,A,2015,4,600,6.67,estimated,"The homes figure is estimated from Cedar (C), by published weights."
      A,East,A,2016,6,600,10.00,exact,
      M,Moor,M,2015,30,4000,7.50,exact,
      M,Moor,M,2016,40,4000,10.00,exact,
      W,West,W,2015,3,400,7.50,estimated,"The homes figure is estimated from Cedar (C), by published weights."
      W,West,W,2016,,400,,incomplete,The homes figure was withheld for West (W).

      """
  })
}

test "each of the map's districts can have its own rows" {
  with_services(() => {
    expect run_command("homes --from 2015 --to 2015 --by-district").stdout == """
      district,name,area,year,area_count,area_base,rate,status,footnote
      A,East,group A,2015,7,1000,7.00,exact,"Combines 2 districts, to cover the same land every year."
      W,West,group A,2015,7,1000,7.00,exact,"Combines 2 districts, to cover the same land every year."
      M,Moor,M,2015,30,4000,7.50,exact,

      """
  })
}

test "the map's date, the base and the scale can be chosen" {
  with_services(() => {
    run = run_command("homes --from 2015 --to 2015 --map-date 2015-06-01 --scale 100")
    expect run.stdout.lines()[1].starts_with("group A,Ash and Birch,A B,2015,30,4000,0.75,exact")
    expect run.stdout.lines()[2] == "C,Cedar,C,2015,7,1000,0.70,exact,"
    expect run_command("homes --from 2015 --to 2015 --per homes").stdout.lines()[1]
      == "A,Ash,A,2015,10,10,1000.00,exact,"
  })
}

// ## Keeping only some districts

test "only the chosen districts' rows are kept, in the usual order" {
  with_services(() => {
    lines = run_command("{both_years} --estimate").stdout.lines().map(line => Text(line))
    for codes in ["A,W", "W,A", "W,A,W"] {
      // A is East's code on the map, so it doesn't choose Moor, where the old A went.
      expect run_command("{both_years} --estimate --only {codes}").stdout
        == (lines[..3] + lines[5..]).join("\n") + "\n"
    }
  })
}

test "a district keeps its whole group's rows, or with --by-district just its own" {
  with_services(() => {
    expect run_command("{both_years} --only W").stdout.lines() == grouped_table.lines()[..3]
    run = run_command("{both_years} --only W --by-district --compare 1")
    expect run.stdout.lines() is [_, row] and row.starts_with("W,West,group A,7,1000,7.00,")
  })
}

// Three codes of the map, two that aren't on it, and two things that aren't codes.
const typed_codes: List<Text> = ["A", "M", "W", "B", "Z", "", "A M"]

type Typed = Int where 0 <= it <= 6
type TypedList = List<Typed> where 1 <= it.size <= 2
type TypedLists = List<TypedList> where 1 <= it.size <= 3

test "several lists mean what they would if joined by commas, errors included" (drawn: TypedLists) {
  lists = drawn.map(list => list.map(typed => typed_codes[typed]).join(","))
  command = "{both_years} --estimate --compare 1 --total"
  with_services(() => {
    expect run_command("{command} {lists.map(list => "--only '{list}'").join(" ")}")
      == run_command("{command} --only '{lists.join(",")}'")
  })
}

test "the first code that isn't on the map is named, and there's no table" {
  with_services(() => {
    for (arguments, complaint) in [
      ("M,Z,D", "Z on 2016-01-01"),
      ("m", "m on 2016-01-01"),
      ("B --compare 1 --total", "B on 2016-01-01"),
      ("B,M --map-date 2015-06-01", "M on 2015-06-01"),
    ] {
      stderr = "oldfigures: --only: no district has the code {complaint}\n"
      for out in ["", "--out old.csv"] {
        expect run_command("{both_years} --only {arguments} {out}")
          == CommandResult { exit_code: 2, stderr }
      }

      expect read_file("old.csv") == "old"
    }
  })
}

// ## The calls that are made

test "the years between the periods aren't fetched" {
  with_services(() => {
    since = checkpoint()
    expect run_command("population --from 2001 --to 2016 --compare 2").exit_code == 0
    expect since.outgoing_calls("GET /figures").size == 8
  })
}

test "each year that the dates skip has its last day's list fetched, once" {
  with_services(() => {
    since = checkpoint()
    expect run_command("{both_years} --map-date 2019-06-01").exit_code == 0
    calls = since.outgoing_calls("GET /districts")
    dates = ["2015-01-01", "2016-01-01", "2017-12-31", "2018-12-31", "2019-06-01"]
    expect calls.size == 5 and dates.all(date => calls.any(call => call.contains("on={date}")))
  })
}

test "four calls are made at once, and no more" {
  with_services(() => {
    set_peer_behavior("statistics", Behavior { delay: 10s })

    since = checkpoint()
    expect run_command("population --from 2011 --to 2016").exit_code == 0
    calls = since.outgoing_calls("GET /figures")
    expect calls.size == 12 and calls.count(call => call.at - calls[0].at < 10_000) == 4
  })
}

test "a call that fails is tried three times" {
  with_services(() => {
    set_peer_behavior("geography", Behavior { path: "/changes", response: :status(500) })
    since = checkpoint()
    expect refusal(3).contains("can't get the boundary changes")
    expect since.outgoing_calls("GET /changes").size == 3
  })
}

test "a call that stalls is given 30 seconds each time" {
  with_services(() => {
    set_peer_behavior("geography", Behavior { path: "/changes", response: :stall })
    since = checkpoint()
    expect refusal(3).contains("can't get the boundary changes")
    calls = since.outgoing_calls("GET /changes")
    expect calls.size == 3

    // There's also a short pause before each new try.
    for i in 1..calls.size { expect 30_000 <= calls[i].at - calls[i - 1].at < 33_000 }
  })
}

// ## When a service fails

test "a service that's down, stalled or sending rubbish gives no table" {
  with_services(() => {
    peer = each("statistics", "geography")
    set_peer_behavior(
      peer,
      each(
        Behavior { response: :down },
        Behavior { response: :stall },
        Behavior { response: :status(503) },
        Behavior { body: "<html>" },
        Behavior { body: "\{\}" },
      ),
    )
    expect refusal(3).contains("from the {peer} service")
  })
}

test "a redirect isn't followed, and its message says which address to check" {
  with_services(() => {
    (peer, status, setting) =
      each(("statistics", 301, "STATISTICS_URL"), ("geography", 308, "GEOGRAPHY_URL"))
    headers: List<(Text, Text)> = [("location", "/moved")]
    set_peer_behavior(peer, Behavior { response: :status(status), headers })
    since = checkpoint()
    expect refusal(3).ends_with(
      "from the {peer} service: it answered {status}, a redirect, which isn't followed. "
        + "Check {setting}"
    )
    expect since.outgoing_calls("GET /moved").is_empty()
  })
}

test "a year that isn't published is an error, and not a year of zeros" {
  with_services(() => {
    run = run_command("homes --from 2015 --to 2017")
    expect run.exit_code == 3 and run.stdout == ""
    expect run.stderr.starts_with(
      "oldfigures: can't get homes for 2017 from the statistics service"
    )
  })
}

// These services have lost one list, which a map of 2031 needs just because its dates skip 2030.
shared type LostList {}

LostList is Peers {
  fn respond(edit self, request: PeerRequest) -> FakeResponse {
    if request.query.get("on") == "2030-12-31" { return FakeResponse { status: 404 } }
    usual_response(request)
  }
}

test "a list that's only needed for its names has to be fetched too" with Peers = LostList {} {
  with_services(() => {
    run = run_command("{both_years} --map-date 2031-01-01")
    expect run.exit_code == 3 and run.stdout == ""
    expect run.stderr.contains("can't get the districts of 2030-12-31 from the geography service")
  })
}

test "a used date's failure is reported before a quicker one elsewhere" with Peers = LostList {} {
  with_services(() => {
    set_peer_behavior("geography", Behavior { path: "/districts?on=2015-01-01", response: :stall })
    run = run_command("{both_years} --map-date 2031-01-01")
    expect run.exit_code == 3 and run.stderr.contains("can't get the districts of 2015-01-01")
  })
}

test "a year with an empty list of figures is an error too" {
  with_services(() => {
    set_peer_behavior("statistics", Behavior { body: figures_page("2016-01-01", []) })
    expect refusal(3).ends_with("from the statistics service: it lists none")
  })
}

test "a reply that can't be right is explained" {
  with_services(() => {
    set_peer_behavior("geography", Behavior { path: "/districts", body: districts_page([]) })
    expect refusal(3).ends_with("from the geography service: it lists none")
  })
}

// ## When the services contradict each other

test "a register that has lost its changes is caught by the lists of districts" {
  with_services(() => {
    set_peer_behavior("geography", Behavior { path: "/changes", body: changes_page([]) })
    expect refusal(1)
      == "oldfigures: the register of boundary changes doesn't add up: "
        + "M is listed on 2016-01-01, but by the recorded changes it didn't exist then"
  })
}

test "each contradiction in the changes is explained" {
  with_services(() => {
    (moves, reason) = each(
      ("X M 1", "land leaves X on 2016-01-01, but no district had that code"),
      ("C A 1", "A gains land on 2016-01-01, but the register doesn't say where its own land went"),
      ("A M 0.5,A M 0.5", "the change from A to M on 2016-01-01 is listed twice"),
      ("C A 0.5,C W 0.25", "the weights for C on 2016-01-01 add up to 0.75, not 1"),
      ("A M 1,C A 0.6,C W 0.4", "B isn't listed on 2016-01-01, but no change has ended it"),
    )
    body = changes_page(moves.split(',').map(move => "2016-01-01 {move}"))
    set_peer_behavior("geography", Behavior { path: "/changes", body })
    expect refusal(1) == "oldfigures: the register of boundary changes doesn't add up: {reason}"
  })
}

test "a figure for a district that didn't exist on its date is refused" {
  with_services(() => {
    body = figures_page("2016-01-01", [published("B", 1)])
    set_peer_behavior("statistics", Behavior { body })
    expect refusal(1)
      == "oldfigures: homes for 2015 has a figure for B, but no district had that code on 2016-01-01"
  })
}

test "a contradiction is refused even if it's in a district that wasn't chosen" {
  with_services(() => {
    body = figures_page("2016-01-01", [published("B", 1)])
    set_peer_behavior("statistics", Behavior { body })
    run = run_command("{both_years} --only W")
    expect run.exit_code == 1 and run == run_command(both_years)
  })
}

// ## Saving the table

test "a table that can't be saved is reported" {
  with_services(() => {
    expect run_command("{both_years} --out nowhere/new.csv").exit_code == 4
  })
}

test "whatever fails, the file has the old table or the whole new one" {
  with_services(() => {
    run = simulate(() => run_command("{both_years} --out old.csv"))
    saved = read_file("old.csv")
    expect saved == grouped_table or (saved == "old" and run.exit_code != 0)

    expect run_command("{both_years} --out old.csv").exit_code == 0
    expect read_file("old.csv") == grouped_table
  })
}
