// What the tests of the whole command share: running it against fake services, and the JSON that
// those services send.
import json { Json }
import server/scenarios { CommandResult, peer_address, run_command }
import ./main

// ## Running the command

// Runs a scene on a machine that has both services' addresses, and a file old.csv that says "old".
// The services are the caller's `Peers`.
pub fn with_services(scene: fn()) {
  variables: [Str] = [
    "STATISTICS_URL={peer_address("statistics")}",
    "GEOGRAPHY_URL={peer_address("geography")}",
  ]
  files: [(Str, [u8])] = [("old.csv", "old")]
  scenarios.run(main.main, autostart: false, settings: variables, files: files, scene)
}

pub fn run_once(arguments: Str) -> CommandResult {
  var result = CommandResult {}
  with_services(() => { result = run_command(arguments) })
  result
}

// ## The services' replies

// `fields` is the JSON that follows the code, and needn't keep to the service's contract.
pub fn figure_with(code: Str, fields: [Str]) -> Text {
  "\{\"code\":{json.quote(code)}{fields.map(field => ",{field}").join("")}\}"
}

pub fn published(code: Str, count: Int) -> Text { figure_with(code, ["\"count\":{count}"]) }
pub fn withheld(code: Str) -> Text { figure_with(code, [`"withheld":true`]) }

pub fn figures_page(boundaries_on: Str, figures: [Text]) -> Text {
  "\{\"boundaries_on\":{json.quote(boundaries_on)},\"figures\":[{figures.join(",")}]\}"
}

data DistrictRow { code: Text, name: Text }
data DistrictPage is Json { districts: List<DistrictRow> }

// Each district is a code and a name.
pub fn districts_page(districts: [(Text, Text)]) -> Text {
  json.encode(DistrictPage {
    districts: districts.map(((code, name)) => DistrictRow { code, name }),
  })
}

data ChangeRow { date: Text, from: Text, to: Text, weight: F64? }
data ChangePage is Json { changes: List<ChangeRow>, next: Text? }

// A change is written as "2016-04-01 A B", or with a weight as "2016-04-01 A B 0.25".
pub fn changes_page(changes: [Text], next: Text? = none) -> Text {
  rows = changes.map(change => {
    words = change.words().list()
    weight = words.get(3).map(word => word.to_float() else panic("that's a weight"))
    ChangeRow { date: words[0], from: words[1], to: words[2], weight }
  })

  json.encode(ChangePage { changes: rows, next })
}
