import ./helpers { history, new_year }

fn codes_in(register: Register, year: Int) -> Text {
  register.codes_on(new_year(year)).keys().sorted().join(" ")
}

test "a change takes effect on its date" {
  register = history("A B C", ["2017 A D", "2017 B D"])
  eve = new_year(2017).plus_days(-1) else panic("that's a date")
  expect register.codes_on(eve).keys() == ["A", "B", "C"]
  expect codes_in(register, 2017) == "C D"
}

test "a reused code is another district" {
  register = history("A B", ["2018 B A", "2016 A C"])
  expect codes_in(register, 2016) == "B C"
  expect register.districts[register.codes_on(new_year(2015))["B"]].links.map(link => link.to)
    == [register.codes_on(new_year(2018))["A"]]
  expect register.codes_on(new_year(2015))["A"] != register.codes_on(new_year(2018))["A"]
}

test "two districts can swap their codes on one day" {
  register = history("A B", ["2016 A B", "2016 B A"])
  after = register.codes_on(new_year(2016))
  expect register.districts[0].links[0].to == after["B"]
  expect register.districts[1].links[0].to == after["A"]
}

test "a register that contradicts itself is refused" {
  expect history("A", ["2016 X B"]) fails Contradiction.unknown_source("X", _)
  expect history("A", ["2016 A B", "2017 A C"]) fails Contradiction.unknown_source("A", _)
  expect history("A", ["2016 A B", "2016 B C"]) fails Contradiction.unknown_source("B", _)
  expect history("A B", ["2016 A B"]) fails Contradiction.code_in_use("B", _)
  expect history("A", ["2016 A B", "2016 A B"]) fails Contradiction.repeated_transfer("A", "B", _)
}

test "weights may be rounded or unpublished, but can't lose a piece" {
  expect codes_in(history("A", ["2016 A B 0.5", "2016 A C 0.49"]), 2016) == "B C"
  expect codes_in(history("A", ["2016 A B 0.5", "2016 A C 0.51"]), 2016) == "B C"
  expect codes_in(history("A", ["2016 A B 0.4", "2016 A C"]), 2016) == "B C"
  expect history("A", ["2016 A B 0.49", "2016 A C 0.489"]) fails Contradiction.bad_weights(_, _, _)
  expect history("A", ["2016 A B 0.51", "2016 A C 0.511"]) fails Contradiction.bad_weights(_, _, _)
  expect history("A", ["2016 A B 0.4"]) fails Contradiction.bad_weights("A", _, _)
}

// The weights are in billionths.
fn accepts_split(weights: [Int]) -> Bool {
  lines = List.filled_by(weights.size, i => "2016 A P{i} {Fraction.units(weights[i])}")
  _ = history("A", lines.map(line => line[..])) catch :bad_weights(_, _, _) { return false }
  true
}

type Places = Int where 1 <= it <= 9
type Digits = Int where 0 <= it < 100_000_000  // the billionths of a weight that's under 0.1
type Nudge = Int where -2 <= it <= 2

fn cut_to(places: Places, billionths: Int) -> Int { billionths - billionths % 10.pow(9 - places) }

// Goes by the digits that a weight is written with.
fn half_of_last_digit(billionths: Int) -> Int {
  digits = Fraction.units(billionths).text().without_trailing_zeros().cut('.').1 else ""
  5 * 10.pow(8 - digits.size.clamp(2, 6))
}

test "a split is accepted just when rounding explains its total" (
  first: (Places, Digits),
  more: List<(Places, Digits)>,
  places: Places,
  nudge: Nudge,
) {
  var weights =
    ([first] + more.first_items(7)).map(((its_places, digits)) => cut_to(its_places, digits))

  // The last weight takes the total close to one end of what's allowed.
  miss = weights.sum(half_of_last_digit) + half_of_last_digit(10.pow(9 - places))
  last = cut_to(places, 1_000_000_000 + each(-miss, miss) - weights.sum())
  weights.push((last + nudge * 10.pow(9 - places)).clamp(0, 1_000_000_000))

  is_explained = (weights.sum() - 1_000_000_000).abs() <= weights.sum(half_of_last_digit)
  expect accepts_split(weights) == is_explained
}

test "equal pieces are accepted however they're rounded, unless it's to 0" {
  pieces = each(2, 3, 7, 8, 40, 66, 200, 201)
  places = Places(each(2..10))
  weight = cut_to(places, 1_000_000_000 / pieces + 10.pow(9 - places) / 2)
  expect accepts_split(List.filled(pieces, weight)) == (weight > 0)
}

test "a district's only change has to take all of its land" {
  // The register has lost "2016 A B 0.02" and "2016 B B", and the codes in use don't show it.
  expect history("A B", ["2016 A A 0.98"]) fails Contradiction.bad_weights("A", _, _)
  expect codes_in(history("A B", ["2016 A A 1"]), 2016) == "A B"
}

test "the official list names the districts, and has to agree with the changes" {
  var register = history("A", ["2016 A B"])
  register.take_names(new_year(2016), Map.of_pairs([("B", "Birch")]))
  expect register.districts.map(district => district.name) == ["", "Birch"]
  expect register.take_names(
    new_year(2016),
    Map.of_pairs([("A", "Ash"), ("B", "Birch")]),
  ) fails Contradiction.unexplained_district("A", _)
  expect register.take_names(new_year(2016), Map()) fails Contradiction.vanished_district("B", _)
}
