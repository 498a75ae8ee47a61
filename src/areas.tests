import ./helpers { history, new_year }

// Such as "A+B C", for two areas.
fn areas_in(register: Register, map_year: Int, method: Method = :group) -> Text {
  lay_out(register, new_year(map_year), method).areas
    .map(area => area.districts.map(id => register.districts[id].code).join("+"))
    .join(" ")
}

test "a merger is one district on a later map, and a split is a group" {
  register = history("A B C D", ["2016 A M", "2016 B M", "2017 C X", "2017 C Y"])
  expect areas_in(register, 2020) == "D M X+Y"
  expect areas_in(register, 2015) == "A+B C D"
  expect areas_in(register, 2016) == "C D M"
}

test "a chain of small transfers ties districts that never met" {
  register =
    history("A B C D", ["2016 A A", "2016 A B", "2016 B B", "2018 B B", "2018 B C", "2018 C C"])
  expect areas_in(register, 2020) == "A+B+C D"
}

test "a reused code doesn't tie two pieces of land" {
  register = history("A B", ["2016 A C", "2018 B A"])
  expect areas_in(register, 2020) == "A C"
  expect lay_out(register, new_year(2020), :group).shares.map(shares => shares[0].area)
    == [1, 0, 1, 0]
}

// Shares out a count from the first district of 2015, on a map of 2020. Gives each area's piece.
fn pieces_of(count: Int, register: Register) -> List<(Size, Int)> {
  shares = lay_out(register, new_year(2020), :estimate).shares[0]
  pieces = share_out(count, shares)
  List.filled_by(shares.size, i => (shares[i].area, pieces[i]))
}

test "weights are only used when estimates are asked for" {
  register = history("A", ["2016 A X 0.75", "2016 A Y 0.25"])
  expect areas_in(register, 2020, :group) == "X+Y"
  expect areas_in(register, 2020, :estimate) == "X Y"
  expect pieces_of(10, register) == [(0, 8), (1, 2)]
}

test "rounded weights still share out everything, and a tie goes to the first area" {
  register = history("A", ["2016 A Z 0.33", "2016 A Y 0.33", "2016 A X 0.33"])
  expect pieces_of(300, register) == [(0, 100), (1, 100), (2, 100)]
  expect pieces_of(100, register) == [(0, 34), (1, 33), (2, 33)]
  expect pieces_of(Int.max_value(), register).sum(piece => piece.1) == Int.max_value()
}

test "a count is rounded once, and not at each change" {
  // Rounding at each change would send the one home to B, and then on to X.
  register = history("A", ["2016 A B 0.6", "2016 A C 0.4", "2017 B X 0.5", "2017 B Y 0.5"])
  expect pieces_of(1, register) == [(0, 1), (1, 0), (2, 0)]
  expect pieces_of(10, register) == [(0, 4), (1, 3), (2, 3)]
}

test "a split that's undone needs no estimate" {
  register = history("A", ["2016 A B 0.5", "2016 A C 0.5", "2017 B D", "2017 C D"])
  expect pieces_of(7, register) == [(0, 7)]
}

test "a split that lacks a weight stays a group, through its later splits too" {
  register = history("A B", [
    "2016 A C 0.5", "2016 A D", "2017 D E 0.5", "2017 D F 0.5", "2016 B X 0.5", "2016 B Y 0.5",
  ])
  expect areas_in(register, 2020, :estimate) == "C+E+F X Y"
}

test "a split that lacks a weight needs no group once its pieces have rejoined" {
  register =
    history("A", ["2016 A B", "2016 A C", "2017 B M", "2017 C M", "2018 M X 0.5", "2018 M Y 0.5"])
  expect areas_in(register, 2020, :estimate) == "X Y"
}

test "a count whose pieces have rejoined is rounded as their district's own would be" {
  register = history("A", [
    "2016 A B 0.33", "2016 A C 0.33", "2016 A D 0.33", "2017 B M", "2017 C M", "2017 D M",
    "2018 M X 0.1", "2018 M Y 0.9",
  ])
  expect pieces_of(5, register) == pieces_of(5, history("M", ["2018 M X 0.1", "2018 M Y 0.9"]))
}

test "changes after the map's date are never estimated" {
  register = history("A B", ["2016 A X 0.5", "2016 A Y 0.5", "2018 Y M 1", "2018 B M 1"])
  expect areas_in(register, 2017, :estimate) == "B+Y X"
}

// ## Long histories, against a model that follows the land a year at a time

// A year's change. A position counts back from the newest district, so that pieces often meet
// again.
type Position = Int where 0 <= it <= 2

type Step =
  | split(Position, has_weights: Bool)
  | give(Position, Position, has_weights: Bool)
  | merge(Position, Position)

type Steps = List<Step> where it.size <= 10

data Change { year: Int, from: Text, to: List<Text>, has_weights: Bool = false }

// It starts with A and B, and never uses a code twice.
fn changes_of(steps: Steps) -> List<Change> {
  var living: List<Text> = ["A", "B"], changes = List<Change>()
  for i, step in steps {
    year = 2016 + i
    (left, right) = ("L{year}", "R{year}")
    match step {
      :merge(first, second) => {
        changes.push(Change { year, from: living.remove(first % living.size), to: [right] })
        if not living.is_empty() {
          changes.push(Change { year, from: living.remove(second % living.size), to: [right] })
        }
      }
      :split(giver, has_weights) | :give(giver, _, has_weights) => {
        from = living.remove(giver % living.size)
        changes.push(Change { year, from, to: [left, right], has_weights })
        if step is :give(_, taker, _) and not living.is_empty() {
          changes.push(Change { year, from: living.remove(taker % living.size), to: [right] })
        }

        living.insert(0, left)
      }
    }

    living.insert(0, right)
  }

  changes
}

fn register_of(changes: [Change]) -> Register {
  var lines = List<Text>()
  for change in changes {
    for i, to in change.to {
      weight = if change.has_weights { ["0.33", "0.66"][i] } else { "" }
      lines.push("{change.year} {change.from} {to} {weight}")
    }
  }

  history("A B", lines.map(line => line[..]))
}

// The districts that have some of a district's land in a later year.
fn holders(changes: [Change], code: Str, year: Int) -> Set<Text> {
  var codes = Set.of([Text(code)])
  for change in changes {
    if change.year <= year and codes.has(change.from) {
      codes.retain(held => held != change.from)
      codes.extend(change.to)
    }
  }

  codes
}

// Each change that can't be estimated ties together all the land that it ever leads to.
fn model_areas(changes: [Change], map_year: Int) -> Text {
  on_the_map =
    holders(changes, "A", map_year).union(holders(changes, "B", map_year)).keys().sorted()
  var tying = copy on_the_map
  for change in changes {
    var can_estimate = change.has_weights and change.year <= map_year
    for year in change.year..=map_year {
      if holders(changes, change.from, year).size == 1 { can_estimate = true }
    }

    if not can_estimate { tying.push(change.from) }
  }

  ties = tying.map(code => holders(changes, code, 9999))
  var found = List<Text>()
  for code in on_the_map {
    var land = holders(changes, code, 9999)
    for _ in ties {
      for tie in ties {
        if land.has_any(tie) { land.add_all(tie) }
      }
    }

    found.push_unique(
      on_the_map.filter(other => land.has_any(holders(changes, other, 9999))).join("+")
    )
  }

  found.join(" ")
}

test "with estimates, only land that no weights can divide is grouped" (steps: Steps) {
  changes = changes_of(steps)
  register = register_of(changes)
  for map_year in 2015..=2015 + steps.size {
    expect areas_in(register, map_year, :estimate) == model_areas(changes, map_year)
  }
}
