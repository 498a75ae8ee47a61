// Short ways to write dates, boundary changes and figures in tests.
import time { Date }
import ./figures { Figure, Release }
import ./register { Code, Fraction, Register, Transfer, Weight }
import ./report { Style, Year }

pub fn new_year(year: Int) -> Date { Date.of(year, 1, 1) else panic("that's a year") }

// Reads "2016 A B" or "2016 A B 0.25", which moves land from A to B on 1 January 2016.
pub fn transfer(line: Str) -> Transfer {
  words = line.words().list()
  Transfer {
    date: new_year(words[0].to_int() else panic("that's a year")),
    from: words[1],
    to: words[2],
    weight: words.get(3).map(word => Weight(Fraction.read(word) else panic("that's a weight"))),
  }
}

// The register that starts with these codes on 1 January 2015.
pub fn history(codes: Str, lines: [Str]) -> Register {
  var first = Set<Code>()
  for code in codes.words() { first.add(code) }
  register.replay(new_year(2015), first, lines.map(line => transfer(line)))
}

// Ash and Birch merge into Moor, and Cedar splits into East and West.
pub fn sample_register() -> Register {
  var register = history("A B C", ["2016 A M", "2016 B M", "2016 C E 0.75", "2016 C W 0.25"])
  register.take_names(new_year(2015), Map.of_pairs([("A", "Ash"), ("B", "Birch"), ("C", "Cedar")]))
  register.take_names(new_year(2016), Map.of_pairs([("M", "Moor"), ("E", "East"), ("W", "West")]))
  register
}

// Reads figures such as "A=1 B=x", where x is withheld.
fn release(series: Str, year: Int, listing: Str) -> Release {
  var figures = Map<Code, Figure>()
  for entry in listing.words() {
    (code, count) = entry.cut('=')
    figures[code] = if count?.to_int() is some(n) { :published(n) } else { :withheld }
  }

  Release { series, year, boundaries_on: new_year(year), figures }
}

pub fn year_of(year: Int, homes: Str, people: Str) -> Year {
  Year { counts: release("homes", year, homes), bases: release("people", year, people) }
}

pub fn plain_style() -> Style {
  Style { map_date: new_year(2016), method: :group, scale: 1000 }
}
