// Short ways to write dates and boundary changes in tests.
import time { Date }
import ./register { Code, Fraction, Register, Transfer, Weight }

pub fn new_year(year: Int) -> Date { Date.of(year, 1, 1) else panic("that's a year") }

// Reads "2016 A B" or "2016 A B 0.25", which moves land from A to B on 1 January 2016.
pub fn transfer(line: Str) -> Transfer {
  words = line.words().list()
  Transfer {
    date: new_year(words[0].to_int() else panic("that's a year")),
    from: words[1],
    to: words[2],
    weight: words.get(3).map(word => Weight(Fraction.read(word) else panic("that's a weight"))),
  }
}

// The register that starts with these codes on 1 January 2015.
pub fn history(codes: Str, lines: [Str]) -> Register {
  var first = Set<Code>()
  for code in codes.words() { first.add(code) }
  register.replay(new_year(2015), first, lines.map(line => transfer(line)))
}
