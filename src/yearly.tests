import ./helpers { history, new_year, plain_style, sample_register, year_of }

// The table's rows below its header, with bars between the cells.
fn rows_of(years: [Year], style: Style = plain_style()) -> List<Text> {
  csv.rows(csv_table(sample_register(), years, style), ',')[1..].map(row => row.join("|"))
}

test "each area has a row for each year, and a rate isn't an average of rates" {
  years = [
    year_of(2015, "A=1 B=9 C=8", "A=100 B=300 C=400"),
    year_of(2016, "M=4 E=1 W=0", "M=400 E=200 W=100"),
  ]
  note = "Combines 2 districts, to cover the same land every year."
  expect rows_of(years) == [
    "group E|East and West|E W|2015|8|400|20.00|exact|{note}",
    "group E|East and West|E W|2016|1|300|3.33|exact|{note}",
    "M|Moor|M|2015|10|400|25.00|exact|",
    "M|Moor|M|2016|4|400|10.00|exact|",
  ]
}

test "a total that needs a withheld figure is blank, and says why" {
  expect rows_of([year_of(2015, "A=x B=9 C=8", "A=100 B=300 C=400")])[1]
    == "M|Moor|M|2015||400||incomplete|The homes figure was withheld for Ash (A). "
      + "The published parts add up to 9."
}

test "with no published part, not even the footnote has a zero" {
  expect rows_of([year_of(2015, "A=1 B=9 C=8", "B=x C=400")])[1]
    == "M|Moor|M|2015|10|||incomplete|The people figure was withheld for Birch (B). "
      + "The people figure was not published for Ash (A)."
}

test "a base of zero has no rate" {
  expect rows_of([year_of(2015, "A=1 B=0 C=8", "A=0 B=0 C=400")])[1]
    == "M|Moor|M|2015|1|0||exact|No rate, as the people figure is 0."
}

test "an estimate is marked, and its rate comes from the whole counts beside it" {
  years = [year_of(2015, "A=1 B=9 C=7", "A=100 B=300 C=400")]
  note = "The homes figure is estimated from Cedar (C), by published weights. "
    + "The people figure is estimated from Cedar (C), by published weights."
  expect rows_of(years, Style { ..plain_style(), method: :estimate }) == [
    "E|East|E|2015|5|300|16.67|estimated|{note}",
    "M|Moor|M|2015|10|400|25.00|exact|",
    "W|West|W|2015|2|100|20.00|estimated|{note}",
  ]
}

test "a withheld figure isn't shared out" {
  years = [year_of(2015, "A=1 B=9 C=x", "A=100 B=300 C=400")]
  expect rows_of(years, Style { ..plain_style(), method: :estimate })[2]
    == "W|West|W|2015||100||incomplete|The homes figure was withheld for Cedar (C). "
      + "The people figure is estimated from Cedar (C), by published weights."
}

test "a spreadsheet won't run a name" {
  var register = history("A", [])
  register.take_names(new_year(2015), Map.of_pairs([("A", "=1+1, \"Ash\"")]))
  text = csv_table(register, [year_of(2015, "A=1", "A=1")], plain_style())
  expect csv.rows(text, ',')[1][1] == "'=1+1, \"Ash\""
}
