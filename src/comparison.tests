import ./helpers { history, new_year, plain_style, sample_register, year_of }

// The table's rows below its header.
fn rows_of(
  years: [Year],
  withheld_max: WithheldMax? = none,
  style: Style = plain_style(),
) -> List<List<Text>> {
  copy csv.rows(csv_table(sample_register(), years, style, withheld_max), ',')[1..]
}

// Moor's footnote, given its own homes and people for each year from 2016.
fn moor_footnote(figures: [(Str, Str)], withheld_max: WithheldMax? = none) -> Text {
  years = List.filled_by(
    figures.size,
    y => year_of(2016 + y, "E=1 W=1 {figures[y].0}", "E=9 W=9 {figures[y].1}"),
  )
  rows_of(years, withheld_max)[1][15]
}

test "a period's rate comes from its sums, and a negative is a plain number" {
  years = [
    year_of(2015, "A=1 B=9 C=8", "A=100 B=300 C=400"),
    year_of(2016, "M=5 E=1 W=0", "M=100 E=100 W=100"),
    year_of(2017, "M=9 E=5 W=5", "M=1000 E=100 W=100"),
    year_of(2018, "M=50 E=5 W=5", "M=1000 E=100 W=100"),
  ]
  expect csv_table(sample_register(), years, plain_style(), none) == """
    area,name,districts,count_before,base_before,rate_before,count_after,base_after,rate_after,change,percent,change_low,change_high,direction,status,footnote
    group E,East and West,E W,9,600,15.00,20,400,50.00,35.00,233.33,35.00,35.00,up,exact,"Combines 2 districts, to cover the same land every year."
    M,Moor,M,15,500,30.00,59,2000,29.50,-0.50,-1.67,-0.50,-0.50,down,exact,

    """
}

test "each district can have a row, with its area's cells" {
  years = [
    year_of(2015, "A=1 B=9 C=8", "A=100 B=300 C=400"),
    year_of(2016, "M=5 E=1 W=0", "M=100 E=100 W=100"),
  ]
  expect csv_table(
    sample_register(),
    years,
    Style { ..plain_style(), by_district: true, scale: 100 },
    none,
  ) == """
    district,name,area,area_count_before,area_base_before,rate_before,area_count_after,area_base_after,rate_after,change,percent,change_low,change_high,direction,status,footnote
    E,East,group E,8,400,2.00,1,200,0.50,-1.50,-75.00,-1.50,-1.50,down,exact,"Combines 2 districts, to cover the same land every year."
    W,West,group E,8,400,2.00,1,200,0.50,-1.50,-75.00,-1.50,-1.50,down,exact,"Combines 2 districts, to cover the same land every year."
    M,Moor,M,10,400,2.50,5,100,5.00,2.50,100.00,2.50,2.50,up,exact,

    """
}

test "a row is incomplete if any year is, or else estimated if any is" {
  years = [
    year_of(2015, "A=1 B=9 C=8", "A=100 B=300 C=400"),
    year_of(2016, "M=5 E=1 W=x", "M=100 E=100 W=100"),
  ]
  expect rows_of(years, style: Style { ..plain_style(), method: :estimate }).map(row => row[14])
    == ["estimated", "exact", "incomplete"]
}

test "each yearly sentence is given once, earliest first, after its years" {
  expect moor_footnote([("M=1", "M=x"), ("M=x", "M=9"), ("", "M=9"), ("M=x", "M=x")])
    == "2016, 2019: The people figure was withheld for Moor (M). "
      + "2017, 2019: The homes figure was withheld for Moor (M). "
      + "2018: The homes figure was not published for Moor (M)."
}

test "a group's sentence comes first, and no published parts are added up" {
  years = [year_of(2016, "M=5 E=1 W=x", "M=9 E=9 W=9"), year_of(2017, "M=5 E=2 W=x", "M=9 E=9 W=9")]
  expect rows_of(years)[0][15]
    == "Combines 2 districts, to cover the same land every year. "
      + "2016, 2017: The homes figure was withheld for West (W)."
}

test "a series that's its own base doesn't repeat a year, and gets no bounds from the limit" {
  years = [year_of(2016, "M=x E=1 W=1", ""), year_of(2017, "M=5 E=1 W=1", "")]
  row = rows_of(years.map(year => Year { ..year, bases: year.counts }), 4)[1]
  expect row[3..].join("|")
    == "|||5|5|1000.00|||||unknown|incomplete|2016: The homes figure was withheld for Moor (M)."
}

test "the footnote says if a 0 leaves no rate or no percent" {
  expect moor_footnote([("M=0", "M=0"), ("M=1", "M=9")])
    == "No rate before, as the people figure is 0."
  expect moor_footnote([("M=1", "M=9"), ("M=1", "M=0")])
    == "No rate after, as the people figure is 0."
  expect moor_footnote([("M=0", "M=9"), ("M=1", "M=9")]) == "No percent, as the rate before is 0."

  // Neither a single year's 0 nor a rate that rounds to 0.00 costs anything.
  expect moor_footnote([("M=0", "M=0"), ("M=1", "M=900000"), ("M=0", "M=9"), ("M=0", "M=0")]) == ""
}

test "the footnote gives the limit just if the low or the high rests on it" {
  (homes_before, homes_after, people_after, is_given) = each(
    ("M=x", "M=1", "M=9", true),
    ("M=1", "M=x", "M=9", true),
    ("M=x", "", "M=9", true),
    ("M=1", "M=1", "M=9", false),
    ("M=1", "", "M=9", false),
    ("M=x", "M=x", "M=x", false),
    ("M=x", "M=x", "M=0", false),
  )
  expect moor_footnote([(homes_before, "M=9"), (homes_after, people_after)], 40)
      .ends_with("The range of the change takes each withheld homes figure to be at most 40.")
    == is_given

  // A missing count in the same period leaves no bound for the limit to set.
  expect not moor_footnote([("M=x", "M=9"), ("", "M=9"), ("M=1", "M=9"), ("M=1", "M=9")], 40)
    .contains("40")
}

test "the country's row is never estimated, and is the same in every kind of table" {
  years = [
    year_of(2015, "A=1 B=9 C=8", "A=100 B=300 C=400"),
    year_of(2016, "M=5 E=1 W=0", "M=100 E=100 W=100"),
  ]
  style = Style { ..plain_style(), method: each(:group, :estimate), by_district: each(false, true) }
  expect csv_table(sample_register(), years, style, none, has_total: true)
    == csv_table(sample_register(), years, style, none)
      + "all districts,All districts,,18,800,22.50,6,300,20.00,-2.50,-11.11,-2.50,-2.50,down,exact,\n"
}

test "a spreadsheet won't run a name, in a heading or a footnote" {
  var register = history("-A", [])
  register.take_names(new_year(2015), Map.of_pairs([("-A", "=1+1;=2, \"Ash\"\n")]))
  years = [year_of(2015, "-A=1", "-A=1"), year_of(2016, "-A=x", "-A=1")]
  [_, row] =
    csv.rows(csv_table(register, years, plain_style(), none), ',') else panic("there's one area")
  expect row[..3] == ["'-A", "'=1+1;'=2, \"Ash\"\n", "'-A"]
  expect row[11] == "-1000.00" and row[15].contains(";'=2")
}

test "hundredths are written with two places, and 0 has no sign" {
  expect [-12345, -100, -5, 0, 7, 50, 100].map(n => hundredths_cell(Integer.from_int(n)))
    == ["-123.45", "-1.00", "-0.05", "0.00", "0.07", "0.50", "1.00"]
}
