import ./helpers { history, new_year }

// Such as "A+B C", for two areas.
fn areas_in(register: Register, map_year: Int) -> Text {
  lay_out(register, new_year(map_year)).areas
    .map(area => area.districts.map(id => register.districts[id].code).join("+"))
    .join(" ")
}

test "a merger is one district on a later map, and a split is a group" {
  register = history("A B C D", ["2016 A M", "2016 B M", "2017 C X", "2017 C Y"])
  expect areas_in(register, 2020) == "D M X+Y"
  expect areas_in(register, 2015) == "A+B C D"
  expect areas_in(register, 2016) == "C D M"
}

test "a chain of small transfers ties districts that never met" {
  register =
    history("A B C D", ["2016 A A", "2016 A B", "2016 B B", "2018 B B", "2018 B C", "2018 C C"])
  expect areas_in(register, 2020) == "A+B+C D"
}

test "a reused code doesn't tie two pieces of land" {
  register = history("A B", ["2016 A C", "2018 B A"])
  expect areas_in(register, 2020) == "A C"
  expect lay_out(register, new_year(2020)).area_of == [1, 0, 1, 0]
}
