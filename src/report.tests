test short_list {
  ["A"]                     => "A"
  ["A", "B"]                => "A and B"
  ["A", "B", "C", "D"]      => "A, B, C and D"
  ["A", "B", "C", "D", "E"] => "A, B, C and 2 others"
}
