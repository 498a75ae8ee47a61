#!/usr/bin/env python3
# Has the built program compare two periods in the demo's county.
import sys

sys.dont_write_bytecode = True
from demo_county import all_releases, numbers, table


def compared(options, releases=all_releases):
    return table(f"--to 2024 --total {options}", releases)


rows = compared("--compare 2 --estimate")
assert numbers(rows) == [
    ("D1", "394,88474,4.45,495,96400,5.13,0.68,15.30,0.68,0.68,up,estimated"),
    ("D4", "493,115020,4.29,563,123200,4.57,0.28,6.62,0.28,0.28,up,exact"),
    ("D5", "242,54226,4.46,,58650,,,,-2.45,,unknown,incomplete"),
    ("all districts", "1129,257720,4.38,,278250,,,,-0.15,,unknown,incomplete"),
]
withheld = "2023: The homes figure was withheld for West Vale (D5)."
assert rows[2][15] == (
    "2015, 2016: The homes figure is estimated from Cedar Vale (D3), by published weights. "
    "2015, 2016: The population figure is estimated from Cedar Vale (D3), by published weights. " + withheld
)
assert rows[3][15] == withheld

ends = {key: release for key, release in all_releases.items() if not 2017 <= key[1] <= 2022}
assert compared("--compare 2 --estimate", ends) == rows

rows = compared("--compare 3 --withheld-max 40")
group = "998,215200,4.64,,231450,,,,-0.22,-0.05,down,incomplete"
others = [
    ("D4", ",173170,,859,184000,4.67,,,0.14,0.37,up,incomplete"),
    ("all districts", ",388370,,,415450,,,,-0.06,0.14,unknown,incomplete"),
]
assert numbers(rows) == [("group D1", group), *others]
assert all(row[15].endswith("at most 40.") for row in rows)
assert numbers(compared("--compare 3 --withheld-max 40 --by-district")) == [("D1", group), ("D5", group), *others]
assert [row[11:14] for row in compared("--compare 3")] == [
    ["-0.22", "", "unknown"],
    ["", "0.37", "unknown"],
    ["", "", "unknown"],
]
