#!/usr/bin/env python3
# Has the built program keep only some districts of the demo's county.
import pathlib
import sys

sys.dont_write_bytecode = True
from demo_county import lines, numbers, run, table

heading, *yearly = lines("--to 2024")
moorside = [line for line in yearly if line.startswith("D4,")]
assert len(moorside) == 10
assert lines("--to 2024 --only D4") == lines("--to 2024 --only D4,D4") == [heading, *moorside]

for flag in ["", "--by-district"]:
    rows = table(f"--to 2016 --compare 1 --total --only D3,D2 {flag}")
    assert numbers(rows) == [
        ("D2", "31,9100,3.41,28,9120,3.07,-0.34,-9.88,-0.34,-0.34,down,exact"),
        ("D3", "305,71000,4.30,331,71700,4.62,0.32,7.47,0.32,0.32,up,exact"),
        ("chosen districts", "336,80100,4.19,359,80820,4.44,0.25,5.89,0.25,0.25,up,exact"),
        ("all districts", "546,128300,4.26,583,129420,4.50,0.25,5.85,0.25,0.25,up,exact"),
    ]
    assert all(row[15] == "" for row in rows)

rows = table("--to 2024 --compare 3 --estimate --withheld-max 40 --total --only D5,D1")
assert numbers(rows) == [
    ("D1", "618,133424,4.63,763,143800,5.31,0.67,14.55,0.67,0.67,up,estimated"),
    ("D5", "380,81776,4.65,,87650,,,,-1.69,-1.22,down,incomplete"),
    ("chosen districts", "998,215200,4.64,,231450,,,,-0.22,-0.05,down,incomplete"),
    ("all districts", ",388370,,,415450,,,,-0.06,0.14,unknown,incomplete"),
]
assert rows[2][15] == (
    "2023: The homes figure was withheld for West Vale (D5). "
    "The range of the change takes each withheld homes figure to be at most 40."
)

saved = pathlib.Path("local.csv")
saved.write_text("old")
refused = run(f"--to 2024 --only D4,D9 --out {saved}")
assert (refused.returncode, refused.stdout, saved.read_text()) == (2, "", "old")
assert refused.stderr == "oldfigures: --only: no district has the code D9 on 2024-12-31\n"
