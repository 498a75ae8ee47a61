#!/usr/bin/env python3
# Runs the built program on ten years of 36,000 districts, about as many as France has communes.
# Each year 1,200 districts merge, split or trade land, and freed codes are reused. In the last year
# a chain of 5,000 neighbors each pass land to the next, which makes one huge group. Before that,
# every district splits without weights and merges again, and in another year every one is renamed.
import collections
import csv
import os
import pathlib
import random
import subprocess
import sys
import time

sys.dont_write_bytecode = True
sys.path.insert(0, str(pathlib.Path(__file__).resolve().parent.parent / "demo"))
import services

rng = random.Random(1)
years = range(2015, 2025)
codes = [f"{n:05}" for n in range(36_000)]
free = [f"{n:05}" for n in range(36_000, 40_000)]
districts, changes, releases = {}, [], {}


def change_boundaries(date):
    rng.shuffle(codes)
    for _ in range(200):
        a, b, split, giver, taker, recoded = (codes.pop() for _ in range(6))
        free.extend([a, b, split, recoded])
        left, merged, right, new_code = (free.pop(rng.randrange(len(free))) for _ in range(4))
        moves = [(a, merged, None), (b, merged, None), (split, left, 1 / 3), (split, right, 2 / 3)]
        moves += [(giver, giver, 0.9), (giver, taker, 0.1), (taker, taker, 1), (recoded, new_code, 1)]
        changes.extend((date, *move) for move in moves)
        codes[:0] = [left, merged, right, new_code, giver, taker]


for year in years:
    date = f"{year}-01-01"
    if year == years[-1]:
        for code in codes:
            for half in [f"{code}a", f"{code}b"]:
                changes += [("2023-06-01", code, half, None), ("2023-09-01", half, code, None)]
        chain = codes[-5000:]
        for giver, taker in zip(chain, chain[1:] + chain[:1]):
            changes += [(date, giver, giver, 0.97), (date, giver, taker, 0.03)]
    elif year != years[0]:
        change_boundaries(date)
    districts[date] = {code: f"{'Commune' if year < 2020 else 'Town'} {code}" for code in codes}
    releases["homes", year] = (date, {code: rng.randrange(500) for code in codes})
    releases["population", year] = (date, {code: rng.randrange(50_000) for code in codes})

for code in rng.sample(sorted(releases["homes", 2017][1]), 1000):
    releases["homes", 2017][1][code] = None

changed = {source for date, source, _, _ in changes if date == "2020-01-01"}
warnings = [
    f"oldfigures: check {code}: it is Commune {code} on 2019-01-01 and Town {code} on 2020-01-01, "
    "with no change recorded"
    for code in sorted(districts["2019-01-01"].keys() - changed)
]


def table(*options, warnings=warnings):
    started = time.monotonic()
    command = [os.environ["PROGRAM"], "homes", "--from=2015", "--to=2024", "--out=table.csv", *options]
    run = services.run(
        command, districts, changes, releases, page_size=5000, stderr=subprocess.PIPE, text=True, timeout=300
    )
    assert run.returncode == 0, run.stderr
    assert run.stderr.splitlines()[:-1] == warnings
    with open("table.csv", newline="") as file:
        rows = list(csv.DictReader(file))
    print(f"{str(options):.100}: {len(rows)} rows in {time.monotonic() - started:.1f}s")
    return rows


for options, statuses in [((), set()), (("--estimate",), {"estimated"})]:
    rows = table(*options)
    assert {row["status"] for row in rows} == {"exact", "incomplete"} | statuses
    if "--estimate" in options:
        assert len(rows) == len(codes) * len(years)
    by_year = collections.defaultdict(list)
    for row in rows:
        by_year[int(row["year"])].append(row)

    for year in years:
        mapped = [code for row in by_year[year] for code in row["districts"].split()]
        assert sorted(mapped) == sorted(codes), year
        people = sum(int(row["base"]) for row in by_year[year])
        assert people == sum(releases["population", year][1].values()), year
        if year != 2017:
            homes = sum(int(row["count"]) for row in by_year[year])
            assert homes == sum(releases["homes", year][1].values()), year

assert len(table("--by-district")) == len(codes) * len(years)

*rows, country = table("--compare=5", "--estimate", "--withheld-max=500", "--total")
assert [row["area"] for row in rows] == sorted(codes)
assert all(float(row["change_low"]) <= float(row["change_high"]) for row in [*rows, country])
assert (country["count_before"], country["status"]) == ("", "incomplete")
for column, series, period in [("base_before", "population", years[:5]), ("count_after", "homes", years[5:])]:
    published = sum(sum(releases[series, year][1].values()) for year in period)
    assert sum(int(row[column]) for row in rows) == int(country[column]) == published

# The years between these periods have no figures, so their names are checked on 31 December.
at_year_ends = [line.replace("-01-01", "-12-31") for line in warnings]
assert len(table("--compare=1", "--estimate", warnings=at_year_ends)) == len(codes)

# Linux allows 128 KB in one argument, so this is about the longest list there can be.
picked = set(rng.sample(codes, 21_000))
*kept, chosen, last = table("--compare=5", "--estimate", "--withheld-max=500", "--total", f"--only={','.join(picked)}")
assert kept == [row for row in rows if row["area"] in picked] and last == country
for column in ["base_before", "count_after", "base_after"]:
    assert int(chosen[column]) == sum(int(row[column]) for row in kept)
