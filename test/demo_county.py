"""What the scripts share that run the built program on the demo's county."""
import csv
import os
import pathlib
import sys

sys.path.insert(0, str(pathlib.Path(__file__).resolve().parent.parent / "demo"))
import services

districts, changes, all_releases = services.county()


def run(options, releases=all_releases):
    command = [os.environ["PROGRAM"], "homes", "--from", "2015", *options.split()]
    return services.run(command, districts, changes, releases, capture_output=True, text=True, timeout=60)


def lines(options, releases=all_releases):
    result = run(options, releases)
    assert result.returncode == 0, result.stderr
    return result.stdout.splitlines()


def table(options, releases=all_releases):
    """The cells of each row below the heading."""
    return list(csv.reader(lines(options, releases)))[1:]


def numbers(rows):
    """Each compared row's area, and its cells from count_before to status."""
    return [(row[0], ",".join(row[3:15])) for row in rows]
