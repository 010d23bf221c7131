#!/usr/bin/env python3
"""Counts a long, crowded drive with thousands of marks, and with one mark on thousands of rows."""
import csv
import subprocess
import sys

sys.dont_write_bytecode = True
import drive
from program import count, lines_of, rows_of

truth = drive.simulate(km=5_000, herd_count=50_000, seed=1, names=["zebra"])
sheets = [rows_of("ann.csv"), rows_of("ben.csv")]
shared = [(ann, ben) for _, ann, ben in truth if ann and ben]


def count_marked(groups, erase=False):
    """Marks each group's lines, or erases them. Returns the report and each herd's lines."""
    for ranger, name in enumerate(["ann.csv", "ben.csv"]):
        marks = {line: f"herd {at}" for at, group in enumerate(groups) for line in group[ranger]}
        rows = [
            [] if erase and line in marks else [*row.values(), marks.get(line, "")]
            for line, row in enumerate(sheets[ranger], 2)
        ]
        drive.save(name, [*drive.SHEET_COLUMNS, "same_herd"], rows)
    report = count("route.csv", "ann.csv", "ben.csv", "--herds", "herds.csv", "--map", "map.svg")
    return report, [lines_of(row) for row in rows_of("herds.csv")]


def check(groups, sentence):
    report, herds = count_marked(groups)
    _, others = count_marked(groups, erase=True)
    assert sorted(herds) == sorted(groups + others), "the marked herds, and the rest as if they were alone"
    assert f"They matched {sentence} by hand.\n" in report, sentence


half = shared[::2]
check(half, f"{len(half):,} herds")

all_in_one = tuple(tuple(line for herd in shared for line in herd[ranger]) for ranger in [0, 1])
try:
    count_marked([all_in_one])
    sys.exit("a mark that's used all along the drive was counted")
except subprocess.CalledProcessError as refusal:
    assert (refusal.returncode, refusal.stdout) == (1, "")
    assert refusal.stderr.startswith(f'gamecount: ann.csv:{min(all_in_one[0])}: same_herd "herd 0" is at km ')

# The same rows are one herd once each ranger's are within a kilometre.
for ranger, start_km in enumerate([1, 4_000]):
    for line in all_in_one[ranger]:
        sheets[ranger][line - 2]["odometer_km"] = start_km + line % 11 / 10
csv.field_size_limit(sys.maxsize)
check([all_in_one], "1 herd")
