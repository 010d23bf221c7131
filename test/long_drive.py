#!/usr/bin/env python3
"""Counts a simulated drive far longer than a real one, and compares the result with the truth."""
import csv
import os
import subprocess
import sys
import xml.etree.ElementTree

sys.dont_write_bytecode = True
import drive


def count(*arguments):
    command = [os.environ["PROGRAM"], "route.csv", *arguments]
    return subprocess.run(command, check=True, capture_output=True, text=True).stdout


def numbers_after(label, report):
    [line] = [line for line in report.splitlines() if line.startswith(label)]
    return [float(word) for word in line[len(label):].split()]


def lines_of(cell):
    return tuple(int(line) for line in cell.split(" and ") if line)


def expect_near(what, found, expected, share):
    print(f"{what}: {found}, and in truth {expected}")
    assert abs(found - expected) <= share * expected, what


truth = drive.simulate(km=10_000, herd_count=20_000, seed=1)
seen = {(ann, ben): size for size, ann, ben in truth if ann or ben}
missed = [size for size, ann, ben in truth if not ann and not ben]

report = count("ann.csv", "ben.csv", "--herds", "herds.csv", "--map", "map.svg")
with open("herds.csv", newline="") as file:
    herds = [(lines_of(row["first_lines"]), lines_of(row["second_lines"])) for row in csv.DictReader(file)]

for ranger in [0, 1]:
    listed = sorted(line for herd in herds for line in herd[ranger])
    assert listed == sorted(line for herd in seen for line in herd[ranger]), "each line is listed once"

dots = xml.etree.ElementTree.parse("map.svg").findall(".//{*}circle")
assert len(dots) == len(herds), "each herd is on the map"

seen_herds, _, seen_animals = numbers_after("total seen", report)
missed_herds, _, missed_animals = numbers_after("total missed", report)
splits = [herd for herd in seen if len(herd[1]) == 2]
expect_near("herds rebuilt exactly", len(seen.keys() & herds), len(seen), 0.05)
expect_near("splits rebuilt exactly", len(set(splits) & set(herds)), len(splits), 0.1)
expect_near("seen herds", seen_herds, len(seen), 0.02)
expect_near("seen animals", seen_animals, sum(seen.values()), 0.08)  # Rangers undercount by up to 15%.
expect_near("missed herds", missed_herds, len(missed), 0.15)
expect_near("missed animals", missed_animals, sum(missed), 0.15)

swapped = count("ben.csv", "ann.csv")
for label in ["total seen", "total missed"]:
    assert numbers_after(label, swapped) == numbers_after(label, report), label
