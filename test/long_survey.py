#!/usr/bin/env python3
"""Counts a simulated survey far larger than a real one, and compares its densities with the truth."""
import os
import sys

sys.dont_write_bytecode = True
import drive
from program import count, rows_of

DRIVES, KM, HERDS = 500, 40, 80

rows, own_lists, animals = [], [], 0
for number in range(1, DRIVES + 1):
    os.mkdir(str(number))
    os.chdir(str(number))
    truth = drive.simulate(km=KM, herd_count=HERDS, seed=number)
    animals += sum(size for size, _, _ in truth)
    count("route.csv", "ann.csv", "ben.csv", "--herds", "herds.csv")
    own_lists += [[str(number), *row.values()] for row in rows_of("herds.csv")]
    os.chdir("..")
    rows.append([f"{number}/{name}.csv" for name in ["route", "ann", "ben"]])

drive.save("drives.csv", ["route", "ann", "ben"], rows)
report = count("--survey", ".", "--bands", "100,200,300", "--herds", "herds.csv")
assert report.startswith(f"Game count of {DRIVES} drives, {DRIVES * KM} km in all")
listed = [list(row.values()) for row in rows_of("herds.csv")]
assert listed == own_lists, "the herds are those of the drives counted one by one"

# Three quarters of the simulated herds are within 300 m of the road, where all are named.
densities = [line.split() for line in report.split("missed/km2\n")[1].splitlines()[:-1]]
assert [row[:2] for row in densities] == [[name, "300"] for name in sorted(drive.TYPICAL_SIZES)]
found = sum(float(row[-2]) + float(row[-1]) for row in densities)
expected = 0.75 * animals / (2 * 0.3 * DRIVES * KM)
print(f"{found:.2f} animals a square kilometre, and in truth {expected:.2f}")
assert 0.9 * expected <= found <= expected, "density"  # Rangers undercount by up to 15%.

drive.save("drives.csv", ["ben", "ann", "route"], [row[::-1] for row in rows[::-1]])
reordered = count("--survey", ".", "--bands", "100,200,300")
assert reordered.split("ESTIMATED")[1] == report.split("ESTIMATED")[1], "in any order"
