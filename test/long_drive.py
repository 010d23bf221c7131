#!/usr/bin/env python3
"""Counts simulated drives far longer than a real one, and compares the results with the truth."""
import sys
import xml.etree.ElementTree

sys.dont_write_bytecode = True
import drive
from program import count, lines_of, rows_of

WARNING = "The estimate may be low: "


def numbers_after(label, report):
    [line] = [line for line in report.splitlines() if line.startswith(label)]
    return [float(word) for word in line[len(label):].split()]


def expect_near(what, found, expected, share):
    print(f"{what}: {found}, and in truth {expected} ({found / expected - 1:+.1%})")
    assert abs(found - expected) <= share * expected, what


def check_drive(seed, estimate_error):
    print(f"drive {seed}")
    truth = drive.simulate(km=10_000, herd_count=20_000, seed=seed)
    seen = {(ann, ben): size for size, ann, ben in truth if ann or ben}
    missed = [size for size, ann, ben in truth if not ann and not ben]

    report = count("route.csv", "ann.csv", "ben.csv", "--herds", "herds.csv", "--map", "map.svg")
    rows = rows_of("herds.csv")
    herds = [lines_of(row) for row in rows]

    for ranger in [0, 1]:
        listed = sorted(line for herd in herds for line in herd[ranger])
        assert listed == sorted(line for herd in seen for line in herd[ranger]), "each line is listed once"

    dots = xml.etree.ElementTree.parse("map.svg").findall(".//{*}circle")
    assert len(dots) == len(herds), "each herd is on the map"

    seen_herds, _, seen_animals = numbers_after("total seen", report)
    assert seen_herds == len(rows), "the list has the report's herds"
    assert seen_animals == sum(int(row["animals"]) for row in rows), "the list has the report's animals"

    # README.md quotes the limits on rebuilt herds and on missed herds.
    missed_herds, _, missed_animals = numbers_after("total missed", report)
    splits = [herd for herd in seen if len(herd[1]) == 2]
    expect_near("herds rebuilt exactly", len(seen.keys() & herds), len(seen), 0.01)
    expect_near("splits rebuilt exactly", len(set(splits) & set(herds)), len(splits), 0.08)
    expect_near("seen herds", seen_herds, len(seen), 0.005)
    expect_near("seen animals", seen_animals, sum(seen.values()), 0.06)  # Rangers undercount by up to 15%.
    expect_near("missed herds", missed_herds, len(missed), estimate_error)
    expect_near("missed animals", missed_animals, sum(missed), estimate_error + 0.07)  # The same undercount.

    assert WARNING not in report, "sparse herds get no warning"

    swapped = count("route.csv", "ben.csv", "ann.csv")
    for label in ["total seen", "total missed"]:
        assert numbers_after(label, swapped) == numbers_after(label, report), label


def check_dense_drive(herds_per_km, estimate_error):
    """Neighbours of one species get paired by mistake. README.md says how far that lowers the estimate."""
    print(f"{herds_per_km} herds of zebra a kilometre")
    truth = drive.simulate(km=20_000 // herds_per_km, herd_count=20_000, seed=1, names=["zebra"])
    missed = sum(1 for _, ann, ben in truth if not ann and not ben)
    report = count("route.csv", "ann.csv", "ben.csv")
    expect_near("seen herds", numbers_after("total seen", report)[0], len(truth) - missed, 0.05)
    expect_near("missed herds", numbers_after("total missed", report)[0], missed, estimate_error)

    warning = report.splitlines()[-1]
    assert warning.startswith(WARNING), "the report says that the estimate may be low"
    assert count("route.csv", "ben.csv", "ann.csv").splitlines()[-1] == warning, "whichever ranger is first"


def warnings_in_100_short_drives(herds_per_km):
    warned = 0
    for seed in range(100):
        drive.simulate(km=40, herd_count=40 * herds_per_km, seed=seed, names=["zebra"])
        warned += WARNING in count("route.csv", "ann.csv", "ben.csv")
    print(f"{herds_per_km} a kilometre: {warned} of 100 drives of 40 km have a warning")
    return warned


# The estimate's error is partly chance, and the first drive is a lucky one.
check_drive(seed=1, estimate_error=0.01)
for seed in range(2, 11):
    check_drive(seed, estimate_error=0.09)

check_dense_drive(herds_per_km=5, estimate_error=0.25)
check_dense_drive(herds_per_km=10, estimate_error=0.45)

assert warnings_in_100_short_drives(herds_per_km=1) <= 5
assert warnings_in_100_short_drives(herds_per_km=5) >= 95
