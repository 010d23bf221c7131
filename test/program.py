"""Runs the built program and reads the files that it saves, for the scripts in this folder."""
import csv
import os
import subprocess


def count(*arguments):
    """Returns the report. Raises CalledProcessError if the count is refused."""
    command = [os.environ["PROGRAM"], *arguments]
    return subprocess.run(command, check=True, capture_output=True, text=True, timeout=60).stdout


def rows_of(name):
    """Each row of a CSV file, as a dict from its headings to its cells."""
    with open(name, newline="") as file:
        return list(csv.DictReader(file))


def lines_of(herd):
    """The lines of each ranger's sheet that a row of the saved list came from."""
    cells = (herd["first_lines"], herd["second_lines"])
    return tuple(tuple(int(line) for line in cell.split(" and ") if line) for cell in cells)
