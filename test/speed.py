#!/usr/bin/env python3
"""Checks that allowing for more misreadings doesn't make $PROGRAM slow.

Limits are multiples of the CPU time for a million plain rows, so that they hold on a slower machine.
"""
import datetime
import os
import pathlib
import shutil
import subprocess

SAMPLE = (pathlib.Path(__file__).parent.parent / "sample/confusions.csv").read_text("utf-8")
DROPPED_DIGITS = SAMPLE + "".join(f",{digit},9\n" for digit in range(10))
DATES = [str(datetime.date(1960, 1, 1) + datetime.timedelta(n)) for n in range(5000)]


def write_table(shares):
    """Each share is a list of "high,low,close,change", one for each day."""
    with open("table.csv", "w", encoding="utf-8") as file:
        file.write("date,share,high,low,close,change\n")
        for number, days in enumerate(shares):
            file.writelines(f"{date},S{number},{cells}\n" for date, cells in zip(DATES, days))


def run(confusions, *flags):
    """Returns the CPU seconds that the table took, and the summary."""
    pathlib.Path("confusions.csv").write_text(confusions, "utf-8")
    before = os.times().children_user
    summary = subprocess.run(
        [os.environ["PROGRAM"], "table.csv", "--confusions", "confusions.csv", "--out", "out", *flags],
        stdout=subprocess.PIPE, text=True).stdout
    shutil.rmtree("out")
    return os.times().children_user - before, summary


def expect_quick(name, confusions, *flags):
    seconds, summary = run(confusions, *flags)
    print(f"{name}: {seconds:.1f} s: {summary}", end="")
    assert seconds < 10 * plain_seconds, f"{name} took {seconds:.1f} s, against {plain_seconds:.1f} s"
    return summary


write_table([["46 1/2,44 7/8,45 3/8,-1/4", "46 1/2,44 7/8,45 5/8,+1/4"] * 2500] * 200)
plain_seconds, _ = run(SAMPLE)
assert "1000000 as transcribed" in expect_quick("a million true rows", DROPPED_DIGITS)
