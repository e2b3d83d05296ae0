#!/usr/bin/env python3
"""Checks that allowing for more misreadings doesn't make $PROGRAM slow.

Limits are multiples of the CPU time that the sample's confusions take, so they hold on a slower machine.
"""
import datetime
import functools
import os
import pathlib
import random
import shutil
import subprocess
from fractions import Fraction

SAMPLE = (pathlib.Path(__file__).parent.parent / "sample/confusions.csv").read_text("utf-8")
DROPPED_DIGITS = SAMPLE + "".join(f",{digit},9\n" for digit in range(10))
DATES = [str(datetime.date(1960, 1, 1) + datetime.timedelta(n)) for n in range(5000)]
SLIPS = [line.split(",")[:2] for line in DROPPED_DIGITS.splitlines()[1:]]
rng = random.Random(1962)


@functools.cache
def printed(eighths):
    whole, part = divmod(eighths, 8)
    return " ".join(str(term) for term in (whole, Fraction(part, 8)) if term)


def misread(text):
    scanned, real = rng.choice([slip for slip in SLIPS if slip[1] in text])
    return text.replace(real, scanned, 1)


def drawn_share(tick, has_changes):
    """Yields days whose prices move by a few ticks, in eighths. One cell in 50 is misread."""
    close = tick * rng.randrange(10, 800 // tick)
    for _ in DATES:
        change = tick * rng.randint(-4 if close > 9 * tick else 0, 4)
        close += change
        cells = [printed(close + tick * rng.randrange(5)), printed(close - tick * rng.randrange(5)), printed(close),
                 "" if not has_changes else "0" if change == 0 else "-+"[change > 0] + printed(abs(change))]
        yield ",".join(misread(cell) if rng.random() < 0.02 else cell for cell in cells)


def write_table(shares):
    """Each share is a list of "high,low,close,change", one for each day."""
    with open("table.csv", "w", encoding="utf-8") as file:
        file.write("date,share,high,low,close,change\n")
        for number, days in enumerate(shares):
            file.writelines(f"{date},S{number},{cells}\n" for date, cells in zip(DATES, days))


def run(confusions, *flags):
    """Returns the CPU seconds that the table took, and the summary."""
    pathlib.Path("confusions.csv").write_text(confusions, "utf-8")
    before = os.times().children_user
    summary = subprocess.run(
        [os.environ["PROGRAM"], "table.csv", "--confusions", "confusions.csv", "--out", "out", *flags],
        stdout=subprocess.PIPE, text=True).stdout
    shutil.rmtree("out")
    return os.times().children_user - before, summary


def expect_quick(name, limit, confusions, *flags):
    seconds, summary = run(confusions, *flags)
    print(f"{name}: {seconds:.1f} s: {summary}", end="")
    assert seconds < limit, f"{name} took {seconds:.1f} s, and the limit is {limit:.1f} s"
    return summary


write_table([["46 1/2,44 7/8,45 3/8,-1/4", "46 1/2,44 7/8,45 5/8,+1/4"] * 2500] * 200)
plain_seconds, _ = run(SAMPLE)
assert "1000000 as transcribed" in expect_quick("a million true rows", 10 * plain_seconds, DROPPED_DIGITS)

# Whole numbers give a change the most readings, and without changes no close is ruled out.
for name, tick, has_changes in ("eighths", 1, True), ("whole numbers", 8, True), ("no changes", 1, False):
    write_table(drawn_share(tick, has_changes) for _ in range(50))
    expect_quick(f"250,000 misread rows, with {name}", 30 * run(SAMPLE)[0], DROPPED_DIGITS)

# Stray text may begin like a figure, or have only characters that figures have.
for stray in [
    "Continued on Page {} Column 3 Sales in 100s High Low",
    "unch. {} Sales in 100s High Low Close Net Chg.",
    "45 3/8 44 7/8 45 1/4 +1/8 {} 22 1/2 21 5/8 22 -3/8",
    "13857158358{}1358713858135713",
    "--------------- {} ---------------",
]:
    write_table([f"21,19,20,{stray.format(page)}"] for page in range(1000))
    summary = expect_quick(f"a thousand rows of {stray}", 20 * plain_seconds, SAMPLE, "--max-swaps", "4")
    assert "1000 for review" in summary
