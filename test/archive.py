#!/usr/bin/env python3
"""Misreads decades of invented prices, has $PROGRAM repair them, and checks all that it gives back.

The optional argument is the number of shares, each of which is quoted for 30 years.
"""
import csv
import datetime
import filecmp
import functools
import itertools
import math
import os
import random
import subprocess
import sys
from collections import Counter
from fractions import Fraction

COLUMNS = ["high", "low", "close", "change"]
CONFUSIONS = [  # scanned, printed, cost
    ("l", "1", 1), ("O", "0", 1), ("S", "5", 1), ("B", "8", 1), ("", " ", 1), ("", "-", 2),
    ("3", "5", 2), ("5", "3", 2), ("1", "7", 2), ("7", "1", 2), ("3", "8", 3), ("8", "3", 3),
    ("5", "6", 3), ("6", "5", 3), ("4", "8", 3), ("8", "4", 3), ("+", "-", 3), ("-", "+", 3),
]
rng = random.Random(1962)


def printed(sixteenths, column):
    if sixteenths == 0:
        return "..."
    whole, part = divmod(abs(sixteenths), 16)
    sign = "" if column != "change" else "+" if sixteenths > 0 else "-"
    return sign + " ".join(str(term) for term in (whole, Fraction(part, 16)) if term)


@functools.cache
def worth(text):
    """Returns None if the paper wouldn't have printed the text, as with 6/8 or 4S."""
    text = text.removeprefix("x")
    if text in ("...", "0", ""):
        return 0
    digits = text.removeprefix("-" if text.startswith("-") else "+")
    try:
        amount = sum(Fraction(term) for term in digits.split())
    except (ValueError, ZeroDivisionError):
        return None
    if printed(int(amount * 16), "close") != digits:
        return None
    return -amount if text.startswith("-") else amount


def misread(text):
    """One cell in 50 suffers a listed confusion, and one in 1,000 a digit that's simply wrong."""
    chance = rng.random()
    if chance < 0.02:
        choices = [(scanned, real) for scanned, real, _ in CONFUSIONS if real in text]
        if choices:
            scanned, real = rng.choice(choices)
            return text.replace(real, scanned, 1)
    elif chance < 0.021:
        at = rng.randrange(len(text))
        return text[:at] + rng.choice("0123456789") + text[at + 1:]
    return text


def transcribed(values, mark):
    """Besides the misreadings, one line in 1,000 loses its change."""
    *prices, change = (misread(printed(value, column)) for value, column in zip(values, COLUMNS))
    return [*prices, mark + ("" if rng.random() < 0.001 else change)]


def write_csv(name, header, rows):
    with open(name, "w", newline="") as file:
        writer = csv.writer(file)
        writer.writerow(header)
        writer.writerows(rows)


def rounded(exact, rounding):
    """Returns each number of sixteenths that the paper may have taken: two, from halfway."""
    if not rounding:
        return [exact]
    way, fraction = rounding.split()
    step = int(16 * Fraction(fraction))
    down, up = step * math.floor(exact / step), step * math.ceil(exact / step)
    nearest = [one for one in sorted({down, up}) if abs(one - exact) == min(exact - down, up - exact)]
    return {"down": [down], "up": [up], "nearest": nearest}[way]


def halved(close, rounding):
    return rounded(Fraction(close, 2), rounding)


def reduced(close, amount, rounding):
    return rounded(close - 16 * Fraction(amount), rounding)


def quotes(name, dates, lost, splits, dividends, marks):
    """Yields a share's true lines, in sixteenths, and adds to `splits`, `dividends` and `marks`."""
    close = 2 * rng.randrange(80, 600)
    for at, date in enumerate(dates):
        tick = 1 if date.year >= 1997 else 2
        if at % 64 == 63:
            # Each quarter's dividend is declared, or marked, or both.
            amount = rng.choice(["1/4", "3/8", "1/16", "0.30", ".125"])
            rounding = f"{rng.choice(['down', 'nearest'])} {Fraction(tick, 16)}"
            close = rng.choice(reduced(close, amount, rounding))
            is_declared = rng.random() < 0.9
            if is_declared:
                dividends.append((date, name, amount, rounding if rng.random() < 0.8 else ""))
            if not is_declared or rng.random() < 0.5:
                marks[str(date), name] = "x"
        if close > 1600:
            rounding = f"{rng.choice(['up', 'nearest'])} {Fraction(tick, 16)}"
            splits.append((date, name, 2, 1, rng.choice([rounding, ""])))
            close = rng.choice(halved(close, rounding))
        change = tick * rng.randint(-8 if close > 80 else 0, 9)
        close += change
        if date not in lost:
            yield date, (close + tick * rng.randrange(6), close - tick * rng.randrange(6), close, change)


share_count = int(sys.argv[1]) if len(sys.argv) > 1 else 20
days = [datetime.date(1970, 1, 1) + datetime.timedelta(n) for n in range(30 * 365)]
open_days = [day for day in days if day.weekday() < (6 if day.year < 1980 else 5)]
holidays = set(rng.sample(open_days, 270))
dates = [day for day in open_days if day not in holidays]
missing = set(rng.sample(dates, 60))

# A whole summer's Saturdays are lost too, and nobody has declared them.
lost_saturdays = {day for day in dates if day.weekday() == 5 and day.year == 1975 and 6 <= day.month <= 8}
lost = missing | lost_saturdays

splits, dividends, marks, truth = [], [], {}, {}
for number in range(share_count):
    name = f"Share {number}"
    truth.update(((str(date), name), cells) for date, cells in quotes(name, dates, lost, splits, dividends, marks))

write_csv("table.csv", ["date", "share"] + COLUMNS,
          ([*key, *transcribed(truth[key], marks.get(key, ""))] for key in sorted(truth)))
write_csv("confusions.csv", ["scanned", "printed", "cost"], CONFUSIONS)
write_csv("splits.csv", ["date", "share", "new", "old", "rounding"], splits)
write_csv("dividends.csv", ["date", "share", "amount", "rounding"], dividends)
write_csv("gaps.csv", ["date", "reason"],
          [(day, "missing") for day in missing] + [(day, "no trading") for day in holidays])

run = subprocess.run([os.environ["PROGRAM"], "table.csv", "--confusions", "confusions.csv",
                      "--splits", "splits.csv", "--dividends", "dividends.csv", "--gaps", "gaps.csv", "--out", "out"])
assert run.returncode == 1, run.returncode
assert filecmp.cmp("table.csv", "out/transcription.csv", shallow=False)

day_before = {str(date): str(before) for before, date in zip(dates, dates[1:])}
roundings = {(str(date), name): rounding for date, name, _, _, rounding in splits}
paid = {(str(date), name): terms for date, name, *terms in dividends}
counts, closes, changed, in_review = Counter(), {}, [], []
with open("out/prices.csv", newline="") as file:
    for row in csv.DictReader(file):
        key = (row["date"], row["share"])
        real = truth.pop(key)
        counts[row["status"]] += 1
        if row["status"] == "review":
            assert not any(row[column] for column in COLUMNS), row
            in_review.append([row["line"], row["date"]])
            continue

        differing = [column for column in COLUMNS
                     if worth(row["transcribed_" + column]) != Fraction(row[column])]
        assert row["status"] == ("repaired" if differing else "ok"), row
        changed += [(row["line"], column, row[column]) for column in differing]

        high, low, close, change = (Fraction(row[column]) * 16 for column in COLUMNS)
        assert low <= close <= high, row
        for column, price in ("high", high), ("low", low):
            assert column not in differing or abs(price - close) <= max(close / 5, 16), row
        previous = closes.get((day_before.get(row["date"]), row["share"]))
        if previous is not None:
            bases = reduced(previous, *paid[key]) if key in paid else [previous]
            if key in roundings:
                bases = [half for base in bases for half in halved(base, roundings[key])]
            counts["repaired ex-dividend"] += key in paid and row["status"] == "repaired"
            counts["repaired from halfway"] += len(bases) > 1 and row["status"] == "repaired"
            assert close - change in bases, row
        closes[key] = close
        counts["wrong close"] += close != real[2]
        counts["wrong change"] += change != real[3]
        counts["wrong range"] += (high, low) != real[:2]

assert not truth, "some rows are missing from prices.csv"
with open("out/repairs.csv", newline="") as file:
    assert [(row["line"], row["column"], row["decimal"]) for row in csv.DictReader(file)] == changed
with open("out/review.txt") as file:
    assert [line.split()[1:3] for line in file if line.startswith(">")] == in_review

# Where the figures don't agree across a lost change, or an undeclared Saturday or dividend,
# neither day has prices.
undeclared = {str(day) for day in lost - missing}
adjusted = roundings.keys() | paid.keys()
with open("out/prices.csv", newline="") as file:
    for earlier, row in itertools.pairwise(csv.DictReader(file)):
        key = (row["date"], row["share"])
        if earlier["share"] != row["share"] or key in adjusted:
            continue
        yesterday = day_before[row["date"]]
        if earlier["date"] == yesterday and not row["transcribed_change"]:
            loss = "lost change"
        elif earlier["date"] == yesterday and key in marks:
            loss = "undeclared dividend"
        elif yesterday in undeclared and earlier["date"] == day_before[yesterday] \
                and (yesterday, row["share"]) not in adjusted:
            loss = "lost Saturday"
        else:
            continue
        previous, close, change = map(worth, (
            earlier["transcribed_close"], row["transcribed_close"], row["transcribed_change"]))
        if None in (previous, close, change) or close != previous + change:
            assert earlier["status"] == row["status"] == "review", row
            counts[loss] += 1
assert counts["lost change"] and counts["lost Saturday"]
assert counts["undeclared dividend"] and counts["repaired ex-dividend"] and counts["repaired from halfway"]

rows = counts["ok"] + counts["repaired"] + counts["review"]
print(dict(counts))

# A consistent repair can still be wrong, but that has to be rare, and so does giving up.
assert counts["wrong close"] < rows / 10_000
assert counts["review"] < rows / 25
