#!/usr/bin/env python3
"""Runs the built program on a generated survey, and compares every row with exact fractions.

The reference cuts each pit into slices half a centimeter thick, and takes their plain mean.
"""
import csv
import decimal
import os
import random
import subprocess
from fractions import Fraction

PITS = 1000
PROPERTIES = ["clay", "ksat", "cells", "d13C"]
INTERVALS = [(-5, 0), (0, 5), (5, 15), (15, 30), (30, 60), (0, 100), (100, 200)]
rng = random.Random(1)


def measurements():
    cells = [
        str(rng.randrange(600) / 10),
        repr(rng.random() * 1e-9),
        f"{rng.random() * 1e12:e}",
        repr(rng.uniform(-30, 5)),
    ]
    return [rng.choice(["", "NA"]) if rng.random() < 0.2 else cell for cell in cells]


def horizons():
    """Yields a top, a bottom and the cells, with depths in slices."""
    top = rng.randrange(-8, 4)
    for _ in range(rng.randrange(1, 9)):
        bottom = top + rng.randrange(1, 90)
        yield top, bottom, measurements()
        top = bottom + rng.choice([0, 0, 0, 7])


def rounded(fraction, rounding):
    context = decimal.Context(prec=6, rounding=rounding)
    return f"{context.divide(fraction.numerator, fraction.denominator).normalize():f}"


def expected_rows(name, pit):
    slices = {at: cells for top, bottom, cells in pit for at in range(top, bottom)}
    for top, bottom in INTERVALS:
        inside = [slices[at] for at in range(2 * top, 2 * bottom) if at in slices]
        for column, prop in enumerate(PROPERTIES):
            values = [Fraction(cells[column]) for cells in inside if cells[column] not in ("", "NA")]
            mean = rounded(sum(values) / len(values), decimal.ROUND_HALF_UP) if values else ""
            coverage = rounded(Fraction(len(values), 2 * (bottom - top)), decimal.ROUND_DOWN)
            yield [name, str(top), str(bottom), prop, mean, coverage]


def split(pit):
    for top, bottom, cells in pit:
        # The cut may have 40 decimal places, and be close enough to an end to round to it.
        parts = 10 ** rng.choice([3, 7, 15, 39])
        part = rng.choice([1, rng.randrange(1, parts), parts - 1])
        cut = top + part * Fraction(bottom - top, parts)
        yield from [(cut, bottom, cells), (top, cut, cells)]


def with_bedrock(pit):
    """Adds an absent layer anywhere, and a row with no bottom at or below the pit's end."""
    absent = rng.randrange(-8, 400)
    end = pit[-1][1] + rng.choice([0, 0, 7])
    cells = [rng.choice(["", "NA"]) for _ in PROPERTIES]
    rows = [*pit, (absent, absent, cells), (end, None, cells)]
    return rng.sample(rows, len(rows))


def depth_text(slices):
    if slices is None:
        return ""
    return f"{decimal.Context(prec=50).divide(slices.numerator, 2 * slices.denominator):f}"


def run(pits):
    with open("pits.csv", "w", newline="") as file:
        writer = csv.writer(file)
        writer.writerow(["pit", "top", "bottom", *PROPERTIES])
        for name, pit in pits.items():
            for top, bottom, cells in pit:
                writer.writerow([name, depth_text(top), depth_text(bottom), *cells])

    intervals = ",".join(f"{top}-{bottom}" for top, bottom in INTERVALS)
    command = [os.environ["PROGRAM"], "pits.csv", "--intervals", intervals]
    output = subprocess.run(command, check=True, stdout=subprocess.PIPE, text=True).stdout
    return list(csv.reader(output.splitlines()))[1:]


pits = {f"P{number}": list(horizons()) for number in range(PITS)}
rows = run(pits)
expected = [row for name, pit in pits.items() for row in expected_rows(name, pit)]
assert len(rows) == len(expected), (len(rows), len(expected))
for row, expected_row in zip(rows, expected):
    assert row == expected_row, (row, expected_row)

assert run({name: split(pit) for name, pit in pits.items()}) == rows, "splitting changed a result"
assert run({name: with_bedrock(pit) for name, pit in pits.items()}) == rows, "bedrock changed one"
