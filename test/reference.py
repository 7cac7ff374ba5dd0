#!/usr/bin/env python3
"""Runs the built program on a generated survey, and compares every row with exact fractions.

The reference cuts each pit into slices half a centimeter thick, and takes their plain mean.
For a second survey, it weighs each slice, and adds up the stocks.
Then it loses some of that survey's densities, and fills them in.
"""
import csv
import decimal
import itertools
import os
import random
import subprocess
from fractions import Fraction

PITS = 1000
PROPERTIES = ["clay", "ksat", "cells", "d13C"]
INTERVALS = [(-5, 0), (0, 5), (5, 15), (15, 30), (30, 60), (0, 100), (100, 200)]
rng = random.Random(1)


def measurements():
    cells = [
        str(rng.randrange(600) / 10),
        repr(rng.random() * 1e-9),
        f"{rng.random() * 1e12:e}",
        repr(rng.uniform(-30, 5)),
    ]
    return [rng.choice(["", "NA"]) if rng.random() < 0.2 else cell for cell in cells]


def horizons(cells=measurements):
    """Yields a top, a bottom and the cells, with depths in slices."""
    top = rng.randrange(-8, 4)
    for _ in range(rng.randrange(1, 9)):
        bottom = top + rng.randrange(1, 90)
        yield top, bottom, cells()
        top = bottom + rng.choice([0, 0, 0, 7])


def rounded(fraction, rounding):
    context = decimal.Context(prec=6, rounding=rounding)
    return f"{context.divide(fraction.numerator, fraction.denominator).normalize():f}"


def expected_rows(name, pit):
    slices = {at: cells for top, bottom, cells in pit for at in range(top, bottom)}
    for top, bottom in INTERVALS:
        inside = [slices[at] for at in range(2 * top, 2 * bottom) if at in slices]
        for column, prop in enumerate(PROPERTIES):
            values = [Fraction(cells[column]) for cells in inside if cells[column] not in ("", "NA")]
            mean = rounded(sum(values) / len(values), decimal.ROUND_HALF_UP) if values else ""
            coverage = rounded(Fraction(len(values), 2 * (bottom - top)), decimal.ROUND_DOWN)
            yield [name, str(top), str(bottom), prop, mean, coverage]


def split(pit):
    for top, bottom, cells in pit:
        # The cut may have 40 decimal places, and be close enough to an end to round to it.
        parts = 10 ** rng.choice([3, 7, 15, 39])
        part = rng.choice([1, rng.randrange(1, parts), parts - 1])
        cut = top + part * Fraction(bottom - top, parts)
        yield from [(cut, bottom, cells), (top, cut, cells)]


def with_bedrock(pit):
    """Adds an absent layer anywhere, and a row with no bottom at or below the pit's end."""
    absent = rng.randrange(-8, 400)
    end = pit[-1][1] + rng.choice([0, 0, 7])
    cells = [rng.choice(["", "NA"]) for _ in PROPERTIES]
    rows = [*pit, (absent, absent, cells), (end, None, cells)]
    return rng.sample(rows, len(rows))


def depth_text(slices):
    if slices is None:
        return ""
    return f"{decimal.Context(prec=50).divide(slices.numerator, 2 * slices.denominator):f}"


def run(pits, properties=PROPERTIES, options=()):
    with open("pits.csv", "w", newline="") as file:
        writer = csv.writer(file)
        writer.writerow(["pit", "top", "bottom", *properties])
        for name, pit in pits.items():
            for top, bottom, cells in pit:
                writer.writerow([name, depth_text(top), depth_text(bottom), *cells])

    intervals = ",".join(f"{top}-{bottom}" for top, bottom in INTERVALS)
    command = [os.environ["PROGRAM"], "pits.csv", "--intervals", intervals, *options]
    output = subprocess.run(command, check=True, stdout=subprocess.PIPE, text=True).stdout
    return list(csv.reader(output.splitlines()))[1:]


def compare(rows, expected):
    assert len(rows) == len(expected), (len(rows), len(expected))
    for row, expected_row in zip(rows, expected):
        assert row == expected_row, (row, expected_row)


pits = {f"P{number}": list(horizons()) for number in range(PITS)}
rows = run(pits)
compare(rows, [row for name, pit in pits.items() for row in expected_rows(name, pit)])

assert run({name: split(pit) for name, pit in pits.items()}) == rows, "splitting changed a result"
assert run({name: with_bedrock(pit) for name, pit in pits.items()}) == rows, "bedrock changed one"

# The second survey is weighted by mass.
SOIL = ["soc", "N", "P=total", "pH", "bd", "stones"]
STOCKS = {"soc": ("g/kg", "0.1"), "N": ("%", "1"), "P=total": ("mg/kg", "0.0001")}
DEEPEST = 1000  # in slices, and below every interval


def rock():
    others = [rng.choice(["", "granite", "0", "2650", "1.5"]) for _ in SOIL[:-1]]
    return [*others, rng.choice(["100", "100.0", "1e2"])]


def soil():
    if rng.random() < 0.1:
        return rock()
    cells = [repr(rng.uniform(0, high)) for high in (400, 2, 900, 9)]
    cells.append(rng.choice(["5", "0.001", repr(rng.uniform(0.1, 2))]))
    cells.append(rng.choice(["0", "99.999", repr(rng.uniform(0, 80))]))
    return [rng.choice(["", "NA", "-9999"]) if rng.random() < 0.05 else cell for cell in cells]


def weighed_pit():
    pit = list(horizons(soil))
    return pit + [(pit[-1][1] + rng.choice([0, 0, 7]), DEEPEST, rock())] * rng.randrange(2)


def read_slice(cells, has_stones):
    """Returns the measurements that were made, or None for rock."""
    made = {prop: cell for prop, cell in zip(SOIL, cells) if cell not in ("", "NA", "-9999")}
    if has_stones and Fraction(made.get("stones", 0)) == 100:
        return None
    return {prop: Fraction(cell) for prop, cell in made.items()}


def filled_slices(pit, slices):
    """Returns the slices, with a density in each run of them that touches two measured ones."""
    lost = {at for at, made in slices.items() if made is not None and "bd" not in made}
    filled = dict(slices)
    for top in (at for at in lost if at - 1 not in lost):
        bottom = next(at for at in itertools.count(top) if at not in lost)
        above, below = (slices.get(at) or {} for at in (top - 1, bottom))
        if "bd" in above and "bd" in below:
            density = (above["bd"] + below["bd"]) / 2
            filled.update({at: {**slices[at], "bd": density} for at in range(top, bottom)})
    return filled


def weighed_rows(name, pit, has_stones, fills):
    slices = {}
    for top, bottom, cells in pit:
        slices.update(dict.fromkeys(range(top, bottom), read_slice(cells, has_stones)))

    filled = filled_slices(pit, slices) if fills else slices
    figures = ["bd", "stones"] if has_stones else ["bd"]
    for top, bottom in INTERVALS:
        for prop in SOIL:
            source = slices if prop in figures else filled
            inside = [source.get(at, {}) for at in range(2 * top, 2 * bottom)]
            needed = {prop} if prop in figures else {prop, *figures}
            sampled = [made for made in inside if made is not None and needed <= made.keys()]
            total = mass = Fraction(0)
            for made in sampled:
                stones = made["stones"] / 100 if has_stones and prop not in figures else 0
                weight = 1 if prop in figures else made["bd"] * (1 - stones) / 2
                total += made[prop] * weight
                mass += weight

            mean = rounded(total / mass, decimal.ROUND_HALF_UP) if sampled else ""
            coverage = rounded(Fraction(len(sampled), len(inside)), decimal.ROUND_DOWN)
            stock = ""
            if prop in STOCKS and len(sampled) + inside.count(None) == len(inside):
                stock = rounded(total * Fraction(STOCKS[prop][1]), decimal.ROUND_HALF_UP)
            yield [name, str(top), str(bottom), prop, mean, coverage, stock]


def run_weighed(pits, has_stones, fills):
    options = ["--missing", "-9999", "--density", "bd", *["--stones", "stones"] * has_stones]
    options += [f"--stock={prop}={unit}" for prop, (unit, _) in STOCKS.items()]
    options += ["--fill-density"] * fills
    written = {
        name: [(top, None if bottom == DEEPEST else bottom, cells) for top, bottom, cells in pit]
        for name, pit in pits.items()
    }
    return run(written, SOIL, options)


def check_weighed(pits, has_stones, fills=False):
    expected = [
        row for name, pit in pits.items() for row in weighed_rows(name, pit, has_stones, fills)
    ]
    compare(run_weighed(pits, has_stones, fills), expected)
    halves = {name: split(pit) for name, pit in pits.items()}
    compare(run_weighed(halves, has_stones, fills), expected)
    return expected


pits = {f"P{number}": weighed_pit() for number in range(200)}
check_weighed(pits, has_stones=True)

# Without --stones, rock's cells would refuse the pit.
soils = {name: [row for row in pit if read_slice(row[2], True)] for name, pit in pits.items()}
check_weighed({name: pit for name, pit in soils.items() if pit}, has_stones=False)


def with_lost_densities(pit):
    rows = [
        (top, bottom, [*cells[:4], "", cells[5]] if rng.random() < 0.25 else cells)
        for top, bottom, cells in pit
    ]
    return rng.sample(rows, len(rows))


for survey, has_stones in [(pits, True), (soils, False)]:
    lost = {name: with_lost_densities(pit) for name, pit in survey.items() if pit}
    rows = check_weighed(lost, has_stones, fills=True)
    assert rows != run_weighed(lost, has_stones, fills=False), "nothing was filled"
