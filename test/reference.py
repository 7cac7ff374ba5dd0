#!/usr/bin/env python3
"""Runs the built program on generated surveys, and compares every row with exact fractions.

A survey maps each pit's name to its rows. A row is a top, a bottom and its other cells, with its
depths counted in slices half a centimeter thick. The reference works slice by slice.
"""
import csv
import decimal
import itertools
import os
import random
import subprocess
from fractions import Fraction

INTERVALS = [(-5, 0), (0, 5), (5, 15), (15, 30), (30, 60), (0, 100), (100, 200)]
DEEPEST = 1000  # in slices, and below every interval
PROPERTIES = ["clay", "ksat", "cells", "d13C"]  # of the survey that's weighted by thickness
SOIL = ["soc", "N", "P=total", "pH", "bd", "stones"]  # of those that are weighted by mass
STOCKS = {"soc": ("g/kg", "0.1"), "N": ("%", "1"), "P=total": ("mg/kg", "0.0001")}
rng = random.Random(1)


# Generating pits


def measurements():
    cells = [
        str(rng.randrange(600) / 10),
        repr(rng.random() * 1e-9),
        f"{rng.random() * 1e12:e}",
        repr(rng.uniform(-30, 5)),
    ]
    return [rng.choice(["", "NA"]) if rng.random() < 0.2 else cell for cell in cells]


def rock():
    others = [rng.choice(["", "granite", "0", "2650", "1.5"]) for _ in SOIL[:-1]]
    return [*others, rng.choice(["100", "100.0", "1e2"])]


def soil():
    if rng.random() < 0.1:
        return rock()
    cells = [repr(rng.uniform(0, high)) for high in (400, 2, 900, 9)]
    cells.append(rng.choice(["5", "0.001", repr(rng.uniform(0.1, 2))]))
    cells.append(rng.choice(["0", "99.999", repr(rng.uniform(0, 80))]))
    return [rng.choice(["", "NA", "-9999"]) if rng.random() < 0.05 else cell for cell in cells]


def horizons(cells):
    """Yields a top, a bottom and the cells, with depths in slices."""
    top = rng.randrange(-8, 4)
    for _ in range(rng.randrange(1, 9)):
        bottom = top + rng.randrange(1, 90)
        yield top, bottom, cells()
        top = bottom + rng.choice([0, 0, 0, 7])


def weighed_pit():
    pit = list(horizons(soil))
    return pit + [(pit[-1][1] + rng.choice([0, 0, 7]), DEEPEST, rock())] * rng.randrange(2)


# Editing pits


def edited(survey, edit):
    return {name: edit(pit) for name, pit in survey.items()}


def split(pit):
    for top, bottom, cells in pit:
        # The cut may have 40 decimal places, and be close enough to an end to round to it.
        parts = 10 ** rng.choice([3, 7, 15, 39])
        part = rng.choice([1, rng.randrange(1, parts), parts - 1])
        cut = top + part * Fraction(bottom - top, parts)
        yield from [(cut, bottom, cells), (top, cut, cells)]


def with_marker_rows(pit):
    """Adds an absent layer anywhere, and a row with no bottom at or below the pit's end."""
    absent = rng.randrange(-8, 400)
    end = pit[-1][1] + rng.choice([0, 0, 7])
    cells = [rng.choice(["", "NA"]) for _ in PROPERTIES]
    rows = [*pit, (absent, absent, cells), (end, None, cells)]
    return rng.sample(rows, len(rows))


def without_rock(pit):
    return [row for row in pit if read_slice(row[2], has_stones=True)]


def with_lost_densities(pit):
    rows = [
        (top, bottom, [*cells[:4], "", cells[5]] if rng.random() < 0.25 else cells)
        for top, bottom, cells in pit
    ]
    return rng.sample(rows, len(rows))


# The reference


def rounded(fraction, rounding):
    context = decimal.Context(prec=6, rounding=rounding)
    return f"{context.divide(fraction.numerator, fraction.denominator).normalize():f}"


def rows_by_thickness(name, pit):
    slices = {at: cells for top, bottom, cells in pit for at in range(top, bottom)}
    for top, bottom in INTERVALS:
        inside = [slices[at] for at in range(2 * top, 2 * bottom) if at in slices]
        for column, prop in enumerate(PROPERTIES):
            values = [Fraction(cells[column]) for cells in inside if cells[column] not in ("", "NA")]
            mean = rounded(sum(values) / len(values), decimal.ROUND_HALF_UP) if values else ""
            coverage = rounded(Fraction(len(values), 2 * (bottom - top)), decimal.ROUND_DOWN)
            yield [name, str(top), str(bottom), prop, mean, coverage]


def read_slice(cells, has_stones):
    """Returns the measurements that were made, or None for rock."""
    made = {prop: cell for prop, cell in zip(SOIL, cells) if cell not in ("", "NA", "-9999")}
    if has_stones and Fraction(made.get("stones", 0)) == 100:
        return None
    return {prop: Fraction(cell) for prop, cell in made.items()}


def filled_slices(slices):
    """Returns the slices, with a density in each run of them that touches two measured ones."""
    lost = {at for at, made in slices.items() if made is not None and "bd" not in made}
    filled = dict(slices)
    for top in (at for at in lost if at - 1 not in lost):
        bottom = next(at for at in itertools.count(top) if at not in lost)
        above, below = (slices.get(at) or {} for at in (top - 1, bottom))
        if "bd" in above and "bd" in below:
            density = (above["bd"] + below["bd"]) / 2
            filled.update({at: {**slices[at], "bd": density} for at in range(top, bottom)})
    return filled


def rows_by_mass(name, pit, has_stones, fills):
    slices = {}
    for top, bottom, cells in pit:
        slices.update(dict.fromkeys(range(top, bottom), read_slice(cells, has_stones)))

    filled = filled_slices(slices) if fills else slices
    figures = ["bd", "stones"] if has_stones else ["bd"]
    for top, bottom in INTERVALS:
        for prop in SOIL:
            source = slices if prop in figures else filled
            inside = [source.get(at, {}) for at in range(2 * top, 2 * bottom)]
            needed = {prop} if prop in figures else {prop, *figures}
            sampled = [made for made in inside if made is not None and needed <= made.keys()]
            total = mass = Fraction(0)
            for made in sampled:
                stones = made["stones"] / 100 if has_stones and prop not in figures else 0
                weight = 1 if prop in figures else made["bd"] * (1 - stones) / 2
                total += made[prop] * weight
                mass += weight

            mean = rounded(total / mass, decimal.ROUND_HALF_UP) if sampled else ""
            coverage = rounded(Fraction(len(sampled), len(inside)), decimal.ROUND_DOWN)
            stock = ""
            if prop in STOCKS and len(sampled) + inside.count(None) == len(inside):
                stock = rounded(total * Fraction(STOCKS[prop][1]), decimal.ROUND_HALF_UP)
            yield [name, str(top), str(bottom), prop, mean, coverage, stock]


# Running the program


def depth_text(slices):
    if slices is None:
        return ""
    return f"{decimal.Context(prec=50).divide(slices.numerator, 2 * slices.denominator):f}"


def run(survey, properties=PROPERTIES, options=()):
    with open("pits.csv", "w", newline="") as file:
        writer = csv.writer(file)
        writer.writerow(["pit", "top", "bottom", *properties])
        for name, pit in survey.items():
            for top, bottom, cells in pit:
                writer.writerow([name, depth_text(top), depth_text(bottom), *cells])

    intervals = ",".join(f"{top}-{bottom}" for top, bottom in INTERVALS)
    command = [os.environ["PROGRAM"], "pits.csv", "--intervals", intervals, *options]
    output = subprocess.run(command, check=True, stdout=subprocess.PIPE, text=True).stdout
    return list(csv.reader(output.splitlines()))[1:]


def run_weighed(survey, has_stones, fills):
    options = ["--missing", "-9999", "--density", "bd", *["--stones", "stones"] * has_stones]
    options += [f"--stock={prop}={unit}" for prop, (unit, _) in STOCKS.items()]
    options += ["--fill-density"] * fills
    written = {
        name: [(top, None if bottom == DEEPEST else bottom, cells) for top, bottom, cells in pit]
        for name, pit in survey.items()
    }
    return run(written, SOIL, options)


# The checks


def compare(rows, expected):
    assert len(rows) == len(expected), (len(rows), len(expected))
    for row, expected_row in zip(rows, expected):
        assert row == expected_row, (row, expected_row)


def check_by_thickness(survey):
    expected = [row for name, pit in survey.items() for row in rows_by_thickness(name, pit)]
    compare(run(survey), expected)
    compare(run(edited(survey, split)), expected)
    compare(run(edited(survey, with_marker_rows)), expected)


def check_by_mass(survey, has_stones, fills=False):
    expected = [
        row for name, pit in survey.items() for row in rows_by_mass(name, pit, has_stones, fills)
    ]
    compare(run_weighed(survey, has_stones, fills), expected)
    compare(run_weighed(edited(survey, split), has_stones, fills), expected)
    return expected


def check_filling(survey, has_stones):
    lost = edited(survey, with_lost_densities)
    filled = check_by_mass(lost, has_stones, fills=True)
    assert filled != run_weighed(lost, has_stones, fills=False), "nothing was filled"


def main():
    check_by_thickness({f"P{number}": list(horizons(measurements)) for number in range(1000)})

    stony = {f"P{number}": weighed_pit() for number in range(200)}
    # Without --stones, rock's cells would refuse the pit.
    rockless = {name: pit for name, pit in edited(stony, without_rock).items() if pit}
    check_by_mass(stony, has_stones=True)
    check_by_mass(rockless, has_stones=False)
    check_filling(stony, has_stones=True)
    check_filling(rockless, has_stones=False)


if __name__ == "__main__":
    main()
