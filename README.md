# Soil horizon depth harmonizer

A library and a small command that put soil horizons on common depth intervals, by thickness-weighted averaging. Each average comes with its coverage, the share of the interval that had data for that property.

## The command

`stet build -o tmp/harmonize` builds it. It reads a CSV file, or `-` for standard input, with a row for each horizon. This is examples/pits.csv:

    pit,horizon,top,bottom,clay,pH
    meadow,A,0,10,20,6.0
    meadow,Bt,10,30,35,NA
    meadow,C,40,50,12,7.5
    ridge,A,0,12,18,5.1
    ridge,Bw,10,35,22,5.4

The `horizon` column is optional, and every column besides the first four here is a property. A missing measurement is an empty cell or `NA`. A code such as -9999 would be averaged like any other number.

    $ tmp/harmonize examples/pits.csv --intervals 0-30,30-40,0-60
    pit,top,bottom,property,mean,coverage
    meadow,0,30,clay,30,1
    meadow,0,30,pH,6,0.333333
    meadow,30,40,clay,,0
    meadow,30,40,pH,,0
    meadow,0,60,clay,25.5,0.666666
    meadow,0,60,pH,6.75,0.333333
    harmonize: pit ridge is refused: A on line 5 (0-12) overlaps Bw on line 6 (10-35)

| Option | What it sets | Default |
|-|-|-|
| `--intervals LIST` | The intervals, in the same unit as the file's depths | GlobalSoilMap's, in centimeters: `0-5,5-15,15-30,30-60,60-100,100-200` |
| `--property NAME` | A column to average. Repeat it for more. Use it if the file also has columns of words | All of them |
| `--digits N` | How many significant digits to print | 6 |

A refused pit gets no rows, and its reasons go to standard error. The exit code is 0 if every pit was averaged, 1 if some were refused, 2 if the file or an option couldn't be used, and 3 if the output couldn't be written. A million horizons with five properties take about 6 seconds and 500 MB.

## The library

It's these modules in src/, which do no input or output. examples/library.stet is a short program that uses them.

| Module | What it has |
|-|-|
| pits | `Horizon`, and `Pit(horizons)`, which fails with the pairs that overlap |
| averages | `average(pit, interval, property)`, and `harmonize(pit, intervals, properties)` for a whole table |
| depths | `Depth` and `Interval`, exact to 6 decimal places |
| numbers | `Number`, for measurements and results, exact to 40 decimal places |

## What's proved

For the library, with any horizons and any interval:
- A mean is the thickness-weighted average of the horizons that have that measurement, cut off after 40 decimal places. It lies between the lowest and the highest of those inside the interval, so a gap or a missing measurement can't pull it toward zero.
- There's a mean exactly when some of the interval has data.
- Coverage is the thickness that had data over the interval's thickness, cut off in the same way. It's from 0 to 1, and is 0 only when there's no mean.
- A pit is refused exactly when two of its horizons overlap, and touching isn't overlapping. The refusal holds every horizon that overlaps another.
- Splitting a horizon into two with the same values changes no mean and no coverage, nor whether the pit is refused. Reordering the horizons changes no mean or coverage either.

Reading numbers, files and options, rounding and printing the results, the order of the rows and the wording of refusals are only tested. One test compares the built command's output for 1,000 pits with exact fractions in Python. Overflow and indexes that the compiler can't rule out are checked at run time.
