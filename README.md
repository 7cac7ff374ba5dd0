# Soil horizon depth harmonizer

Every soil pit has its own layers, so to compare sites you first have to put them on the same depth intervals. This program does that. It averages each property over the intervals that you choose, and weights each horizon by how much of its thickness lies inside. Each mean comes with its coverage, which is the share of the interval that had data for that property. The program can also weight by soil mass, and give stocks, such as tonnes of carbon per hectare. You can run it as a command on a CSV file, or call it as a library from Stet.

## A first run

The file has a row for each horizon. This is examples/pits.csv:

    pit,horizon,top,bottom,clay,pH
    meadow,A,0,10,20,6.0
    meadow,Bt,10,30,35,NA
    meadow,C,40,50,12,7.5
    ridge,A,0,12,18,5.1
    ridge,Bw,10,35,22,5.4

In this folder, build the command and run it on that file:

    $ stet build -o tmp/harmonize
    $ tmp/harmonize examples/pits.csv --intervals 0-30,30-40,0-60
    pit,top,bottom,property,mean,coverage
    meadow,0,30,clay,30,1
    meadow,0,30,pH,6,0.333333
    meadow,30,40,clay,,0
    meadow,30,40,pH,,0
    meadow,0,60,clay,25.5,0.666666
    meadow,0,60,pH,6.75,0.333333
    harmonize: pit ridge is refused: A on line 5 (0-12) overlaps Bw on line 6 (10-35)

From 0 to 30 cm, the meadow has 10 cm with 20% clay and 20 cm with 35%, so its mean is 30. Its pH was measured in only a third of that interval, as the coverage shows. Nothing was sampled from 30 to 40 cm, so there are no means there. The ridge is refused, because two of its horizons overlap.

## The command

The command reads a CSV file, or standard input if you give `-` as its name. The file needs the columns `pit`, `top` and `bottom`, and may name its layers in a `horizon` column. Every other column that has a heading is a property. A missing measurement is an empty cell, `NA` or a code that you name with `--missing`.

| Option | What it sets | Default |
|-|-|-|
| `--intervals LIST` | The intervals, in the same unit as the file's depths | GlobalSoilMap's, in centimeters: `0-5,5-15,15-30,30-60,60-100,100-200` |
| `--property NAME` | A column to average. Repeat it for more. Use it if the file also has columns of words | All of them |
| `--missing LIST` | Codes for a missing measurement or depth. Commas separate them, just as repeating the option does. Spaces around a code, and empty codes, are ignored. A code matches the same text, such as `n.d.`, or a number of equal value, so -9999 matches -9999.0. It never applies to a name or to `--intervals` | None |
| `--density NAME` | The column of fine-earth bulk density, in g/cm³, to weight by soil mass | Weight by thickness |
| `--stones NAME` | The column of stones, in percent by volume. It needs `--density` | No stones |
| `--stock NAME=UNIT` | A property whose stock to give, in t/ha, and the unit of its measurements: `%`, `g/kg` or `mg/kg`. Repeat it for more. It needs `--density` | None |
| `--fill-density` | Whether to estimate a missing density from the horizons above and below it. It needs `--density` | It stays missing |
| `--digits N` | How many significant digits to print | 6 |

A refused pit gets no rows, and its reasons go to standard error. It doesn't stop the others. The exit code is 0 if every pit was averaged, 1 if some were refused, 2 if the file or an option couldn't be used, and 3 if the output couldn't be written. A closed pipe, as after `| head`, ends it quietly with 141.

A million horizons with five properties take 5 to 10 seconds and 500 MB, and about a third longer by mass with two stocks. The time also grows with the number of intervals: one core of 100,000 layers and 20 properties takes about 16 seconds for 2,000 intervals.

## Soil mass and stocks

This is examples/forest.csv, with carbon in g/kg:

    pit,horizon,top,bottom,soc,bd,stones
    forest,Oa,0,8,380,0.2,0
    forest,A,8,20,45,1.0,10
    forest,Bw,20,55,9,1.4,40
    forest,R,55,,,,100

    $ tmp/harmonize examples/forest.csv --intervals 0-30,30-100,60-100 --property soc \
        --density bd --stones stones --stock soc=g/kg
    pit,top,bottom,property,mean,coverage,stock
    forest,0,30,soc,56.2308,1,116.96
    forest,30,100,soc,9,0.357142,18.9
    forest,60,100,soc,,0,0

With `--density`, a horizon's weight is its mass inside the interval: thickness × density × (1 − stones/100). It has data for a property only if it has that measurement, a density and, with `--stones`, a figure for stones. Coverage is still a share of the thickness. The density and the stones are themselves averaged by thickness, and are read even if `--property` leaves them out. A density of 0 or less or above 5, or stones outside 0 to 100, refuses the pit.

With `--stones`, a row whose stones are 100 is rock. Its other measurements are ignored, and it adds to no mean and no coverage. It may have no bottom or no thickness, and overlaps as any row would.

A stock is the sum of measurement × mass. It's given only if every depth in the interval has data or is rock, so a bedrock row without stones of 100 leaves a gap. The `stock` column is empty for the other properties. There can't be a stock of the density, of the stones or of a property that `--property` leaves out, nor two of one property.

A measurement of a property whose stock is asked for must be from 0 to 100%, 1,000 g/kg or 1,000,000 mg/kg, by its unit, ends included. Otherwise it refuses its pit, with its line and its column named, even if the horizon has no density or is outside the intervals. Rock, named codes and other properties aren't checked.

## Filling in a density

This is examples/core.csv, whose middle density was lost:

    pit,top,bottom,soc,bd
    core,0,10,25,1.1
    core,10,20,18,
    core,20,30,12,1.4

    $ tmp/harmonize examples/core.csv --intervals 0-30 --density bd --stock soc=g/kg --fill-density
    pit,top,bottom,property,mean,coverage,stock
    core,0,30,soc,17.8133,1,66.8
    core,0,30,bd,1.25,0.666666,

With `--fill-density`, a horizon whose density is missing takes the plain average of the measured densities of the two horizons that touch it, which is 1.25 here. It doesn't matter how thick they are, what else they lack, or whether they're inside the interval.

**A filled density is an estimate, and a poor one next to litter or peat,** which are far lighter than mineral soil. Between litter of 0.2 and subsoil of 1.4, a topsoil of 1.2 would be given 0.8, and lose a third of its stock.

A filled density counts as a measured one does in the other properties' means, coverages and stocks. The density's own mean and coverage come from the measured ones alone, so its coverage still shows how much was measured. Nothing else is filled in, not even stones, and a density that can't be read or is out of range still refuses its pit.

A run of touching horizons that lack a density is filled as one, whatever their values, from the two measured densities that touch the run. So neither splitting a horizon nor leaving other columns out with `--property` changes a fill. A run that ends at a gap, rock, or the pit's top or bottom stays missing.

## Rules for unusual files

### Bedrock and absent layers

A row for bedrock or an absent layer, such as `R,20,,` or `O,0,0,`, adds to no mean and no coverage. Unless it's rock, it refuses its pit if it has a measurement of the density, the stones or a property that's being averaged. A cell that can't be read, such as `granite`, counts as a measurement. If its bottom equals its top, it overlaps nothing. If its bottom is empty, `NA` or a code, it goes down without end, and overlaps whatever reaches below its top. A pit that has only such rows is printed, with no means and a coverage of 0.

### Codes in a depth

In the file's top and bottom, a code that you name with `--missing` counts as an empty cell, unless it's a number above -999 and below 999. It's matched before rounding. So with `--missing 999`, a row from 10 to 999 refuses its pit if it has a measurement, and is accepted if it's bedrock. Such a code is no depth, so no horizon can be split at it.

### Depths with many decimal places

A depth in the file may have up to 40 decimal places, and is rounded to 6, with a tie going away from zero. So 83.82000000000001 is 83.82, for overlaps, means and coverage alike. A row whose top is above its bottom as written, but which rounds to no thickness, counts for nothing. Depths in `--intervals` and in the library are never rounded, and may have up to 6 places.

### Ditto marks

A cell in quotes may span lines, as a spreadsheet's notes do. But if such a cell's opening quote is followed, spaces and tabs aside, by a comma or the line's end, it's taken for a bare ditto mark (`"`), which would hide the rows below it. That refuses the whole file, even in a column that isn't read, and the message gives the row's line.

## Limits

- Stones that are mistyped as 100 make a horizon rock, whatever else was measured in it, and so lower a stock with no warning.
- Without `--stones`, rock counts as soil. Its measurements go into the means, and `--fill-density` may fill a horizon from its density.
- Only its name tells one pit from another, so pit 1 at two sites is one pit. Give each a name of its own, such as `north-1`.
- The library takes a misspelled property for missing data. The command refuses such a name.
- A real note that spans lines is refused as a ditto mark if it begins, spaces and tabs aside, with a comma or a line break. A quote that's left open before anything else, as in `"roots`, isn't a ditto mark, and can still hide the rows down to the next quote in its column, even if that one is a ditto mark.
- Where files were joined, a later row counts as headings only if it has the cells pit, top and bottom. Otherwise it's refused as if it were a pit, and the rows below it are read by the first file's headings, even if their columns are in another order.
- A code such as -9999 is averaged as a number unless you name it with `--missing`. A code can't hold a comma, and one that matches nothing isn't reported.
- A code that's a number above -999 and below 999 stays a depth, since 0 or 99 may be real.
- A pit can't be called `NA`. That's how R writes a missing name, so it refuses the file.
- An overlap of under a millionth can go unseen, since the file's depths are rounded.
- A stock takes depths as centimeters, and the program can't tell if they aren't. Depths in meters give a stock that's 100 times too small.
- It can't tell if stones are a fraction either, so 0.4 is taken as 0.4%.
- A stock's wrong unit goes unseen if the measurements are still in range, so 45 g/kg can be taken as 45%.
- `--fill-density` gives a whole run one density, however long it is, so a long run gets a poor estimate.
- `--density` also reweights properties that were measured per volume, such as water content. Average those in a run without it.

## The library

In your own project, run `stet add DIR soil/harmonizer`, where DIR is this folder, and write `import soil/harmonizer`. It does no input or output. examples/library.stet is a short program that uses it.

| Name | What it is |
|-|-|
| `Horizon`, `Pit(horizons)` | A layer, and a stack of them, which fails with the pairs that overlap |
| `average(pit, interval, property)` | One mean and its coverage |
| `harmonize(pit, intervals, properties)` | A whole table of them |
| `Weighing(density, stones, stocks, fill_density)` | What `--density`, `--stones`, `--stock` and `--fill-density` say. The last three are optional, and each `Stock` is a property and its `Unit` |
| `pit.weighed(weighing)` | The same pit, for averaging by mass. It fails with each density, figure for stones or measurement for a stock that's out of range |
| `pit.filled_densities` | Each density that the weighing filled in, by its horizon's top. The horizons keep just what was measured |
| `stock(pit, interval, property)` | One of the stocks that the pit's weighing asks for. The rows of `harmonize` have them too |
| `max_depth` | The bottom to give a horizon of rock that has none |
| `Depth`, `Interval`, `read_depth(text)` | Depths, exact to 6 decimal places |
| `Number`, `Number.read(text)` | Measurements and results, exact to 40 decimal places |

## What's proved

A test tries some examples, but a proof covers every possible input. Stet's compiler has checked proofs of these things:

- Each mean is the weighted average of the horizons that have data, and its coverage is the share of the interval that they fill. A gap or a missing measurement never counts as zero, and an interval with no data gets no mean.
- A pit whose horizons overlap is always refused, and horizons that only touch don't count as overlapping.
- Describing one horizon as two with the same values changes no result.
- You get a stock only if every depth in the interval has data or is rock. Before they're rounded, the stocks of 0-30 and 30-100 add up to that of 0-100.
- A density that's filled in never replaces a measured one, and lies between the two that it came from.
- In a valid CSV file that's accepted, each row goes to the pit that it names, and the printed results are the calculated ones, rounded.

The proofs don't cover how a cell's digits become a number, how the options are read or how the messages are worded. Those are only tested. Nor can a proof tell that a plausible figure was mistyped, so read the limits above. The rest of this section gives the exact statements.

### The library

These hold for any horizons and any interval.
- A mean is the average of the horizons that have data, cut off after 40 decimal places. They're weighted by thickness, or in a weighed pit by mass, as described above. It lies between the lowest and the highest of those inside the interval, so a gap, rock, or a missing measurement, density or stones can't pull it toward zero.
- There's a mean exactly when some of the interval has data. Rock isn't data, but a horizon with a filled density can be.
- Coverage is the thickness that had data over the interval's thickness, cut off in the same way. It's from 0 to 1. It's 0 exactly when there's no mean, and 1 exactly when every depth in the interval has data.
- A stock that's asked for is given exactly when every depth in the interval has data or is rock. It's the sum of measurement × mass, times its unit's factor, cut off after 40 decimal places.
- A stock is never negative, nor more than the mass of fine earth in its interval. That's before it's rounded for printing.
- Stocks add up. Wherever an interval is cut, it has a stock exactly when both parts do. It's their sum before it's cut off, and within one unit of the 40th decimal place after.
- A weighing is refused exactly when it has one property for both the density and the stones, a stock of either, or two stocks of one property. A pit can be weighed exactly when each density, figure for stones and measurement for a stock outside its rock is in range.
- If the weighing asks for it, a run of touching horizons that lack a density, between two horizons of soil that touch it and have theirs, is filled with their average, cut off after 40 decimal places. No other density is filled.
- A measured density is never replaced, and a filled one lies between the two that it came from.
- Filling changes no mean or coverage of the density or the stones, nor whether a pit can be weighed. It changes no result for an interval whose horizons all have a measured density.
- `harmonize` gives each interval and property a row of its own, in the order given.
- `Pit(horizons)` fails exactly when two of the horizons overlap, and touching isn't overlapping. The refusal holds every horizon that overlaps another, and each of its pairs is two of the pit's horizons that do overlap.
- Splitting a horizon or rock into two with the same values changes no mean, coverage or stock, nor whether the pit is refused or can be weighed. Reordering the horizons changes no mean, coverage or stock either. Both hold with filled densities too.

### The command's input

These hold for any text that's valid CSV. A row here is what CSV makes of the text, so these rules don't cover lines that a note's unclosed quote hides (see Limits). A measurement is a cell in a column that's read: one that's averaged, the density or the stones.
- The file is refused exactly when:
  - any cell spans lines and begins, spaces and tabs aside, with a comma or a line's end, as after a ditto mark, or
  - it lacks pit, top, bottom or a column that you named, has no property, or repeats a heading, or
  - a row has the wrong number of cells, a pit name that's empty or `NA`, or a number under an empty heading past the first column, or
  - a later row has the cells pit, top and bottom and no top depth, and differs from the first headings. Other rows of headings don't refuse it (see Limits).
- Empty rows are ignored. Every other row below the headings goes to the pit that it names, once, and its cells are read by the first row of headings.
- A depth is the number that was read, rounded to 6 decimal places, with a tie going away from zero. An empty cell, `NA` or a code that applies to depths is a missing one.
- A pit is refused, with at least one reason, exactly when two of its rows overlap or one is faulty. A row is faulty if its top is missing, if a depth that's given can't be read, or if its top is below its bottom as written. Unless it's rock, it's also faulty if a measurement can't be read, if its density, its stones or a measurement for a stock is out of range, or if it has a measurement but no bottom or no thickness. One that only rounding leaves with no thickness is never faulty.
- Otherwise each row that has a thickness becomes one horizon, with that row's rounded depths and its measurements and no others. So does rock with no bottom, which goes down to the deepest depth. An empty cell, `NA` or a named code becomes no measurement.
- Among a pit's rows, writing a measurement as a named code gives the same means, coverages, stocks and refusal as leaving it empty. So does writing a depth as a code that applies to depths.
- Filling densities doesn't change whether the file or a pit is refused.
- Choosing other properties to read changes no mean, coverage or stock of one that's chosen both times, if the pit is accepted both times.
- Adding a row for bedrock or an absent layer changes none of a pit's means or coverages, if the pit is still accepted. Unless it's rock, it changes no stock either.
- Splitting a row into two with the same values changes no mean, coverage or stock, nor whether the pit is refused, at any depth inside it that can be read and isn't such a code.

### The command's output

These hold once the file has been read, for any `--digits`.
- Unless the command reports that writing failed, it's the header and then the rows of each pit that wasn't refused, once each. They read back as CSV with the same cells, whatever is in the names.
- A printed mean or stock is the library's, rounded to the nearest, and a printed coverage is the library's, rounded down. None rounds to 0 unless it was 0. A stock's cell is empty exactly when the library gives none.
- The mean is empty, and the coverage prints as 0, exactly when there's no data. The coverage prints as 1 exactly when every depth in the interval has data.

The proofs are about runs that finish, and they rely on what Stet's own libraries claim about CSV and big integers. Overflow and indexes that the compiler can't rule out are checked at run time.

## What's only tested

- The proofs take as given which texts count as a number or a depth, which number each one stands for, whether a cell's number equals a code's, and which codes apply to depths. Only tests check those answers.
- Only tests check which characters count as spaces, how a file with spaces outside a cell's quotes is read, that other invalid CSV is refused, and which line is given for a ditto mark.
- Tests check that a refused pit's reasons are printed, how they're worded, and that they give the line of every faulty row and of no other. So the command's naming of overlapping layers, including those with no bottom, is tested, and only the library's is proved.
- Tests check which measurements the library names when a pit can't be weighed, and that another project can add and use the library.
- Tests check the order of the pits and of the properties, and how the header and the depths are printed.
- The options are only tested, including how they become a weighing, how a list of codes is split and whether there's a `stock` column. So are the exit codes, and the few lines of src/main.stet that load the file and hand it to the proved steps.

One test compares the built command's output for 1,000 pits with exact fractions in Python, and then splits their horizons and adds bedrock rows. It also compares the results by mass for 200 pits that have rock and stocks, whole and split, and again with some densities lost and filled in. Another runs the command on generated files that have gaps, overlaps, bedrock rows, converted depths, mistyped cells and empty rows, and compares its rows, refusals and exit code with a plain model's.

To check the proofs, run `stet prove --thorough`. To run all the tests, run `stet test --thorough --scripts`.
