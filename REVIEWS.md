# Reviews

## 2027-01-06, after `--fill-density`

**No bug was found.**

### What was tried
- 22,500 generated pits against a new model in exact fractions. They mixed filling, stones, rock, rows with no bottom or no thickness, depths at the edge of rounding, codes, bad cells, quotes, `--property` and `--digits`, in shuffled rows. Every output row and exit code matched, with 2,440 pits refused and 2,939 densities filled.
- About 40 spellings of a number, as a depth and as a measurement, and the extremes of depths and digits.
- Byte-order marks, line endings, stray quotes, notes that span lines, repeated rows, joined files, a file cut short, links, and the output piped back in.
- A million horizons (12 s, or 17 s with filling and two stocks, in 420 MB), 50,000 columns (7 s), and 100,000 layers on 10,000 intervals (4 s).
- The library: weighing a pit twice, an empty pit, the smallest densities, and 100,000 copies of one horizon.

### For the owner to decide
README.md or NOTES.md allows each of these, but they could hurt a user. The worst are first. Rows are separated by ` / `, and the exit code is 0 with no warning unless it says otherwise.

1. **A ditto mark can hide rows, and whole pits.** Take `pit,top,bottom,c,note / a,0,10,4,x / a,10,20,6," / b,0,30,9,y / b,30,40,9,roots to 5"`, with `--property c`. Pit b isn't printed at all. One ditto mark and a later inch mark are enough. Two ditto marks can also hide an overlap, so that the pit is accepted. The text is valid CSV. Should a cell in quotes whose lines look like rows refuse the file?
2. **Joined files can swap two properties.** In `pit,top,bottom,clay,pH / a,0,10,40,5 / site,top,bottom,pH,clay / b,0,10,5,40`, the second headings lack `pit`, so they aren't seen as headings. Pit b is printed with clay 5 and pH 40. The exit code is 1, but the message only refuses a "pit site".
3. **`--property` can decide whether there's a stock.** Take `pit,top,bottom,soc,pH,bd / a,0,10,25,5,1.1 / a,10,20,18,6, / a,20,30,18,7, / a,30,40,12,7,1.4`, with `--intervals 0-40 --density bd --stock soc=g/kg --fill-density`. It gets no stock and a coverage of 0.5. Adding `--property soc` gives 89.3 and 1, though the ticket fills neither horizon. This is the open question in NOTES.md. Nor is there a limit to such a run: three named horizons with equal carbon, 95 cm in all, between litter of 0.1 and subsoil of 1.7, all got 0.9.
4. **A code in a depth is taken as a depth, even if `--missing` names it.** With `--missing -9999`, `a,-9999,10,4` gives a mean of 4 and a coverage of 1 for the interval -5-0. With `--missing 9999`, `b,10,9999,6` covers everything below 10. Should these refuse the pit?
5. **Impossible measurements give a stock.** With `--stock soc=%`, 10 cm at a density of 1 gives 3,800 t/ha for a soc of 380 (really g/kg), and -99,990 for an unnamed -9999. Unlike the density and the stones, a stock's measurements have no range.
6. **Wrong units go unnoticed.** Depths in meters give a stock that's 100 times too small, and stones of 0.4 are taken as 0.4%.
7. **Some means aren't the physical ones.** With `--density`, water contents by volume of 80 and 30, in equal layers with densities of 0.2 and 1.4, give 36.25 and not 55. pH 4 and pH 8 give 6.
8. **A repeated `--intervals` drops the earlier list,** though `--property`, `--missing` and `--stock` add up. `--intervals 0-30 --intervals 30-60` prints just 30-60.
9. **A pit named `=1+1` is printed as it is,** so a spreadsheet would run it as a formula.

## 2027-01-06, a second review, of what the first left out

**No bug was found.**

### What was tried
- The refusals' messages, for 12,000 generated files with 27,558 refused pits, against a new model. Every faulty or overlapping line was named, and no other. The other pits were printed in order, with their names intact.
- Those files had odd names, shuffled columns, spaces outside quotes, notes that span lines, empty rows and mixed line endings. Each gave the same output as a tidy copy. With random bytes damaged, none caused a panic.
- All 299,592 texts of up to six characters from `015.-+eE`, as a depth, as a measurement and against two codes. Each was read or refused as a model in exact fractions said.
- About 30 odd command lines, odd file names, named pipes, closed or non-blocking streams, a slow or full standard error, both outputs in one pipe, a limit on the output's size, and signals. No run that was cut short looked like a success.
- Spectra of 2,151 bands for 4,000 horizons (12 s), a million rows with spaces outside their quotes (2 s), 300,000 rows as NumPy writes them (2 s, or 3 s with four codes), and 3,000 rows with 16,380 empty columns (1 s, but 1.2 GB).
- The library from another project: its errors' texts, filling halves whose measurements are in different orders, zero with a minus sign, and the widest interval.

### For the owner to decide
These add to the nine above, and are written in the same way, worst first. The interval is 0-30 unless it says otherwise.

10. **Ditto marks can give one pit another's measurement.** This is worse than gap 1, and README.md warns only of hidden rows. Take `pit,horizon,top,bottom,c / a,A,0,10,4 / a,",10,20,5 / b,A,0,20,9 / b,",20,30,60`. Pit a gets a mean of 32, though its values are 4 and 5, and pit b isn't printed. With `A` for each ditto mark, they get 4.5 and 26. The text is valid CSV. Should a line break in the name of a pit or a horizon refuse the file?
11. **A `--missing` that matches nothing goes unnoticed.** `--intervals` takes a list with commas, but `--missing -9999,-99` is one code. So `pit,top,bottom,clay / a,0,10,4 / a,10,20,-9999 / a,20,30,-99` gets -3364.67 at a coverage of 1, and not 4 at 0.333333. Nor does `−9999`, pasted with a typographic minus, match -9999, or `-999.9` match the -999.9000244140625 that a 32-bit float makes of it.
12. **Stones mistyped as 100 give a stock that's too low.** Take `pit,top,bottom,soc,bd,stones / a,0,10,2,1,10 / a,10,30,3,1.4,100`, with `--density bd --stones stones --stock soc=%`. The second row is rock, though it has carbon and a soil's density, so the stock is 18. With stones of 10 it's 93.6.
13. **Without `--stones`, rock counts as soil.** README.md says to average water content without `--density`, but `--stones` needs that option. So in `pit,top,bottom,water,bd,stones / a,0,10,30,1,0 / a,10,30,0,,100`, the rock's 0 takes the mean from 30 to 10, and examples/forest.csv has its pit refused (exit code 1). With no column of stones, `--fill-density` also fills from bedrock: between 1.1 and 2.65, a horizon gets 1.875.
14. **Only its name tells one pit from another.** `site,pit,top,bottom,clay / north,1,0,10,5 / south,1,10,30,50`, with `--property clay`, is one pit with a mean of 35 and a coverage of 1. The other way round, a zero-width space or a byte-order mark in a name makes a second pit that looks the same, so an overlap of `a,0,20,4` and `a,10,30,6` isn't seen.
15. **A finely scanned core is slow on many intervals,** as README.md warns. One of 100,000 layers and 20 properties took 1 s for one interval, 11 s for 2,000 and 53 s for 10,000, though each list covered the core just once.
16. **The library takes a misspelled name for missing data.** `Weighing("BD")` on horizons that have `bd` succeeds, and leaves every mean and stock empty. The command refuses such a name.

## Since these reviews

The ticket "Five wrong answers that come with no warning" settled gaps 1, 3, 4, 5, 10 and 11. README.md gives the limits that remain.
