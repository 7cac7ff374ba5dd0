# Notes

## Open questions about the spec
- **Does rule 13 cover a ditto mark that closes a quote left open above it?** After a note typed as `"roots`, a later ditto mark in that column ends the cell, and the rows between are hidden. That's taken to be the open quote's fault, and isn't refused, since the ticket accepts a note that ends in a line break and a quote.
- **Does rule 15 cover a printed stock's last digit?** It's taken to be about the exact stock, since the ticket leaves printing as it is. So 100% of 999.9996 t/ha of fine earth prints as 1000. Rounding stocks down would prevent that, but would change the last digit of many others.

## Rules that must always hold
1. An average weights each horizon by how much of its thickness lies inside the interval. With `--density`, it weights it by its mass of fine earth there, except in the means of the density and the stones themselves.
2. A gap, or a missing measurement, density or stones, never counts as zero in a mean or a stock.
3. An interval with no data for a property gets no mean, and one with any data gets a mean. Rock is never data, and a mean by mass needs the horizon's density, measured or filled, and, with `--stones`, its stones.
4. Coverage is the share of the interval's thickness that had data for that property.
5. A pit is refused if its horizons overlap, and every offending layer is named. Layers that only touch are fine.
6. Splitting a horizon or rock into two with the same values never changes a mean, a coverage or a stock, even at a depth with more than 6 decimal places, and even if its density is filled. A code that counts as an empty top or bottom is no depth to split at.
7. A measurement written as a named code gives just the results that an empty cell would. So does a top or a bottom, unless the code is a number above -999 and below 999.
8. Adding an accepted bedrock row to a pit changes none of its means or coverages. Unless it's rock, it changes no stock either.
9. An interval has a stock exactly when every depth in it has data for the property or is rock.
10. Stocks add up. Before any rounding, an interval has a stock exactly when both parts of it do, wherever it's cut, and it's their sum.
11. A measured density is never replaced, and a filled one lies between the two that it came from.
12. `--fill-density` changes no pit's refusal, and no mean or coverage of the density or the stones.
13. A bare ditto mark never hides a row, or gives one pit another's measurement.
14. Leaving other columns out with `--property` changes no mean, coverage or stock of a pit that's accepted either way.
15. A stock is never negative, nor more than the mass of fine earth that holds it.

## Other rules
- A depth may be negative, for litter above the mineral surface. Once it's rounded, it has to be within 10^12 of 0. A refusal shows the rounded depths of layers that overlap.
- A measurement has up to 40 decimal places and 5,000 digits, and may have an exponent from -999 to 999.
- A measurement is never rounded or guessed at. A depth or a measurement that can't be read, such as `<0.1`, refuses its pit, unless it's a measurement in rock, or in a row that only rounding leaves with no thickness. Nor is a density, a figure for stones or a measurement for a stock checked for its range in such a row.
- A top below its bottom as written refuses its pit, even if the two round to the same depth, and even in rock.
- A code comes before any other meaning of a number, so with `--missing 100` no row is rock.
- In a row with no bottom or no thickness, a cell that can't be read, such as `<0.1` or `granite`, counts as a measurement if its column is being averaged, or is the density or the stones. It refuses the pit, unless the row is rock.
- A refusal names each offending layer at least once, but needn't list every pair that overlaps.
- The whole file is refused, with no output, if it isn't UTF-8 CSV with commas, lacks or repeats a column, or has a row with no pit name or the wrong number of cells. `NA` counts as no name, even in quotes, but `na` and `NA1` are names.
- Where files were joined, a later row of headings that differs from the first refuses the whole file. One that's the same is reported as a refused pit, and the real pits are still printed. A row counts as headings if it has the cells pit, top and bottom, and no top depth.
- Rows with the same pit name are one pit, wherever they are in the file. Pits are printed in the order that they first appear.
- A number under an empty heading refuses the whole file, even with `--property`, and even if it's a named code. The first column is exempt. Any other cell with no heading is ignored.
- Spaces around a cell are ignored.
- Outside a cell's quotes, that covers just plain spaces and tabs, in a row that's on one line. Any others refuse the file, so that a stray quote can't swallow the rows below it.
- The message mentions a ditto mark even if its cell is never closed, or is closed wrongly on a later line. A mark that has a space before it, or that a quote on the same line closes, refuses the file with CSV's own message. Only plain spaces and tabs may come between a ditto mark and its comma or line's end.
- A row with nothing but spaces and commas is ignored, however many cells it has, even above the headings. A row of `NA`s or codes isn't empty, so `,,,-9999` refuses the file for having no pit name.
- The headings pit, horizon, top and bottom may have any capitals. The names of pits and properties have to match exactly, in their capitals and in how Unicode spells an accent.
- The intervals may overlap each other, and are printed in the order given. If `--intervals`, `--density` or `--stones` is repeated, only the last one counts.
- For `--fill-density`, horizons touch if their rounded depths do. A row with no thickness doesn't come between them, even if it's rock (rule 8), and gives no density.
- Two stocks of one property are refused even if their units are the same. A unit has to be spelled exactly.
- A mean or a stock is cut off after 40 decimal places. A printed one is then rounded to the nearest, with a tie going away from zero. A printed coverage is rounded down, so 1 means no gap at all.
- Every property is averaged as it's given, so pH is averaged on its log scale.
- Names are written to the output unchanged, even if a spreadsheet would take one for a formula.
