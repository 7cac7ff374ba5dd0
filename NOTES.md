# Notes

## Rules that must always hold
1. An average weights each horizon by how much of its thickness lies inside the interval. With `--density`, it weights it by its mass of fine earth there, except in the means of the density and the stones themselves.
2. A gap, or a missing measurement, density or stones, never counts as zero in a mean or a stock.
3. Coverage is the share of an interval's thickness that has data for the property, and the interval gets a mean exactly when some of it does. Rock is never data, and data by mass needs the horizon's density, measured or filled, and, with `--stones`, its stones.
4. A pit is refused if its horizons overlap, and layers that only touch are fine. The refusal names every offending layer, but needn't list every pair.
5. Splitting a horizon or rock into two with the same values never changes a mean, a coverage or a stock, even at a depth with more than 6 decimal places, and even if its density is filled.
6. A measurement written as a named code gives just the results that an empty cell would. So does a top or a bottom, unless the code is a number above -999 and below 999. A code that counts as empty there is no depth to split at.
7. Adding an accepted row with no bottom or no thickness, for bedrock or an absent layer, changes none of a pit's means or coverages. Unless it's rock, it changes no stock either.
8. An interval has a stock exactly when every depth in it has data for the property or is rock. So wherever it's cut, it has one exactly when both parts do, and before any rounding that's their sum.
9. A stock's value before printing is never negative, nor more than the mass of fine earth that holds it. Printing may round it past that mass, so 100% of 999.9996 t/ha prints as 1000.
10. `--fill-density` replaces no measured density, and changes no pit's refusal and no mean or coverage of the density or the stones. A filled density lies between the two that it came from.
11. A bare ditto mark never opens a cell that hides a row, or that gives one pit another's measurement. Rows that a note's unclosed quote hides, as after `"roots`, are a limit of the program, even if a ditto mark closes that quote.
12. Leaving other columns out with `--property` changes no mean, coverage or stock of a pit that's accepted either way.

## Other rules
These add to what SPEC.md and README.md say.

### The file
- It has to be UTF-8, with commas between its cells.
- Spaces around a cell are ignored. Outside a cell's quotes, that covers just plain spaces and tabs, in a row that's on one line. Any others refuse the file, so that a stray quote can't swallow the rows below it.
- The message mentions a ditto mark even if its cell is never closed, or is closed wrongly on a later line. A mark that has a space before it, or that a quote on the same line closes, refuses the file with CSV's own message.
- A row is empty if it has nothing but spaces and commas, however many, and it may come above the headings. A row of `NA`s or codes isn't empty, so `,,,-9999` refuses the file for having no pit name.
- Where files were joined, a later row of the same headings is reported as a refused pit, and the real pits are still printed.
- Neither `--property` nor `--missing` excuses a number under an empty heading. A cell with no heading that doesn't refuse the file is ignored.

### Names
- The headings pit, horizon, top and bottom may have any capitals. The names of pits and properties have to match exactly, in their capitals and in how Unicode spells an accent.
- `NA` is no name for a pit even in quotes, but `na` and `NA1` are names.

### Numbers
- A depth may be negative, for litter above the mineral surface. Once it's rounded, it has to be within 10^12 of 0.
- A measurement has up to 40 decimal places and 5,000 digits, and may have an exponent from -999 to 999. It's never rounded or guessed at, so anything else, such as `<0.1`, can't be read.
- A code comes before any other meaning of a measurement, so with `--missing 100` no row is rock.
- Every property is averaged as it's given, so pH is averaged on its log scale.

### Options
- The intervals may overlap each other.
- If `--intervals`, `--density` or `--stones` is repeated, only the last one counts.
- Two stocks of one property are refused even if their units are the same. A unit has to be spelled exactly.
- For `--fill-density`, horizons touch if their rounded depths do. A row with no thickness doesn't come between them, even if it's rock, and gives no density.

### The output
- Pits are printed in the order that they first appear, and intervals in the order given. A file that's refused gives no output.
- When a mean or a stock is rounded for printing, a tie goes away from zero.
- Names are written unchanged, even if a spreadsheet would take one for a formula.
- A refusal shows the rounded depths of layers that overlap.
