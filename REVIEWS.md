# Reviews

## 2027-01-06, after `--fill-density`

**No bug was found.**

### What was tried
- 22,500 generated pits against a new model in exact fractions. They mixed filling, stones, rock, rows with no bottom or no thickness, depths at the edge of rounding, codes, bad cells, quotes, `--property` and `--digits`, in shuffled rows. Every output row and exit code matched, with 2,440 pits refused and 2,939 densities filled.
- About 40 spellings of a number, as a depth and as a measurement, and the extremes of depths and digits.
- Byte-order marks, line endings, stray quotes, notes that span lines, repeated rows, joined files, a file cut short, links, and the output piped back in.
- A million horizons (12 s, or 17 s with filling and two stocks, in 420 MB), 50,000 columns (7 s), and 100,000 layers on 10,000 intervals (4 s).
- The library: weighing a pit twice, an empty pit, the smallest densities, and 100,000 copies of one horizon.

### For the owner to decide
README.md or NOTES.md allows each of these, but they could hurt a user. The worst are first. Rows are separated by ` / `, and the exit code is 0 with no warning unless it says otherwise.

1. **A ditto mark can hide rows, and whole pits.** Take `pit,top,bottom,c,note / a,0,10,4,x / a,10,20,6," / b,0,30,9,y / b,30,40,9,roots to 5"`, with `--property c`. Pit b isn't printed at all. One ditto mark and a later inch mark are enough. Two ditto marks can also hide an overlap, so that the pit is accepted. The text is valid CSV. Should a cell in quotes whose lines look like rows refuse the file?
2. **Joined files can swap two properties.** In `pit,top,bottom,clay,pH / a,0,10,40,5 / site,top,bottom,pH,clay / b,0,10,5,40`, the second headings lack `pit`, so they aren't seen as headings. Pit b is printed with clay 5 and pH 40. The exit code is 1, but the message only refuses a "pit site".
3. **`--property` can decide whether there's a stock.** Take `pit,top,bottom,soc,pH,bd / a,0,10,25,5,1.1 / a,10,20,18,6, / a,20,30,18,7, / a,30,40,12,7,1.4`, with `--intervals 0-40 --density bd --stock soc=g/kg --fill-density`. It gets no stock and a coverage of 0.5. Adding `--property soc` gives 89.3 and 1, though the ticket fills neither horizon. This is the open question in NOTES.md. Nor is there a limit to such a run: three named horizons with equal carbon, 95 cm in all, between litter of 0.1 and subsoil of 1.7, all got 0.9.
4. **A code in a depth is taken as a depth, even if `--missing` names it.** With `--missing -9999`, `a,-9999,10,4` gives a mean of 4 and a coverage of 1 for the interval -5-0. With `--missing 9999`, `b,10,9999,6` covers everything below 10. Should these refuse the pit?
5. **Impossible measurements give a stock.** With `--stock soc=%`, 10 cm at a density of 1 gives 3,800 t/ha for a soc of 380 (really g/kg), and -99,990 for an unnamed -9999. Unlike the density and the stones, a stock's measurements have no range.
6. **Wrong units go unnoticed.** Depths in meters give a stock that's 100 times too small, and stones of 0.4 are taken as 0.4%.
7. **Some means aren't the physical ones.** With `--density`, water contents by volume of 80 and 30, in equal layers with densities of 0.2 and 1.4, give 36.25 and not 55. pH 4 and pH 8 give 6.
8. **A repeated `--intervals` drops the earlier list,** though `--property`, `--missing` and `--stock` add up. `--intervals 0-30 --intervals 30-60` prints just 30-60.
9. **A pit named `=1+1` is printed as it is,** so a spreadsheet would run it as a formula.
