# Notes

## Open questions about the spec
- **Is a horizon with no thickness, or with no bottom depth, an error?** Surveys sometimes record bedrock in those ways. Here it refuses its pit, because its measurements would otherwise vanish without a word.
- **Does a refused pit stop the whole file?** Here it doesn't. The other pits are still printed, and the exit code says that some were refused.

## Rules that must always hold
1. An average weights each horizon by how much of its thickness lies inside the interval.
2. A gap or a missing measurement never counts as zero.
3. An interval with no data for a property gets no value, and one with any data gets a value.
4. Coverage is the share of the interval that had data for that property.
5. A pit is refused if its horizons overlap, and every offending layer is named. Layers that only touch are fine.
6. Splitting a horizon into two with the same values never changes a result.
