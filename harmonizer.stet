// Puts soil horizons on common depth intervals, by thickness-weighted averaging. Make a `Pit` from
// its horizons, and pass it to `average` or `harmonize`. To weight by soil mass, pass
// `pit.weighed(weighing)` in its place. Nothing here does any input or output.

pub module

import ./src/averages
import ./src/depths
import ./src/numbers
import ./src/pits
import ./src/weighing

pub type Horizon = pits.Horizon
pub type Pit = pits.Pit
pub type Overlapping = pits.Overlapping
pub type Overlap = pits.Overlap

pub type Weighing = weighing.Weighing
pub type Stock = weighing.Stock
pub type Unit = weighing.Unit
pub type BadWeighing = weighing.BadWeighing
pub type Unweighable = pits.Unweighable
pub type Implausible = pits.Implausible
pub type OutOfRange = weighing.OutOfRange

pub type Depth = depths.Depth
pub type Distance = depths.Distance
pub type Interval = depths.Interval

// Rock that has no bottom is a horizon that goes down to here.
pub const max_depth = depths.max_depth

pub type Number = numbers.Number
pub type SignificantDigits = numbers.SignificantDigits

pub type Average = averages.Average
pub type Row = averages.Row

// The three claims below carry what's proved in src/ over to the functions that callers use.

// Returns the property's mean over the interval, and the share of the interval that had data.
pub fn average(pit: Pit, interval: Interval, property: Str) -> Average {
  claim result == averages.average(pit, interval, property)

  averages.average(pit, interval, property)
}

// Returns the property's stock in t/ha, taking depths as centimeters. Returns none unless the pit's
// weighing asks for that stock, and every depth in the interval has data or is rock.
pub fn stock(pit: Pit, interval: Interval, property: Str) -> Number? {
  claim result == averages.stock(pit, interval, property)

  averages.stock(pit, interval, property)
}

// Returns a row for each property in the first interval, then for each in the second, and so on.
pub fn harmonize(pit: Pit, intervals: [Interval], properties: [Text]) -> List<Row> {
  claim result == averages.harmonize(pit, intervals, properties)

  averages.harmonize(pit, intervals, properties)
}

// Returns none for text that isn't a number, and for a number that would have to be rounded.
pub fn read_depth(text: Str) -> Depth? { depths.read_depth(text) }
