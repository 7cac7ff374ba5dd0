// Turns one pit's rows into a Pit, or into the reasons why it's refused.
part pit_rows_rules, pit_rows_laws, proofs/ground, proofs/layers

import ./averages { average, stock }
import ./bottomless { Bottomless }
import ./depths { Depth, Interval, WrittenDepth, max_depth }
import ./filling { depends_on, is_below_densities, is_soil_at, soil_at }
import ./headings { Columns, RowFormat, Settings, is_wanted }
import ./laws { is_rock_at }
import ./missing {
  Code, is_depth_code, is_empty_na_or_code, is_empty_or_na, spells_empty_na_or_code,
  spells_empty_na_or_depth_code,
}
import ./numbers { Number }
import ./pits { Horizon, Pit }
import ./weighing { Weighing, are_in_range, fits_unit, is_all_stones, means_rock }

// A row as it's written, and the line that it starts on.
pub data Record { line: Size, cells: List<Text> }

// All that's wrong with one pit, with a sentence for each mistake.
pub data BadPit { reasons: List<Text> }

pub fn build_pit(records: [Record], format: RowFormat) -> Pit fails BadPit {
  spec rows = records.map(record => record.cells)
  claim succeeds == make_a_pit(rows, format)
  claim if fails BadPit { reasons } { reasons.size > 0 }
  claim if succeeds { is_pit_of(result, rows, format) }

  var horizons = List<Horizon>(), bottomless_rows = List<Bottomless>(), reasons = List<Text>()
  for at, record in records {
    invariant reasons.is_empty()
      == every done in 0..at { is_faultless(records[done].cells, format) }
    invariant if reasons.is_empty() { are_horizons_of(horizons, rows[..at], format) }
    invariant if reasons.is_empty() { are_bottomless_in(bottomless_rows, rows[..at], format) }

    match record.layer(format, edit reasons) {
      :horizon(horizon) => horizons.push(horizon)
      :bottomless(row) => bottomless_rows.push(row)
      :nothing => {}
    }
  }

  // Without these steps, the claim about refusals needs a long search.
  prove reasons.is_empty() == every row in rows { is_faultless(row, format) }
  proof if reasons.is_empty() {
    layers_overlap_as_rows_do(horizons, bottomless_rows, rows, format)
    deep_rock_is_bottomless(rows, format)
  }

  reasons.append(bottomless.overlaps(bottomless_rows, horizons))

  // If such a row overlapped anything, that's been reported, and `Pit` would report it again.
  if reasons.is_empty() and bottomless_rows is [row] and row.horizon() is some(rock) {
    horizons.push(rock)
  }

  pit = Pit(horizons) catch overlapping {
    fail BadPit { reasons: reasons + overlapping.pairs.map(pair => pair.text()) }
  }

  if not reasons.is_empty() { fail BadPit { reasons } }
  some(weighing) = format.weighing else return pit
  pit.weighed(weighing) catch _ { panic("a row that's out of range gives a reason") }
}

// What a row adds to its pit.
type Layer = horizon(Horizon) | bottomless(Bottomless) | nothing

// Adds each mistake to `reasons`. If the depths are good, it still returns the layer, so that a
// mistake in a measurement doesn't hide an overlap.
fn Record.layer(self, format: RowFormat, edit reasons: List<Text>) -> Layer {
  claim reasons.size >= old reasons.size
  claim (reasons.size == old reasons.size) == is_faultless(@cells, format)
  claim if is_faultless(@cells, format) { is_layer_of(result, @cells, format) }

  name = @horizon_name(format.columns)
  found = @extent(format) catch mistake {
    reasons.push("{name}: {mistake}")
    return :nothing
  }

  extent = found else return :nothing
  stones = @stones(format)
  is_rock = stones is some(share) and means_rock(share)
  var mistakes = List<Text>()
  layer: Layer = match extent {
    :between(interval) => {
      measurements = @measurements(name, stones, format, edit mistakes)
      if format.weighing is some(weighing) {
        mistakes.append(weighing.out_of_range(measurements).map(mistake => "{name}: {mistake}"))
      }

      :horizon(Horizon { name, depths: interval, measurements })
    }
    :below(top) if is_rock => {
      rock = @measurements(name, stones, format, edit mistakes)
      :bottomless(Bottomless { name, top, rock })
    }
    :below(top) => {
      if @has_measurement(format) { mistakes.push("{name}: {Mistake.no_bottom}") }
      :bottomless(Bottomless { name, top, rock: none })
    }
    :flat => {
      if @has_measurement(format) { mistakes.push("{name}: {Mistake.no_thickness}") }
      :nothing
    }
  }

  // Only its depths can be wrong with rock, whatever its other cells say.
  if not is_rock { reasons.append(mistakes) }
  layer
}

// Returns none if they're missing or can't be read, or if no column is named for them.
fn Record.stones(self, format: RowFormat) -> Number? {
  claim result == stones_in(@cells, format)

  some(Weighing { stones: some(name), .. }) = format.weighing else return none
  cell = @cells[format.columns.properties[name]]
  if is_empty_na_or_code(cell, format.codes) { none } else { Number.read(cell) }
}

// Adds a mistake for each cell that can't be read. Reading a number is slow, so it takes the stones
// that were read already.
fn Record.measurements(
  self,
  name: Str,
  stones: Number?,
  format: RowFormat,
  edit mistakes: List<Text>,
) -> Map<Text, Number> {
  proved require stones == stones_in(@cells, format)
  claim mistakes.size >= old mistakes.size
  claim (mistakes.size == old mistakes.size) == has_readable_cells(@cells, format)
  claim every property: Text {
    result.get(property) == measurement_in(@cells, property, format)
  }

  var measurements = Map<Text, Number>()
  for property, at in format.columns.properties {
    if stones is some(value) and format.weighing?.stones == property {
      measurements[property] = value
      continue
    }

    cell = @cells[at]
    if is_empty_na_or_code(cell, format.codes) { continue }
    match Number.read(cell) {
      some(value) => measurements[property] = value
      none => mistakes.push("{name}: {Mistake.bad_number(property, cell)}")
    }
  }

  measurements
}

// A measurement counts even if it can't be read.
fn Record.has_measurement(self, format: RowFormat) -> Bool {
  claim result == not is_all_missing(@cells, format)

  format.columns.properties.any((_, at) => not is_empty_na_or_code(@cells[at], format.codes))
}

// The line is always included, since a pit can have two horizons with the same name.
fn Record.horizon_name(self, columns: Columns) -> Text {
  if columns.horizon is some(at) and not @cells[at].is_empty() {
    "{@cells[at]} on line {@line}"
  } else {
    "line {@line}"
  }
}

// Where a row's depths put it.
type Extent =
  | between(Interval)
  | below(top: Depth)  // it has no bottom
  | flat               // its bottom is its top

// Returns none for a sliver, which has a thickness as written, but none once it's rounded.
fn Record.extent(self, format: RowFormat) -> Extent? fails Mistake {
  claim depths_of(@cells, format)
    == if succeeds and result is some(:between(interval)) { interval } else { none }
  claim bottomless_top(@cells, format)
    == if succeeds and result is some(:below(top)) { top } else { none }
  claim is_flat(@cells, format) == (succeeds and result is some(:flat))
  claim is_sliver(@cells, format) == (succeeds and result is none)

  top_cell = @cells[format.columns.top]
  top = match DepthCell.read(top_cell, format.codes) {
    :depth(depth) => depth
    :code => fail :coded_top(top_cell)
    :empty_or_na | :unreadable => fail :bad_depth("top", top_cell)
  }

  bottom_cell = @cells[format.columns.bottom]
  bottom = match DepthCell.read(bottom_cell, format.codes) {
    :depth(depth) => depth
    :empty_or_na | :code => return :below(top.rounded)
    :unreadable => fail :bad_depth("bottom", bottom_cell)
  }

  if Interval.between(top.rounded, bottom.rounded) is some(interval) { return :between(interval) }

  order = top.number.compare(bottom.number)
  if order > 0 { fail :no_thickness }
  if order == 0 { :flat } else { none }
}

// What a cell under top or bottom says.
pub type DepthCell = depth(WrittenDepth) | empty_or_na | code | unreadable

pub fn DepthCell.read(cell: Str, codes: [Code]) -> DepthCell {
  if is_empty_or_na(cell) { return :empty_or_na }
  if is_depth_code(cell, codes) { return :code }
  depth = WrittenDepth.read(cell) else return :unreadable
  :depth(depth)
}

type Mistake =
  | bad_depth(column: Text, cell: Text)
  | bad_number(column: Text, cell: Text)
  | coded_top(cell: Text)
  | no_thickness
  | no_bottom

Mistake is Shown {
  fn text(self) -> Text {
    match self {
      :bad_depth(column, cell) => "{column} \"{cell}\" isn't a number of up to {numbers.places} decimal places, within {max_depth.with_commas()} of 0"
      :bad_number(column, cell) =>
        "{column} \"{cell}\" isn't NA or a number of up to {numbers.places} decimal places"
      :coded_top(cell) => "top \"{cell}\" is a code for a missing value"
      :no_thickness => "the top isn't above the bottom"
      :no_bottom => "it has a measurement, but no bottom"
    }
  }
}
