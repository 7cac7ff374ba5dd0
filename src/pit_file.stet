// Reads a CSV file that has a row for each horizon.
part pit_file_rules, pit_file_laws, proofs/layers

import csv
import ./averages { Amount, amount_in_horizons, amount_in_layer, amount_in_pit, average, stock }
import ./bedrock { Bottomless }
import ./depths { Depth, Interval, WrittenDepth, max_depth }
import ./filling { depends_on, is_below_densities, is_soil_at, soil_at }
import ./headings {
  BadHeadings, Columns, RowFormat, Settings, are_distinct, gives_other_names, has_columns,
  hides_a_number, is_wanted, names_in,
}
import ./laws { is_rock_at }
import ./missing {
  Code, is_empty_or_na, is_depth_code, is_empty_na_or_code, spells_empty_na_or_code,
  spells_empty_na_or_depth_code, spells_empty_or_na,
}
import ./numbers { Number }
import ./pits { Horizon, Pit }
import ./sheets { DittoMark, has_ditto, is_csv, is_text, next_row, rows_in }
import ./weighing {
  Sample, Weighing, are_in_range, by_mass, by_thickness, fits_unit, is_all_stones, means_rock,
}

// The cells stay as text until their pit is asked for, which takes much less memory.
pub type PitFile { format: RowFormat, records_by_pit: Map<Text, List<Record>> }

type Record { line: Size, cells: List<Text> }

// A mistake that can't be put down to one pit, so that no pit's result could be trusted.
pub type BadRow =
  | unnamed_pit(line: Size)
  | other_headings(line: Size)
  | stray_number(cell: Text, line: Size)

BadRow is Shown {
  fn text(self) -> Text {
    match self {
      :unnamed_pit(line) => "the pit has no name, on line {line}"
      :other_headings(line) =>
        "there's a second row of headings, on line {line}, and it differs from the first"
      :stray_number(cell, line) => "the number {cell} is under an empty heading, on line {line}"
    }
  }
}

// All that's wrong with one pit, with a sentence for each mistake.
pub data BadPit { reasons: List<Text> }

pub fn PitFile.read(text: Str, settings: Settings = Settings {}) -> PitFile
    fails csv.ParseError | DittoMark | BadHeadings | BadRow {
  spec body = csv.without_bom(text, true)

  // No file is refused without cause, and no row is lost, repeated or given to another pit.
  claim if is_csv(body) {
    succeeds == (not has_ditto(body) and is_usable(rows_in(body), settings))
  }

  claim if is_csv(body) and succeeds { result.holds(rows_in(body), settings) }

  sheets.read_leniently(text, strict => PitFile.read_strict(strict, settings))
}

fn PitFile.read_strict(text: Str, settings: Settings) -> PitFile
    fails csv.ParseError | DittoMark | BadHeadings | BadRow {
  spec body = csv.without_bom(text, true)
  spec rows = rows_in(body)
  claim if is_csv(body) {
    succeeds == (not has_ditto(body) and is_usable(rows, settings))
  }

  claim if is_csv(body) and fails csv.ParseError { kind, .. } {
    kind is :duplicate_column | :wrong_cell_count
  }

  claim if succeeds { result.holds(rows, settings) }

  var reader = csv.reader(text, ',')
  first_row = next_row(edit reader) else fail BadHeadings.missing_column("pit")
  names = headings.column_names(first_row)
  prove first_row == rows[0]
  if headings.has_repeat(names) {
    fail csv.ParseError { line: reader.line, kind: :duplicate_column }
  }

  format = RowFormat.find(names, settings)
  columns = format.columns

  var records_by_pit = Map<Text, List<Record>>()
  spec var done = 1
  while next_row(edit reader) is some(cells) {
    invariant sheets.is_plain(reader) and if is_csv(body) { is_csv(reader.remaining()) }
    invariant 1 <= done <= rows.size and rows[done..] == rows_in(reader.remaining())
    invariant has_ditto(reader.remaining()) == has_ditto(body)
    invariant every at in 1..done { fits_under(rows[at], names, settings.codes) }
    invariant are_grouped(records_by_pit, rows[1..done], columns.pit)

    prove cells == rows[done]
    prove rows[1..done + 1] == rows[1..done] + [rows[done]]
    spec done += 1
    line = reader.line
    if cells.size != names.size { fail csv.ParseError { line, kind: :wrong_cell_count } }
    if is_empty_or_na(cells[columns.pit]) { fail BadRow.unnamed_pit(line) }
    top = DepthCell.read(cells[columns.top], format.codes)
    if top is not :depth(_) and headings.are_other_headings(cells, names) {
      fail BadRow.other_headings(line)
    }

    if headings.find_stray_number(cells, names) is some(at) {
      fail BadRow.stray_number(cells[at], line)
    }

    records_by_pit.get_or_insert(cells[columns.pit], []).push(Record { line, cells })
  }

  PitFile { format, records_by_pit }
}

pub fn PitFile.properties(self) -> List<Text> {
  claim every name: Text {
    result.count_of(name) == Int(@format.columns.printed.has(name))
  }

  @format.columns.printed.keys()
}

// Returns the names in the order that they first appear.
pub fn PitFile.pit_names(self) -> List<Text> {
  claim every name: Text { result.count_of(name) == Int(@records_by_pit.has(name)) }

  @records_by_pit.keys()
}

// The name has to be one of `pit_names`.
pub fn PitFile.pit(self, name: Str) -> Pit fails BadPit {
  spec rows = @rows_of(name)

  // Each row that has a thickness becomes a horizon, and so does rock with no bottom, or else the
  // pit is refused with a reason.
  claim succeeds == make_a_pit(rows, @format)
  claim if fails BadPit { reasons } { reasons.size > 0 }
  claim if succeeds { is_pit_of(result, rows, @format) }

  records = @records_by_pit.get(name) else panic("the file has a pit of this name")
  var horizons = List<Horizon>(), bottomless = List<Bottomless>(), reasons = List<Text>()
  var deep_rock = List<Horizon>()
  for at, record in records {
    invariant reasons.is_empty()
      == every done in 0..at { is_readable(records[done].cells, @format) }
    invariant if reasons.is_empty() { are_horizons_of(horizons, rows[..at], @format) }
    invariant if reasons.is_empty() { are_bottomless_in(bottomless, rows[..at], @format) }
    invariant if reasons.is_empty() { are_deep_rock_of(deep_rock, rows[..at], @format) }

    match record.layer(@format, edit reasons) {
      :horizon(horizon) => horizons.push(horizon)
      :bottomless(row, rock) => {
        bottomless.push(row)
        if rock is some(horizon) { deep_rock.push(horizon) }
      }
      :nothing => {}
    }
  }

  // Without these steps, the claim about refusals needs a long search.
  prove reasons.is_empty() == every row in rows { is_readable(row, @format) }
  spec thick = horizons
  proof if reasons.is_empty() {
    layers_overlap_as_rows_do(horizons, bottomless, rows, @format)
  }

  reasons.append(bedrock.overlaps(bottomless, horizons))

  // If the rock overlapped anything, that's been reported, and `Pit` would report it again.
  if reasons.is_empty() { horizons.append(deep_rock) }
  pit = Pit(horizons) catch overlapping {
    fail BadPit { reasons: reasons + overlapping.pairs.map(pair => pair.text()) }
  }

  if not reasons.is_empty() { fail BadPit { reasons } }
  prove pits.are_apart(thick)
  prove make_a_pit(rows, @format)
  some(weighing) = @format.weighing else return pit
  pit.weighed(weighing) catch _ { panic("a row that's out of range gives a reason") }
}

// What a row adds to its pit. Rock that has no bottom is also a horizon, down to the deepest depth.
type Layer = horizon(Horizon) | bottomless(Bottomless, rock: Horizon?) | nothing

// Adds each mistake to `reasons`. If the depths are good, it still returns the layer, so that a
// mistake in a measurement doesn't hide an overlap.
fn Record.layer(self, format: RowFormat, edit reasons: List<Text>) -> Layer {
  claim reasons.size >= old reasons.size
  claim (reasons.size == old reasons.size) == is_readable(@cells, format)
  claim if is_readable(@cells, format) { is_layer_of(result, @cells, format) }

  name = @horizon_name(format.columns)
  extent = @extent(format) catch mistake {
    reasons.push("{name}: {mistake}")
    return :nothing
  }

  match extent {
    :between(interval) => {
      measurements = @checked_measurements(name, format, edit reasons)
      :horizon(Horizon { name, depths: interval, measurements })
    }
    :below(top) => {
      if @is_rock(format) {
        measurements = @checked_measurements(name, format, edit reasons)
        rock = Interval.between(top, max_depth)
          .map(interval => Horizon { name, depths: interval, measurements })
        return :bottomless(Bottomless { name, top }, rock)
      }

      if @has_measurement(format) { reasons.push("{name}: {Mistake.no_bottom}") }
      :bottomless(Bottomless { name, top }, none)
    }
    :flat => {
      if @has_measurement(format) and not @is_rock(format) {
        reasons.push("{name}: {Mistake.no_thickness}")
      }

      :nothing
    }
    :sliver => :nothing
  }
}

// Adds a reason for each cell that can't be read or is out of range, unless the row is rock.
fn Record.checked_measurements(
  self,
  name: Str,
  format: RowFormat,
  edit reasons: List<Text>,
) -> Map<Text, Number> {
  claim reasons.size >= old reasons.size
  claim (reasons.size == old reasons.size) == has_good_cells(@cells, format)
  claim every property: Text {
    result.get(property) == measurement_in(@cells, property, format)
  }

  var mistakes = List<Text>()
  measurements = @measurements(name, format, edit mistakes)
  if format.weighing is some(weighing) {
    if weighing.is_rock(measurements) { return measurements }
    mistakes.append(weighing.out_of_range(measurements).map(mistake => "{name}: {mistake}"))
  }

  reasons.append(mistakes)
  measurements
}

// Adds a reason for each cell that can't be read.
fn Record.measurements(
  self,
  name: Str,
  format: RowFormat,
  edit reasons: List<Text>,
) -> Map<Text, Number> {
  claim reasons.size >= old reasons.size
  claim (reasons.size == old reasons.size) == has_readable_cells(@cells, format)
  claim every property: Text {
    result.get(property) == measurement_in(@cells, property, format)
  }

  var measurements = Map<Text, Number>()
  for property, at in format.columns.properties {
    cell = @cells[at]
    if is_empty_na_or_code(cell, format.codes) { continue }
    match Number.read(cell) {
      some(value) => measurements[property] = value
      none => reasons.push("{name}: {Mistake.bad_number(property, cell)}")
    }
  }

  measurements
}

fn Record.is_rock(self, format: RowFormat) -> Bool {
  claim result == is_rock_row(@cells, format)

  some(Weighing { stones: some(name), .. }) = format.weighing else return false
  cell = @cells[format.columns.properties[name]]
  not is_empty_na_or_code(cell, format.codes)
    and Number.read(cell) is some(stones)
    and means_rock(stones)
}

// A measurement counts even if it can't be read.
fn Record.has_measurement(self, format: RowFormat) -> Bool {
  claim result == not is_all_missing(@cells, format)

  format.columns.properties.any((_, at) => not is_empty_na_or_code(@cells[at], format.codes))
}

// The line is always included, since a pit can have two horizons with the same name.
fn Record.horizon_name(self, columns: Columns) -> Text {
  if columns.horizon is some(at) and not @cells[at].is_empty() {
    "{@cells[at]} on line {@line}"
  } else {
    "line {@line}"
  }
}

// Where a row's depths put it.
type Extent =
  | between(Interval)
  | below(top: Depth)  // it has no bottom
  | flat               // its bottom is its top
  | sliver             // it has a thickness as written, but none once it's rounded

fn Record.extent(self, format: RowFormat) -> Extent fails Mistake {
  claim depths_of(@cells, format)
    == if succeeds and result is :between(interval) { interval } else { none }
  claim bottomless_top(@cells, format)
    == if succeeds and result is :below(top) { top } else { none }
  claim is_flat(@cells, format) == (succeeds and result is :flat)
  claim is_sliver(@cells, format) == (succeeds and result is :sliver)

  top_cell = @cells[format.columns.top]
  top = match DepthCell.read(top_cell, format.codes) {
    :depth(depth) => depth
    :code => fail :coded_top(top_cell)
    :empty_or_na | :unreadable => fail :bad_depth("top", top_cell)
  }

  bottom_cell = @cells[format.columns.bottom]
  bottom = match DepthCell.read(bottom_cell, format.codes) {
    :depth(depth) => depth
    :empty_or_na | :code => return :below(top.rounded)
    :unreadable => fail :bad_depth("bottom", bottom_cell)
  }

  if Interval.between(top.rounded, bottom.rounded) is some(interval) { return :between(interval) }

  order = top.number.compare(bottom.number)
  if order > 0 { fail :no_thickness }
  if order == 0 { :flat } else { :sliver }
}

// What a cell under top or bottom says.
type DepthCell = depth(WrittenDepth) | empty_or_na | code | unreadable

fn DepthCell.read(cell: Str, codes: [Code]) -> DepthCell {
  if is_empty_or_na(cell) { return :empty_or_na }
  if is_depth_code(cell, codes) { return :code }
  depth = WrittenDepth.read(cell) else return :unreadable
  :depth(depth)
}

type Mistake =
  | bad_depth(column: Text, cell: Text)
  | bad_number(column: Text, cell: Text)
  | coded_top(cell: Text)
  | no_thickness
  | no_bottom

Mistake is Shown {
  fn text(self) -> Text {
    match self {
      :bad_depth(column, cell) => "{column} \"{cell}\" isn't a number of up to {numbers.places} decimal places, within {max_depth.with_commas()} of 0"
      :bad_number(column, cell) =>
        "{column} \"{cell}\" isn't NA or a number of up to {numbers.places} decimal places"
      :coded_top(cell) => "top \"{cell}\" is a code for a missing value"
      :no_thickness => "the top isn't above the bottom"
      :no_bottom => "it has a measurement, but no bottom"
    }
  }
}
