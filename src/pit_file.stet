// Reads a CSV file that has a row for each horizon, and groups its rows by their pit.
import csv
import ./headings {
  BadHeadings, RowFormat, Settings, are_distinct, gives_other_names, has_columns, hides_a_number,
  names_in,
}
import ./laws
import ./missing { Code, is_empty_or_na, spells_empty_or_na }
import ./pit_rows { BadPit, DepthCell, Record, depth_from, is_pit_of, make_a_pit }
import ./pits { Pit }
import ./sheets { DittoMark, has_ditto, is_csv, is_text, next_row, rows_in }
import ./weighing { Weighing }

// The cells stay as text until their pit is asked for, which takes much less memory.
pub type PitFile { format: RowFormat, records_by_pit: Map<Text, List<Record>> }

// A mistake that can't be put down to one pit, so that no pit's result could be trusted.
pub type BadRow =
  | unnamed_pit(line: Size)
  | other_headings(line: Size)
  | stray_number(cell: Text, line: Size)

BadRow is Shown {
  fn text(self) -> Text {
    match self {
      :unnamed_pit(line) => "the pit has no name, on line {line}"
      :other_headings(line) =>
        "there's a second row of headings, on line {line}, and it differs from the first"
      :stray_number(cell, line) => "the number {cell} is under an empty heading, on line {line}"
    }
  }
}

pub fn PitFile.read(text: Str, settings: Settings = Settings {}) -> PitFile
    fails csv.ParseError | DittoMark | BadHeadings | BadRow {
  spec body = csv.without_bom(text, true)

  // No file is refused without cause, and no row is lost, repeated or given to another pit.
  claim if is_csv(body) {
    succeeds == (not has_ditto(body) and is_usable(rows_in(body), settings))
  }

  claim if is_csv(body) and succeeds { result.holds(rows_in(body), settings) }

  sheets.read_leniently(text, strict => PitFile.read_strict(strict, settings))
}

fn PitFile.read_strict(text: Str, settings: Settings) -> PitFile
    fails csv.ParseError | DittoMark | BadHeadings | BadRow {
  spec body = csv.without_bom(text, true)
  spec rows = rows_in(body)
  claim if is_csv(body) {
    succeeds == (not has_ditto(body) and is_usable(rows, settings))
  }

  claim if is_csv(body) and fails csv.ParseError { kind, .. } {
    kind is :duplicate_column | :wrong_cell_count
  }

  claim if succeeds { result.holds(rows, settings) }

  var reader = csv.reader(text, ',')
  first_row = next_row(edit reader) else fail BadHeadings.missing_column("pit")
  names = headings.column_names(first_row)
  prove first_row == rows[0]
  if headings.has_repeat(names) {
    fail csv.ParseError { line: reader.line, kind: :duplicate_column }
  }

  format = RowFormat.find(names, settings)
  columns = format.columns

  var records_by_pit = Map<Text, List<Record>>()
  spec var done = 1
  while next_row(edit reader) is some(cells) {
    invariant sheets.is_plain(reader) and if is_csv(body) { is_csv(reader.remaining()) }
    invariant 1 <= done <= rows.size and rows[done..] == rows_in(reader.remaining())
    invariant has_ditto(reader.remaining()) == has_ditto(body)
    invariant every at in 1..done { fits_under(rows[at], names, settings.codes) }
    invariant are_grouped(records_by_pit, rows[1..done], columns.pit)

    prove cells == rows[done]
    prove rows[1..done + 1] == rows[1..done] + [rows[done]]
    spec done += 1
    line = reader.line
    if cells.size != names.size { fail csv.ParseError { line, kind: :wrong_cell_count } }
    if is_empty_or_na(cells[columns.pit]) { fail BadRow.unnamed_pit(line) }
    top = DepthCell.read(cells[columns.top], format.codes)
    if top is not :depth(_) and headings.are_other_headings(cells, names) {
      fail BadRow.other_headings(line)
    }

    if headings.find_stray_number(cells, names) is some(at) {
      fail BadRow.stray_number(cells[at], line)
    }

    records_by_pit.get_or_insert(cells[columns.pit], []).push(Record { line, cells })
  }

  PitFile { format, records_by_pit }
}

pub fn PitFile.properties(self) -> List<Text> {
  claim every name: Text {
    result.count_of(name) == Int(@format.columns.printed.has(name))
  }

  @format.columns.printed.keys()
}

// Returns the names in the order that they first appear.
pub fn PitFile.pit_names(self) -> List<Text> {
  claim every name: Text { result.count_of(name) == Int(@records_by_pit.has(name)) }

  @records_by_pit.keys()
}

// The name has to be one of `pit_names`.
pub fn PitFile.pit(self, name: Str) -> Pit fails BadPit {
  spec rows = @rows_of(name)

  // Each row that has a thickness becomes a horizon, and so does rock with no bottom, or else the
  // pit is refused with a reason.
  claim succeeds == make_a_pit(rows, @format)
  claim if fails BadPit { reasons } { reasons.size > 0 }
  claim if succeeds { is_pit_of(result, rows, @format) }

  records = @records_by_pit.get(name) else panic("the file has a pit of this name")
  pit_rows.build_pit(records, @format)
}

// The claims are written in these terms. A row is its cells, as `sheets.rows_in` gives them, and
// the first row has the headings.

// Whether the file has none of the mistakes that refuse all of it.
spec fn is_usable(rows: [List<List<u8>>], settings: Settings) -> Bool {
  headings = rows.first() else return false
  names = names_in(headings)
  are_distinct(names)
    and has_columns(names, settings)
    and every at in 1..rows.size { fits_under(rows[at], names, settings.codes) }
}

spec fn fits_under(row: [List<u8>], names: [List<u8>], codes: [Code]) -> Bool {
  row.size == names.size
    and names.find("pit") is some(pit)
    and not spells_empty_or_na(row[pit])
    and names.find("top") is some(top)
    and if not is_depth(row[top], codes) { not gives_other_names(row, names) }
    and not hides_a_number(row, names)
}

spec fn is_depth(cell: [u8], codes: [Code]) -> Bool {
  is_text(cell) and depth_from(cell, codes) is not none
}

spec fn PitFile.holds(self, rows: [List<List<u8>>], settings: Settings) -> Bool {
  rows.size > 0
    and @format.is_found_in(names_in(rows[0]), settings)
    and are_grouped(@records_by_pit, rows[1..], @format.columns.pit)
}

// Whether each name has just the rows with that name in `column`, in their order.
spec fn are_grouped(groups: Map<Text, List<Record>>, rows: [List<List<u8>>], column: Int) -> Bool {
  every name: Text {
    own = rows.filter(row => row.get(column) == name)
    match groups.get(name) {
      some(records) => own.size > 0 and records.map(record => record.cells) == own
      none => own.size == 0
    }
  }
}

spec fn PitFile.rows_of(self, name: Str) -> [List<Text>] {
  records = @records_by_pit.get(name) else return []
  records.map(record => record.cells)
}

pub proof fn filling_refuses_no_file(
  rows: [List<List<u8>>],
  settings: Settings,
  a: Weighing,
  b: Weighing,
) {
  require laws.weigh_alike(a, b)
  claim is_usable(rows, Settings { ..settings, weighing: a })
    == is_usable(rows, Settings { ..settings, weighing: b })
}
