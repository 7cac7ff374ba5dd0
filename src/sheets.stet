// Reads CSV as people and spreadsheets write it, with stray spaces and empty rows.
import csv
import system { no_limit }
import unicode

// A bare `"`, which CSV takes for the start of a cell that swallows the rows below it. The line is
// the one that its row starts on.
pub data DittoMark { line: Size }

DittoMark is Shown {
  fn text(self) -> Text {
    "a quote looks like a ditto mark, which can hide the rows below it, on line {@line}"
  }
}

// Returns what `read_strict` makes of the text, once any spaces outside its quotes are dropped.
// Valid CSV is read just once. Other text is read again from a trimmed copy, and if that fails too,
// a third time, to see whether a ditto mark is the real mistake.
pub fn read_leniently<T: Owned, E>(
  text: Str,
  read_strict: fn(Str) -> T fails csv.ParseError | E,
) -> T {
  read_strict(text) catch csv.ParseError {
    kind: :bare_quote | :text_after_quote | :unclosed_quote,
    ..,
  } {
    read_trimmed(text, read_strict)
  }
}

fn read_trimmed<T: Owned, E>(text: Str, read_strict: fn(Str) -> T fails csv.ParseError | E) -> T {
  strict = trim_around_quotes(text)
  read_strict(strict) catch csv.ParseError(mistake) {
    check_for_ditto(strict, mistake)
    fail mistake
  }
}

// Returns the next row that isn't empty, without the spaces around its cells. An empty row may have
// any number of cells, so this needs a `csv.reader`, which doesn't count them.
pub fn next_row(edit reader: csv.Reader) -> List<Text>? fails csv.ParseError | DittoMark {
  proved require is_plain(reader)
  claim if succeeds { is_plain(reader) }
  claim if is_csv((old reader).remaining()) {
    fails DittoMark(_) or (succeeds and is_csv(reader.remaining()))
  }

  claim if fails DittoMark(_) { has_ditto((old reader).remaining()) }
  claim if succeeds {
    has_ditto(reader.remaining()) == has_ditto((old reader).remaining())
  }

  claim if succeeds {
    match result {
      some(cells) => rows_in((old reader).remaining()) == [cells] + rows_in(reader.remaining())
      none => rows_in((old reader).remaining()).size == 0 and not has_ditto(reader.remaining())
    }
  }

  spec var rest = reader.remaining()
  while reader.next() {
    invariant rest == reader.remaining()
    invariant is_plain(reader)
    invariant if is_csv((old reader).remaining()) { is_csv(reader.remaining()) }
    invariant rows_in(reader.remaining()) == rows_in((old reader).remaining())
    invariant has_ditto(reader.remaining()) == has_ditto((old reader).remaining())

    cells = reader.row.map(cell => Text(unicode.trim(cell)))
    spec first = csv.table_of(rest, ',')[0]
    prove cells == trimmed_row(first)
    proof first_row_is_kept_if_filled(rest, first, reader.remaining())
    proof ditto_is_first_or_later(rest, first, reader.remaining())
    prove reader.row == first
    spec rest = reader.remaining()
    if reader.row.any(cell => is_opened_by_ditto(cell)) { fail DittoMark { line: reader.line } }
    if cells.any(cell => not cell.is_empty()) { return cells }
  }

  none
}

// Takes a cell that still has its spaces. If it has a line break, it must have been in quotes.
fn is_opened_by_ditto(cell: Str) -> Bool {
  claim result == is_ditto_cell(cell)

  if not cell.has('\n') { return false }
  rest = cell.trim_start_chars(spaces_and_tabs)
  rest.starts_with(",") or rest.starts_with("\n") or rest.starts_with("\r\n")
}

const spaces_and_tabs = ascii_set(" \t")

// A ditto mark's cell may never be closed, or be closed wrongly on some later line, which CSV then
// blames. To find the mark, this closes the cell just above that mistake.
fn check_for_ditto(text: Str, mistake: csv.ParseError) fails DittoMark {
  lines = text.lines()
  above = if mistake.kind is :unclosed_quote {
    lines[..]
  } else {
    lines.first_items(mistake.line - 1)
  }

  closed = "{above.join("\n")}\n\""
  var reader = csv.reader(closed, ',')
  loop {
    row = next_row(edit reader) catch csv.ParseError(_) { return }
    if row is none { return }
  }
}

// Drops the spaces and tabs outside a cell's quotes, but only in rows that are on one line.
// Otherwise a stray quote after a space, such as a ditto mark, would swallow the rows below it.
fn trim_around_quotes(text: Str) -> Text {
  var output = "", ends_in_quotes = false
  for line in text.split('\n') {
    starts_in_quotes = ends_in_quotes
    if line.count("\"") % 2 == 1 { ends_in_quotes = not ends_in_quotes }
    if starts_in_quotes or ends_in_quotes {
      output.add("{line}\n")
    } else {
      output.add(csv.repair("{line}\n", ',', csv.Leniency { trim_around_quotes: true }))
    }
  }

  _ = output.pop()  // The last part had no line break after it.
  output
}

// Whether the reader is from `csv.reader`, and can go on.
pub spec fn is_plain(reader: csv.Reader) -> Bool {
  reader.separator_byte() == ','
    and reader.names.size == 0
    and reader.max_cells == no_limit
    and not reader.is_exact()
    and not reader.has_failed()
}

// Whether the text is strict CSV, though its rows may differ in length.
pub spec fn is_csv(text: [u8]) -> Bool { csv.is_table(text, ',', no_limit) }

// The rows that the csv library's grammar finds in a text, trimmed, apart from the empty ones.
pub spec fn rows_in(text: [u8]) -> [List<List<u8>>] {
  opaque
  csv.table_of(text, ',').map(row => trimmed_row(row)).filter(row => is_filled(row))
}

pub spec fn has_ditto(text: [u8]) -> Bool {
  opaque
  any row in csv.table_of(text, ',') {
    any cell in row { is_ditto_cell(cell) }
  }
}

// Whether the cell spans lines, and has only spaces and tabs before a comma or a line's end.
spec fn is_ditto_cell(cell: [u8]) -> Bool {
  cell.has('\n') and any at, byte in cell {
    (byte == ',' or byte == '\n' or (byte == '\r' and cell.get(at + 1) == '\n'))
      and every earlier in 0..at { cell[earlier] == ' ' or cell[earlier] == '\t' }
  }
}

spec fn is_filled(row: [List<u8>]) -> Bool {
  any cell in row { cell.size > 0 }
}

spec fn trimmed_row(row: [List<u8>]) -> [List<u8>] { row.map(cell => trimmed(cell)) }

pub spec fn trimmed(cell: [u8]) -> [u8] {
  if is_text(cell) { unicode.trim(cell) } else { cell }
}

// Every cell is text. The test is only there for the prover.
pub spec fn is_text(cell: [u8]) -> Bool { is_utf8(cell) and cell.size <= Size.max_items() }

proof fn first_row_is_kept_if_filled(text: [u8], first: [List<u8>], rest: [u8]) {
  require csv.table_of(text, ',') == [first] + csv.table_of(rest, ',')

  spec row = trimmed_row(first)
  claim rows_in(text) == if is_filled(row) { [row] + rows_in(rest) } else { rows_in(rest) }
}

proof fn ditto_is_first_or_later(text: [u8], first: [List<u8>], rest: [u8]) {
  require csv.table_of(text, ',') == [first] + csv.table_of(rest, ',')
  claim has_ditto(text) == (has_ditto(rest) or any cell in first { is_ditto_cell(cell) })
}
