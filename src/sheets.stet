// Reads CSV as people and spreadsheets write it, with stray spaces and empty rows.
import csv
import unicode

// Returns the next row that isn't empty, without the spaces around its cells. An empty row may have
// any number of cells, so this needs a `csv.reader`, which doesn't count them.
pub fn next_row(edit reader: csv.Reader) -> List<Text>? fails csv.ParseError {
  while reader.next() {
    cells = reader.row.map(cell => Text(unicode.trim(cell)))
    if cells.any(cell => not cell.is_empty()) { return cells }
  }

  none
}
