// Writes results as CSV, with a row for each pit, interval and property.
import csv
import ./averages { Row }
import ./depths { depth_text }
import ./numbers { Number, SignificantDigits, spells }

// How every row is printed.
pub data Layout { digits: SignificantDigits, has_stock: Bool = false }

pub fn header(layout: Layout) -> Text {
  "pit,top,bottom,property,mean,coverage{if layout.has_stock { ",stock" } else { "" }}\n"
}

pub fn rows_text(pit_name: Str, rows: [Row], layout: Layout) -> Text {
  // Whatever is in the names, a CSV reader finds just these cells.
  claim csv.has_same_cells(
    rows.map(row => row_cells(pit_name, row, layout)),
    csv.table_of(result, ','),
  )

  // Every row ends its line, so the last one can't run into the next pit's first.
  claim csv.is_written_table(result, rows.map(row => row_cells(pit_name, row, layout)), ',', false)

  lines = rows.map(row => row_cells(pit_name, row, layout))
  var writer = csv.Writer.for_programs(',', line_ending: :lf)
  for at, cells in lines {
    invariant csv.is_written_table(writer.pending_text(), lines[..at], ',', false)

    spec before = writer.pending_text()
    writer.write_row(cells)
    proof csv.written_table_grows(writer.pending_text(), before, lines, at, writer)
  }

  proof csv.written_table_reads_back(writer.pending_text(), lines, ',', false)
  writer.take_text()
}

// Returns a cell for each heading in `header`.
pub fn row_cells(pit_name: Str, row: Row, layout: Layout) -> List<Text> {
  claim result.size == 6 + Int(layout.has_stock)
  claim result[0] == pit_name and result[3] == row.property
  claim result[1] == depth_text(row.interval.top) and result[2] == depth_text(row.interval.bottom)
  claim match row.average.mean {
    some(mean) => spells(result[4], mean.rounded(layout.digits, :half_up).exact())
    none => result[4] == ""
  }

  claim spells(result[5], row.average.coverage.rounded(layout.digits, :down).exact())
  claim if layout.has_stock {
    match row.stock {
      some(stock) => spells(result[6], stock.rounded(layout.digits, :half_up).exact())
      none => result[6] == ""
    }
  }

  var cells: List<Text> = [
    pit_name,
    depth_text(row.interval.top),
    depth_text(row.interval.bottom),
    row.property,
    nearest_text(row.average.mean, layout.digits),
    // Rounding down means that a coverage of 1 is only printed if there's no gap at all.
    row.average.coverage.rounded(layout.digits, :down).text(),
  ]

  if layout.has_stock { cells.push(nearest_text(row.stock, layout.digits)) }
  cells
}

fn nearest_text(number: Number?, digits: SignificantDigits) -> Text {
  number.map(own => own.rounded(digits, :half_up).text()) else ""
}
