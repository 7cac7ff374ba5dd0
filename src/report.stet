// Writes results as CSV, with a row for each pit, interval and property.
import csv
import ./averages { Row }
import ./depths { depth_text }
import ./numbers { SignificantDigits }

pub const header = "pit,top,bottom,property,mean,coverage\n"

pub fn rows_text(pit_name: Str, rows: [Row], digits: SignificantDigits) -> Text {
  var writer = csv.Writer.for_programs(',', line_ending: :lf)
  for row in rows {
    writer.write_cell(pit_name)
    writer.write_cell(depth_text(row.interval.top))
    writer.write_cell(depth_text(row.interval.bottom))
    writer.write_cell(row.property)
    writer.write_cell(row.average.mean.map(mean => mean.rounded(digits, :half_up).text()) else "")

    // Rounding down means that a coverage of 1 is only printed if there's no gap at all.
    writer.write_cell(row.average.coverage.rounded(digits, :down).text())
    writer.end_row()
  }

  writer.take_text()
}
