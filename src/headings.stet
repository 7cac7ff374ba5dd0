// Matches a file's headings with what the user asks for, to find out how its rows are to be read.
import csv
import unicode
import ./missing { Code }
import ./numbers { Numeral }
import ./sheets { is_text }
import ./weighing { Weighing }

// Any other column that has a name is a property.
const layout_columns: List<Text> = ["pit", "horizon", "top", "bottom"]

// What the user asks of a file. The weighing's properties are read even if they aren't chosen.
pub data Settings {
  chosen: List<Text> = [],  // the properties to print, in order, or all of them if it's empty
  weighing: Weighing? = none,
  codes: List<Code> = [],
}

// All that it takes to read one of a file's rows.
pub data RowFormat { columns: Columns, weighing: Weighing?, codes: List<Code> }

// Where each column is, counting from 0.
pub data Columns {
  pit: Size,
  horizon: Size?,
  top: Size,
  bottom: Size,
  properties: Map<Text, Size>,  // those that are read
  printed: Set<Text>,           // the same, less any that are only read for the weighing
}

pub type BadHeadings = missing_column(Text) | no_properties | unknown_property(Text)

BadHeadings is Shown {
  fn text(self) -> Text {
    match self {
      :missing_column(name) => "there's no column named \"{name}\""
      :no_properties => "there's no column of measurements"
      :unknown_property(name) => "there's no property named \"{name}\""
    }
  }
}

pub fn column_names(headings: [Text]) -> List<Text> {
  claim result == names_in(headings)

  headings.map(heading => column_name(heading))
}

// A property keeps its capitals, as in pH.
fn column_name(heading: Str) -> Text {
  if layout_columns.has(heading.lower_ascii()) { heading.lower_ascii() } else { heading }
}

// Any number of columns may have no name.
pub fn has_repeat(names: [Text]) -> Bool {
  claim result == not are_distinct(names)

  for at, name in names {
    if not name.is_empty() and names[..at].has(name) { return true }
  }

  false
}

pub fn RowFormat.find(names: [Text], settings: Settings) -> RowFormat fails BadHeadings {
  claim succeeds == has_columns(names, settings)
  claim if succeeds { result.is_found_in(names, settings) }

  columns = Columns.find(names, settings)
  RowFormat { columns, weighing: settings.weighing, codes: settings.codes }
}

fn Columns.find(names: [Text], settings: Settings) -> Columns fails BadHeadings {
  claim succeeds == has_columns(names, settings)
  claim if succeeds { result.are_found_in(names, settings) }

  var columns = Columns {
    pit: required_column(names, "pit"),
    horizon: names.find("horizon"),
    top: required_column(names, "top"),
    bottom: required_column(names, "bottom"),
    properties: Map(),
    printed: Set(),
  }

  available = names.filter(name => not name.is_empty() and not layout_columns.has(name))
  if available.is_empty() { fail :no_properties }
  chosen = settings.chosen
  needed = settings.weighing?.properties() else []
  if (chosen + needed).first_where(name => not available.has(name)) is some(name) {
    fail :unknown_property(name)
  }

  wanted = if chosen.is_empty() { available } else { chosen }
  prove every name: Text { wanted.has(name) == is_wanted(names, chosen, name) }
  all = wanted + needed
  for at, name in all {
    invariant every other: Text {
      columns.properties.get(other) == if all[..at].has(other) { names.find(other) } else { none }
    }

    columns.properties[name] = required_column(names, name)
  }

  columns.printed = Set.of(wanted)
  columns
}

fn required_column(names: [Text], name: Str) -> Size fails BadHeadings {
  names.find(name) else fail :missing_column(name)
}

// Where two files were joined, the second one's rows would be read by the wrong headings. It may
// have brought its byte-order mark along.
pub fn are_other_headings(cells: [Text], names: [Text]) -> Bool {
  claim result == gives_other_names(cells, names)

  headings = cells.map(cell => Text(unicode.trim(cell.trim_prefix("\u{feff}"))))
  own = column_names(headings)
  prove headings == as_headings(cells)
  prove own == names_in(as_headings(cells))
  own != names and own.has("pit") and own.has("top") and own.has("bottom")
}

// A number with no heading may be the rest of one with a decimal comma, as in 4,5. The first column
// is left out, since R and pandas put row numbers there.
pub fn find_stray_number(cells: [Text], names: [Text]) -> Size? {
  require cells.size == names.size
  claim (result is not none) == hides_a_number(cells, names)

  for at in 1..names.size {
    if names[at].is_empty() and Numeral.read(cells[at]) is not none { return at }
  }

  none
}

// The claims are written in these terms. A row is its cells, as `sheets.rows_in` gives them.

pub spec fn RowFormat.is_found_in(self, names: [List<u8>], settings: Settings) -> Bool {
  @columns.are_found_in(names, settings)
    and identical(@weighing, settings.weighing)
    and identical(@codes, settings.codes)
}

spec fn Columns.are_found_in(self, names: [List<u8>], settings: Settings) -> Bool {
  names.find("pit") == @pit
    and names.find("top") == @top
    and names.find("bottom") == @bottom
    and names.find("horizon") == @horizon
    and every name: Text {
      @printed.has(name) == is_wanted(names, settings.chosen, name)
    }
    and every name: Text {
      is_read = is_wanted(names, settings.chosen, name) or is_needed(settings.weighing, name)
      @properties.get(name) == if is_read { names.find(name) } else { none }
    }
}

pub spec fn has_columns(names: [List<u8>], settings: Settings) -> Bool {
  names.has("pit")
    and names.has("top")
    and names.has("bottom")
    and any name in names { is_property(names, name) }
    and every name in settings.chosen { is_property(names, name) }
    and every name: Text {
      if is_needed(settings.weighing, name) { is_property(names, name) }
    }
}

spec fn is_needed(weighing: Weighing?, name: Str) -> Bool {
  weighing is some(own) and own.names(name)
}

pub spec fn names_in(headings: [List<u8>]) -> [List<u8>] {
  headings.map(heading => if is_layout(heading.lower_ascii()) {
    heading.lower_ascii()
  } else {
    heading
  })
}

// Any number of columns may have no name.
pub spec fn are_distinct(names: [List<u8>]) -> Bool {
  every j in 0..names.size {
    every i in 0..j { names[j] == "" or names[i] != names[j] }
  }
}

spec fn is_layout(name: [u8]) -> Bool {
  name == "pit" or name == "horizon" or name == "top" or name == "bottom"
}

spec fn is_property(names: [List<u8>], name: [u8]) -> Bool {
  names.has(name) and name != "" and not is_layout(name)
}

pub spec fn is_wanted(names: [List<u8>], chosen: [Text], name: Str) -> Bool {
  is_property(names, name) and (chosen.size == 0 or chosen.has(name))
}

// Whether some number has no heading. The first column may have row numbers.
pub spec fn hides_a_number(row: [List<u8>], names: [List<u8>]) -> Bool {
  any at in 1..min(row.size, names.size) { names[at] == "" and is_number(row[at]) }
}

// Whether the row could be the headings of another file, whose columns aren't these.
pub spec fn gives_other_names(row: [List<u8>], names: [List<u8>]) -> Bool {
  own = names_in(as_headings(row))
  own != names and own.has("pit") and own.has("top") and own.has("bottom")
}

spec fn as_headings(row: [List<u8>]) -> [List<u8>] {
  row.map(cell => sheets.trimmed(csv.without_bom(cell, true)))
}

spec fn is_number(cell: [u8]) -> Bool { is_text(cell) and Numeral.read(cell) is not none }
