// The ways in which a file says that a cell has no value.
import unicode
import ./numbers { Numeral }

// A survey's own mark for a value that isn't known, such as -9999 or n.d.
pub data Code { spelling: Text, number: Numeral?, could_be_depth: Bool }

// A code that's nearer zero than this, such as 0 or 99, may also be a real depth.
const least_depth_code = 999

// A cell is read without the spaces around it, so a code that kept its own would match nothing.
pub fn Code.new(text: Str) -> Code {
  spelling = unicode.trim(text)
  number = Numeral.read(spelling)
  could_be_depth = number is some(own) and own.is_nearer_zero_than(least_depth_code)
  Code { spelling, number, could_be_depth }
}

// Any number of codes, with commas between them.
pub data Codes { list: List<Code> }

pub Codes is Shown, FromText {
  fn text(self) -> Text { @list.map(code => code.spelling).join(",") }

  fn read(text: Str) -> Codes? {
    codes = text.split(',').map(part => Code(part))
    Codes { list: codes.filter(code => not code.spelling.is_empty()) }
  }
}

// NA is how R writes an empty cell.
pub fn is_empty_or_na(cell: Str) -> Bool { cell.is_empty() or cell == "NA" }

pub fn is_empty_na_or_code(cell: Str, codes: [Code]) -> Bool {
  number = number_to_match(cell, codes)
  is_empty_or_na(cell) or codes.any(code => code.matches(cell, number))
}

// Whether the cell is one of the codes that also apply to a top or a bottom.
pub fn is_depth_code(cell: Str, codes: [Code]) -> Bool {
  number = number_to_match(cell, codes)
  codes.any(code => not code.could_be_depth and code.matches(cell, number))
}

// Reading a number is slow, so it's done once for all the codes, and only if one needs it.
fn number_to_match(cell: Str, codes: [Code]) -> Numeral? {
  if codes.any(code => code.number is not none) { Numeral.read(cell) } else { none }
}

fn Code.matches(self, cell: Str, number: Numeral?) -> Bool {
  cell == @spelling or (@number is some(own) and number is some(other) and own.has_value_of(other))
}

// Claims about a file's cells are written in these terms, which call none of the code above.

pub spec fn spells_empty_or_na(cell: [u8]) -> Bool { cell == "" or cell == "NA" }

pub spec fn spells_empty_na_or_code(cell: Str, codes: [Code]) -> Bool {
  spells_empty_or_na(cell) or any code in codes { is_written_as(cell, code) }
}

pub spec fn spells_empty_na_or_depth_code(cell: Str, codes: [Code]) -> Bool {
  spells_empty_or_na(cell)
    or any code in codes { not code.could_be_depth and is_written_as(cell, code) }
}

spec fn is_written_as(cell: Str, code: Code) -> Bool {
  cell == code.spelling
    or (code.number is some(a) and Numeral.read(cell) is some(b) and a.has_value_of(b))
}
