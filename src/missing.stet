// The ways in which a file says that a cell has no value.
import unicode
import ./numbers { Numeral }

// A survey's own mark for a measurement that wasn't made, such as -9999 or n.d.
pub data Code { spelling: Text, number: Numeral? }

// A cell is read without the spaces around it, so a code that kept its own would match nothing.
pub fn Code.new(text: Str) -> Code {
  spelling = unicode.trim(text)
  Code { spelling, number: Numeral.read(spelling) }
}

// Any number of codes, with commas between them.
pub data Codes { list: List<Code> }

pub Codes is Shown, FromText {
  fn text(self) -> Text { @list.map(code => code.spelling).join(",") }

  fn read(text: Str) -> Codes? {
    codes = text.split(',').map(part => Code(part))
    Codes { list: codes.filter(code => not code.spelling.is_empty()) }
  }
}

// NA is how R writes an empty cell.
pub fn is_absent(cell: Str) -> Bool { cell.is_empty() or cell == "NA" }

// This is only for measurements, since a depth or a name may well look like a code.
pub fn is_unmeasured(cell: Str, codes: [Code]) -> Bool {
  is_absent(cell) or codes.any(code => code.matches(cell))
}

fn Code.matches(self, cell: Str) -> Bool {
  if cell == @spelling { return true }
  @number is some(own) and Numeral.read(cell) is some(other) and own.has_value_of(other)
}
