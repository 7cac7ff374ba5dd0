// Quotes in a file: the spaces around them, stray ones and ditto marks.
import csv
import server/scenarios { CommandResult, run_command }
import /src/main { with_tool }
import /src/pit_file { PitFile }
import /src/sheets { DittoMark }
import ./helpers { described, just_clay }

test "spaces outside a cell's quotes are ignored" {
  cell = each(` "hill, top"`, `"hill, top" `, "\t\" hill, top\"  ")
  text = "pit,top,bottom,clay\n\"hill, top\",0,5,1\n{cell}, 5, 9, 2\n"
  expect described(text, "hill, top") == ["line 2 (0-5) clay=1", "line 3 (5-9) clay=2"]
}

test "a note may span lines, or begin with a comma" with scenarios {
  input = "pit,top,bottom,c,note\na,0,10,4,\"wet,\nroots to 5\"\"\n\"\na,10,30,7,\", as above\"\n"
  with_tool(() => {
    expect run_command("- --intervals 0-30 --property c", input: input)
      == CommandResult { stdout: "pit,top,bottom,property,mean,coverage\na,0,30,c,6,1\n" }
  })
}

test "any other stray quote refuses the file" {
  start = "pit,top,bottom,clay\n \"a\",0,5,1\n"
  expect PitFile.read("{start}a,5,9\",1\n") fails csv.ParseError { line: 3, kind: :bare_quote }
  expect PitFile.read("{start}\"a\" b,5,9,1\n") fails csv.ParseError {
    line: 3,
    kind: :text_after_quote,
  }
}

test "two ditto marks don't hide the row between them" {
  text = """
    pit, top, bottom, clay, notes
    a, 0, 10, 4, roots
    a, 10, 20, 5, "
    a, 20, 30, 60, "
    """

  expect PitFile.read(text, just_clay()) fails csv.ParseError { line: 3, kind: :bare_quote }
}

fn names_ditto_mark(found: CommandResult, line: Int) -> Bool {
  found.exit_code == 2
    and found.stdout == ""
    and found.stderr.contains("ditto mark")
    and found.stderr.ends_with(", on line {line}\n")
}

test "a ditto mark refuses the file, even in a column that isn't read" with scenarios {
  input = each(
    "pit,horizon,top,bottom,c\na,A,0,10,4\na,\",10,20,5\nb,A,0,20,9\nb,\",20,30,60\n",
    "pit,top,bottom,c,note\r\na,0,10,4,x\r\na,10,20,6,\" \r\nb,0,30,9,y\r\nb,30,40,9,roots to 5\"\r\n",
  )

  with_tool(() => {
    expect names_ditto_mark(run_command("- --intervals 0-30 --property c", input: input), 3)
  })
}

test "a ditto mark refuses the file, even if no later quote closes its cell" with scenarios {
  input = "pit,top,bottom,c,note\na,0,10,4,x\na,10,20,6,\"\nb,0,30,9,y\n"
  with_tool(() => {
    expect names_ditto_mark(run_command("- --intervals 0-30 --property c", input: input), 3)
  })
}

test "a ditto mark is named by its row's line, however its cell ends" {
  start = "pit,top,bottom,clay,a,b\n{each("", " ")}\"p\",0,5,1,,\np,5,9,1,\"wet\nroots\",\"\n"
  ending = each(`"`, `" `, `5"`, `5" deep`, `"few"`, "")
  expect PitFile.read("{start}q,0,5,1,,{ending}\n") fails DittoMark { line: 3 }
}

test "a ditto mark refuses the file in the headings, and in a row that's otherwise empty" {
  expect PitFile.read("pit,top,bottom,clay,\"\np,0,5,1,\"\n") fails DittoMark { line: 1 }
  expect PitFile.read("pit,top,bottom,clay\n,,,\"\n\",,,\n") fails DittoMark { line: 2 }
}

type Quoting =
  | valid
  | loose  // it has spaces outside its quotes, so its row has to be on one line
  | stray
  | ditto

table Note      | cell: Str               | quoting: Quoting {
  plain         | "roots"                 | :valid
  quoted        | `"roots, few"`          | :valid
  comma_first   | `", as above"`          | :valid
  on_3_lines    | "\"wet,\n\"\",\n\""     | :valid
  spaced_inside | "\"a\n \"\"b\"\" \nc\"" | :valid
  after_quote   | "\"\"\"\n,\""           | :valid
  spaced        | ` "a ""B"", b" `        | :loose
  spaced_ditto  | ` "`                    | :stray
  unclosed      | ` "roots`               | :stray
  inches        | `stones to 2"`          | :stray
  ditto         | `"`                     | :ditto
  padded_ditto  | "\" \t"                 | :ditto
}

type AnyButDitto = Note where it.quoting is not :ditto
type Notes = List<AnyButDitto> where 1 <= it.size <= 6

test "every typed row becomes a horizon, or the first stray quote is named" (notes: Notes) {
  line_end = each("\n", "\r\n")
  var text = "pit,top,bottom,clay,notes{line_end}"
  var expected = List<Text>()
  var stray_lines = List<Int>()
  for at, note in notes {
    line = text.count("\n") + 1
    if note.quoting is :stray { stray_lines.push(line) }
    expected.push("line {line}")
    text.add("a,{at},{at + 1},4,{note.cell}{line_end}")
  }

  file = PitFile.read(text, just_clay()) catch csv.ParseError(error) {
    expect error.line == stray_lines.first()
    return
  }

  expect file.pit("a").horizons.map(horizon => horizon.name) == expected
  expect stray_lines.is_empty()
}

type ValidOrDitto = Note where it.quoting is :valid | :ditto

// For a row's first, middle and last cells.
type RowsOfNotes = List<(ValidOrDitto, ValidOrDitto, ValidOrDitto)> where it.size <= 5

test "each typed row gives its own pit's result, or a ditto mark refuses the file" (
  rows: RowsOfNotes,
) with scenarios {
  var input = "left,pit,horizon,top,bottom,c,right\n"
  var expected = "pit,top,bottom,property,mean,coverage\n"
  var dittos = List<(Int, Bool)>()
  for at, (left, middle, right) in rows {
    notes = [left, middle, right]
    if notes.find_where(note => note.quoting is :ditto) is some(first) {
      spans_lines = notes[first + 1..].all(note => note is :plain)
      dittos.push((input.count("\n") + 1, spans_lines))
    }

    input.add("{left.cell},p{at},{middle.cell},0,10,{at},{right.cell}\n")
    expected.add("p{at},0,10,c,{at},1\n")
  }

  file = input.replace("\n", each("\n", "\r\n"))
  with_tool(() => {
    found = run_command("- --intervals 0-10 --property c", input: file)
    if dittos.first() is some((line, spans_lines)) {
      expect found.exit_code == 2 and found.stdout == ""

      // If a quote on the same line closes the mark's cell, the row is refused for its shape.
      if spans_lines { expect names_ditto_mark(found, line) }
    } else {
      expect found == CommandResult { stdout: expected }
    }
  })
}
